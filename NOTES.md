# Notes

## Open questions about the spec
None.

## Rules that must always hold
In these, a value that's `==` to another is the same value.

1. I get the answer that a fresh run would give, whatever I changed, asked for or discarded before.
2. I get the diagnostics that a fresh run would give: none lost, none stale and none doubled.
3. No query runs twice unless I changed an input or the evaluation function in between. If I set
   `max_nesting`, a run may be started again, but only finishes once.
4. A query runs only if my request needs it, and reruns only if something that it read has changed.
   A rerun that gives an equal result is no change.
5. A cycle tells me exactly which keys are on it, and the engine goes on working.
6. An input keeps the value that I gave it until I change it.
7. If I apply each refresh's lists to what I'm showing, and drop a key's answer when I stop watching
   it, I show exactly what a fresh run of the watched keys gives.
8. A refresh lists nothing that I'm already showing.
9. A refresh runs only what ordinary requests for the watched keys would have to.

## Other rules
- A rerun that fails with a cycle always counts as a change to the queries that read it, even if it
  failed the same way before. A refresh still lists the cycle only if its keys differ.
- Under a `max_nesting` of m, a query is restarted k times only if its request runs at least
  (m + k) choose k different queries.
- Changing an input and then changing it back is still a change, so the queries that read it rerun.
- Watching a key, or stopping, says whether it made a difference, runs nothing and doesn't end a
  round. Keys are in the order that they were watched, and one that's stopped and watched again is
  new, and last.
- A refresh is one request for all the watched keys, in order, and never fails with a cycle. It
  lists each watched key that's new, or whose answer differs from the previous refresh's.
- It also lists each query whose own diagnostics differ from the previous refresh's: first those
  that a fresh run of the watched keys would start, in that order, and then, with empty lists, those
  that have left the view, in their previous order.
- A discard also keeps each watched query that's remembered, and all that it last read.
- A refresh walks what's in view a few times at most, and not at all if the inputs, the watches and
  the function are untouched since the previous one.
- A request with a different function forgets every answer, so the next refresh runs the watched
  keys again, even if it's given the previous refresh's function. It still lists only what differs.
- A refresh is a request even if no key is watched, so it can start a round.

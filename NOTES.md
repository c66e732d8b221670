# Notes

## Open questions about the spec
- May two more costs of my own equality stay, beside those for floats and deep differences? Both
  make a harmless edit slow if results share parts, and README.md gives ways round them. They stay
  for now, since the engine has to compare a rerun's result, and has only `==` to do it with.
  - `==` walks a shared `Frozen` that holds a Map, a Set or a type with its own `equals`, just as it
    does one with floats. That slows each request too, if the settings are such a `Frozen`.
  - If a value changes and changes back while a query whose result holds it doesn't run, that result
    has an equal copy of it, which each rerun walks.

## Rules that must always hold
In these, a value that's `==` to another is the same value.

1. I get the answer that a fresh run would give, whatever I changed, asked for, discarded or forgot
   before.
2. I get the diagnostics that a fresh run would give: none lost, none stale and none doubled.
3. No query runs twice unless I changed an input or the evaluation function in between. If I set
   `max_nesting`, a run may be started again, but only finishes once.
4. A query runs only if my request needs it, and reruns only if something that it read has changed.
   A rerun that gives an equal result is no change. One that was discarded or forgotten is new.
5. A cycle tells me exactly which keys are on it, and the engine goes on working.
6. An input keeps the value that I gave it until I change it.
7. If I apply each refresh's lists to what I'm showing, and drop a key's answer when I stop watching
   it, I show exactly what a fresh run of the watched keys gives.
8. A refresh lists nothing that I'm already showing.
9. A refresh runs only what ordinary requests for the watched keys would have to.
10. The number that forgetting returns is exactly how many fewer queries are remembered.
11. When I forget keys, a query that I didn't name, and that didn't last read one that I named,
    directly or not, stays remembered just as it was.
12. A refresh after an edit that nothing reads costs a few walks of what's in view, however large
    the answers or cycles that I'm showing.

## Other rules
- Where a rerun's result equals the old one, I may be given either. Finding that they're equal
  costs nothing for the `Frozen` parts that they share, within the limits that README.md gives.
- A rerun that fails with a cycle always counts as a change to the queries that read it, even if it
  failed the same way before. A refresh still lists the cycle only if its keys differ.
- Under a `max_nesting` of m, a query is restarted k times only if its request runs at least
  (m + k) choose k different queries.
- Changing an input and then changing it back is still a change, so the queries that read it rerun.
- Watching a key, or stopping, says whether it made a difference, runs nothing and doesn't end a
  round. Keys are in the order that they were watched, and one that's stopped and watched again is
  new, and last.
- A refresh is one request for all the watched keys, in order, and never fails with a cycle. It
  lists each watched key that's new, or whose answer differs from the previous refresh's.
- It also lists each query whose own diagnostics differ from the previous refresh's: first those
  that a fresh run of the watched keys would start, in that order, and then, with empty lists, those
  that have left the view, in their previous order.
- A discard also keeps each watched query that's remembered, and all that it last read.
- A refresh walks what's in view a few times at most, and not at all if the inputs, the watches and
  the function are untouched since the previous one, and no watched query has been forgotten.
- A refresh doesn't look at a result that I'm showing unless its query has run since the previous
  refresh. So its size costs nothing, and a watched NaN is listed again only after a run.
- A refresh doesn't cost a cycle's length for each watched key that fails with it, whether the cycle
  stayed, was found again or changed.
- A request with a different function forgets every answer, so the next refresh runs the watched
  keys again, even if it's given the previous refresh's function. It still lists only what differs.
- Settings that are loaded again unchanged forget no answer, and only the first request with them
  pays for comparing their `Frozen` parts, within the limits that README.md gives.
- A refresh is a request even if no key is watched, so it can start a round.
- Forgetting drops each named query that's remembered, and each that last read one, directly or not.
  It spares only those that have run since an input last changed, and all that they read, directly
  or not. Being confirmed without a run doesn't spare a query, and nor does reading a spared one.
- A query that forgetting spared isn't dropped later on that account.
- Forgetting runs nothing, isn't a request, and changes no input and no watch. The latest runs lose
  the forgotten keys and keep their order. The next refresh still lists only what differs.

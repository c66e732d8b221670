# Notes

## Rules that must always hold
In these, a value that's `==` to another is the same value.

1. I get the answer and the diagnostics that a fresh run would give, whatever I changed, asked for,
   discarded or forgot before. No diagnostic is lost, stale or doubled.
2. No query runs twice unless I changed an input or the evaluation function in between. If I set
   `max_nesting`, a run may be started again, but only finishes once.
3. A query runs only if my request needs it, and reruns only if something that it read has changed.
   A rerun that gives an equal result is no change. One that was discarded or forgotten is new. A
   refresh needs just what ordinary requests for the watched keys would.
4. A cycle tells me exactly which keys are on it, and the engine goes on working.
5. An input keeps the value that I gave it until I change it.
6. If I apply each refresh's lists to what I'm showing, and drop a key's answer when I stop watching
   it, I show exactly what a fresh run of the watched keys gives. A refresh lists nothing that I'm
   already showing.
7. A refresh after an edit that nothing reads costs a few walks of what's in view, however large the
   answers or cycles that I'm showing.
8. When I forget keys, a query that I didn't name, and that didn't last read one that I named,
   directly or not, stays remembered just as it was. The number that I get back is exactly how many
   fewer queries are remembered.

## Other rules
- Changing an input and then changing it back is still a change, so the queries that read it rerun.
- A rerun that fails with a cycle always counts as a change to the queries that read it, even if it
  failed the same way before. A refresh lists the cycle only if its keys differ.
- Under a `max_nesting` of m, a query is restarted k times only if its request runs at least
  (m + k) choose k different queries.
- A refresh is a request even if no key is watched, so it can start a round. Watching a key,
  stopping and forgetting aren't requests, and don't end a round.
- After a request with a different function, the next refresh runs the watched keys again, even if
  it's given the previous refresh's function.
- Being confirmed without a run doesn't spare a query from forgetting, and nor does reading a spared
  one. A query that was spared isn't dropped later on account of that call.

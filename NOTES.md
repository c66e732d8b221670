# Notes

## Open questions about the spec
- **Very long chains.** Queries that read each other nest on the stack, which is finite. The only
  way past that is to stop some runs and start them again, but "a query runs at most once". The
  spec's promise is the default, and a user who needs more depth has to ask for restarts.
- **May a query recover from a cycle?** The spec only says that a cycle is reported. Here a query
  that's on the cycle always fails, since its answer would otherwise depend on which key was asked
  for first. Any other query may catch the failure.
- **Is `==` the right test for "no change"?** The spec has the user bring equality, so that's what
  is used, for inputs and settings as well as results. But an input that's set to the same Map in
  another order, or from 0.0 to -0.0, keeps its old value, and answers then differ from a fresh
  run's. Counting every `set_input` as a change would mend that for inputs, at the cost of reruns.
  Nothing would for results or settings, since Stet has no stricter comparison that can run.
- **Is the same cycle an "equal result"?** Here it isn't, so editing a query on a cycle reruns all
  that read the cycle. If each of those returns the `Cycle` in its result, comparing them is
  quadratic: 40,000 readers of a cycle of 40,000 took 4 seconds. The alternative is to compare a
  cycle with the last one as it closes, and spare its readers.

## Rules that must always hold
In these, a value that's `==` to another is the same value.

1. I get the answer that a fresh run would give, whatever I changed, asked for or discarded before.
2. I get the diagnostics that a fresh run would give: none lost, none stale and none doubled.
3. No query runs twice unless I changed an input or the evaluation function in between. If I set
   `max_nesting`, a run may be started again, but only finishes once.
4. A query runs only if my request needs it, and reruns only if something that it read has changed.
   A rerun that gives an equal result is no change.
5. A cycle tells me exactly which keys are on it, and the engine goes on working.
6. An input keeps the value that I gave it until I change it.

## Other rules
- A rerun that fails with a cycle always counts as a change, even if it failed the same way before.
- Under a `max_nesting` of m, a query is restarted k times only if its request runs at least
  (m + k) choose k different queries.
- Changing an input and then changing it back is still a change, so the queries that read it rerun.

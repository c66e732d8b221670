# Reviews

## 2027-01-06, at 4ed61f5

**No bug found.** Four known gaps could hurt a user, and are listed below for the owner.

### What was tried
All of it went through callers and tests that aren't committed.
- 16,000 new random histories against the plain model, over small programs that are dense with
  conditional and caught cycles. They mixed edits, requests, watches, refreshes, discards and
  forgetting, with no `max_nesting`, and with 1, 2 and 4. All agreed.
- Large shapes: one query that reads a million (also with keys 2^32 apart), 500,000 cells that each
  read the two before, 1,000 chains of 600, and 200,000 caught cycles. Each was asked for,
  confirmed, refreshed, closed into a cycle, mended, forgotten and discarded. No call took 0.6 s.
- A chain of a million in a task, an engine inside a query, large `Frozen` inputs and settings, NaN,
  empty and non-ASCII keys, the largest `rounds`, and the demo.
- `discard_unused(0)` and a `max_nesting` of 0 panic, by a `require`. That's a caller's mistake, but
  README.md said that a discard never panics.

### For the owner to decide, worst first
1. **A refresh can take minutes while a long cycle stays unmended.** Make each of cells 2 to
   1,000,000 read the one before, and cell 1 read the last. Limit nesting to 500, and watch the last
   100,000. The first refresh takes 0.4 s. Set an input that nothing reads. The next refresh took
   **432 s** to run nothing and return two empty lists, where ordinary requests for all those keys
   took 80 ms. README.md warns of this for keys on the cycle, and the watching ticket leaves
   comparing answers out of its cost, so it isn't counted as a bug. But one mistyped formula causes
   it, and it also hits watched keys that only read the cycle: 10,000 of those over a cycle of
   100,000 took 1.4 s.
2. **`forget` frees nothing that has just run.** Set A = B + 1 and B = 2, and ask for A. Forgetting
   B returns 0, where the ticket's words give 2. Setting an equal value, removing a missing input or
   discarding doesn't help. So a viewer that closes files without changing an input can't free them.
   This is the open question in NOTES.md.
3. **An edit that's `==` to the old value is dropped, even if a query can tell them apart.** With
   x = 0.0, a query of 1 / x gives Infinity, and still does after setting x = -0.0, where a fresh
   run gives -Infinity. A query of a Set's first member gives 1 for {1, 2}, and still does after
   setting {2, 1}. README.md warns of this, and the watching ticket accepts it.
4. **A `max_nesting` of 1 makes a wide query quadratic.** One that reads 20,000 others took 6 s,
   against 5 ms with a limit of 2. README.md advises a large limit. With no limit, a chain of a
   million overflows the stack, as it also says.

### What's called proved
Each of these slips, made alone in a copy, passes `stet prove` and fails `stet test`. README.md read
as if the proofs ruled out most of them.
- A run's reads and diagnostics are wiped as it ends.
- `Reader.query` gives an up-to-date answer without recording the read.
- An edit also marks another input as changed.
- A rerun drops the old result first, so that there's no early cutoff.
- A query that's only confirmed is marked as run, so that forgetting spares it.
- A run is neither marked nor put in the latest runs.

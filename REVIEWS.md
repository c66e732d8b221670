# Reviews

## 2027-01-06, at 4ed61f5

**No bug found.** Four known gaps could hurt a user, and are listed below for the owner.

### What was tried
All of it went through callers and tests that aren't committed.
- 16,000 new random histories against the plain model, over small programs that are dense with
  conditional and caught cycles. They mixed edits, requests, watches, refreshes, discards and
  forgetting, with no `max_nesting`, and with 1, 2 and 4. All agreed.
- Large shapes: one query that reads a million (also with keys 2^32 apart), 500,000 cells that each
  read the two before, 1,000 chains of 600, and 200,000 caught cycles. Each was asked for,
  confirmed, refreshed, closed into a cycle, mended, forgotten and discarded. No call took 0.6 s.
- A chain of a million in a task, an engine inside a query, large `Frozen` inputs and settings, NaN,
  empty and non-ASCII keys, the largest `rounds`, and the demo.
- `discard_unused(0)` and a `max_nesting` of 0 panic, by a `require`. That's a caller's mistake, but
  README.md said that a discard never panics.

### For the owner to decide, worst first
1. **A refresh can take minutes while a long cycle stays unmended.** Make each of cells 2 to
   1,000,000 read the one before, and cell 1 read the last. Limit nesting to 500, and watch the last
   100,000. The first refresh takes 0.4 s. Set an input that nothing reads. The next refresh took
   **432 s** to run nothing and return two empty lists, where ordinary requests for all those keys
   took 80 ms. README.md warns of this for keys on the cycle, and the watching ticket leaves
   comparing answers out of its cost, so it isn't counted as a bug. But one mistyped formula causes
   it, and it also hits watched keys that only read the cycle: 10,000 of those over a cycle of
   100,000 took 1.4 s.
2. **`forget` frees nothing that has just run.** Set A = B + 1 and B = 2, and ask for A. Forgetting
   B returns 0, where the ticket's words give 2. Setting an equal value, removing a missing input or
   discarding doesn't help. So a viewer that closes files without changing an input can't free them.
   This is the open question in NOTES.md.
3. **An edit that's `==` to the old value is dropped, even if a query can tell them apart.** With
   x = 0.0, a query of 1 / x gives Infinity, and still does after setting x = -0.0, where a fresh
   run gives -Infinity. A query of a Set's first member gives 1 for {1, 2}, and still does after
   setting {2, 1}. README.md warns of this, and the watching ticket accepts it.
4. **A `max_nesting` of 1 makes a wide query quadratic.** One that reads 20,000 others took 6 s,
   against 5 ms with a limit of 2. README.md advises a large limit. With no limit, a chain of a
   million overflows the stack, as it also says.

### What's called proved
Each of these slips, made alone in a copy, passes `stet prove` and fails `stet test`. README.md read
as if the proofs ruled out most of them.
- A run's reads and diagnostics are wiped as it ends.
- `Reader.query` gives an up-to-date answer without recording the read.
- An edit also marks another input as changed.
- A rerun drops the old result first, so that there's no early cutoff.
- A query that's only confirmed is marked as run, so that forgetting spares it.
- A run is neither marked nor put in the latest runs.

## 2027-01-06, at 77a2730

**One bug found,** which costs time and gives no wrong answer. Two more gaps are listed for the
owner, and the four above still stand, since no code has changed.

### The bug: an edit that changes no result can take minutes, if results share `Frozen` parts
Each of 50 modules reads the project's manifest and imports the two modules before it. Its result
holds theirs, in a `Frozen`, as README.md advises for a large value.

```stet
import local/incremental { Engine, Reader }

data Module { number: Int, imports: List<Frozen<Module>> = [] }

fn load(edit reader: Reader<Int, Frozen<Module>, Text>, number: Int) -> Frozen<Module> {
  _ = reader.input(0)  // The project's manifest.
  var module = Module { number }
  for other in max(1, number - 2)..number { module.imports.push(reader.query(other)) }
  Frozen.of(module)
}

fn main() {
  var engine = Engine<Int, Frozen<Module>, Text>.new()
  for version in 1..=2 {
    engine.set_input(0, Frozen.of(Module { number: version }))
    start = Clock.monotonic()
    _ = engine.query(50, load)
    Console.print("{Clock.monotonic() - start}")
  }
}
```

**The right answer:** the second request should take about as long as the first. It runs the same 50
queries, and each gives an equal result, which is the case that early cutoff is meant to make cheap.
The user's `==` doesn't force the cost, since a scratch copy of the engine that still compares each
result took under 1 ms. README.md gives no warning, and this is an ordinary request, so the watching
ticket's allowance for comparing answers doesn't cover it.

**What it did,** in a release: the first request took 0.06 ms, and the second **270 s**.
- It grows about elevenfold with every five modules. An edit that really changes module 1, and so
  every result, took 0.01 ms with 42 modules.
- A plain chain has it too. With 200,000 modules that each import just the one before, and a
  `max_nesting` of 500, the two requests took 0.1 s and **368 s**. The scratch copy took 27 ms.
- If the last module is watched, the cost comes back after later edits. With 42 modules, the refresh
  after the manifest's edit took 7 s. Each one after an unrelated edit then took 2.6 s to run
  nothing and list no answer, where it had taken 0.003 ms.

### For the owner to decide, worst first
1. **A `Frozen` isn't always cheap to compare.** With 100,000 names in `Frozen` settings, 100,000
   requests took 17 ms. After the same settings were loaded again into a new `Frozen`, they took
   **38 s**, and with an F64 field beside the names, **23 s** with no reloading. Likewise, 10,000
   watched keys that share one `Frozen` of 100,000 floats took 0.8 s to refresh after an unrelated
   edit, against 3 ms for texts. README.md says that settings and watched answers are compared, so
   this isn't counted as a bug, but nothing tells a user that the cost can jump.
2. **A host has less stack than README.md leads one to expect, and running out loses the engine.**
   From Python's main thread, with no `max_nesting`, a chain of 5,000 cells worked, and one of
   20,000 closed the handle, inputs and all. So did the examples' limit of 500 on a thread of 256
   KiB, though 512 KiB was enough. README.md names only tasks and browsers as having less room.

### What else was tried
This review looked where the last didn't, through callers and tests that aren't committed. All of
these worked.
- Adding the package to a new project, and releasing README.md's first example, and a sheet of
  floats. A watched NaN is listed again after every edit, as README.md implies.
- The project's tests as JavaScript, and as Wasm, which leaves out the one on panics.
- Optional, empty, one-byte, compound and extreme keys, values and diagnostics. Functions that
  differ only in a type, a nested function or the place of a `_`. Editing a value after passing it
  in or getting it back. Each ran natively, optimized, as JavaScript and as Wasm.
- A page with an engine in a var, over a chain of 100,000, in the simulated browser.
- From Python: four threads on one engine and its copies, and a panic, which closes the handle. In
  `shared_state`, a panic in a query keeps the inputs and answers.
- Memory. It stayed at 17 MB over 300,000 rounds of new keys that were watched, dropped, and then
  discarded or forgotten. Forgetting 200 unwatched answers of 2 MB took it from 400 MB to 36 MB.
- A refresh of 300,000 watched keys that each catch one cycle of 300,000, which took 0.4 s at most.

Not tried: a real browser, since there's none here, and whether a page undoes a query's panic, since
a page test stops at one.

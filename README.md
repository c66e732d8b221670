# incremental

An incremental query engine for Stet programs. It remembers the answers to your queries, tracks what
each one reads, and after an input changes, reruns only those that it has to. A compiler can use it
to recheck edited files, and a spreadsheet to refresh the cells that are in view.

## Using it

Add this folder to your project with `stet add DIR local/incremental`. You bring types for the keys,
the values and the diagnostics, and one function that evaluates any key.

```stet
import local/incremental { Engine, Reader }

type Key = price(Text) | cost(Text) | total

fn evaluate(edit reader: Reader<Key, Int, Text>, key: Key) -> Int {
  match key {
    :total => reader.query(:cost("tea")) + reader.query(:cost("jam"))
    :cost(item) | :price(item) => reader.input(:price(item)) else {
      reader.report("{item} has no price")
      0
    }
  }
}

fn main() {
  var engine = Engine<Key, Int, Text>.new(max_nesting: 500)
  engine.set_input(:price("tea"), 3)
  Console.print("{engine.query(:total, evaluate)}")  // 3
  Console.print("{engine.diagnostics(:total, evaluate)}")  // ["jam has no price"]

  engine.set_input(:price("jam"), 4)
  Console.print("{engine.query(:total, evaluate)}")  // 7
  Console.print("{engine.last_runs()}")  // [cost("jam"), total]
}
```

demo/main.stet is a larger program to start from, which rechecks files that import each other. Build
it with `stet build demo/main.stet -o tmp/checker`.

| On an `Engine` | What it does |
|-|-|
| `set_input(key, value)`, `remove_input(key)` | Changes an input, and returns whether it differs. Nothing runs yet. |
| `input(key)` | Returns an input's value, or none. |
| `query(key, evaluate)` | Returns a query's result, or fails with a `Cycle`. |
| `diagnostics(key, evaluate)` | The same request, but it returns the diagnostics of the query and of all that it reads. |
| `discard_unused(rounds = 1)` | Forgets the queries that no request has needed in the last few rounds. |
| `last_runs()`, `memo_count()` | The keys that the latest request ran, and how many queries are remembered. |

| On a `Reader`, in `evaluate` | What it does |
|-|-|
| `input(key)` | Returns an input's value, or none. A missing input is a dependency too. |
| `query(key)` | Returns another query's result. |
| `report(diagnostic)` | Attaches a diagnostic to the running query. |

- **Inputs and queries** share the key type, but are separate. So `input(cell)` can be a formula
  while `query(cell)` is its value.
- **`evaluate`** is a named function, so the compiler keeps it from reading files, clocks or your
  variables. Give it settings as in `evaluate(_, _, settings)`. Each request compares those, and if
  they or the function differ, every answer is forgotten. Return your own errors as values.
- **Equal values must be interchangeable,** since a result or an input that's `==` to the last is no
  change. Note that `==` ignores the order of a Map or a Set, and the sign of a zero. Each read
  copies its value, so keep a large one in a `Frozen`.
- **Diagnostics** come in the order that a fresh run would report them, with each query's given
  once. Collecting them walks all that the query depends on, so for several keys, ask for one query
  that reads them all.
- **A cycle** fails every query that's on it, even one that catches the failure. `cycle.keys()`
  lists them in the order that they read each other, from the one that was read or requested. A
  query that's outside the cycle can recover with `catch Cycle(cycle) { … }`, and then also gets the
  diagnostics that were reported before the cycle closed.
- **A round** is all the requests between two input changes. Nothing is discarded until you call
  `discard_unused`, which never drops an input or what the latest round needed.

### Long chains

A query runs inside the one that reads it. With `Engine.new()`, no query ever starts twice in a
round, but a long chain of queries that all have to run can overflow the stack. A program's main
stack held 200,000 very simple ones, and a task or a browser has far less room.

So if your users decide the depth, pass `max_nesting`, and a chain can be of any length. Up to that
depth nothing differs. Past it, the engine stops the waiting runs with the failure `Postponed`, and
starts them again when what they were reading is ready. The answers are the same, each query still
finishes once, and a request starts at most twice as many runs as it has queries. Let `Postponed`
pass, by catching `Cycle(_)` and not `_`.

On a chain of a million spreadsheet rows, with two queries to a row, the first request takes about a
second, and confirming it after an unrelated change takes 70 ms. With a discard, memory peaks at
600 MB.

## What's proved

These are proved for the demo's key and value types, and not for every type.

- Setting or removing an input changes that input and no other, and says truly whether it differed.
- Discarding old answers changes no input. Which answers it drops is only tested.
- Given the keys on a cycle, each member's report has them all in order, from that member's key.
  Finding the cycle is only tested.

## What's tested, or checked as it runs

The main promises are only tested. Thousands of random histories of edits, requests and discards,
over random programs with and without cycles, are compared with a plain model that runs each request
from scratch. They check that:

- results, diagnostics and cycles equal the fresh run's, with and without `max_nesting`;
- a query runs only if the request needs it, and it's new or something that it read has changed;
- with no `max_nesting`, no query starts twice in a round;
- requests leave the inputs alone, and a discard keeps as many queries as it should.

Before each run, the engine also checks that the query hasn't already finished in this round.

# incremental

An incremental query engine for Stet programs. It remembers the answers to your queries, tracks what
each one reads, and after an input changes, reruns only those that it has to. A compiler can use it
to recheck edited files, and a spreadsheet to refresh the cells that are in view.

## Using it

Add this folder to your project with `stet add DIR local/incremental`. You bring types for the keys,
the values and the diagnostics, and one function that evaluates any key.

```stet
import local/incremental { Engine, Reader }

type Key = price(Text) | cost(Text) | total

fn evaluate(edit reader: Reader<Key, Int, Text>, key: Key) -> Int {
  match key {
    :total => reader.query(:cost("tea")) + reader.query(:cost("jam"))
    :cost(item) | :price(item) => reader.input(:price(item)) else {
      reader.report("{item} has no price")
      0
    }
  }
}

fn main() {
  var engine = Engine<Key, Int, Text>.new(max_nesting: 500)
  engine.set_input(:price("tea"), 3)
  Console.print("{engine.query(:total, evaluate)}")  // 3
  Console.print("{engine.diagnostics(:total, evaluate)}")  // ["jam has no price"]

  engine.set_input(:price("jam"), 4)
  Console.print("{engine.query(:total, evaluate)}")  // 7
  Console.print("{engine.last_runs()}")  // [cost("jam"), total]
}
```

demo/main.stet is a larger program to start from, which rechecks files that import each other. Build
it with `stet build demo/main.stet -o tmp/checker`.

| On an `Engine` | What it does |
|-|-|
| `set_input(key, value)`, `remove_input(key)` | Changes an input, and returns whether it differs. Nothing runs yet. |
| `input(key)` | Returns an input's value, or none. |
| `query(key, evaluate)` | Returns a query's result, or fails with a `Cycle`. |
| `diagnostics(key, evaluate)` | The same request, but it returns the diagnostics of the query and of all that it reads. |
| `watch(key)`, `unwatch(key)` | Starts or stops watching a key, and returns whether that made a difference. Nothing runs. |
| `refresh(evaluate)` | One request for all the watched keys. It returns the answers and diagnostics that have changed. |
| `discard_unused(rounds = 1)` | Forgets the queries that no request has needed in the last few rounds, apart from what the watched keys last read. |
| `forget(keys)` | Forgets those queries and all that last read them, and returns how many. It spares any that has run since an input last changed, and what that read. |
| `last_runs()`, `memo_count()` | The keys that the latest request ran, less any since forgotten, and how many queries are remembered. |

| On a `Reader`, in `evaluate` | What it does |
|-|-|
| `input(key)` | Returns an input's value, or none. A missing input is a dependency too. |
| `query(key)` | Returns another query's result. |
| `report(diagnostic)` | Attaches a diagnostic to the running query. |

- **Inputs and queries** share the key type, but are separate. So `input(cell)` can be a formula
  while `query(cell)` is its value.
- **`evaluate`** is a named function, so the compiler keeps it from reading files, clocks or your
  variables. Give it settings as in `evaluate(_, _, settings)`. Each request compares those, and if
  they or the function differ, every answer is forgotten. Return your own errors as values.
- **Equal values must be interchangeable,** since a result, an input or a setting that's `==` to the
  last is no change. `==` ignores the order of a Map or a Set, and the sign of a zero, so changing
  just those leaves the old answers. A NaN always counts as a change, so with one in the settings,
  each request starts from nothing. Where that matters, use a List, or give your type its own
  `equals` that compares a float's `bits()`.
- **Each read copies its value,** so keep a large one in a `Frozen`. That isn't always cheap to
  compare, so see [Large values](#large-values).
- **Diagnostics** come in the order that a fresh run would report them, with each query's given
  once. Collecting them walks all that the query depends on, so for several keys, watch them.
- **A cycle** fails every query that's on it, even one that catches the failure. `cycle.keys()`
  lists them in the order that they read each other, from the one that was read or requested. A
  query that's outside the cycle can recover with `catch Cycle(cycle) { … }`, and then also gets the
  diagnostics that were reported before the cycle closed. Listing a cycle's keys takes time in
  proportion to its length. So may comparing a `Cycle` with one from before the cycle changed or was
  forgotten, so don't keep a long one in many results or diagnostics.
- **A round** is all the requests between two input changes. Nothing is discarded until you call
  `discard_unused`, which never drops an input, what the latest round needed, a watched query, or
  anything that one last read, directly or not.
- **`forget`** frees the answers and diagnostics of the queries that you name, and of each that last
  read one, directly or not. What they read stays, and so do the inputs and the watches. Unknown and
  repeated keys are passed over. It runs nothing, and the next request that needs a forgotten query
  works it out anew. A call takes about as long as a discard, so give it all the keys at once.
- **Change an input before you forget.** No query runs twice in a round, so `forget` spares one that
  has run since an input last changed, and all that it read, directly or not. Those aren't counted.
  Between a change and the next request, nothing is spared. So to close a file in the demo:

  ```stet
  checker.remove_input(:source(path))
  checker.forget([:parse(path)])
  ```
- **An engine is plain data,** so a page can keep it in a var, and a copy is independent of it.
- **A panic in a query** is like any other. A page undoes the event that it's in, and a host in
  another language loses the handle that held the engine. Elsewhere, to outlive one, make the
  request on a copy in `tasks.isolated`, as tests/panics.tests does. That copies all that the engine
  holds, so for an error that you expect, return a value.

### Watching keys

Watch the keys that you're showing, and after an edit, `refresh` tells you just what to redraw. This
has the same `Key` and `evaluate` as above.

```stet
fn redraw(edit engine: Engine<Key, Int, Text>) {
  changes = engine.refresh(evaluate)
  for (key, answer) in changes.answers {
    match answer {
      :value(value) => Console.print("{key} is {value}")
      :failure(cycle) => Console.print("{key} fails: {cycle}")
    }
  }

  for (key, problems) in changes.diagnostics { Console.print("{key} reports {problems}") }
}

fn main() {
  var engine = Engine<Key, Int, Text>.new(max_nesting: 500)
  engine.set_input(:price("tea"), 3)
  engine.watch(:total)
  engine.watch(:cost("tea"))
  redraw(edit engine)
  // total is 3
  // cost("tea") is 3
  // cost("jam") reports ["jam has no price"]

  engine.set_input(:price("jam"), 4)
  redraw(edit engine)
  // total is 7
  // cost("jam") reports []

  redraw(edit engine)  // This prints nothing.
}
```

- **`answers`** has each watched key that's new, or whose answer differs from the one that the
  previous refresh left you with, in watched order. A cycle is an answer, so a refresh never fails.
  Drop a key's answer yourself when you stop watching it. If you watch it again, it's new, and last.
- **`diagnostics`** has each query whose own list differs, with the whole list to show in its place.
  A query is *in view* if a fresh run of the watched keys would start it, even if it then fails.
  Those come first, in that run's order. Those that have left the view follow with empty lists, in
  their previous order. Only `refresh` needs diagnostics that can be compared.
- **Only the two refreshes are compared.** An ordinary request, an undone edit, a discard,
  forgetting or a different function in between neither hides a change nor makes one up. A copy of
  an engine has its own watches and its own previous refresh.
- **A refresh walks what's in view a few times,** however many keys are watched, and not at all if
  the inputs, the watches and the function are untouched and no watched query has been forgotten.
  With 100,000 watched keys over a chain of a million, the first takes 0.4 s, and one after an
  unrelated edit takes 150 ms. A cycle that was found again or has changed is walked a few times
  too, however many of the watched keys fail with it.
- **A result that you're showing costs nothing** until its query runs again, whatever it holds. Only
  then can a refresh compare it, so only then is a watched NaN listed again.

### Large values

A `Frozen` costs nothing to copy, and `==` skips one that both sides share. When a rerun's result
equals the old one, you may be given either, and the results that hold it go on sharing it. So an
edit that changes no result takes about as long as the first request did. If you load equal settings
again, no answer is forgotten, and only the first request compares their `Frozen` parts.

But **`==` never skips a `Frozen` whose type can hold a float, a Map, a Set, a `Cycle` or a type
with its own `equals`.** And it walks a part once for each path that leads there, so if each result
holds the two before, a walk of the 38th takes about 0.4 s, and one of the 50th takes minutes.

| What's walked | When | A way round it |
|-|-|-|
| A result of such a type | Each time that its query reruns | Hold keys in place of other results. Or keep a float's `bits()`, and a sorted List in place of a Map. |
| A result that differs only deep inside | Each time that its query reruns, down to the first difference | Hold keys in place of other results. |
| A watched answer that was worked out anew, as after forgetting | Once, to compare it with the one that you're showing | Hold keys, or stop watching it and watch it again, so that it's listed with no comparison. |
| A result that holds a value which changed and then changed back, while its own query didn't run | Each time that its query reruns, until the result changes | Hold keys, or `forget` the query. |
| Settings of such a type | On each request | Keep floats beside the `Frozen` and not in it, and use a List. Or make the settings an input, which is only compared when you set it. |

A result that holds a key is small, and a query that needs more asks for it with `reader.query`.
Keep diagnostics small too, since a refresh compares all those that are in view.

### Long chains

A query runs inside the one that reads it. With `Engine.new()`, no query ever starts twice in a
round, but a long chain of queries that all have to run can overflow the stack. A program's main
stack held 200,000 very simple ones. A task or a browser has far less room, and so may the thread of
a host that calls you from another language.

So if your users decide the depth, pass `max_nesting`, and a chain can be of any length. Up to that
depth nothing differs. Past it, the engine stops waiting runs with the failure `Postponed`, and
starts them again when what they were reading is ready. The answers are the same, each query still
finishes once, and a request starts at most twice as many runs as it has queries. Let `Postponed`
pass, by catching `Cycle(_)` and not `_`. Failing with one of your own is a panic.

Choose as large a limit as your stack has room for, since a restart repeats a query's work. With
500, no query is restarted more than twice in a request of under 21 million queries. With 1, a query
is restarted for each one that it waits for.

On a chain of a million spreadsheet rows, with two queries to a row, the first request takes about a
second, and confirming it after an unrelated change takes 70 ms. With a discard, memory peaks at
650 MB.

### On a small stack

**The examples' limit of 500 is too much for some threads,** and the engine doesn't know how much
room there is. If a host's call runs out of stack, the handle that held the engine is closed. The
inputs are lost, along with the answers and the watches, so keep what you'd need to set them again.

These are the largest limits that fit a chain of 20,000, called from Python on x86-64 Linux:

| The thread's stack | A cell that adds 1 to another | A cell that interprets a text formula |
|-|-:|-:|
| 128 KiB | about 200 | about 65 |
| 256 KiB | about 830 | about 270 |
| 1 MiB | about 4,600 | about 1,500 |

So on 128 KiB, start with `max_nesting: 50`. The room that a run takes depends on your `evaluate`,
so try a long chain on the real thread. With 96 KiB, no limit fit.

`max_nesting` doesn't limit how deep `==` goes. Comparing two results that were nested 20,000 deep,
and shared no part, ran out of 1 MiB. Results that hold keys in place of other results avoid that.

## What's proved

The engine keeps a *record* of each query's latest run: when it ran, what it read, its diagnostics
and its answer. It also records when each input last changed. The proofs are about what the engine
does with those records. **That the records match what really happened is only tested,** and so is
the promise that you get a fresh run's answers and diagnostics.

The proofs cover every history of calls, of any length and size. They're made for the types and
evaluation functions of the demo and the programs in test/, or for Int where those don't make a
call, and not for every type. None of them is about how long a call takes.

- **Inputs.** Setting or removing an input changes its value and no other's, and says truly whether
  it differed. A query that reads an input gets its present value. That requests leave the inputs
  alone is only tested.
- **Reads are recorded.** Reading an input, or reporting a diagnostic, adds it to the running
  query's record. That each read of another query is recorded, and gives that query's answer, is
  only tested.
- **No stale answer.** A request gives the answer that's recorded for its key. By the records,
  nothing that this depends on, directly or not, has changed since the query that read it last ran,
  or was last found on a cycle. That the key is up to date is checked on every call.
- **No query runs twice in a round.** It's proved that a query isn't run while it's up to date, and
  that asking for it again, with the same function, runs nothing and forgets nothing. No edit
  forgets an answer, and one that's no change doesn't end the round. That a query stays up to date
  while others run is only tested.
- **Early cutoff.** A run starts only if the query has no answer yet, its last run was stopped, or
  something that it read is recorded as changed. Given a result that equals the recorded one, a
  record keeps the one that it has, and notes no change. That a rerun with an equal result really
  leaves its readers alone is only tested, as is that a request runs only what it needs.
- **Diagnostics.** A request returns those that are recorded for its query and for all that it
  depends on, each once, and no others. Each query's own are in order. How those of different
  queries are interleaved is only tested.
- **Cycles.** When a cycle is found, each query on it is reading the next, and each fails, even if
  it catches the failure. Finding it changes no other query. If one of them was running, each one's
  `Cycle` has just those keys, in order from its own. If all were only being confirmed, the keys are
  only tested. Two `Cycle`s are equal just when all their keys are, in order.
- **Discarding** keeps just the queries that were brought up to date in the last `rounds` rounds,
  the watched ones, and all that a watched one last read, directly or not. Their records are
  unchanged, and so are the inputs. A missing input takes up no room afterward, unless one of those
  queries read it. A discard panics only if `rounds` is less than 1.
- **Forgetting** drops just the named queries and those that last read one, directly or not, except
  that it spares any that's recorded as run since an input last changed, and all that those read. It
  returns how many fewer there are, and the other records are unchanged. The latest runs lose just
  the forgotten keys, and keep their order. It changes no input, no watch and nothing that you're
  showing, and doesn't end the round.
- **Watching** a key, or stopping, says truly whether it made a difference, runs nothing and touches
  no other key. A new one goes last. No edit, ordinary request or discard changes the watches, or
  what the next refresh compares with.
- **A refresh is skipped** if the inputs, the watches and the function are untouched since the
  previous one, and no watched query has been forgotten. It then runs nothing, and returns two empty
  lists. That what you're showing is still right is only tested.
- **Any other refresh** passes over each watched answer that's recorded as unchanged since the
  previous refresh. That you're still showing the right answer for those is only tested. Of the
  other watched keys, it lists just those whose recorded answer you aren't showing, each once, in
  watched order. That each is up to date is checked on every call. It also lists just the queries
  whose own recorded diagnostics differ from what you're showing, each once. A query counts as
  having none unless it's watched, or a watched one read it, directly or not. The order of that
  second list, which queries a refresh runs, and its cost are only tested.

Most of these rest on the claims below `State` in incremental.stet, whose terms are in terms.stet.
Nothing proves that a request ends or doesn't panic, or that `max_nesting` bounds the stack.

## What's checked as it runs

The proofs can't follow a call of an evaluation function, so they rely on these checks. Each would
panic, and only a bug in the engine can fail one.

- A query that reads or reports, or whose run has just ended, is the one on top of the stack.
- An answer is only given or listed from a query that's up to date, and no input is set during a
  request.
- With no `max_nesting`, no run starts a second time.

## What's tested

Thousands of random histories of edits, requests, watches, refreshes, discards and forgetting, over
random programs with and without cycles, are compared with a plain model that runs each request from
scratch. They check that:

- results, diagnostics and cycles equal the fresh run's, with and without `max_nesting`;
- a query runs only if the request needs it, and it's new or something that it read has changed;
- with no `max_nesting`, no query starts twice in a round, and with one, none is restarted more
  often than NOTES.md allows;
- a user who applies each refresh's lists shows what the fresh run gives, the lists are in order and
  have nothing that's already showing, and a refresh runs just what ordinary requests would;
- forgetting drops as many queries as it should, and each runs when it's next needed;
- requests leave the inputs alone, and a discard keeps as many queries as it should.

Most of the programs have up to ten queries, and Ints for keys and values. Others have up to 200, or
use variants that hold text, lists and sets. Some histories change the evaluation function or its
stored argument midway, and some branch onto a copy of the engine. test/large_sheet.stet takes a
million rows through the built engine, and test/large_view.stet times 100,000 watched keys over a
million cells, and then forgetting up to a million keys in one call.

Histories of floats check that a refresh only compares the results of queries that have run, and
random projects check that results which share parts stay quick to compare. test/large_values.stet
times large results and reloaded settings, and test/large_cycle.stet times refreshes of long cycles.
test/small_stack.sh calls the engine from Python, on a thread of 128 KiB.

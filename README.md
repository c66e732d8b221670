# incremental

This is an incremental query engine for Stet programs. It's for a program that works out answers
from inputs that keep changing, such as a compiler that rechecks edited files, or a spreadsheet that
redraws its cells. The engine remembers each answer and what was read to get it. After an input
changes, it reruns only the work that the change has reached, and only when you ask for it.

Read [A first program](#a-first-program) and [Watching keys](#watching-keys) to get started. After
those come [the calls](#the-calls), [the details](#details), [the limits](#limits),
[what's proved](#whats-proved) and [what's only tested](#whats-only-tested).

## A first program

Add this folder to your project with `stet add DIR local/incremental`, where DIR is its path.

An *input* is a value that you set, and a *query* is one that the engine works out. Each is named by
a *key*. A query can also report *diagnostics*, such as warnings. You choose types for the keys, the
values and the diagnostics, and write one function that evaluates any query. That function has to
read inputs and other queries through its `reader`, so that the engine knows what each depends on.

This program adds up a bill, and then adds it up again after a price arrives.

```stet
import local/incremental { Engine, Reader }

// A price is an input. A cost and the total are queries.
type Key = price(Text) | cost(Text) | total

fn evaluate(edit reader: Reader<Key, Int, Text>, key: Key) -> Int {
  match key {
    :total => reader.query(:cost("tea")) + reader.query(:cost("jam"))
    :cost(item) | :price(item) => reader.input(:price(item)) else {
      reader.report("{item} has no price")
      0
    }
  }
}

fn main() {
  var engine = Engine<Key, Int, Text>.new(max_nesting: 500)
  engine.set_input(:price("tea"), 3)
  Console.print("the total is {engine.query(:total, evaluate)}")
  Console.print("it reports {engine.diagnostics(:total, evaluate)}")

  engine.set_input(:price("jam"), 4)
  Console.print("the total is {engine.query(:total, evaluate)}")
  Console.print("that ran {engine.last_runs()}")
}
```

It prints these lines. The cost of the tea isn't worked out twice, since its price didn't change.

```text
the total is 3
it reports ["jam has no price"]
the total is 7
that ran [cost("jam"), total]
```

`max_nesting` keeps a long chain of queries from overflowing the stack. A limit of 500 suits a
program's main thread, but is too much [on a small stack](#on-a-small-stack).

demo/main.stet is a larger program to start from, which rechecks files that import each other. Build
it with `stet build demo/main.stet -o tmp/checker`.

## Watching keys

If you're showing answers on a screen, watch their keys. After an edit, `refresh` then tells you
just what to redraw. To try it, put these two functions in place of the first program's `main`.

```stet
fn redraw(edit engine: Engine<Key, Int, Text>) {
  changes = engine.refresh(evaluate)
  for (key, answer) in changes.answers {
    match answer {
      :value(value) => Console.print("{key} is {value}")
      :failure(cycle) => Console.print("{key} fails: {cycle}")
    }
  }

  for (key, problems) in changes.diagnostics { Console.print("{key} reports {problems}") }
}

fn main() {
  var engine = Engine<Key, Int, Text>.new(max_nesting: 500)
  engine.set_input(:price("tea"), 3)
  engine.watch(:total)
  engine.watch(:cost("tea"))
  redraw(edit engine)

  engine.set_input(:price("jam"), 4)
  redraw(edit engine)

  redraw(edit engine)
}
```

The first refresh prints three lines. The second prints the two that differ, and the third prints
nothing.

```text
total is 3
cost("tea") is 3
cost("jam") reports ["jam has no price"]
total is 7
cost("jam") reports []
```

## The calls

A *request* is a call of `query`, `diagnostics` or `refresh`, and nothing else runs a query. A
*round* is all the requests between one change of inputs and the next. A request with a different
evaluation function starts a round too. No query runs twice in a round, unless it's restarted in a
[long chain](#long-chains). You always get what a *fresh run* would give, which is the same request
made of a new engine with the same inputs.

| On an `Engine` | What it does |
|-|-|
| `set_input(key, value)`, `remove_input(key)` | It changes an input, and returns whether that made a difference. |
| `input(key)` | It returns an input's value, or none. |
| `query(key, evaluate)` | It returns a query's result, or fails with a `Cycle`. |
| `diagnostics(key, evaluate)` | It makes the same request, but returns the diagnostics of the query and of all that it reads. |
| `watch(key)`, `unwatch(key)` | It starts or stops watching a key, and returns whether that made a difference. |
| `refresh(evaluate)` | It makes one request for all the watched keys, in order, and returns the answers and diagnostics that have changed. |
| `discard_unused(rounds = 1)` | It drops the queries that no request has needed in the last few rounds, apart from the watched ones and what they last read. |
| `forget(keys)` | It drops those queries and all that last read them, apart from any that it has to spare, and returns how many it dropped. |
| `last_runs()` | It returns the keys that the latest request ran, in the order that they started, less any since forgotten. |
| `memo_count()` | It returns how many queries are remembered. |

| On a `Reader`, in `evaluate` | What it does |
|-|-|
| `input(key)` | It returns an input's value, or none. A missing input is a dependency too. |
| `query(key)` | It returns another query's result. |
| `report(diagnostic)` | It attaches a diagnostic to the running query. |

## Details

### Keys, values and the evaluation function

Inputs and queries share the key type, but are separate. So `input(cell)` can be a formula while
`query(cell)` is its value.

`evaluate` is a named function, so the compiler keeps it from reading files, clocks or your
variables. Give it settings as in `evaluate(_, _, settings)`. Each request compares those, and if
they or the function differ, every remembered answer is cleared. Return your own errors as values.

**Equal values must be interchangeable,** since a result, an input or a setting that's `==` to the
last is no change. `==` ignores the order of a Map or a Set, and the sign of a zero, so changing
just those leaves the old answers. A NaN always counts as a change, so with one in the settings,
each request starts from nothing. Where that matters, use a List, or give your type its own `equals`
that compares a float's `bits()`.

Each read copies its value, so keep a large one in a `Frozen`. That isn't always cheap to compare,
so see [Large values](#large-values).

### Diagnostics

Diagnostics come in the order that a fresh run would report them, and each query's are given once.
Collecting them walks all that the query depends on, so if you need those of several keys, watch the
keys instead.

### Cycles

Queries that need each other's results form a cycle. It fails every query that's on it, even one
that catches the failure. `cycle.keys()` lists them in the order that they read each other, from the
one that was read or requested. A query that's outside the cycle can recover with
`catch Cycle(cycle) { … }`, and then also gets the diagnostics that were reported before the cycle
closed.

Listing a cycle's keys takes time in proportion to its length. So may comparing a `Cycle` with one
from before the cycle changed or was dropped, so don't keep a long one in many results or
diagnostics.

### What a refresh lists

Its `answers` has each watched key that's new, or whose answer differs from the one that the
previous refresh left you with, in the order that the keys were watched. A cycle is an answer, so a
refresh never fails. Drop a key's answer yourself when you stop watching it. If you watch it again,
it's new, and comes last.

Its `diagnostics` has each query whose own list differs, with the whole list to show in its place. A
query is *in view* if a fresh run of the watched keys would start it, even if it then fails. Those
come first, in that run's order. Those that have left the view follow with empty lists, in their
previous order. Only `refresh` needs diagnostics that can be compared.

Only the two refreshes are compared. An ordinary request, an undone edit, a discard, forgetting or a
different function in between neither hides a change nor makes one up.

### Freeing memory

While the function stays the same, the engine keeps every answer until you discard or forget it. The
next request that needs a query that was dropped works it out anew.

`discard_unused` drops the queries that have gone unused. It never drops an input, what the latest
round needed, a watched query, or anything that one last read, directly or not. `rounds` has to be
at least 1.

`forget` drops the answers and diagnostics of the queries that you name, and of each that last read
one, directly or not. What they read stays, and so do the inputs and the watches. Unknown and
repeated keys are passed over. A call takes about as long as a discard, so give it all the keys at
once.

**Change an input before you forget.** No query runs twice in a round, so `forget` spares one that
has run since an input last changed, and all that it read, directly or not. Those aren't counted.
Between a change and the next request, nothing is spared. So to close a file in the demo, call
`checker.remove_input(:source(path))`, and then `checker.forget([:parse(path)])`.

### Copies and panics

An engine is plain data, so a page can keep it in a var. A copy is independent of it, and has its
own watches and its own previous refresh.

A panic in a query is like any other. A page undoes the event that it's in, and a host in another
language loses the handle that held the engine. Elsewhere, to outlive one, make the request on a
copy in `tasks.isolated`, as tests/panics.tests does. That copies all that the engine holds, so for
an error that you expect, return a value.

## Limits

### What a refresh costs

A refresh walks what's in view a few times, however many keys are watched. It walks nothing if the
inputs, the watches and the function are untouched and no watched query has been forgotten. With
100,000 watched keys over a chain of a million, the first refresh takes 0.4 s, and one after an
unrelated edit takes 150 ms. A cycle that stayed, was found again or has changed is walked a few
times at most, however many of the watched keys fail with it.

A result that you're showing costs nothing until its query runs again, whatever it holds. Only then
can a refresh compare it, so only then is a watched NaN listed again.

### Large values

A `Frozen` costs nothing to copy, and `==` skips one that both sides share. When a rerun's result
equals the old one, you may be given either, and the results that hold it go on sharing it. So an
edit that changes no result takes about as long as the first request did. If you load equal settings
again, every answer is kept, and only the first request compares their `Frozen` parts.

But **`==` never skips a `Frozen` whose type can hold a float, a Map, a Set, a `Cycle` or a type
with its own `equals`.** And it walks a part once for each path that leads there, so if each result
holds the two before, a walk of the 38th takes about 0.4 s, and one of the 50th takes minutes.

| What's walked | When | A way round it |
|-|-|-|
| A result of such a type | Each time that its query reruns | Hold keys in place of other results. Or keep a float's `bits()`, and a sorted List in place of a Map. |
| A result that differs only deep inside | Each time that its query reruns, down to the first difference | Hold keys in place of other results. |
| A watched answer that was worked out anew, as after forgetting | Once, to compare it with the one that you're showing | Hold keys, or stop watching it and watch it again, so that it's listed with no comparison. |
| A result that holds a value which changed and then changed back, while its own query didn't run | Each time that its query reruns, until the result changes | Hold keys, or `forget` the query. |
| Settings of such a type | On each request | Keep floats beside the `Frozen` and not in it, and use a List. Or make the settings an input, which is only compared when you set it. |

A result that holds a key is small, and a query that needs more asks for it with `reader.query`.
Keep diagnostics small too, since a refresh compares all those that are in view.

### Long chains

A query runs inside the one that reads it. With `Engine.new()`, no query ever starts twice in a
round, but a long chain of queries that all have to run can overflow the stack. A program's main
stack held 200,000 very simple ones. A task or a browser has far less room, and so may the thread of
a host that calls you from another language.

So if your users decide the depth, pass `max_nesting`, and a chain can be of any length. Up to that
depth nothing differs. Past it, the engine stops waiting runs with the failure `Postponed`, and
starts them again when what they were reading is ready. The answers are the same, each query still
finishes once, and a request starts at most twice as many runs as it has queries. Let `Postponed`
pass, by catching `Cycle(_)` and not `_`. Failing with one of your own is a panic.

Choose as large a limit as your stack has room for, since a restart repeats a query's work. With
500, no query is restarted more than twice in a request of under 21 million queries. With 1, a query
is restarted for each one that it waits for.

On a chain of a million spreadsheet rows, with two queries to a row, the first request takes about a
second, and confirming it after an unrelated change takes 70 ms. With a discard, memory peaks at
650 MB.

### On a small stack

**The examples' limit of 500 is too much for some threads,** and the engine doesn't know how much
room there is. If a host's call runs out of stack, the handle that held the engine is closed. The
inputs are lost, along with the answers and the watches, so keep what you'd need to set them again.

These are the largest limits that fit a chain of 20,000, called from Python on x86-64 Linux:

| The thread's stack | A cell that adds 1 to another | A cell that interprets a text formula |
|-|-:|-:|
| 128 KiB | about 200 | about 65 |
| 256 KiB | about 830 | about 270 |
| 1 MiB | about 4,600 | about 1,500 |

So on 128 KiB, start with `max_nesting: 50`. The room that a run takes depends on your `evaluate`,
so try a long chain on the real thread. With 96 KiB, no limit fit.

`max_nesting` doesn't limit how deep `==` goes. Comparing two results that were nested 20,000 deep,
and shared no part, ran out of 1 MiB. Results that hold keys in place of other results avoid that.

## What's proved

The engine keeps a *record* of each query's latest run: when it ran, what it read, its diagnostics
and its answer. It also records when each input last changed. The proofs are about what the engine
does with those records, so **they don't show that you get a fresh run's answers.** That's among
[what's only tested](#whats-only-tested).

The proofs cover every history of calls, of any length and size. They're made for the types and
evaluation functions of the demo and the programs in test/, or for Int where those don't make a
call, and not for every type. Everything in this list is proved.

- **Inputs.** Setting or removing an input changes its value and no other's, and says truly whether
  it differed. A query that reads an input gets its present value.
- **Records.** Reading an input, or reporting a diagnostic, adds it to the running query's record,
  unless that run has been stopped.
- **Answers.** A request gives the answer that's recorded for its key. By the records, nothing that
  this depends on, directly or not, has changed since the query that read it last ran, or was last
  found on a cycle.
- **Reuse.** A query isn't run while it's up to date. Asking for it again, with the same function,
  runs nothing and drops nothing. No edit drops an answer, and one that's no change doesn't end the
  round.
- **Reruns.** A run starts only if the query has no answer yet, its last run was stopped, or
  something that it read is recorded as changed. Given a result that equals the recorded one, a
  record keeps the one that it has, and notes no change.
- **Diagnostics.** A request returns those that are recorded for its query and for all that it
  depends on, each once, and no others. Each query's own are in order.
- **Cycles.** When a cycle is found, each query on it is reading the next, and each fails, even if
  it catches the failure. Finding it changes no other query. If one of them was running, each one's
  `Cycle` has just those keys, in order from its own. Two `Cycle`s are equal just when all their
  keys are, in order.
- **Discarding.** A discard keeps just the queries that were brought up to date in the last `rounds`
  rounds, the watched ones, and all that a watched one last read, directly or not. Their records are
  unchanged, and so are the inputs. A missing input takes up no room afterward, unless one of those
  queries read it. A discard panics only if `rounds` is less than 1.
- **Forgetting.** `forget` drops just the named queries and those that last read one, directly or
  not, except that it spares any that's recorded as run since an input last changed, and all that
  those read. It returns how many fewer there are, and the other records are unchanged. The latest
  runs lose just the forgotten keys, and keep their order. It changes no input, no watch and nothing
  that you're showing, and doesn't end the round.
- **Watching.** Watching a key, or stopping, says truly whether it made a difference, runs nothing
  and touches no other key. A new one goes last. No edit, ordinary request or discard changes the
  watches, or what the next refresh compares with.
- **A skipped refresh.** If the inputs, the watches and the function are untouched since the
  previous refresh, and no watched query has been forgotten, a refresh runs nothing and returns two
  empty lists.
- **Any other refresh's answers.** It passes over each watched answer that's recorded as unchanged
  since the previous refresh. Of the other watched keys, it lists just those whose recorded answer
  you aren't showing, each once, in watched order.
- **Any other refresh's diagnostics.** It lists just the queries whose own recorded diagnostics
  differ from what you're showing, each once. A query counts as having none unless it's watched, or
  a watched one read it, directly or not.

The claims are on the calls in incremental.stet, and most rest on those in state.stet.

## What's checked as it runs

The proofs can't follow a call of an evaluation function, so they rely on these checks, which are
made on every call. Each would panic, and only a bug in the engine can fail one.

- A query that reads or reports, or whose run has just ended, is the one on top of the stack.
- An answer is only given or listed from a query that's up to date, and no input is set during a
  request.
- With no `max_nesting`, no run starts a second time.

## What's only tested

Nothing in this list is proved.

- **The main promise.** You get a fresh run's answers and diagnostics.
- **Inputs.** Requests leave the inputs alone.
- **Records.** The records match what really happened. Each read of another query is recorded, and
  gives that query's answer.
- **Reuse.** A query stays up to date while others run, so it doesn't run twice in a round.
- **Reruns.** A rerun with an equal result leaves its readers alone, and a request runs only what it
  needs.
- **Diagnostics.** Those of different queries are interleaved as in a fresh run.
- **Cycles.** A `Cycle` has the right keys even if none of its queries was running when it was
  found, since all were only being confirmed.
- **Refreshes.** You're still showing the right answer for a key that a refresh passes over, and all
  that you're showing is still right after a skipped refresh. A refresh runs just what ordinary
  requests would, and lists its diagnostics in order.
- **Limits.** A request ends and doesn't panic, `max_nesting` bounds the stack, and calls take the
  times that are given above.

### How it's tested

Thousands of random histories of edits, requests, watches, refreshes, discards and forgetting, over
random programs with and without cycles, are compared with a plain model that runs each request from
scratch. tests/world.tests has their checks:

- Results, diagnostics and cycles equal the fresh run's, with and without `max_nesting`.
- A query runs only if the request needs it, and it's new or something that it read has changed.
- With no `max_nesting`, no query starts twice in a round. With one, none is restarted more often
  than NOTES.md allows.
- A user who applies each refresh's lists shows what the fresh run gives. The lists are in order and
  have nothing that's already showing, and a refresh runs just what ordinary requests would.
- Forgetting drops as many queries as it should, and each runs when it's next needed.
- Requests leave the inputs alone, and a discard keeps as many queries as it should.

Most of the programs have up to ten queries, and Ints for keys and values. Others have up to 200, or
use variants that hold text, lists and sets. Some histories change the evaluation function or its
stored argument midway, and some branch onto a copy of the engine. test/large_sheet.stet takes a
million rows through the built engine, and test/large_view.stet times 100,000 watched keys over a
million cells, and then forgetting up to a million keys in one call.

Histories of floats check that a refresh only compares the results of queries that have run, and
random projects check that results which share parts stay quick to compare. test/large_values.stet
times large results and reloaded settings, and test/large_cycle.stet times refreshes of long cycles.
test/small_stack.sh calls the engine from Python, on a thread of 128 KiB. test/readme.sh runs
this page's two programs, and checks what they print.

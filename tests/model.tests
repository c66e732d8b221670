// Small programs for the engine to run, and a plain model that runs them from scratch.
import incremental { Cycle, Postponed, Reader }
import ./numbered { Numbered }

// A query's code is a list of lines, which work on a running total. A line that has a condition is
// skipped unless the total equals it, so that what a query reads depends on what it has read.
pub type Program = List<List<Line>>
pub data Line { condition: Int?, action: Action }
pub type Action = input(Int) | query(Int) | recover(Int) | report

pub data Diagnostic { key: Int, total: Int }
pub type Result = value(Int) | cycle(List<Int>)
pub type Read = input(Int) | query(Int)

// There are few values, so that a rerun often gives an equal one.
pub const value_count = 3

fn add(total: Int, value: Int) -> Int { (total + value) % value_count }

fn add_input(total: Int, value: Int?) -> Int { add(total, value.map(it => it + 1) else 0) }

fn add_cycle(total: Int, keys: [Int]) -> Int { add(total, keys[0] + keys.size) }

pub fn numbers<K: Numbered + Key + Copy + Owned>(cycle: Cycle<K>) -> List<Int> {
  cycle.keys().map(key => key.number())
}

pub fn evaluate<K: Numbered + Key + Copy + Owned, V: Numbered + Equal + Copy + Owned>(
  edit reader: Reader<K, V, Diagnostic>,
  name: K,
  program: Program,
) -> V {
  key = name.number()
  var total = 0
  for line in program[key] {
    if line.condition is some(wanted) and total != wanted { continue }
    match line.action {
      :input(other) =>
        total = add_input(total, reader.input(K.for_number(other)).map(it => it.number()))
      :query(other) => total = add(total, reader.query(K.for_number(other)).number())
      :recover(other) => {
        total = add(total, reader.query(K.for_number(other)).number()) catch failure {
          match failure {
            Cycle(cycle) => add_cycle(total, numbers(cycle))

            // A careless query swallows this too, and carries on with a wrong total.
            Postponed => add(total, 1)
          }
        }
      }
      :report => reader.report(Diagnostic { key, total })
    }
  }

  V.for_number(total)
}

// A different function with the same stored argument. It runs each query's lines backward.
pub fn evaluate_backward<K: Numbered + Key + Copy + Owned, V: Numbered + Equal + Copy + Owned>(
  edit reader: Reader<K, V, Diagnostic>,
  name: K,
  program: Program,
) -> V {
  evaluate(edit reader, name, backward(program))
}

pub fn backward(program: Program) -> Program { program.map(lines => lines.reversed()) }

// What happens in a run that starts with nothing remembered.
pub data FreshRun {
  program: Program,
  inputs: Map<Int, Int>,
  results: Map<Int, Result> = Map(),
  reads: Map<Int, List<Read>> = Map(),
  diagnostics: List<Diagnostic> = [],
  started: List<Int> = [],
  active: List<Int> = [],
}

pub fn run_fresh(program: Program, inputs: Map<Int, Int>, keys: [Int]) -> FreshRun {
  var run = FreshRun { program, inputs }
  for key in keys { run.visit(key) }
  run
}

// What a query reported itself. That's nothing if the run never started it.
pub fn FreshRun.own_diagnostics(self, key: Int) -> List<Diagnostic> {
  @diagnostics.filter(diagnostic => diagnostic.key == key)
}

// Gives the key a result, if it has none yet.
fn FreshRun.visit(edit self, key: Int) {
  if @results.has(key) { return }
  if @active.find(key) is some(start) {
    ring = copy @active[start..]
    for index, member in ring { @results[member] = :cycle(ring[index..] + ring[..index]) }
    return
  }

  @started.push(key)
  @active.push(key)
  result = @execute(key)
  @results[key] = result
  _ = @active.pop()
}

fn FreshRun.execute(edit self, key: Int) -> Result {
  var total = 0
  @reads[key] = []
  for line in copy @program[key] {
    if line.condition is some(wanted) and total != wanted { continue }
    match line.action {
      :input(other) => {
        @reads[key].push(:input(other))
        total = add_input(total, @inputs.get(other))
      }
      :query(other) | :recover(other) => {
        @reads[key].push(:query(other))
        @visit(other)

        // A query that has a result before it ends was found on a cycle.
        if @results.get(key) is some(own) { return own }
        match @results[other] {
          :value(value) => total = add(total, value)
          :cycle(keys) if line.action is :recover(_) => total = add_cycle(total, keys)
          :cycle(keys) => return :cycle(keys)
        }
      }
      :report => @diagnostics.push(Diagnostic { key, total })
    }
  }

  :value(total)
}

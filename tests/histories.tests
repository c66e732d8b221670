// Takes random programs through random histories, and checks the rules of NOTES.md at each step.
import incremental { Cycle, Engine }
import random
import ./model { Action, Diagnostic, FreshRun, Line, Program, Read, Result }

const input_count = 4

// What a query did when a request last reached it.
data Seen { result: Result, reads: List<Read>, round: Int, is_stale: Bool = false }

type World {
  program: Program,
  engine: Engine<Int, Int, Diagnostic>,
  max_nesting: Int?,
  inputs: Map<Int, Int> = Map(),
  seen: Map<Int, Seen> = Map(),

  // The queries that requests have reached since an input last changed.
  reached: Set<Int> = Set(),

  // How many rounds of requests there have been.
  round: Int = 0,
}

// Most reads are of later keys, so that programs range from no cycles to many.
fn random_program(edit rng: random.Rng) -> Program {
  size = 2 + rng.below(9)
  backward_tenths = rng.below(5)
  List.filled_by(size, key => List.filled_by(1 + rng.below(6), _ => {
    condition: Int? = if rng.below(2) == 0 { rng.below(model.value_count) } else { none }
    other = if rng.below(10) < backward_tenths { rng.below(size) } else { key + 1 + rng.below(3) }
    action: Action = match rng.below(7) {
      0 => :report
      1 | 2 if other < size => :query(other)
      3 | 4 if other < size => :recover(other)
      else => :input(rng.below(input_count))
    }

    Line { condition, action }
  }))
}

fn World.mark_readers(edit self, changed: Read) {
  for _, edit seen in @seen {
    if seen.reads.has(changed) { seen.is_stale = true }
  }
}

fn World.change(edit self, key: Int, value: Int?) {
  is_change = @inputs.get(key) != value
  if value is some(number) {
    expect @engine.set_input(key, number) == is_change
    @inputs[key] = number
  } else {
    expect @engine.remove_input(key) == is_change
    @inputs.swap_remove(key)
  }

  if is_change {
    @mark_readers(:input(key))
    @reached.clear()
  }
}

fn World.ask(edit self, key: Int) {
  fresh = model.run_fresh(@program, @inputs, key)
  result: Result = (:value(@engine.query(key, model.evaluate(_, _, @program)))) catch Cycle(cycle) {
    :cycle(cycle.keys())
  }

  expect result == fresh.results[key]
  @check_runs(fresh)
}

fn World.ask_for_diagnostics(edit self, key: Int) {
  fresh = model.run_fresh(@program, @inputs, key)
  diagnostics = @engine.diagnostics(key, model.evaluate(_, _, @program)) catch Cycle(cycle) {
    expect fresh.results[key] == :cycle(cycle.keys())
    return @check_runs(fresh)
  }

  expect fresh.results[key] is :value(_) and diagnostics == fresh.diagnostics
  @check_runs(fresh)
}

// Checks that each run of the latest request was needed, and was the only one of its round.
fn World.check_runs(edit self, fresh: FreshRun) {
  for key, result in fresh.results {
    // A failure may count as a change, even if it's the same as before.
    if not @reached.has(key) and (result is :cycle(_) or @seen.get(key)?.result != result) {
      @mark_readers(:query(key))
    }
  }

  runs = @engine.last_runs()
  expect @max_nesting is not none or Set.of(runs).size == runs.size
  expect runs.size <= 2 * fresh.results.size
  for key in runs {
    expect fresh.results.has(key)
    expect not @reached.has(key)
    expect not @seen.has(key) or @seen[key].is_stale
  }

  if @reached.is_empty() { @round += 1 }
  for key, result in fresh.results {
    @seen[key] = Seen { result, reads: fresh.reads[key], round: @round }
    @reached.add(key)
  }
}

fn World.discard(edit self, rounds: Int) {
  runs = @engine.last_runs()
  @engine.discard_unused(rounds)
  @seen.retain((_, seen) => @round - seen.round < rounds)
  expect @engine.last_runs() == runs
}

fn play(seed: u64, max_nesting: Int?) {
  var rng = random.new(seed)
  var world = World {
    program: random_program(edit rng),
    engine: Engine.new(max_nesting),
    max_nesting,
  }

  for _ in 0..100 {
    match rng.below(11) {
      0 => world.change(rng.below(input_count), none)
      1..=3 => world.change(rng.below(input_count), rng.below(model.value_count))
      4..=6 => world.ask(rng.below(world.program.size))
      7 => world.discard(1 + rng.below(4))
      else => world.ask_for_diagnostics(rng.below(world.program.size))
    }

    expect world.engine.memo_count() == world.seen.size
    for key in 0..input_count { expect world.engine.input(key) == world.inputs.get(key) }
  }
}

test "a thousand fixed histories keep the rules" {
  set_time_limit(120s)
  for seed in 0..1000 { play(u64(seed), none) }
}

test "any history keeps the rules" (seed: u64) { play(seed, none) }

test "postponing runs changes no answer or diagnostic" {
  set_time_limit(120s)
  max_nesting = each(1, 2, 3)
  for seed in 0..500 { play(u64(seed), max_nesting) }
}

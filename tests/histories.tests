// Takes random programs through random histories, and checks the rules of NOTES.md at each step.
import incremental { Answer, Cycle, Engine, Evaluate }
import random
import ./model { Action, Diagnostic, FreshRun, Line, Program, Read, Result }
import ./numbered { Name, Numbered, Value }
import ./restarts { check_restarts }

// How large a world's programs may be, and how far on a query's usual reads go.
data Scale { max_queries: Int, input_count: Int, reach: Int }

const small = Scale { max_queries: 10, input_count: 4, reach: 3 }
const large = Scale { max_queries: 200, input_count: 20, reach: 8 }

// What a query did when a request last reached it.
data Seen { result: Result, reads: List<Read>, round: Int, is_stale: Bool = false }

type World<K: Numbered + Key + Copy + Owned, V: Numbered + Equal + Copy + Owned> {
  scale: Scale,
  program: Program,
  engine: Engine<K, V, Diagnostic>,
  max_nesting: Int?,
  is_backward: Bool = false,

  // The `program` and `is_backward` of the latest request.
  last_code: (Program, Bool)? = none,

  inputs: Map<Int, Int> = Map(),
  seen: Map<Int, Seen> = Map(),
  watched: List<Int> = [],

  // What a user would be showing, who applied each refresh's lists.
  shown_answers: Map<Int, Result> = Map(),
  shown_diagnostics: Map<Int, List<Diagnostic>> = Map(),

  // The queries that were in view at the previous refresh, in order.
  last_view: List<Int> = [],

  // The queries that requests have reached since an input last changed, and that are remembered.
  reached: Set<Int> = Set(),

  // The queries that have run since an input or the code last changed. Forgetting never edits this.
  ran: Set<Int> = Set(),

  // How many rounds of requests there have been, and whether the next request starts another.
  round: Int = 0,
  has_edits: Bool = false,
}

// Most reads are of later keys, so that programs range from no cycles to many.
fn random_program(edit rng: random.Rng, scale: Scale) -> Program {
  size = 2 + rng.below(scale.max_queries - 1)
  backward_reads = rng.below(5)
  List.filled_by(size, key => List.filled_by(1 + rng.below(6), _ => {
    condition: Int? = if rng.below(2) == 0 { rng.below(model.value_count) } else { none }
    is_anywhere = rng.below(scale.max_queries) < backward_reads
    other = if is_anywhere { rng.below(size) } else { key + 1 + rng.below(scale.reach) }
    action: Action = match rng.below(7) {
      0 => :report
      1 | 2 if other < size => :query(other)
      3 | 4 if other < size => :recover(other)
      else => :input(rng.below(scale.input_count))
    }

    Line { condition, action }
  }))
}

fn World.mark_readers(edit self, changed: Read) {
  for _, edit seen in @seen {
    if seen.reads.has(changed) { seen.is_stale = true }
  }
}

fn World.change(edit self, key: Int, value: Int?) {
  is_change = @inputs.get(key) != value
  if value is some(number) {
    expect @engine.set_input(K.for_number(key), V.for_number(number)) == is_change
    @inputs[key] = number
  } else {
    expect @engine.remove_input(K.for_number(key)) == is_change
    @inputs.swap_remove(key)
  }

  if is_change {
    @mark_readers(:input(key))
    @reached.clear()
    @ran.clear()
    @has_edits = true
  }
}

fn World.function(self) -> Evaluate<K, V, Diagnostic> {
  if @is_backward { return model.evaluate_backward<K, V>(_, _, @program) }
  model.evaluate<K, V>(_, _, @program)
}

// Changes the evaluation function, or one line of its stored argument.
fn World.change_code(edit self, edit rng: random.Rng) {
  if rng.below(2) == 0 {
    @is_backward = not @is_backward
  } else {
    edit lines = @program[rng.below(@program.size)]
    lines[rng.below(lines.size)].action = :input(rng.below(@scale.input_count))
  }
}

fn World.forget_answers(edit self) {
  @seen.clear()
  @reached.clear()
  @ran.clear()
}

// Returns what a request should give. Code that was changed and then changed back is no change.
fn World.expect_request(edit self, keys: [Int]) -> FreshRun {
  if @last_code != (@program, @is_backward) { @forget_answers() }
  @last_code = (@program, @is_backward)
  model.run_fresh(if @is_backward { model.backward(@program) } else { @program }, @inputs, keys)
}

fn World.ask(edit self, key: Int) {
  fresh = @expect_request([key])
  result: Result = (:value(
    @engine.query(K.for_number(key), @function()).number()
  )) catch Cycle(cycle) {
    :cycle(model.numbers(cycle))
  }

  expect result == fresh.results[key]
  @check_runs(fresh)
}

fn World.ask_for_diagnostics(edit self, key: Int) {
  fresh = @expect_request([key])
  diagnostics = @engine.diagnostics(K.for_number(key), @function()) catch Cycle(cycle) {
    expect fresh.results[key] == :cycle(model.numbers(cycle))
    return @check_runs(fresh)
  }

  expect fresh.results[key] is :value(_) and diagnostics == fresh.diagnostics
  @check_runs(fresh)
}

fn as_result<K: Numbered + Key + Copy + Owned, V: Numbered + Owned>(
  answer: Answer<K, V>,
) -> Result {
  match answer {
    :value(value) => :value(value.number())
    :failure(cycle) => :cycle(model.numbers(cycle))
  }
}

fn World.refresh(edit self) {
  fresh = @expect_request(@watched)
  var asked = copy @engine
  changes = @engine.refresh(@function())

  answers = changes.answers.map(((key, answer)) => (key.number(), as_result(answer)))
  expect answers.map(pair => pair.0)
    == @watched.filter(key => @shown_answers.get(key) != fresh.results[key])
  for (key, result) in answers { @shown_answers[key] = result }
  expect @shown_answers == Map.of(@watched, key => (key, fresh.results[key]))

  view = fresh.started + @last_view.filter(key => not fresh.started.has(key))
  expect changes.diagnostics.map(pair => pair.0.number())
    == view.filter(key => (@shown_diagnostics.get(key) else []) != fresh.own_diagnostics(key))
  for (key, list) in changes.diagnostics { @shown_diagnostics[key.number()] = list }
  for key in 0..@program.size {
    expect (@shown_diagnostics.get(key) else []) == fresh.own_diagnostics(key)
  }

  @last_view = fresh.started

  // It runs just what ordinary requests would.
  var runs = List<K>()
  for key in @watched {
    _ = asked.query(K.for_number(key), @function()) catch Cycle(_) {}
    runs += asked.last_runs()
  }

  expect @engine.last_runs() == runs
  @check_runs(fresh)
}

// Checks that each run of the latest request was needed, and was the only one of its round.
fn World.check_runs(edit self, fresh: FreshRun) {
  for key, result in fresh.results {
    // A failure may count as a change, even if it's the same as before.
    if not @reached.has(key) and (result is :cycle(_) or @seen.get(key)?.result != result) {
      @mark_readers(:query(key))
    }
  }

  runs = @engine.last_runs().map(key => key.number())
  expect @max_nesting is not none or Set.of(runs).size == runs.size
  expect runs.size <= 2 * fresh.results.size
  if @max_nesting is some(limit) { check_restarts(runs, limit) }
  for key in runs {
    expect fresh.results.has(key)
    expect not @reached.has(key) and not @ran.has(key)
    expect not @seen.has(key) or @seen[key].is_stale
  }

  // What isn't remembered has to be worked out.
  for key in fresh.started { expect @seen.has(key) or runs.has(key) }

  @ran.extend(runs)
  if @has_edits { @round += 1 }
  @has_edits = false
  for key, result in fresh.results {
    @seen[key] = Seen { result, reads: fresh.reads[key], round: @round }
    @reached.add(key)
  }
}

fn World.watch(edit self, key: Int) {
  expect @engine.watch(K.for_number(key)) == not @watched.has(key)
  @watched.push_unique(key)
}

fn World.unwatch(edit self, key: Int) {
  expect @engine.unwatch(K.for_number(key)) == @watched.has(key)
  @watched.retain(other => other != key)
  @shown_answers.swap_remove(key)
}

// Adds a query that's remembered, and all that it last read.
fn World.spare(self, key: Int, edit spared: Set<Int>) {
  seen = @seen.get(key) else return
  if not spared.add(key) { return }
  for read in seen.reads {
    if read is :query(other) { @spare(other, edit spared) }
  }
}

fn World.discard(edit self, rounds: Int) {
  runs = @engine.last_runs()
  @engine.discard_unused(rounds)
  var spared = Set<Int>()
  for key in @watched { @spare(key, edit spared) }
  @seen.retain((key, seen) => @round - seen.round < rounds or spared.has(key))
  expect @engine.last_runs() == runs
}

// Whether a query is one of these, or last read one, directly or not.
fn World.depends_on(self, key: Int, named: [Int]) -> Bool {
  var needed = Set<Int>()
  @spare(key, edit needed)
  named.any(other => needed.has(other))
}

fn World.forget(edit self, named: [Int]) {
  var spared = Set<Int>()
  for key in @ran { @spare(key, edit spared) }
  forgotten = @seen.keys().filter(key => not spared.has(key) and @depends_on(key, named))

  runs = @engine.last_runs()
  expect @engine.forget(named.map(key => K.for_number(key))) == forgotten.size
  expect @engine.last_runs() == runs.filter(key => not forgotten.has(key.number()))
  for key in forgotten {
    @seen.swap_remove(key)
    @reached.swap_remove(key)
  }
}

fn World.new(edit rng: random.Rng, scale: Scale, max_nesting: Int?) -> World<K, V> {
  World {
    scale,
    program: random_program(edit rng, scale),
    engine: Engine.new(max_nesting),
    max_nesting,
  }
}

fn World.take_step(edit self, edit rng: random.Rng) {
  match rng.below(11) {
    0 => @change(rng.below(@scale.input_count), none)
    1..=3 => @change(rng.below(@scale.input_count), rng.below(model.value_count))
    4..=6 => @ask(rng.below(@program.size))
    7 => @discard(1 + rng.below(4))
    else => @ask_for_diagnostics(rng.below(@program.size))
  }

  @check_contents()
}

fn World.take_watching_step(edit self, edit rng: random.Rng) {
  match rng.below(16) {
    0 => @unwatch(rng.choice(@watched) else 0)
    1 => @unwatch(rng.below(@program.size))
    2 | 3 => @watch(rng.below(@program.size))
    4..=6 => @refresh()
    else => @take_step(edit rng)
  }

  @check_contents()
}

// The keys may be none, repeated, or just past the program's last.
fn World.take_forgetting_step(edit self, edit rng: random.Rng) {
  count = rng.below(4)
  @forget(List.filled_by(count, _ => rng.below(@program.size + 1)))
  @check_contents()
}

fn World.check_contents(self) {
  expect @engine.memo_count() == @seen.size
  for key in 0..@scale.input_count {
    expect @engine.input(K.for_number(key)).map(it => it.number()) == @inputs.get(key)
  }
}

fn play<K: Numbered + Key + Copy + Owned, V: Numbered + Equal + Copy + Owned>(
  seed: u64,
  scale: Scale,
  max_nesting: Int?,
) {
  var rng = random.new(seed)
  var world = World<K, V>.new(edit rng, scale, max_nesting)
  for _ in 0..100 { world.take_step(edit rng) }
}

test "a thousand fixed histories keep the rules" {
  set_time_limit(120s)
  for seed in 0..1000 { play<Int, Int>(u64(seed), small, none) }
}

test "any history keeps the rules" (seed: u64) { play<Int, Int>(seed, small, none) }

test "postponing runs changes no answer or diagnostic" {
  set_time_limit(120s)
  max_nesting = each(1, 2, 3)
  for seed in 0..500 { play<Int, Int>(u64(seed), small, max_nesting) }
}

test "keys and values may be variants that own memory" {
  set_time_limit(120s)
  max_nesting: Int? = each(none, 2)
  for seed in 0..200 { play<Name, Value>(u64(seed), small, max_nesting) }
}

test "programs of up to 200 queries keep the rules" {
  set_time_limit(120s)
  max_nesting: Int? = each(none, 1, 5)
  for seed in 0..100 { play<Int, Int>(u64(seed), large, max_nesting) }
}

test "the evaluation function and its stored arguments may change at any time" {
  set_time_limit(120s)
  max_nesting: Int? = each(none, 2)
  for seed in 0..300 {
    var rng = random.new(seed)
    var world = World<Int, Int>.new(edit rng, small, max_nesting)
    for _ in 0..100 {
      if rng.below(8) == 0 { world.change_code(edit rng) }
      world.take_step(edit rng)
    }
  }
}

// A page's var, a server's shared state and an isolated task each need a value to be plain data.
fn copy_of<T: Copy + Owned>(value: T) -> T { value }

// Takes a history down a side branch now and then, on a copy of the engine, and may stay there.
fn play_with_branches<K: Numbered + Key + Copy + Owned, V: Numbered + Equal + Copy + Owned>(
  seed: u64,
  max_nesting: Int?,
) {
  var rng = random.new(seed)
  var world = World<K, V>.new(edit rng, small, max_nesting)
  for _ in 0..10 {
    var branch = copy_of(world)
    for _ in 0..5 {
      branch.take_step(edit rng)
      world.take_step(edit rng)
    }

    if rng.below(2) == 0 { world = branch }
  }
}

test "an engine is plain data, and each copy keeps the rules by itself" {
  set_time_limit(120s)
  max_nesting: Int? = each(none, 2)
  for seed in 0..200 {
    play_with_branches<Int, Int>(u64(seed), max_nesting)
    play_with_branches<Name, Value>(u64(seed), max_nesting)
  }
}

// Watches keys among all else that a history may do, and now and then changes the code or goes on
// with a copy of the engine.
fn play_watching<K: Numbered + Key + Copy + Owned, V: Numbered + Equal + Copy + Owned>(
  seed: u64,
  scale: Scale,
  max_nesting: Int?,
  forgets: Bool = false,
) {
  var rng = random.new(seed)
  var world = World<K, V>.new(edit rng, scale, max_nesting)
  for _ in 0..150 {
    if forgets and rng.below(5) == 0 { world.take_forgetting_step(edit rng) }
    if rng.below(30) == 0 { world.change_code(edit rng) }
    if rng.below(30) == 0 {
      var branch = copy_of(world)
      for _ in 0..5 { branch.take_watching_step(edit rng) }
      if rng.below(2) == 0 { world = branch }
    }

    world.take_watching_step(edit rng)
  }
}

test "histories that watch keys keep the rules" {
  set_time_limit(120s)
  max_nesting: Int? = each(none, 1, 2)
  for seed in 0..300 { play_watching<Int, Int>(u64(seed), small, max_nesting) }
  for seed in 0..50 { play_watching<Name, Value>(u64(seed), small, max_nesting) }
  for seed in 0..30 { play_watching<Int, Int>(u64(seed), large, max_nesting) }
}

test "any history that watches keys keeps the rules" (seed: u64) {
  play_watching<Int, Int>(seed, small, none)
}

test "histories that forget keys keep the rules" {
  set_time_limit(120s)
  max_nesting: Int? = each(none, 1, 2)
  for seed in 0..300 {
    play_watching<Int, Int>(u64(seed), small, max_nesting, forgets: true)
  }

  for seed in 0..50 {
    play_watching<Name, Value>(u64(seed), small, max_nesting, forgets: true)
  }

  for seed in 0..30 {
    play_watching<Int, Int>(u64(seed), large, max_nesting, forgets: true)
  }
}

test "any history that forgets keys keeps the rules" (seed: u64) {
  play_watching<Int, Int>(seed, small, none, forgets: true)
}

// The checker for random histories. A World makes each call on a real engine, and checks what comes
// back against the plain model and the rules of NOTES.md. playing.tests chooses the calls.
import incremental { Answer, Cycle, Engine, Evaluate }
import ./model { Diagnostic, FreshRun, Program, Read, Result }
import ./numbered { Numbered }
import ./restarts { check_restarts }

// What a query did when a request last reached it.
data Seen { result: Result, reads: List<Read>, round: Int, is_stale: Bool = false }

pub type World<K: Numbered + Key + Copy + Owned, V: Numbered + Equal + Copy + Owned> {
  // These two are the code that requests run, which a history may change at any time.
  pub program: Program,
  pub is_backward: Bool = false,

  engine: Engine<K, V, Diagnostic>,
  max_nesting: Int?,

  // The `program` and `is_backward` of the latest request.
  last_code: (Program, Bool)? = none,

  inputs: Map<Int, Int> = Map(),
  seen: Map<Int, Seen> = Map(),
  pub readonly watched: List<Int> = [],

  // What a user would be showing, who applied each refresh's lists.
  shown_answers: Map<Int, Result> = Map(),
  shown_diagnostics: Map<Int, List<Diagnostic>> = Map(),

  // The queries that were in view at the previous refresh, in order.
  last_view: List<Int> = [],

  // The queries that requests have reached since an input last changed, and that are remembered.
  reached: Set<Int> = Set(),

  // The queries that have run since an input or the code last changed. Forgetting never edits this.
  ran: Set<Int> = Set(),

  // How many rounds of requests there have been, and whether the next request starts another.
  round: Int = 0,
  has_edits: Bool = false,
}

pub fn World.new(take program: Program, max_nesting: Int?) -> World<K, V> {
  World { program, engine: Engine.new(max_nesting), max_nesting }
}

fn World.mark_readers(edit self, changed: Read) {
  for _, edit seen in @seen {
    if seen.reads.has(changed) { seen.is_stale = true }
  }
}

pub fn World.change(edit self, key: Int, value: Int?) {
  is_change = @inputs.get(key) != value
  if value is some(number) {
    expect @engine.set_input(K.for_number(key), V.for_number(number)) == is_change
    @inputs[key] = number
  } else {
    expect @engine.remove_input(K.for_number(key)) == is_change
    @inputs.swap_remove(key)
  }

  if is_change {
    @mark_readers(:input(key))
    @reached.clear()
    @ran.clear()
    @has_edits = true
  }
}

fn World.function(self) -> Evaluate<K, V, Diagnostic> {
  if @is_backward { return model.evaluate_backward<K, V>(_, _, @program) }
  model.evaluate<K, V>(_, _, @program)
}

fn World.clear_answers(edit self) {
  @seen.clear()
  @reached.clear()
  @ran.clear()
}

// Returns what a request should give. Code that was changed and then changed back is no change.
fn World.expect_request(edit self, keys: [Int]) -> FreshRun {
  if @last_code != (@program, @is_backward) { @clear_answers() }
  @last_code = (@program, @is_backward)
  model.run_fresh(if @is_backward { model.backward(@program) } else { @program }, @inputs, keys)
}

pub fn World.ask(edit self, key: Int) {
  fresh = @expect_request([key])
  result: Result = (:value(
    @engine.query(K.for_number(key), @function()).number()
  )) catch Cycle(cycle) {
    :cycle(model.numbers(cycle))
  }

  expect result == fresh.results[key]
  @check_runs(fresh)
}

pub fn World.ask_for_diagnostics(edit self, key: Int) {
  fresh = @expect_request([key])
  diagnostics = @engine.diagnostics(K.for_number(key), @function()) catch Cycle(cycle) {
    expect fresh.results[key] == :cycle(model.numbers(cycle))
    return @check_runs(fresh)
  }

  expect fresh.results[key] is :value(_) and diagnostics == fresh.diagnostics
  @check_runs(fresh)
}

fn as_result<K: Numbered + Key + Copy + Owned, V: Numbered + Owned>(
  answer: Answer<K, V>,
) -> Result {
  match answer {
    :value(value) => :value(value.number())
    :failure(cycle) => :cycle(model.numbers(cycle))
  }
}

pub fn World.refresh(edit self) {
  fresh = @expect_request(@watched)
  var asked = copy @engine
  changes = @engine.refresh(@function())

  answers = changes.answers.map(((key, answer)) => (key.number(), as_result(answer)))
  expect answers.map(pair => pair.0)
    == @watched.filter(key => @shown_answers.get(key) != fresh.results[key])
  for (key, result) in answers { @shown_answers[key] = result }
  expect @shown_answers == Map.of(@watched, key => (key, fresh.results[key]))

  view = fresh.started + @last_view.filter(key => not fresh.started.has(key))
  expect changes.diagnostics.map(pair => pair.0.number())
    == view.filter(key => (@shown_diagnostics.get(key) else []) != fresh.own_diagnostics(key))
  for (key, list) in changes.diagnostics { @shown_diagnostics[key.number()] = list }
  for key in 0..@program.size {
    expect (@shown_diagnostics.get(key) else []) == fresh.own_diagnostics(key)
  }

  @last_view = fresh.started

  // It runs just what ordinary requests would.
  var runs = List<K>()
  for key in @watched {
    _ = asked.query(K.for_number(key), @function()) catch Cycle(_) {}
    runs += asked.last_runs()
  }

  expect @engine.last_runs() == runs
  @check_runs(fresh)
}

// Checks that each run of the latest request was needed, and was the only one of its round.
fn World.check_runs(edit self, fresh: FreshRun) {
  for key, result in fresh.results {
    // A failure may count as a change, even if it's the same as before.
    if not @reached.has(key) and (result is :cycle(_) or @seen.get(key)?.result != result) {
      @mark_readers(:query(key))
    }
  }

  runs = @engine.last_runs().map(key => key.number())
  expect @max_nesting is not none or Set.of(runs).size == runs.size
  expect runs.size <= 2 * fresh.results.size
  if @max_nesting is some(limit) { check_restarts(runs, limit) }
  for key in runs {
    expect fresh.results.has(key)
    expect not @reached.has(key) and not @ran.has(key)
    expect not @seen.has(key) or @seen[key].is_stale
  }

  // What isn't remembered has to be worked out.
  for key in fresh.started { expect @seen.has(key) or runs.has(key) }

  @ran.extend(runs)
  if @has_edits { @round += 1 }
  @has_edits = false
  for key, result in fresh.results {
    @seen[key] = Seen { result, reads: fresh.reads[key], round: @round }
    @reached.add(key)
  }
}

pub fn World.watch(edit self, key: Int) {
  expect @engine.watch(K.for_number(key)) == not @watched.has(key)
  @watched.push_unique(key)
}

pub fn World.unwatch(edit self, key: Int) {
  expect @engine.unwatch(K.for_number(key)) == @watched.has(key)
  @watched.retain(other => other != key)
  @shown_answers.swap_remove(key)
}

// Returns those of these queries that are remembered, and all that they last read, directly or not.
fn World.with_dependencies(self, keys: [Int]) -> Set<Int> {
  var found = Set<Int>()
  for key in keys { @add_with_dependencies(key, edit found) }
  found
}

fn World.add_with_dependencies(self, key: Int, edit found: Set<Int>) {
  seen = @seen.get(key) else return
  if not found.add(key) { return }
  for read in seen.reads {
    if read is :query(other) { @add_with_dependencies(other, edit found) }
  }
}

pub fn World.discard(edit self, rounds: Int) {
  runs = @engine.last_runs()
  @engine.discard_unused(rounds)
  in_view = @with_dependencies(@watched)
  @seen.retain((key, seen) => @round - seen.round < rounds or in_view.has(key))
  expect @engine.last_runs() == runs
}

// Whether a query is one of these, or last read one, directly or not.
fn World.depends_on(self, key: Int, named: [Int]) -> Bool {
  needed = @with_dependencies([key])
  named.any(other => needed.has(other))
}

pub fn World.forget(edit self, named: [Int]) {
  spared = @with_dependencies(@ran.keys())
  forgotten = @seen.keys().filter(key => not spared.has(key) and @depends_on(key, named))

  runs = @engine.last_runs()
  expect @engine.forget(named.map(key => K.for_number(key))) == forgotten.size
  expect @engine.last_runs() == runs.filter(key => not forgotten.has(key.number()))
  for key in forgotten {
    @seen.swap_remove(key)
    @reached.swap_remove(key)
  }
}

pub fn World.check_contents(self, input_count: Int) {
  expect @engine.memo_count() == @seen.size
  for key in 0..input_count {
    expect @engine.input(K.for_number(key)).map(it => it.number()) == @inputs.get(key)
  }
}

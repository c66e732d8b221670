// A NaN differs from itself, so a refresh that compares a watched one gives itself away by listing
// it. These histories check that it compares just the results of queries that have run.
import incremental { Engine, Reader }
import random

const size = 4

// The second half of the queries add the first half's results to their own inputs.
fn evaluate(edit reader: Reader<Int, F64, Text>, key: Int, extra: Int) -> F64 {
  own = (reader.input(key) else 0.0) + F64(extra)
  if key < size / 2 { own } else { own + reader.query(key - size / 2) }
}

type Viewer {
  engine: Engine<Int, F64, Text> = Engine.new(),
  inputs: List<F64> = List.filled(size + 1, 0.0),  // Nothing reads the last.
  extra: Int = 0,
  watched: List<Int> = [],
  shown: Map<Int, F64> = Map(),

  // The queries that have run since the previous refresh.
  ran: Set<Int> = Set(),
}

fn Viewer.fresh(self, key: Int) -> F64 {
  var engine = Engine<Int, F64, Text>.new()
  for input, value in @inputs { engine.set_input(input, value) }
  engine.query(key, evaluate(_, _, @extra))
}

fn Viewer.refresh(edit self) {
  answers = @engine.refresh(evaluate(_, _, @extra)).answers
  @ran.extend(@engine.last_runs())
  expect answers.map(pair => pair.0)
    == @watched.filter(key => not @shown.has(key) or (@ran.has(key) and @shown[key] != @fresh(key)))
  @ran.clear()

  for (key, answer) in answers {
    if answer is :value(value) { @shown[key] = value }
  }

  for key in @watched { expect "{@shown[key]}" == "{@fresh(key)}" }
}

fn Viewer.take_step(edit self, edit rng: random.Rng) {
  key = rng.below(size)
  match rng.below(13) {
    0..=2 => {
      input = rng.below(size + 1)
      @inputs[input] = [0.0 / 0.0, 1.0, 2.0][rng.below(3)]
      @engine.set_input(input, @inputs[input])
    }
    3 => {
      _ = @engine.query(key, evaluate(_, _, @extra))
      @ran.extend(@engine.last_runs())
    }
    4 | 5 => {
      @engine.watch(key)
      @watched.push_unique(key)
    }
    6 => {
      @engine.unwatch(key)
      @watched.retain(other => other != key)
      @shown.swap_remove(key)
    }
    7 => @engine.discard_unused()
    8 => @engine.forget([key])
    9 => @extra = rng.below(2)
    else => @refresh()
  }
}

test "a refresh only looks at results whose queries have run, and misses no change" (seed: u64) {
  var rng = random.new(seed), viewer = Viewer {}
  for _ in 0..300 { viewer.take_step(edit rng) }
}

// Times how long the engine takes to find that something large hasn't changed. Each case would take
// minutes if that were compared part by part for every query.
import incremental { Engine, Evaluate, Reader }
import random
import ./support/checks { check, timed }

data Module { imports: List<Frozen<Module>> = [], number: Int }

// Each module reads the manifest, which is input 0, and holds the one before.
// allow(may-not-terminate): the chain ends at module 1.
fn load(edit reader: Reader<Int, Frozen<Module>, Text>, number: Int) -> Frozen<Module> {
  _ = reader.input(0)
  Frozen.of(Module { imports: if number > 1 { [reader.query(number - 1)] } else { [] }, number })
}

fn edit_manifest_of_chain() {
  var project = Engine<Int, Frozen<Module>, Text>.new(max_nesting: 500)
  for version in 1..=2 {
    project.set_input(0, Frozen.of(Module { number: version }))
    module = project.query(200_000, load)
    check(module.number == 200_000 and module.imports.map(it => it.number) == [199_999], "module")
  }
}

type Names = Frozen<List<Text>>

fn names(count: Int) -> Names { Frozen.of(List.filled_by(count, index => "name {index}")) }

// Each query reads the manifest too, and its whole result is input 1.
fn pass_on(edit reader: Reader<Int, Names, Text>, _key: Int) -> Names {
  _ = reader.input(0)
  reader.input(1) else panic("the names are set first")
}

fn edit_manifest_of_one_result() {
  var engine = Engine<Int, Names, Text>.new(max_nesting: 500)
  engine.set_input(1, names(200_000))
  for version in 1..=2 {
    engine.set_input(0, names(version))
    for key in 1..=100_000 { check(engine.query(key, pass_on).size == 200_000, "names") }
  }
}

// The result isn't frozen, so copying it would cost as much as comparing it.
fn tabulate(edit _reader: Reader<Int, List<F64>, Text>, count: Int) -> List<F64> {
  List.filled_by(count, index => F64(index))
}

fn poke_beside_table() {
  var engine = Engine<Int, List<F64>, Text>.new(max_nesting: 500)
  engine.watch(1_000_000)
  for poke in 0..100_000 {
    engine.set_input(0, [F64(poke)])
    if poke == 10 { check(engine.forget([1_000_000]) == 1, "number forgotten") }
    check(engine.refresh(tabulate).answers.size == Int(poke == 0), "answers")
  }
}

fn count_names(edit _reader: Reader<Int, Int, Text>, _key: Int, settings: Names) -> Int {
  settings.size
}

fn reload_settings() {
  var engine = Engine<Int, Int, Text>.new(max_nesting: 500)
  for runs in [1, 0] {
    settings = names(100_000)
    for key in 1..=100_000 {
      check(engine.query(key, count_names(_, _, settings)) == 100_000, "count")
      check(engine.last_runs().size == runs, "runs")
    }
  }

  check(engine.query(1, count_names(_, _, names(100_001))) == 100_001, "new count")
  check(engine.last_runs() == [1] and engine.memo_count() == 1, "memos")
}

fn give_settings(edit reader: Reader<Int, Names, Text>, key: Int, settings: Names) -> Names {
  _ = reader.input(key)
  settings
}

// Only a reload may cost the settings' size, whatever calls follow it. The results hold the
// settings, so this would also be slow if a rerun's held a different copy from the last run's.
fn reload_among_any_calls() {
  var rng = random.new(1), engine = Engine<Int, Names, Text>.new(max_nesting: 500)
  for key in 0..3 { engine.watch(key) }
  for load_number in 0..6 {
    count = 200_000 + load_number / 3
    evaluate: Evaluate<Int, Names, Text> = give_settings(_, _, names(count))
    for _ in 0..100_000 {
      key = rng.below(6)
      match rng.below(6) {
        0 => check(engine.query(key, evaluate).size == count, "names")
        1 => check(engine.diagnostics(key, evaluate).is_empty(), "diagnostics")
        2 => _ = engine.refresh(evaluate)
        3 => engine.discard_unused()
        else => engine.set_input(key, names(rng.below(2)))
      }
    }
  }
}

fn main() {
  timed("a harmless edit to a chain of modules", () => edit_manifest_of_chain())
  timed("a harmless edit to queries that give one value", () => edit_manifest_of_one_result())
  timed("unrelated edits while a large result is watched", () => poke_beside_table())
  timed("requests after the settings are reloaded", () => reload_settings())
  timed("any calls among reloads", () => reload_among_any_calls())
}

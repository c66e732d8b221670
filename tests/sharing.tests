// Results that hold each other. Comparing two part by part would take 2^n steps or so, which makes
// a test here run out of time.
import incremental { Engine, Evaluate, Reader }
import random

data Module { imports: List<Frozen<Module>> = [], number: Int }

type Project = Engine<Int, Frozen<Module>, Text>

// The key of the input that every module reads.
const manifest = 0

fn numbered(number: Int) -> Frozen<Module> { Frozen.of(Module { number }) }

// Each module imports the two before it.
fn imported_keys(key: Int) -> List<Int> { [key - 2, key - 1].filter(other => other >= 1) }

// Reads the manifest, and then returns the results of the modules that this one imports.
fn read_imports<V: Equal + Copy + Owned>(edit reader: Reader<Int, V, Text>, key: Int) -> List<V> {
  _ = reader.input(manifest)
  imported_keys(key).map(other => reader.query(other))
}

fn load(edit reader: Reader<Int, Frozen<Module>, Text>, key: Int) -> Frozen<Module> {
  imports = read_imports(edit reader, key)
  Frozen.of(Module { imports, number: reader.input(key)?.number else key })
}

test "an edit that changes no result is quick, though results share parts" {
  var project = Project.new(max_nesting: 500)
  for version in 1..=3 {
    project.set_input(manifest, numbered(version))
    module = project.query(50, load)
    expect module.number == 50 and module.imports.map(it => it.number) == [48, 49]
    expect project.last_runs().sorted() == List.filled_by(50, index => index + 1)
  }
}

// Which inputs a module reads and ignores, and which other modules it holds.
data Source { ignored: List<Int>, imports: List<Int> }

fn load_source(
  edit reader: Reader<Int, Frozen<Module>, Text>,
  key: Int,
  sources: List<Source>,
) -> Frozen<Module> {
  for input in sources[key].ignored { _ = reader.input(input) }
  imports = sources[key].imports.map(other => reader.query(other))
  Frozen.of(Module { imports, number: reader.input(key)?.number else key })
}

// The inputs that are ignored are -1, -2 and -3.
fn random_sources(edit rng: random.Rng) -> List<Source> {
  List.filled_by(60, key => {
    ignored = [-1, -2, -3].filter(_ => rng.below(3) > 0)
    count = if key == 0 { 0 } else { 2 + rng.below(3) }
    Source { ignored, imports: List.filled_by(count, _ => max(0, key - 1 - rng.below(3))) }
  })
}

test "no edit to any project makes a request compare the parts that results share" (seed: u64) {
  var rng = random.new(seed), project = Project.new(max_nesting: 2 + rng.below(100))
  sources = random_sources(edit rng)
  for version in 100..120 {
    edited = if rng.below(4) == 0 { rng.below(sources.size) } else { -1 - rng.below(3) }
    project.set_input(edited, numbered(version))
    if rng.below(8) == 0 { project.forget([rng.below(sources.size)]) }
    if rng.below(8) == 0 { project.discard_unused() }

    key = rng.below(sources.size)
    number = project.query(key, load_source(_, _, sources)).number
    expect number == (project.input(key)?.number else key)
  }
}

// Refreshes, and returns how many queries ran and which keys were listed.
fn refreshed<V: Equal + Copy + Owned>(
  edit engine: Engine<Int, V, Text>,
  take evaluate: Evaluate<Int, V, Text>,
) -> (Int, List<Int>) {
  changes = engine.refresh(evaluate)
  expect changes.diagnostics.is_empty()
  (engine.last_runs().size, changes.answers.map(pair => pair.0))
}

// The key of an input that nothing reads.
const unread = -1

test "a watched module is only listed when it has changed" {
  var project = Project.new(max_nesting: 500)
  project.watch(50)
  expect refreshed(edit project, load) == (50, [50])
  project.set_input(manifest, numbered(1))
  expect refreshed(edit project, load) == (50, [])
  project.set_input(unread, numbered(1))
  expect refreshed(edit project, load) == (0, [])

  project.set_input(1, numbered(7))
  _ = project.query(50, load)
  project.set_input(unread, numbered(2))
  expect refreshed(edit project, load) == (0, [50])
}

// A float may not equal itself, so `==` skips no part of this.
data Weighted { imports: List<Frozen<Weighted>> = [], number: Int, weight: F64 = 1.5 }

fn weigh(edit reader: Reader<Int, Frozen<Weighted>, Text>, key: Int) -> Frozen<Weighted> {
  imports = read_imports(edit reader, key)
  Frozen.of(Weighted { imports, number: reader.input(key)?.number else key })
}

test "an unrelated edit doesn't cost the size of a watched result that holds floats" {
  var project = Engine<Int, Frozen<Weighted>, Text>.new(max_nesting: 500)
  project.watch(50)
  expect refreshed(edit project, weigh) == (50, [50])
  project.set_input(unread, Frozen.of(Weighted { number: 1 }))
  expect refreshed(edit project, weigh) == (0, [])
  project.discard_unused()
  project.set_input(unread, Frozen.of(Weighted { number: 2 }))
  expect refreshed(edit project, weigh) == (0, [])
}

fn read_float(edit reader: Reader<Int, F64, Text>, key: Int) -> F64 { reader.input(key) else 0.0 }

test "a watched NaN is listed again only if its query has run" {
  var engine = Engine<Int, F64, Text>.new(max_nesting: 500)
  engine.set_input(1, 0.0 / 0.0)
  engine.watch(1)
  expect refreshed(edit engine, read_float) == (1, [1])
  engine.set_input(unread, 1.0)
  expect refreshed(edit engine, read_float) == (0, [])
  engine.set_input(1, 0.0 / 0.0)
  expect refreshed(edit engine, read_float) == (1, [1])
}

// These are README.md's two ways to keep floats from making a rerun slow to compare.
data Linked { imports: List<Int> = [], weight: F64 }

fn link(edit reader: Reader<Int, Linked, Text>, key: Int) -> Linked {
  var weight = 1.5
  for imported in read_imports(edit reader, key) { weight += imported.weight }
  Linked { imports: imported_keys(key), weight }
}

test "a harmless edit is quick if results with floats hold each other's keys" {
  var project = Engine<Int, Linked, Text>.new(max_nesting: 500)
  project.watch(50)
  expect refreshed(edit project, link) == (50, [50])
  project.set_input(manifest, Linked { weight: 0.0 })
  expect refreshed(edit project, link) == (50, [])
}

data Packed { imports: List<Frozen<Packed>> = [], weight_bits: u64 }

fn pack(edit reader: Reader<Int, Frozen<Packed>, Text>, key: Int) -> Frozen<Packed> {
  imports = read_imports(edit reader, key)
  Frozen.of(Packed { imports, weight_bits: F64(key).bits() })
}

test "a harmless edit is quick if results that share parts hold their floats as bits" {
  var project = Engine<Int, Frozen<Packed>, Text>.new(max_nesting: 500)
  project.watch(50)
  expect refreshed(edit project, pack) == (50, [50])
  project.set_input(manifest, Frozen.of(Packed { weight_bits: 0 }))
  expect refreshed(edit project, pack) == (50, [])
}

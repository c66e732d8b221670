// Results that hold each other. Comparing two part by part would take 2^n steps or so, which makes
// a test here run out of time.
import incremental { Engine, Reader }

data Module { imports: List<Frozen<Module>> = [], number: Int }

type Project = Engine<Int, Frozen<Module>, Text>

// The key of the input that every module reads.
const manifest = 0

fn numbered(number: Int) -> Frozen<Module> { Frozen.of(Module { number }) }

fn load(edit reader: Reader<Int, Frozen<Module>, Text>, key: Int) -> Frozen<Module> {
  _ = reader.input(manifest)
  var imports = List<Frozen<Module>>()
  for other in max(1, key - 2)..key { imports.push(reader.query(other)) }
  Frozen.of(Module { imports, number: reader.input(key)?.number else key })
}

test "an edit that changes no result is quick, though results share parts" {
  var project = Project.new(max_nesting: 500)
  for version in 1..=3 {
    project.set_input(manifest, numbered(version))
    module = project.query(50, load)
    expect module.number == 50 and module.imports.map(it => it.number) == [48, 49]
    expect project.last_runs().sorted() == List.filled_by(50, index => index + 1)
  }
}

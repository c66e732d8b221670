// A checker for a tiny language, which rechecks a project as its files are edited. Each line of a
// file is "import FILE", "define NAME" or "use NAME". A file can use the names that it defines, and
// those of every file that it imports, directly or not.
import incremental { Cycle, Engine, Reader }

// A key is one of these queries, or `source`, which is the input that holds a file's text.
type Key = source(Text) | parse(Text) | names(Text) | check(Text) | project(List<Text>)

type Value = text(Text) | parsed(File) | names(Set<Text>) | checked

data File { imports: List<Text> = [], defines: List<Text> = [], uses: List<Text> = [] }
data Problem { file: Text, message: Text }

type Checker = Engine<Key, Value, Problem>
type CheckReader = Reader<Key, Value, Problem>

// allow(may-not-terminate): there are only so many files, and the engine stops a cycle.
fn evaluate(edit reader: CheckReader, key: Key) -> Value {
  match key {
    :source(_) => panic("a file's source is an input, and not a query")
    :parse(path) => :parsed(parse(edit reader, path))
    :names(path) => :names(visible_names(edit reader, path))
    :check(path) => {
      check(edit reader, path)
      :checked
    }
    :project(paths) => {
      for path in paths { _ = reader.query(:check(path)) }
      :checked
    }
  }
}

// These two unwrap a query's result, so that the rest of the code has its own types.
fn file_of(edit reader: CheckReader, path: Str) -> File {
  :parsed(file) = reader.query(:parse(path)) else panic("parse gives a file")
  file
}

fn names_of(edit reader: CheckReader, path: Str) -> Set<Text> {
  :names(names) = reader.query(:names(path)) else panic("names gives a set")
  names
}

fn parse(edit reader: CheckReader, path: Str) -> File {
  if reader.input(:source(path)) is not some(:text(source)) {
    reader.report(Problem { file: path, message: "there's no such file" })
    return File {}
  }

  var file = File {}
  for index, line in source.lines() {
    match line.words().list() {
      [] => {}
      ["import", name] => file.imports.push(name)
      ["define", name] => file.defines.push(name)
      ["use", name] => file.uses.push(name)
      else => reader.report(Problem { file: path, message: "can't read line {index + 1}" })
    }
  }

  file
}

fn visible_names(edit reader: CheckReader, path: Str) -> Set<Text> {
  file = file_of(edit reader, path)
  var names = Set.of(file.defines)
  for imported in file.imports { names.add_all(names_of(edit reader, imported)) }
  names
}

// An import cycle is a cycle of `names` queries. This query isn't on it, so it can carry on.
fn check(edit reader: CheckReader, path: Str) {
  names = names_of(edit reader, path) catch Cycle(cycle) {
    ring = cycle.keys().filter_map(key => if key is :names(member) { copy member } else { none })
    return reader.report(Problem { file: path, message: "import cycle: {ring.join(", ")}" })
  }

  for name in file_of(edit reader, path).uses {
    if not names.has(name) {
      reader.report(Problem { file: path, message: "{name} isn't defined" })
    }
  }
}

fn save(edit checker: Checker, path: Str, lines: [Str]) {
  checker.set_input(:source(path), :text(lines.join("\n")))
}

fn recheck(edit checker: Checker, title: Str) {
  problems = checker.diagnostics(:project(["app", "shapes"]), evaluate)
  Console.print(title)
  Console.print("  ran {checker.last_runs()}")
  for problem in problems { Console.print("  {problem.file}: {problem.message}") }
  checker.discard_unused(rounds: 10)
}

fn main() {
  var checker = Checker.new(max_nesting: 500)
  save(edit checker, "app", ["import shapes", "use circle", "use square"])
  save(edit checker, "shapes", ["define circle"])
  recheck(edit checker, "The first check runs everything.")

  save(edit checker, "shapes", ["define circle", "defnie square"])
  recheck(edit checker, "A typo leaves the parsed file as it was, so nothing else reruns.")

  save(edit checker, "shapes", ["import app", "define circle", "define square"])
  recheck(edit checker, "The files import each other.")

  save(edit checker, "shapes", ["define circle", "define square"])
  recheck(edit checker, "All is mended.")
}

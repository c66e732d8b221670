// A sheet whose cells are sums such as "B + 2". A cell with no input gives 0 and reports "empty",
// and each term "0" reports "zero".
//
// Use this sheet for a worked example, since its helpers put answers, runs and a refresh's lists
// into words. If a cell has to catch a cycle, skip a read or choose what it reports, use
// sheet.tests.
import incremental { Answer, Cycle, Engine, Reader }

// A cell's input is its formula, and its result is a number.
pub type Value = formula(Text) | number(Int)
pub type Sums = Engine<Text, Value, Text>

pub fn sum(edit reader: Reader<Text, Value, Text>, name: Text) -> Value {
  if reader.input(name) is not some(:formula(formula)) {
    reader.report("empty")
    return :number(0)
  }

  var total = 0
  for term in formula.split_text(" + ") {
    if term == "0" { reader.report("zero") }
    total += (term.to_int() else number_of(reader.query(term)))
  }

  :number(total)
}

fn number_of(value: Value) -> Int {
  :number(number) = value else panic("a result is a number")
  number
}

pub fn set(edit sums: Sums, name: Str, formula: Str) { sums.set_input(name, :formula(formula)) }

// Each pair is a cell's name and its formula.
pub fn sums_of(cells: [(Str, Str)], max_nesting: Int? = none) -> Sums {
  var sums = Sums.new(max_nesting)
  for (name, formula) in cells { set(edit sums, name, formula) }
  sums
}

fn describe(answer: Answer<Text, Value>) -> Text {
  match answer {
    :value(value) => "{number_of(value)}"
    :failure(cycle) => "({cycle.keys().join(" ")})"
  }
}

// Asks for a cell, and returns its answer and the runs in words.
pub fn asked(edit sums: Sums, name: Str) -> (Text, Text) {
  answer: Answer<Text, Value> = (:value(sums.query(name, sum))) catch Cycle(cycle) {
    :failure(cycle)
  }

  (describe(answer), sums.last_runs().join(" "))
}

// Refreshes, and returns the two lists in words.
pub fn refreshed(edit sums: Sums) -> (Text, Text) {
  changes = sums.refresh(sum)
  answers = changes.answers.map(((key, answer)) => "{key} {describe(answer)}")
  diagnostics = changes.diagnostics.map(((key, list)) => "{key} [{list.join(" ")}]")
  (answers.join(", "), diagnostics.join(", "))
}

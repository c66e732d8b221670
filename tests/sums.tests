// A sheet for worked examples, whose cells are sums such as "B + 2".
import incremental { Answer, Engine, Reader }

// A cell's input is its formula, and its result is a number.
pub type Value = formula(Text) | number(Int)
pub type Sums = Engine<Text, Value, Text>

pub fn sum(edit reader: Reader<Text, Value, Text>, name: Text) -> Value {
  if reader.input(name) is not some(:formula(formula)) {
    reader.report("empty")
    return :number(0)
  }

  var total = 0
  for term in formula.split_text(" + ") {
    if term == "0" { reader.report("zero") }
    total += (term.to_int() else number_of(reader.query(term)))
  }

  :number(total)
}

pub fn number_of(value: Value) -> Int {
  :number(number) = value else panic("a result is a number")
  number
}

pub fn set(edit sums: Sums, name: Str, formula: Str) { sums.set_input(name, :formula(formula)) }

fn describe(answer: Answer<Text, Value>) -> Text {
  match answer {
    :value(value) => "{number_of(value)}"
    :failure(cycle) => "({cycle.keys().join(" ")})"
  }
}

// Refreshes, and returns the two lists in words.
pub fn refreshed(edit sums: Sums) -> (Text, Text) {
  changes = sums.refresh(sum)
  answers = changes.answers.map(((key, answer)) => "{key} {describe(answer)}")
  diagnostics = changes.diagnostics.map(((key, list)) => "{key} [{list.join(" ")}]")
  (answers.join(", "), diagnostics.join(", "))
}

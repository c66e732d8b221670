// A sheet whose cells join words. Each cell is a query, and its formula is an input.
//
// Use this sheet to test what one query can do, since a formula can catch a cycle, skip a read and
// choose what it reports. For a worked example of several calls, use sums.tests.
import incremental { Cycle, Engine, Reader }

pub type Sheet = Engine<Text, Text, Text>

// Each pair is a cell's name and its formula.
pub fn sheet_of(cells: [(Str, Str)]) -> Sheet {
  var sheet = Sheet.new()
  for (name, formula) in cells { sheet.set_input(name, formula) }
  sheet
}

// A formula is words, whose results are joined. A word stands for itself, unless it's one of these:
//   =a      the result of the cell a
//   ?a      the same, but if that fails, the keys of the cycle in brackets
//   #a      the size of that result
//   !a      nothing, but "a" is reported as a diagnostic
//   if:a    nothing, and the rest of the formula is skipped unless a is "yes"
pub fn cell(edit reader: Reader<Text, Text, Text>, name: Text) -> Text {
  formula = reader.input(name) else return "blank"
  var joined = ""
  for word in formula.words() {
    if word.strip_prefix("=") is some(other) {
      joined += reader.query(other)
    } else if word.strip_prefix("?") is some(other) {
      joined += (reader.query(other) catch Cycle(cycle) { "[{cycle.keys().join(" ")}]" })
    } else if word.strip_prefix("#") is some(other) {
      joined += "{reader.query(other).size}"
    } else if word.strip_prefix("!") is some(message) {
      reader.report(message)
    } else if word.strip_prefix("if:") is some(other) {
      if reader.query(other) != "yes" { break }
    } else {
      joined += word
    }
  }

  joined
}

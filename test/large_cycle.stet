// Watches 100,000 cells that fail with one cycle of a million, and times the refreshes. One that
// walked the cycle for each watched key would take minutes.
import incremental { Answer, Changes, Engine, Reader }

const cells = 1_000_000
const watched = 100_000

type Sheet = Engine<Int, Int, Text>

// A cell's input names the cell that it reads.
// allow(may-not-terminate): there are only so many cells, and the engine stops a cycle.
fn evaluate(edit reader: Reader<Int, Int, Text>, cell: Int) -> Int {
  if reader.input(cell) is some(other) { reader.query(other) + 1 } else { 0 }
}

fn check(holds: Bool, what: Str) {
  if not holds { panic("wrong {what}") }
}

fn timed(title: Str, work: fn()) {
  start = Clock.monotonic()
  work()
  time = Clock.monotonic() - start
  Console.print("{title}: {time.ms()} ms")
  check(time < 10s, "time")
}

fn ring() -> Sheet {
  var sheet = Sheet.new(max_nesting: 500)
  for cell in 2..=cells { sheet.set_input(cell, cell - 1) }
  sheet.set_input(1, cells)
  sheet
}

fn count_cycles<K: Key + Copy + Owned, V: Owned>(answers: [(K, Answer<K, V>)]) -> Int {
  answers.count(((_, answer)) => answer is :failure(_))
}

fn expect_cycles(edit sheet: Sheet) {
  check(count_cycles(sheet.refresh(evaluate).answers) == watched, "number of cycles")
}

fn poke(edit sheet: Sheet) {
  check(sheet.set_input(-1, 1), "edit")
  check(sheet.refresh(evaluate) == Changes {} and sheet.last_runs().is_empty(), "changes")
}

fn watch_members() {
  var sheet = ring()
  for cell in cells - watched + 1..=cells { sheet.watch(cell) }
  expect_cycles(edit sheet)
  poke(edit sheet)

  sheet.remove_input(1)
  sheet.set_input(1, cells)
  check(sheet.refresh(evaluate) == Changes {}, "changes after retyping")

  // Cell 0 takes the place of cell 2.
  sheet.set_input(3, 0)
  sheet.set_input(0, 1)
  expect_cycles(edit sheet)

  sheet.remove_input(1)
  answers = sheet.refresh(evaluate).answers
  check(answers.size == watched and count_cycles(answers) == 0, "number of results")
  check(answers[watched - 1] == (cells, :value(999_999)), "last result")
}

fn watch_readers() {
  var sheet = ring()
  for cell in 1..=watched {
    sheet.set_input(cells + cell, cell)
    sheet.watch(cells + cell)
  }

  expect_cycles(edit sheet)
  poke(edit sheet)

  sheet.set_input(cells + 1, 2)
  answers = sheet.refresh(evaluate).answers
  [(cell, :failure(cycle))] = answers else panic("wrong answers")
  check(cell == cells + 1 and cycle.keys()[..3] == [2, 1, cells], "cycle")
}

fn main() {
  timed("cells on the cycle", () => watch_members())
  timed("cells that read it", () => watch_readers())
}

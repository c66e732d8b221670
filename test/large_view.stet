// Watches many cells over a chain of a million, and times each refresh. One that walked the chain
// for each watched key, or when nothing had been touched, would take minutes. Then it forgets many
// cells of such a chain, where the same goes for a walk for each named key.
import incremental { Changes, Engine, Reader }
import ./support/checks { check, timed }

const cells = 1_000_000
const first_watched = 900_001

// A cell's input is a number, which may be added to another cell.
type Value = number(Int) | sum(Int, Int)
type Sheet = Engine<Int, Value, Text>

// allow(may-not-terminate): there are only so many cells, and the engine stops a cycle.
fn evaluate(edit reader: Reader<Int, Value, Text>, cell: Int) -> Value {
  match reader.input(cell) {
    none => {
      reader.report("empty")
      :number(0)
    }
    some(:number(number)) => :number(number)
    some(:sum(other, extra)) => {
      :number(number) = reader.query(other) else panic("a result is a number")
      :number(number + extra)
    }
  }
}

// Each watched cell is listed, in order, and cell 1 has this value and these diagnostics.
fn expect_every_answer(edit sheet: Sheet, first_value: Int, take diagnostics: List<Text>) {
  changes = sheet.refresh(evaluate)
  check(changes.answers.size == cells - first_watched + 1, "number of answers")
  for index, (cell, answer) in changes.answers {
    check(cell == first_watched + index, "order")
    check(answer == :value(:number(first_value + cell - 1)), "answer")
  }

  check(changes.diagnostics == [(1, diagnostics)], "diagnostics")
}

fn expect_nothing(edit sheet: Sheet) {
  check(sheet.refresh(evaluate) == Changes {} and sheet.last_runs().is_empty(), "changes")
}

// Closes the chain into a cycle, which every watched cell is on, and then opens it again.
fn go_through_cycle(edit sheet: Sheet) {
  for cell in first_watched..=cells { sheet.watch(cell) }
  sheet.set_input(1, :sum(cells, 1))
  changes = sheet.refresh(evaluate)
  check(changes.answers.size == cells - first_watched + 1, "number of cycles")
  check(changes.answers.all(((_, answer)) => answer is :failure(_)), "answers on a cycle")
  check(changes.diagnostics.is_empty(), "diagnostics on a cycle")
  expect_nothing(edit sheet)
  sheet.remove_input(1)
  expect_every_answer(edit sheet, 0, ["empty"])
}

fn chain() -> Sheet {
  var sheet = Sheet.new(max_nesting: 500)
  for cell in 2..=cells { sheet.set_input(cell, :sum(cell - 1, 1)) }
  sheet
}

fn expect_answer(edit sheet: Sheet, cell: Int, number: Int) {
  answer = sheet.query(cell, evaluate) catch _ { panic("unexpected cycle") }
  check(answer == :number(number), "answer")
}

fn expect_forgotten(edit sheet: Sheet, first: Int, last: Int, count: Int) {
  keys = List.filled_by(last - first + 1, index => first + index)
  check(sheet.forget(keys) == count, "number forgotten")
}

fn forget_many_cells() {
  start = Clock.monotonic()
  var sheet = chain()
  expect_answer(edit sheet, cells, 999_999)
  sheet.set_input(0, :number(1))
  timed("forgetting half", () => expect_forgotten(edit sheet, 500_001, 600_000, count: 500_000))
  expect_answer(edit sheet, 500_000, 499_999)
  check(sheet.last_runs().is_empty(), "runs")
  expect_answer(edit sheet, cells, 999_999)
  check(Clock.monotonic() - start < 10s, "total time")

  timed("forgetting when all are spared", () => expect_forgotten(edit sheet, 1, cells, count: 0))
  sheet.set_input(0, :number(2))
  timed("forgetting one", () => expect_forgotten(edit sheet, cells, cells, count: 1))
  timed("forgetting the rest", () => expect_forgotten(edit sheet, 1, cells, count: cells - 1))
}

fn watch_many_cells() {
  start = Clock.monotonic()
  var sheet = chain()
  timed("watching", () => for cell in first_watched..=cells { sheet.watch(cell) })
  timed("first refresh", () => expect_every_answer(edit sheet, 0, ["empty"]))
  timed("a thousand repeats", () => for _ in 0..1000 { expect_nothing(edit sheet) })

  timed(
    "a thousand more, between calls that change nothing",
    () => for round in 0..1000 {
      sheet.set_input(2, :sum(1, 1))
      sheet.watch(cells)
      sheet.unwatch(1)
      _ = sheet.query(-round, evaluate) catch _ { panic("unexpected cycle") }
      expect_nothing(edit sheet)
    },
  )

  sheet.set_input(0, :number(1))
  _ = sheet.query(0, evaluate)
  timed("a discard that keeps them all", () => sheet.discard_unused())
  check(sheet.memo_count() == cells + 1, "number of memos")
  timed("after an unrelated change", () => expect_nothing(edit sheet))

  sheet.set_input(1, :number(1))
  timed("after a change to the first cell", () => expect_every_answer(edit sheet, 1, []))
  timed("stopping", () => for cell in first_watched..=cells { sheet.unwatch(cell) })
  timed("with nothing watched", () => expect_nothing(edit sheet))
  check(Clock.monotonic() - start < 10s, "total time")
  timed("a cycle through every cell, and mending it", () => go_through_cycle(edit sheet))
}

fn main() {
  watch_many_cells()
  forget_many_cells()
}

// Takes a spreadsheet of a million cells through the engine, and times each request. Each row's
// balance grows from the row before, so the cells form one chain, and the total reads all of them.
import incremental { Cycle, Engine, Reader }
import ./support/checks { check, timed }

const rows = 1_000_000

type Cell = fee | deposit(Int) | balance(Int) | total | is_circular | note
type Sheet = Engine<Cell, Int, Int>

// allow(may-not-terminate): there are only so many cells, and the engine stops a cycle.
fn evaluate(edit reader: Reader<Cell, Int, Int>, cell: Cell) -> Int {
  match cell {
    :balance(0) => if reader.input(:is_circular) is none { 0 } else { reader.query(:balance(rows)) }
    :balance(row) => {
      change = reader.query(:deposit(row)) - (reader.input(:fee) else 0)
      if change < 0 { reader.report(row) }
      reader.query(:balance(row - 1)) + change
    }
    :total => {
      var total = 0
      for row in reverse 1..=rows { total += reader.query(:balance(row)) }
      total
    }
    else => (reader.input(cell) else 0).abs()
  }
}

fn expect_total(edit sheet: Sheet, total: Int, runs: Int) {
  found = sheet.query(:total, evaluate) catch cycle {
    panic("unexpected cycle of {cycle.keys().size}")
  }

  check(found == total, "total")
  check(sheet.last_runs().size <= runs, "number of runs")
}

fn cycle_size(edit sheet: Sheet) -> Int {
  _ = sheet.query(:total, evaluate) catch Cycle(cycle) { return cycle.keys().size }
  0
}

fn main() {
  var sheet = Sheet.new(max_nesting: 500)
  triangle = rows * (rows + 1) / 2
  timed("set the inputs", () => for row in 1..=rows { sheet.set_input(:deposit(row), 1) })
  timed("first request", () => expect_total(edit sheet, triangle, runs: 4 * rows + 4))
  timed("a million repeats", () => for _ in 0..rows { expect_total(edit sheet, triangle, runs: 0) })

  sheet.set_input(:note, 1)
  timed("after an unrelated change", () => expect_total(edit sheet, triangle, runs: 0))

  sheet.set_input(:deposit(1), -1)
  timed("after a change that's cut off", () => expect_total(edit sheet, triangle, runs: 1))

  sheet.set_input(:deposit(1), 2)
  timed(
    "after a change to the first row",
    () => expect_total(edit sheet, triangle + rows, runs: rows + 2),
  )

  sheet.set_input(:fee, 2)
  timed(
    "after a change to every row",
    () => expect_total(edit sheet, rows - triangle, runs: 2 * rows + 2),
  )

  timed("diagnostics", () => {
    overdrawn = sheet.diagnostics(:total, evaluate) catch _ { panic("unexpected cycle") }
    check(overdrawn.size == rows - 1 and overdrawn[0] == rows, "diagnostics")
  })

  sheet.set_input(:is_circular, 1)
  timed("a cycle through every row", () => check(cycle_size(edit sheet) == rows + 1, "cycle"))

  sheet.remove_input(:is_circular)
  timed("mending it", () => expect_total(edit sheet, rows - triangle, runs: 2 * rows + 4))

  sheet.set_input(:note, 2)
  _ = sheet.query(:balance(rows / 2), evaluate)
  timed("discarding half", () => sheet.discard_unused())
  check(sheet.memo_count() == rows + 1, "number of memos")
  timed("bringing it back", () => expect_total(edit sheet, rows - triangle, runs: 2 * rows + 2))
}

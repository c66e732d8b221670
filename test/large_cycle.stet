// Watches 100,000 cells that are on long cycles or read them, and times the refreshes. One that
// walked a cycle for each watched key would take minutes.
import incremental { Answer, Changes, Cycle, Engine, Reader }
import random
import ./support/checks { check, timed }

const cells = 1_000_000
const watched = 100_000

type Sheet = Engine<Int, Int, Text>

// A cell's input names the cell that it reads.
// allow(may-not-terminate): there are only so many cells, and the engine stops a cycle.
fn evaluate(edit reader: Reader<Int, Int, Text>, cell: Int) -> Int {
  if reader.input(cell) is some(other) { reader.query(other) + 1 } else { 0 }
}

fn ring() -> Sheet {
  var sheet = Sheet.new(max_nesting: 500)
  for cell in 2..=cells { sheet.set_input(cell, cell - 1) }
  sheet.set_input(1, cells)
  sheet
}

fn count_cycles<K: Key + Copy + Owned, V: Owned>(answers: [(K, Answer<K, V>)]) -> Int {
  answers.count(((_, answer)) => answer is :failure(_))
}

fn expect_cycles(edit sheet: Sheet) {
  check(count_cycles(sheet.refresh(evaluate).answers) == watched, "number of cycles")
}

fn poke(edit sheet: Sheet) {
  check(sheet.set_input(-1, 1), "edit")
  check(sheet.refresh(evaluate) == Changes {} and sheet.last_runs().is_empty(), "changes")
}

fn watch_members() {
  var sheet = ring()
  for cell in cells - watched + 1..=cells { sheet.watch(cell) }
  expect_cycles(edit sheet)
  poke(edit sheet)

  sheet.remove_input(1)
  sheet.set_input(1, cells)
  check(sheet.refresh(evaluate) == Changes {}, "changes after retyping")

  // Cell 0 takes the place of cell 2.
  sheet.set_input(3, 0)
  sheet.set_input(0, 1)
  expect_cycles(edit sheet)

  sheet.remove_input(1)
  answers = sheet.refresh(evaluate).answers
  check(answers.size == watched and count_cycles(answers) == 0, "number of results")
  check(answers[watched - 1] == (cells, :value(999_999)), "last result")
}

fn watch_readers() {
  var sheet = ring()
  for cell in 1..=watched {
    sheet.set_input(cells + cell, cell)
    sheet.watch(cells + cell)
  }

  expect_cycles(edit sheet)
  poke(edit sheet)

  sheet.set_input(cells + 1, 2)
  answers = sheet.refresh(evaluate).answers
  [(cell, :failure(cycle))] = answers else panic("wrong answers")
  check(cell == cells + 1 and cycle.keys()[..3] == [2, 1, cells], "cycle")
}

// These cells have names, which are slower to compare. The setting only tells functions apart.
// allow(may-not-terminate): there are only so many cells, and the engine stops a cycle.
fn follow(edit reader: Reader<Text, Text, Text>, cell: Text, _setting: Int) -> Text {
  reader.query(reader.input(cell) else panic("every cell has a formula"))
}

// Every cell is watched, and reads another, so each fails with some cycle after any of these edits.
fn edit_at_random() {
  var rng = random.new(1), sheet = Engine<Text, Text, Text>.new(max_nesting: 500), setting = 0
  var next = List.filled_by(watched, cell => (cell + 1) % watched)
  for step in 0..24 {
    cell = rng.below(watched)
    other = rng.below(watched)
    sheet.set_input("note", "{step}")
    match step % 8 {
      0 => {}
      1 => sheet.remove_input("{cell}")
      2 => setting += 1
      3 => sheet.forget(["{cell}"])
      4 | 5 => next.swap(cell, other)  // This splits a cycle, or joins two.
      6 => next[cell] = other
      else => {
        // The two cells after this one change places.
        first = next[cell]
        second = next[first]
        next.swap(cell, first)
        next.swap(first, second)
      }
    }

    for from, to in next {
      sheet.set_input("{from}", "{to}")
      sheet.watch("{from}")
    }

    // This makes the cycle be found from somewhere new.
    _ = sheet.query("{other}", follow(_, _, setting)) catch Cycle(_) {}
    timed("random edit {step}", () => { _ = sheet.refresh(follow(_, _, setting)) })
  }
}

// The cells from 0 up are a cycle. Each of the others catches it, reports it and gives it.
// allow(may-not-terminate): there are only so many cells, and the engine stops a cycle.
fn catch_cycle(
  edit reader: Reader<Int, List<Cycle<Int>>, Cycle<Int>>,
  cell: Int,
) -> List<Cycle<Int>> {
  _ = reader.input(cell)
  if cell >= 0 { return reader.query((cell + 1) % cells) }
  reader.query(-cell) catch Cycle(cycle) {
    reader.report(cycle)
    [cycle]
  }
}

fn watch_catchers() {
  var sheet = Engine<Int, List<Cycle<Int>>, Cycle<Int>>.new(max_nesting: 500)
  for cell in 1..=watched { sheet.watch(-cell) }
  changes = sheet.refresh(catch_cycle)
  check(changes.answers.size == watched and changes.diagnostics.size == watched, "first changes")

  // Nothing reads the first of these, and the second has the cycle found again.
  for input in [cells, 7] {
    sheet.set_input(input, [])
    check(sheet.refresh(catch_cycle) == Changes {}, "changes")
  }
}

fn main() {
  timed("cells on the cycle", () => watch_members())
  timed("cells that read it", () => watch_readers())
  timed("cells that catch it and keep it", () => watch_catchers())
  edit_at_random()
}

import incremental { Cycle, Engine, Reader }

type Chain = Engine<Int, Int, Int>

// Each link adds one to the link before it. Input 0 is the start of the chain, and if input 1 is
// set, the start reads the link with that number.
fn link(edit reader: Reader<Int, Int, Int>, key: Int) -> Int {
  reader.report(key)
  if key > 0 { return reader.query(key - 1) + 1 }
  if reader.input(1) is some(other) { return reader.query(other) }
  reader.input(0) else 0
}

// This is too long for the stack.
const length = 600_000

test "a chain that fits the limit runs each query once" {
  var chain = Chain.new(max_nesting: 4)
  expect chain.query(3, link) == 3 and chain.last_runs() == [3, 2, 1, 0]
}

test "a longer chain restarts the runs that were waiting" {
  var chain = Chain.new(max_nesting: 3)
  expect chain.diagnostics(3, link) == [3, 2, 1, 0]
  expect chain.last_runs() == [3, 2, 1, 0, 1, 2, 3]
}

test "with a limit, a chain can be of any length" {
  var chain = Chain.new(max_nesting: 100)
  expect chain.query(length, link) == length
  expect chain.last_runs().size <= 2 * (length + 1)
}

test "with no limit, a remembered chain is rechecked without nesting" {
  var chain = Chain.new()
  for key in 0..=length { _ = chain.query(key, link) }
  chain.set_input(0, 5)
  expect chain.query(length, link) == length + 5 and chain.last_runs().size == length + 1
  expect chain.diagnostics(length, link).size == length + 1
}

test "a cycle can be far longer than the limit" {
  var chain = Chain.new(max_nesting: 100)
  chain.set_input(1, length)
  expect chain.query(length, link) fails Cycle(_)
  _ = chain.query(2, link) catch Cycle(cycle) {
    expect cycle.keys().size == length + 1 and cycle.keys()[..4] == [2, 1, 0, length]
    chain.remove_input(1)
    expect chain.query(length, link) == length
    return
  }

  panic("link 2 is on the cycle")
}

// Each link first reads a side chain of two, which has it restarted before it reads the next link.
fn branched_link(edit reader: Reader<Int, Int, Int>, key: Int) -> Int {
  if key == 0 or key % 3 == 1 { return 0 }
  if key % 3 == 2 { return reader.query(key - 1) }
  reader.query(key - 1) + reader.query(key - 3) + 1
}

test "runs that have been restarted count toward the limit too" {
  set_time_limit(120s)
  var chain = Chain.new(max_nesting: 2)
  expect chain.query(3 * length, branched_link) == length
}

type Cell = at(Int, Int) | total

// Each cell of a square sheet adds one to the cell below it, and the total adds them all up.
fn column_total(edit reader: Reader<Cell, Int, Int>, cell: Cell, size: Int) -> Int {
  match cell {
    :at(column, row) => if row == size { 1 } else { reader.query(:at(column, row + 1)) + 1 }
    :total => {
      var total = 0
      for column in 1..=size {
        for row in 1..=size { total += reader.query(:at(column, row)) }
      }

      total
    }
  }
}

test "a query that reads many long chains isn't started again for each of them" {
  var sheet = Engine<Cell, Int, Int>.new(max_nesting: 50)
  expect sheet.query(:total, column_total(_, _, 100)) == 100 * 5050
  expect sheet.last_runs().count(cell => cell == :total) == 2
}

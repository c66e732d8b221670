import incremental { Cycle, Engine, Reader }

type Chain = Engine<Int, Int, Int>

// Each link adds one to the link before it. Input 0 is the start of the chain, and if input 1 is
// set, the start reads the link with that number.
fn link(edit reader: Reader<Int, Int, Int>, key: Int) -> Int {
  reader.report(key)
  if key > 0 { return reader.query(key - 1) + 1 }
  if reader.input(1) is some(other) { return reader.query(other) }
  reader.input(0) else 0
}

// This is too long for the stack.
const length = 600_000

test "a chain that fits the limit runs each query once" {
  var chain = Chain.new(max_nesting: 4)
  expect chain.query(3, link) == 3 and chain.last_runs() == [3, 2, 1, 0]
}

test "a longer chain restarts the runs that were waiting" {
  var chain = Chain.new(max_nesting: 3)
  expect chain.diagnostics(3, link) == [3, 2, 1, 0]
  expect chain.last_runs() == [3, 2, 1, 0, 1, 2, 3]
}

test "with a limit, a chain can be of any length" {
  var chain = Chain.new(max_nesting: 100)
  expect chain.query(length, link) == length
  expect chain.last_runs().size <= 2 * (length + 1)
}

test "with no limit, a remembered chain is rechecked without nesting" {
  var chain = Chain.new()
  for key in 0..=length { _ = chain.query(key, link) }
  chain.set_input(0, 5)
  expect chain.query(length, link) == length + 5 and chain.last_runs().size == length + 1
  expect chain.diagnostics(length, link).size == length + 1
}

test "a cycle can be far longer than the limit" {
  var chain = Chain.new(max_nesting: 100)
  chain.set_input(1, length)
  expect chain.query(length, link) fails Cycle(_)
  _ = chain.query(2, link) catch Cycle(cycle) {
    expect cycle.keys().size == length + 1 and cycle.keys()[..4] == [2, 1, 0, length]
    chain.remove_input(1)
    expect chain.query(length, link) == length
    return
  }

  panic("link 2 is on the cycle")
}

test "each key's report starts with that key" {
  cycles = cycle_reports<Int>([7, 8, 9])
  expect cycles.map(cycle => cycle.keys()) == [[7, 8, 9], [8, 9, 7], [9, 7, 8]]
  expect "{cycles[1]}" == "queries form a cycle: 8 -> 9 -> 7 -> 8"
}

test "reports are equal if their keys are, wherever the cycle was entered" {
  expect cycle_reports<Int>([7, 8, 9])[1] == cycle_reports<Int>([8, 9, 7])[0]
  expect cycle_reports<Int>([7, 8, 9])[1] != cycle_reports<Int>([7, 8, 9])[0]
}

fn count_down(edit reader: Reader<Int, Int, Int>, key: Int) -> Int {
  if key == 0 { reader.input(0) else 0 } else { reader.query(key - 1) + 1 }
}

// A test can't outlive a panic, so this leaves the engine as one inside a query would.
test "a request that was cut short doesn't spoil the next" {
  var engine = Engine<Int, Int, Int>.new(max_nesting: 1)
  expect engine.query(2, count_down) == 2
  engine.set_input(0, 10)
  edit reader = engine.reader
  reader.inputs.begin_request()
  id = reader.memos.find_or_add(1)
  reader.enter(id)
  reader.memos.at(id).steps.clear()
  reader.nesting = 1
  expect engine.query(2, count_down) == 12
}

test "each key's report starts with that key" {
  cycles = cycle_reports<Int>([7, 8, 9])
  expect cycles.map(cycle => cycle.keys()) == [[7, 8, 9], [8, 9, 7], [9, 7, 8]]
  expect "{cycles[1]}" == "queries form a cycle: 8 -> 9 -> 7 -> 8"
}

test "reports are equal if their keys are, wherever the cycle was entered" {
  expect cycle_reports<Int>([7, 8, 9])[1] == cycle_reports<Int>([8, 9, 7])[0]
  expect cycle_reports<Int>([7, 8, 9])[1] != cycle_reports<Int>([7, 8, 9])[0]
}

test "reports that only begin alike aren't equal" {
  rings: List<List<Int>> = [[7], [7, 8], [7, 8, 9], [7, 9, 8], [7, 8, 6]]
  left = each(0..rings.size)
  right = each(0..rings.size)
  expect (cycle_reports(rings[left])[0] == cycle_reports(rings[right])[0]) == (left == right)
}

fn count_down(edit reader: Reader<Int, Int, Int>, key: Int) -> Int {
  if key == 0 { reader.input(0) else 0 } else { reader.query(key - 1) + 1 }
}

fn read_input(edit reader: Reader<Int, Int, Int>, key: Int) -> Int { reader.input(key) else 0 }

test "a discard frees the inputs that were removed, and the missing ones that nothing reads" {
  var engine = Engine<Int, Int, Int>.new()
  for key in 0..100 {
    engine.set_input(-1, key)
    engine.set_input(1000 + key, 1)
    engine.remove_input(1000 + key)
    expect engine.query(key, read_input) == 0
    engine.discard_unused()

    // These are the input -1, which is set, and the one that the latest query found missing.
    expect engine.reader.inputs.size() == 2
  }

  engine.set_input(99, 5)
  expect engine.query(99, read_input) == 5
}

// A test can't outlive a panic, so this leaves the engine as one inside a query would. Key 1 is
// remembered, and key 7 is new.
fn cut_short(key: Int, max_nesting: Int?) -> Engine<Int, Int, Int> {
  var engine = Engine<Int, Int, Int>.new(max_nesting)
  expect engine.query(2, count_down) == 2
  engine.set_input(0, 10)
  edit reader = engine.reader
  reader.inputs.begin_request()
  id = reader.memos.find_or_add(key)
  reader.enter(id)
  reader.top().has_started = true
  reader.memos.at(id).steps.clear()
  reader.runs = [id]
  reader.nesting = 1
  engine
}

test "a request that was cut short doesn't spoil the next" {
  var engine = cut_short(each(1, 7), max_nesting: 1)
  expect engine.query(2, count_down) == 12
}

test "a discard after a request that was cut short forgets every answer, and keeps the inputs" {
  var engine = cut_short(each(1, 7), max_nesting: none)
  engine.discard_unused(each(1, 2))
  expect engine.memo_count() == 0 and engine.last_runs().is_empty() and engine.input(0) == 10
  expect engine.query(2, count_down) == 12 and engine.last_runs() == [2, 1, 0]
}

// A query can catch `Postponed`, and then panic.
test "a request that was cut short while it was being postponed doesn't postpone the next" {
  var engine = cut_short(1, max_nesting: 3)
  engine.reader.is_postponing = true
  expect engine.query(2, count_down) == 12 and engine.last_runs() == [2, 1, 0]
}

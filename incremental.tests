test "each key's report starts with that key" {
  cycles = cycle_reports<Int>([7, 8, 9])
  expect cycles.map(cycle => cycle.keys()) == [[7, 8, 9], [8, 9, 7], [9, 7, 8]]
  expect "{cycles[1]}" == "queries form a cycle: 8 -> 9 -> 7 -> 8"
}

test "reports are equal if their keys are, wherever the cycle was entered" {
  expect cycle_reports<Int>([7, 8, 9])[1] == cycle_reports<Int>([8, 9, 7])[0]
  expect cycle_reports<Int>([7, 8, 9])[1] != cycle_reports<Int>([7, 8, 9])[0]
}

test "reports that only begin alike aren't equal" {
  rings: List<List<Int>> = [[7], [7, 8], [7, 8, 9], [7, 9, 8], [7, 8, 6]]
  left = each(0..rings.size)
  right = each(0..rings.size)
  expect (cycle_reports(rings[left])[0] == cycle_reports(rings[right])[0]) == (left == right)
}

// Many of these begin with the same key, so that a comparer looks them up by the same label.
const small_rings: List<List<Int>> = [
  [7],
  [7, 8],
  [8, 7],
  [7, 8, 9],
  [8, 9, 7],
  [7, 9, 8],
  [7, 8, 6],
  [6, 7, 8],
  [7, 8, 9, 6],
]

test "a comparer's earlier verdicts don't sway its later ones" {
  reports = small_rings.flat_map(ring => cycle_reports(ring))
  var comparer = CycleComparer<Int> {}
  for left in reports {
    for right in reports {
      expect comparer.are_equal(left, right) == (left.keys() == right.keys())
    }
  }
}

test "a key's last report doesn't show in the new ones" {
  ring = small_rings[each(0..small_rings.size)]
  for last in small_rings.flat_map(other => cycle_reports(other)) {
    expect cycle_reports(ring, last).map(it => it.keys())
      == cycle_reports(ring).map(it => it.keys())
  }
}

fn read_input(edit reader: Reader<Int, Int, Int>, key: Int) -> Int { reader.input(key) else 0 }

fn read_nothing(edit _reader: Reader<Int, Int, Int>, _key: Int) -> Int { 0 }

test "a request starts one round after any changes to inputs or its function, and otherwise none" {
  var engine = Engine<Int, Int, Int>.new()
  engine.set_input(1, 3)
  _ = engine.query(1, read_input)
  round = engine.state.inputs.round

  is_edited = each(false, true)
  is_new_function = each(false, true)
  engine.set_input(1, if is_edited { 4 } else { 3 })
  if is_edited { engine.set_input(2, 5) }
  expect engine.state.inputs.round == round
  for _ in 0..2 {
    _ = if is_new_function { engine.query(1, read_nothing) } else { engine.query(1, read_input) }
    expect engine.state.inputs.round == round + Int(is_edited or is_new_function)
  }
}

test "a discard frees the inputs that were removed, and the missing ones that nothing reads" {
  var engine = Engine<Int, Int, Int>.new()
  for key in 0..100 {
    engine.set_input(-1, key)
    engine.set_input(1000 + key, 1)
    engine.remove_input(1000 + key)
    expect engine.query(key, read_input) == 0
    engine.discard_unused()

    // These are the input -1, which is set, and the one that the latest query found missing.
    expect engine.state.inputs.size() == 2
  }

  engine.set_input(99, 5)
  expect engine.query(99, read_input) == 5
}

test "forgetting a closed file leaves no trace of it" {
  var engine = Engine<Int, Int, Int>.new()
  engine.set_input(7, 1)
  expect engine.query(7, read_input) == 1
  engine.remove_input(7)
  expect engine.forget([7]) == 1
  expect engine.memo_count() == 0 and engine.state.inputs.size() == 0
}

test "forgetting what's out of view leaves the next refresh nothing to walk" {
  var engine = Engine<Int, Int, Int>.new()
  expect engine.query(7, read_input) == 0
  engine.set_input(8, 1)
  engine.watch(8)
  _ = engine.refresh(read_input)
  expect engine.forget([7]) == 1 and engine.is_refreshed
}

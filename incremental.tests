test "each key's report starts with that key" {
  cycles = cycle_reports<Int>([7, 8, 9])
  expect cycles.map(cycle => cycle.keys()) == [[7, 8, 9], [8, 9, 7], [9, 7, 8]]
  expect "{cycles[1]}" == "queries form a cycle: 8 -> 9 -> 7 -> 8"
}

test "reports are equal if their keys are, wherever the cycle was entered" {
  expect cycle_reports<Int>([7, 8, 9])[1] == cycle_reports<Int>([8, 9, 7])[0]
  expect cycle_reports<Int>([7, 8, 9])[1] != cycle_reports<Int>([7, 8, 9])[0]
}

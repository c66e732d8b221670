import random
import ./tests/histories { World }

test "each key's report starts with that key" {
  cycles = cycle_reports<Int>([7, 8, 9])
  expect cycles.map(cycle => cycle.keys()) == [[7, 8, 9], [8, 9, 7], [9, 7, 8]]
  expect "{cycles[1]}" == "queries form a cycle: 8 -> 9 -> 7 -> 8"
}

test "reports are equal if their keys are, wherever the cycle was entered" {
  expect cycle_reports<Int>([7, 8, 9])[1] == cycle_reports<Int>([8, 9, 7])[0]
  expect cycle_reports<Int>([7, 8, 9])[1] != cycle_reports<Int>([7, 8, 9])[0]
}

test "reports that only begin alike aren't equal" {
  rings: List<List<Int>> = [[7], [7, 8], [7, 8, 9], [7, 9, 8], [7, 8, 6]]
  left = each(0..rings.size)
  right = each(0..rings.size)
  expect (cycle_reports(rings[left])[0] == cycle_reports(rings[right])[0]) == (left == right)
}

fn count_down(edit reader: Reader<Int, Int, Int>, key: Int) -> Int {
  if key == 0 { reader.input(0) else 0 } else { reader.query(key - 1) + 1 }
}

fn read_input(edit reader: Reader<Int, Int, Int>, key: Int) -> Int { reader.input(key) else 0 }

test "a discard frees the inputs that were removed, and the missing ones that nothing reads" {
  var engine = Engine<Int, Int, Int>.new()
  for key in 0..100 {
    engine.set_input(-1, key)
    engine.set_input(1000 + key, 1)
    engine.remove_input(1000 + key)
    expect engine.query(key, read_input) == 0
    engine.discard_unused()

    // These are the input -1, which is set, and the one that the latest query found missing.
    expect engine.reader.inputs.size() == 2
  }

  engine.set_input(99, 5)
  expect engine.query(99, read_input) == 5
}

// A test can't outlive a panic, so this leaves the engine as one inside a query would. Key 1 is
// remembered, and key 7 is new.
fn cut_short(key: Int, max_nesting: Int?) -> Engine<Int, Int, Int> {
  var engine = Engine<Int, Int, Int>.new(max_nesting)
  expect engine.query(2, count_down) == 2
  engine.set_input(0, 10)
  edit reader = engine.reader
  reader.inputs.begin_request()
  id = reader.memos.find_or_add(key)
  reader.enter(id)
  reader.top().has_started = true
  reader.memos.at(id).steps.clear()
  reader.runs = [id]
  reader.nesting = 1
  engine
}

test "a request that was cut short doesn't spoil the next" {
  var engine = cut_short(each(1, 7), max_nesting: 1)
  expect engine.query(2, count_down) == 12
}

test "a discard after a request that was cut short forgets every answer, and keeps the inputs" {
  var engine = cut_short(each(1, 7), max_nesting: none)
  engine.discard_unused(each(1, 2))
  expect engine.memo_count() == 0 and engine.last_runs().is_empty() and engine.input(0) == 10
  expect engine.query(2, count_down) == 12 and engine.last_runs() == [2, 1, 0]
}

// A query can catch `Postponed`, and then panic.
test "a request that was cut short while it was being postponed doesn't postpone the next" {
  var engine = cut_short(1, max_nesting: 3)
  engine.reader.is_postponing = true
  expect engine.query(2, count_down) == 12 and engine.last_runs() == [2, 1, 0]
}

// Starts a request, and drops it as a run starts at some depth. A limit on nesting stops it there,
// and leaves the engine's stack as a panic would. Returns whether the request got that deep.
fn abandon_request<D: Copy + Owned>(
  edit reader: Reader<Int, Int, D>,
  key: Int,
  depth: Int,
) -> Bool {
  max_nesting = replace(edit reader.max_nesting, depth)
  reader.inputs.begin_request()
  reader.runs.clear()
  id = reader.memos.find_or_add(key)
  reader.refresh(id) catch Postponed {}
  reader.max_nesting = max_nesting
  if reader.stack.is_empty() { return false }

  running = reader.top().id
  reader.top().has_started = true
  reader.memos.at(running).steps.clear()
  reader.runs.push(running)
  reader.nesting = depth + 1
  true
}

test "a panic anywhere in a random history spoils nothing that follows" {
  set_time_limit(120s)
  max_nesting: Int? = each(none, 4)
  var panics = 0
  for seed in 0..1000 {
    var rng = random.new(seed)
    var world = World<Int, Int>.new(edit rng, histories.small, max_nesting)
    for _ in 0..20 { world.take_step(edit rng) }
    world.ask(0)
    world.change(rng.below(4), rng.below(3))
    if not abandon_request(edit world.engine.reader, rng.below(world.program.size), rng.below(3)) {
      continue
    }

    panics += 1
    world.engine.reader.is_postponing = max_nesting is not none and rng.below(2) == 0
    world.forget_answers()
    if rng.below(2) == 0 { world.change(rng.below(4), none) }
    if rng.below(2) == 0 {
      world.engine.discard_unused(1 + rng.below(3))
      expect world.engine.memo_count() == 0
    }

    world.ask(rng.below(world.program.size))
    for _ in 0..20 { world.take_step(edit rng) }
  }

  expect panics >= 100
}

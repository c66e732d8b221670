// Worked examples in which several features meet: edits, cycles, restarts, watching and forgetting.
import incremental { Cycle, Engine, Reader }
import ./sums { Sums, asked, refreshed, set, sum, sums_of }

test "an input that's changed and changed back reruns only the query that reads it" {
  var sums = sums_of([("A", "B + 1"), ("B", "2")])
  expect asked(edit sums, "A") == ("3", "A B")
  expect sums.set_input("B", :formula("5")) and sums.set_input("B", :formula("2"))
  expect asked(edit sums, "A") == ("3", "B")
}

fn cycle_from(edit sums: Sums, name: Str) -> Cycle<Text> {
  _ = sums.query(name, sum) catch Cycle(cycle) { return cycle }
  panic("{name} doesn't fail")
}

test "a cycle that's found again is equal, but its reader reruns" {
  var sums = sums_of([("A", "B"), ("B", "A"), ("C", "B")])
  first = cycle_from(edit sums, "C")
  expect "{first}" == "queries form a cycle: B -> A -> B" and sums.last_runs() == ["C", "B", "A"]
  set(edit sums, "B", "1 + A")
  expect cycle_from(edit sums, "C") == first and sums.last_runs() == ["B", "C"]
}

test "a query that was restarted reports once, and forgetting drops each of its runs" {
  var sums = sums_of([("A", "0 + B"), ("B", "0 + C"), ("C", "D + 1")], max_nesting: 2)
  sums.watch("A")
  expect refreshed(edit sums) == ("A 1", "A [zero], B [zero], D [empty]")
  expect sums.last_runs() == ["A", "B", "C", "D", "B", "A"]
  set(edit sums, "F", "1")
  expect sums.forget(["B"]) == 2
  expect sums.last_runs() == ["C", "D"] and sums.memo_count() == 2
  expect refreshed(edit sums) == ("", "") and sums.last_runs() == ["A", "B"]
}

test "a discard doesn't keep what a watched query read before it was forgotten" {
  var sums = sums_of([("A", "B + 1"), ("B", "C")])
  sums.watch("A")
  expect refreshed(edit sums) == ("A 1", "C [empty]")
  set(edit sums, "F", "1")
  expect sums.forget(["B"]) == 2
  _ = sums.query("E", sum)
  sums.discard_unused()
  expect sums.memo_count() == 1
  expect refreshed(edit sums) == ("", "") and sums.last_runs() == ["A", "B", "C"]
}

test "a cycle that's mended and closed again between two refreshes isn't listed" {
  var sums = sums_of([("A", "B"), ("B", "A")])
  sums.watch("A")
  expect refreshed(edit sums) == ("A (A B)", "")
  set(edit sums, "B", "1")
  expect asked(edit sums, "A") == ("1", "B A")
  set(edit sums, "B", "A")
  expect asked(edit sums, "B") == ("(B A)", "B")
  expect refreshed(edit sums) == ("", "") and sums.last_runs().is_empty()
}

fn invert(edit reader: Reader<Int, F64, Text>, key: Int) -> F64 {
  1.0 / (reader.input(key) else panic("the input is set first"))
}

test "changing the sign of a zero is no change" {
  var engine = Engine<Int, F64, Text>.new()
  engine.set_input(1, 0.0)
  expect engine.query(1, invert) == F64.infinity()
  expect not engine.set_input(1, -0.0)
  expect engine.query(1, invert) == F64.infinity() and engine.last_runs().is_empty()
}

fn own_key(edit _reader: Reader<Int, Int, Text>, key: Int, _setting: F64) -> Int { key }

test "with a NaN in the settings, each request starts from nothing" {
  var engine = Engine<Int, Int, Text>.new()
  nan = 0.0 / 0.0
  for key in [1, 2, 2] {
    expect engine.query(key, own_key(_, _, nan)) == key
    expect engine.last_runs() == [key] and engine.memo_count() == 1
  }

  engine.watch(2)
  expect engine.refresh(own_key(_, _, nan)).answers == [(2, :value(2))]
  expect engine.last_runs() == [2]
  changes = engine.refresh(own_key(_, _, nan))
  expect changes.answers.is_empty() and changes.diagnostics.is_empty()
  expect engine.last_runs() == [2]
}

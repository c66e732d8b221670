// Worked examples of refreshing, on a sheet whose cells are sums such as "B + 2".
import incremental { Reader }
import ./sums { Sums, Value, refreshed, set, sum, sums_of }

// A different function that evaluates in the same way.
fn same_sum(edit reader: Reader<Text, Value, Text>, name: Text) -> Value { sum(edit reader, name) }

// Returns a sheet that's showing D and A.
fn showing_two_cells() -> Sums {
  var sums = sums_of([("A", "B + C"), ("B", "2"), ("D", "C + 1")])
  expect sums.watch("D") and sums.watch("A")
  expect refreshed(edit sums) == ("D 1, A 2", "C [empty]")
  expect sums.last_runs() == ["D", "C", "A", "B"]
  expect not sums.watch("D") and not sums.unwatch("B")
  expect refreshed(edit sums) == ("", "") and sums.last_runs().is_empty()
  sums
}

test "the first refresh lists everything, and the next nothing" { _ = showing_two_cells() }

test "diagnostics can change alone, and an ordinary request hides no change" {
  var sums = showing_two_cells()
  set(edit sums, "B", "0 + 2")
  expect refreshed(edit sums) == ("", "B [zero]") and sums.last_runs() == ["B"]
  set(edit sums, "C", "5")
  expect sums.query("A", sum) == :number(7)
  expect refreshed(edit sums) == ("D 6, A 7", "C []") and sums.last_runs() == ["D"]
}

test "neither an edit that's undone nor a different function makes up a change" {
  var sums = showing_two_cells()
  set(edit sums, "C", "5")
  _ = sums.query("A", sum)
  sums.remove_input("C")
  expect refreshed(edit sums) == ("", "")
  changes = sums.refresh(same_sum)
  expect changes.answers.is_empty() and changes.diagnostics.is_empty()
  expect sums.last_runs() == ["D", "C", "A", "B"]
}

test "a discard keeps what's watched" {
  var sums = showing_two_cells()
  set(edit sums, "B", "3")
  _ = sums.query("E", sum)
  sums.discard_unused()
  expect sums.memo_count() == 5
  expect refreshed(edit sums) == ("A 3", "") and sums.last_runs() == ["B", "A"]

  sums.unwatch("A")
  set(edit sums, "F", "1")
  _ = sums.query("E", sum)
  sums.discard_unused()
  expect sums.memo_count() == 3
  for name in ["D", "C", "E"] {
    _ = sums.query(name, sum)
    expect sums.last_runs().is_empty()
  }
}

test "a copy has its own watches and its own previous refresh" {
  var sums = showing_two_cells()
  var other = copy sums
  expect other.unwatch("D") and other.watch("D")
  set(edit other, "B", "3")
  expect refreshed(edit other) == ("A 3, D 1", "")
  expect refreshed(edit sums) == ("", "")
}

test "queries that leave the view come last, with empty lists" {
  var sums = sums_of([("A", "B + C")])
  sums.watch("A")
  expect refreshed(edit sums) == ("A 0", "B [empty], C [empty]")
  set(edit sums, "A", "0 + E")
  expect refreshed(edit sums) == ("", "A [zero], E [empty], B [], C []")
  sums.unwatch("A")
  expect refreshed(edit sums) == ("", "A [], E []")
}

test "a cycle is an answer, and has the diagnostics from before it closed" {
  var sums = sums_of([("A", "0 + B + 0"), ("B", "A"), ("C", "B"), ("D", "4")])
  for name in ["C", "A", "D"] { sums.watch(name) }
  expect refreshed(edit sums) == ("C (B A), A (A B), D 4", "A [zero]")
  set(edit sums, "B", "1 + A")
  expect refreshed(edit sums) == ("", "")
  set(edit sums, "B", "1")
  expect refreshed(edit sums) == ("C 1, A 1", "A [zero zero]")
}

test "queries leave the view in their latest order, even if that refresh listed nothing" {
  var sums = sums_of([("A", "B + C")])
  sums.watch("A")
  _ = sums.refresh(sum)
  set(edit sums, "A", "C + B")
  expect refreshed(edit sums) == ("", "")
  set(edit sums, "A", "1")
  _ = sums.query("A", sum)
  if each(false, true) { sums.discard_unused() }
  expect refreshed(edit sums) == ("A 1", "C [], B []")
}

test "a refresh runs the watched keys again if another function has had a request" {
  var sums = showing_two_cells()
  _ = sums.query("E", same_sum)
  expect refreshed(edit sums) == ("", "") and sums.last_runs() == ["D", "C", "A", "B"]
}

test "a refresh with nothing to do is still the latest request" {
  var sums = showing_two_cells()
  _ = sums.query("E", sum)
  expect refreshed(edit sums) == ("", "") and sums.last_runs().is_empty()
}

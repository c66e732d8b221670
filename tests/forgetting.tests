// Worked examples of forgetting, on a sheet whose cells are sums such as "B + 2".
import ./sums { Sums, asked, refreshed, set, sum, sums_of }

fn remembering_five() -> Sums {
  var sums = sums_of([("A", "B + C"), ("B", "2"), ("D", "C + 1"), ("E", "5")])
  expect asked(edit sums, "A") == ("2", "A B C")
  expect asked(edit sums, "D") == ("1", "D")
  expect asked(edit sums, "E") == ("5", "E")
  expect sums.memo_count() == 5
  sums
}

fn watching_two() -> Sums {
  var sums = sums_of([("A", "B + C"), ("B", "2"), ("D", "C + 1")])
  expect sums.watch("A") and sums.watch("D")
  expect refreshed(edit sums) == ("A 2, D 1", "C [empty]")
  sums
}

test "a query is forgotten with its readers, and its input stays" {
  var sums = remembering_five()
  set(edit sums, "F", "1")
  expect sums.forget(["B"]) == 2 and sums.memo_count() == 3
  expect sums.input("B") == :formula("2")
  expect asked(edit sums, "D") == ("1", "")
  expect asked(edit sums, "A") == ("2", "A B")
  expect sums.diagnostics("A", sum) == ["empty"]
}

test "what a forgotten query read stays" {
  var sums = remembering_five()
  sums.remove_input("A")
  expect sums.forget(["A"]) == 1 and sums.memo_count() == 4
  expect asked(edit sums, "B") == ("2", "")
  expect asked(edit sums, "A") == ("0", "A")
}

test "unknown and repeated keys are passed over, and forgetting isn't a request" {
  var sums = remembering_five()
  set(edit sums, "F", "1")
  expect sums.forget(["C", "Z", "C", "A"]) == 3
  expect sums.forget(["C", "Z", "C", "A"]) == 0
  expect sums.forget(["F"]) == 0 and sums.forget([]) == 0
  expect sums.last_runs() == ["E"]
  expect sums.forget(["E"]) == 1 and sums.last_runs().is_empty()
}

test "the latest runs that are left keep their order" {
  var sums = sums_of([("A", "D + C + B"), ("B", "2")])
  expect asked(edit sums, "B") == ("2", "B")
  set(edit sums, "B", "3")
  expect asked(edit sums, "A") == ("3", "A D C B")
  set(edit sums, "F", "1")
  expect sums.forget(["C"]) == 2 and sums.last_runs() == ["D", "B"]
}

test "it goes by what a query last read, and not by what it would read now" {
  var sums = remembering_five()
  set(edit sums, "A", "E")
  expect sums.forget(["E"]) == 1
  expect sums.forget(["B"]) == 2
  expect asked(edit sums, "A") == ("5", "A E")
}

test "a forgotten query stays watched, and a refresh lists only what differs" {
  var sums = watching_two()
  set(edit sums, "B", "3")
  expect sums.forget(["C"]) == 3
  expect not sums.watch("A")
  expect refreshed(edit sums) == ("A 3", "") and sums.last_runs() == ["A", "B", "C", "D"]
}

test "a query that failed with a cycle is forgotten like any other" {
  var sums = sums_of([("A", "B"), ("B", "A + D"), ("C", "B"), ("D", "4")])
  expect asked(edit sums, "C") == ("(B A)", "C B A")
  expect asked(edit sums, "D") == ("4", "D")
  set(edit sums, "F", "1")
  expect sums.forget(["D"]) == 1

  // Finding that a remembered cycle still holds isn't a run.
  if each(false, true) { expect asked(edit sums, "C") == ("(B A)", "") }
  expect sums.forget(["A"]) == 3
  expect asked(edit sums, "C") == ("(B A)", "C B A")
}

test "a query that has run is spared until an input changes, so that it can't run twice" {
  var sums = remembering_five()
  set(edit sums, "B", "2")
  expect sums.forget(["B", "E"]) == 0 and sums.last_runs() == ["E"]
  expect asked(edit sums, "A") == ("2", "")
  set(edit sums, "F", "1")
  expect sums.memo_count() == 5
  expect sums.forget(["B", "E"]) == 3
}

test "a query that was only confirmed in this round is forgotten, but just once" {
  var sums = remembering_five()
  set(edit sums, "F", "1")
  expect asked(edit sums, "A") == ("2", "")
  expect sums.forget(["B"]) == 2
  expect asked(edit sums, "A") == ("2", "A B")
  expect sums.forget(["B"]) == 0
}

test "what a spared query read is spared too, but its other readers aren't" {
  var sums = remembering_five()
  set(edit sums, "B", "3")
  expect asked(edit sums, "A") == ("3", "B A")
  expect sums.forget(["C"]) == 1
  expect sums.diagnostics("A", sum) == ["empty"] and sums.last_runs().is_empty()
  expect asked(edit sums, "D") == ("1", "D")
}

test "a refresh works out a forgotten query anew, even if nothing else has been touched" {
  var sums = watching_two()
  set(edit sums, "F", "1")
  expect refreshed(edit sums) == ("", "") and sums.last_runs().is_empty()
  expect sums.forget(["C"]) == 3
  expect refreshed(edit sums) == ("", "") and sums.last_runs() == ["A", "C", "D"]
}

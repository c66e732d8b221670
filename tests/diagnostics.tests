import incremental { Cycle }
import ./sheet { cell, sheet_of }

test "diagnostics come in a fresh run's order, whatever was asked for first" {
  var sheet =
    sheet_of([("top", "!1 =a !4 =b !6"), ("a", "!2 =base"), ("b", "=base !5"), ("base", "!3")])
  _ = sheet.query(each("top", "a", "b", "base"), cell)
  expect sheet.diagnostics("top", cell) == ["1", "2", "3", "4", "5", "6"]
  expect sheet.diagnostics("b", cell) == ["3", "5"] and sheet.last_runs().is_empty()
}

test "equal diagnostics that were reported separately are all kept" {
  var sheet = sheet_of([("top", "!oops !oops =a"), ("a", "!oops")])
  expect sheet.diagnostics("top", cell) == ["oops", "oops", "oops"]
}

test "a reused query still gives its diagnostics" {
  var sheet = sheet_of([("top", "=a =b"), ("a", "!kept"), ("b", "1")])
  expect sheet.diagnostics("top", cell) == ["kept"]
  sheet.set_input("b", "2")
  expect sheet.diagnostics("top", cell) == ["kept"] and sheet.last_runs() == ["b", "top"]
}

test "a rerun with an equal result replaces its diagnostics, and spares its readers" {
  var sheet = sheet_of([("top", "=a !top"), ("a", "1 !old"), ("b", "!deeper")])
  expect sheet.diagnostics("top", cell) == ["old", "top"]
  sheet.set_input("a", "1 !new =b")
  expect sheet.diagnostics("top", cell) == ["new", "deeper", "top"]
  expect sheet.last_runs() == ["a", "b"]
  sheet.set_input("a", "1")
  expect sheet.diagnostics("top", cell) == ["top"] and sheet.last_runs() == ["a"]
}

test "a cycle isn't mistaken for a clean result" {
  var sheet = sheet_of([("a", "=a")])
  expect sheet.diagnostics("a", cell) fails Cycle(_)
}

test "a cycle that's caught gives the diagnostics from before it closed" {
  var sheet = sheet_of([("top", "?a !3"), ("a", "!1 ?b !late"), ("b", "!2")])
  if each(false, true) {
    expect sheet.diagnostics("top", cell) == ["1", "2", "late", "3"]
  }

  sheet.set_input("b", "!2 ?a !later")
  expect sheet.diagnostics("top", cell) == ["1", "2", "3"]
}

import incremental { Reader }
import ./sheet { cell, sheet_of }

test "a query that's read twice runs once, and not at all in the next request" {
  var sheet =
    sheet_of([("top", "=left =right"), ("left", "=base"), ("right", "=base"), ("base", "x")])
  expect sheet.query("top", cell) == "xx"
  expect sheet.last_runs() == ["top", "left", "base", "right"]
  expect sheet.query("top", cell) == "xx" and sheet.last_runs().is_empty()
}

test "a change reruns only the queries that it reaches" {
  var sheet = sheet_of([("top", "=left =right"), ("left", "l"), ("right", "r")])
  expect sheet.query("top", cell) == "lr"
  expect sheet.set_input("right", "R")
  expect sheet.query("top", cell) == "lR" and sheet.last_runs() == ["right", "top"]
}

test "a change that's made out of sight waits until it's asked for" {
  var sheet = sheet_of([("shown", "=base"), ("hidden", "=base"), ("base", "1")])
  expect sheet.query("hidden", cell) == "1"
  for value in ["2", "3"] {
    sheet.set_input("base", value)
    expect sheet.query("shown", cell) == value and not sheet.last_runs().has("hidden")
  }

  sheet.set_input("unrelated", "x")
  expect sheet.query("hidden", cell) == "3" and sheet.last_runs() == ["hidden"]
}

test "an equal result spares the queries that read it" {
  var sheet = sheet_of([("top", "=size cm"), ("size", "#word"), ("word", "cat")])
  expect sheet.query("top", cell) == "3cm"
  sheet.set_input("word", "dog")
  expect sheet.query("top", cell) == "3cm" and sheet.last_runs() == ["word", "size"]
}

test "setting an input to its own value changes nothing" {
  var sheet = sheet_of([("a", "x")])
  expect sheet.query("a", cell) == "x"
  expect not sheet.set_input("a", "x") and not sheet.remove_input("b")
  expect sheet.query("a", cell) == "x" and sheet.last_runs().is_empty()
}

test "a query notices when a missing input arrives, and when it goes" {
  var sheet = sheet_of([])
  expect sheet.query("a", cell) == "blank" and sheet.input("a") is none
  sheet.set_input("a", "x")
  expect sheet.query("a", cell) == "x" and sheet.input("a") == "x"
  expect sheet.remove_input("a")
  expect sheet.query("a", cell) == "blank" and sheet.input("a") is none
}

test "a branch that's no longer taken isn't run or watched" {
  var sheet = sheet_of([("top", "if:switch =detail"), ("switch", "yes"), ("detail", "1")])
  expect sheet.query("top", cell) == "1"
  sheet.set_input("switch", "no")
  sheet.set_input("detail", "2")
  expect sheet.query("top", cell) == "" and sheet.last_runs() == ["switch", "top"]
  sheet.set_input("detail", "3")
  expect sheet.query("top", cell) == "" and sheet.last_runs().is_empty()
}

fn with_unit(edit reader: Reader<Text, Text, Text>, name: Text, unit: Str) -> Text {
  cell(edit reader, name) + unit
}

test "answers aren't carried over to a different evaluation function" {
  var sheet = sheet_of([("a", "1")])
  expect sheet.query("a", cell) == "1"
  expect sheet.query("a", with_unit(_, _, "kg")) == "1kg"
  expect sheet.query("a", with_unit(_, _, "lb")) == "1lb"
  expect sheet.query("a", with_unit(_, _, "lb")) == "1lb" and sheet.last_runs().is_empty()
}

import incremental { Cycle }
import ./sheet { Sheet, cell, sheet_of }

// Returns the keys of the cycle that a request fails with, or no keys if it succeeds.
fn cycle_from(edit sheet: Sheet, name: Str) -> List<Text> {
  _ = sheet.query(name, cell) catch Cycle(cycle) { return cycle.keys() }
  []
}

test "a query that reads itself is a cycle" {
  var sheet = sheet_of([("a", "=a")])
  expect cycle_from(edit sheet, "a") == ["a"]
}

test "a cycle has only its own keys, from where the request reaches it" {
  var sheet = sheet_of([("outside", "=fine =b"), ("a", "=b"), ("b", "=c"), ("c", "=a")])
  _ = cycle_from(edit sheet, each("outside", "a", "b", "c"))
  expect cycle_from(edit sheet, "a") == ["a", "b", "c"]
  expect cycle_from(edit sheet, "c") == ["c", "a", "b"]
  expect cycle_from(edit sheet, "outside") == ["b", "c", "a"]
}

test "the engine works beside a cycle, and after it's mended" {
  var sheet = sheet_of([("a", "=fine =b"), ("b", "=a"), ("fine", "1")])
  expect cycle_from(edit sheet, "a") == ["a", "b"]
  expect sheet.query("fine", cell) == "1" and sheet.last_runs().is_empty()
  sheet.set_input("b", "2")
  expect sheet.query("a", cell) == "12"
}

test "a cycle isn't run again until something that it read changes" {
  var sheet = sheet_of([("top", "?a"), ("a", "=b"), ("b", "=a")])
  expect sheet.query("top", cell) == "[a b]"
  expect cycle_from(edit sheet, "b") == ["b", "a"] and sheet.last_runs().is_empty()
  sheet.set_input("unrelated", "x")
  expect sheet.query("top", cell) == "[a b]" and sheet.last_runs().is_empty()
}

test "an edit can close a cycle through remembered queries" {
  var sheet = sheet_of([("a", "=b =later"), ("b", "=c"), ("c", "1"), ("later", "2")])
  expect sheet.query("a", cell) == "12"
  sheet.set_input("c", "=a")
  _ = cycle_from(edit sheet, each("a", "b", "c"))
  expect sheet.last_runs() == ["c"]
  expect cycle_from(edit sheet, "a") == ["a", "b", "c"]
  sheet.set_input("c", "1")
  expect sheet.query("a", cell) == "12"
}

test "a dependency that turns round isn't a cycle" {
  var sheet = sheet_of([("a", "=b"), ("b", "1")])
  expect sheet.query("a", cell) == "1"
  sheet.set_input("a", "2")
  sheet.set_input("b", "=a")
  expect sheet.query(each("a", "b"), cell) == "2"
}

test "a query on a cycle can't catch it, but one outside can" {
  var sheet = sheet_of([("top", "?b etc"), ("a", "?b ?unread"), ("b", "?a")])
  _ = cycle_from(edit sheet, each("top", "a", "b"))
  expect not sheet.last_runs().has("unread")
  expect cycle_from(edit sheet, "a") == ["a", "b"] and cycle_from(edit sheet, "b") == ["b", "a"]
  expect sheet.query("top", cell) == "[b a]etc"
}

test "a query that catches one cycle can go on to be part of another" {
  var sheet = sheet_of([("a", "?loop =b"), ("b", "=a"), ("loop", "=loop")])
  _ = cycle_from(edit sheet, each("a", "b", "loop"))
  expect cycle_from(edit sheet, "a") == ["a", "b"] and cycle_from(edit sheet, "loop") == ["loop"]
}

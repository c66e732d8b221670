import incremental { Cycle }
import ./sheet { cell, sheet_of }

test "what the last round didn't need is dropped, and comes back on request" {
  var sheet = sheet_of([("past", "=base !past"), ("recent", "=base !recent"), ("base", "1")])
  expect sheet.query("past", cell) == "1"
  sheet.set_input("base", "2")
  expect sheet.query("recent", cell) == "2"
  sheet.discard_unused(2)
  expect sheet.memo_count() == 3
  sheet.discard_unused()
  expect sheet.memo_count() == 2
  expect sheet.diagnostics("recent", cell) == ["recent"] and sheet.last_runs().is_empty()
  expect sheet.query("past", cell) == "2" and sheet.last_runs() == ["past"]
}

test "edits alone don't age an answer" {
  var sheet = sheet_of([("a", "1")])
  expect sheet.query("a", cell) == "1"
  for n in 0..10 {
    sheet.set_input("b", "{n}")
    sheet.discard_unused()
  }

  expect sheet.query("a", cell) == "1" and sheet.last_runs().is_empty()
}

test "an input's removal is still noticed after a discard" {
  var sheet = sheet_of([("a", "1")])
  expect sheet.query("a", cell) == "1"
  sheet.remove_input("a")
  sheet.discard_unused()
  expect sheet.query("a", cell) == "blank"
}

test "a steady turnover of keys needs no more memos" {
  var sheet = sheet_of([])
  for n in 0..100 {
    sheet.set_input("top", "=cell{n}")
    expect sheet.query("top", cell) == "blank"
    sheet.discard_unused()
    expect sheet.memo_count() == 2
  }
}

test "the largest number of rounds keeps everything" {
  var sheet = sheet_of([])
  _ = sheet.query("a", cell)
  sheet.discard_unused(Int.max_value())
  expect sheet.memo_count() == 1
}

test "a watched query is kept with all that it last read, until it's no longer watched" {
  var sheet = sheet_of([("top", "=middle"), ("middle", "=missing"), ("other", "1")])
  sheet.watch("top")
  sheet.watch("never asked for")
  expect sheet.query("top", cell) == "blank"
  for n in 0..3 {
    sheet.set_input("other", "{n}")
    _ = sheet.query("other", cell)
    sheet.discard_unused()
    expect sheet.memo_count() == 4
  }

  if each(false, true) {
    sheet.unwatch("top")
    sheet.discard_unused()
    expect sheet.memo_count() == 1
  } else {
    expect sheet.query("top", cell) == "blank" and sheet.last_runs().is_empty()
  }
}

test "a watched query that a discard kept still sees what changed while nobody asked" {
  var sheet = sheet_of([("top", "=a"), ("a", "=b"), ("b", "=a")])
  sheet.watch("top")
  expect sheet.query("top", cell) fails Cycle(_)
  sheet.set_input("b", "1")
  _ = sheet.query("other", cell)
  sheet.discard_unused()
  expect sheet.memo_count() == 4
  expect sheet.query("top", cell) == "1" and sheet.last_runs() == ["b", "a", "top"]
}

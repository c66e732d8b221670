import ./sheet { cell, sheet_of }

test "what the last round didn't need is dropped, and comes back on request" {
  var sheet = sheet_of([("past", "=base !past"), ("recent", "=base !recent"), ("base", "1")])
  expect sheet.query("past", cell) == "1"
  sheet.set_input("base", "2")
  expect sheet.query("recent", cell) == "2"
  sheet.discard_unused(2)
  expect sheet.memo_count() == 3
  sheet.discard_unused()
  expect sheet.memo_count() == 2
  expect sheet.diagnostics("recent", cell) == ["recent"] and sheet.last_runs().is_empty()
  expect sheet.query("past", cell) == "2" and sheet.last_runs() == ["past"]
}

test "edits alone don't age an answer" {
  var sheet = sheet_of([("a", "1")])
  expect sheet.query("a", cell) == "1"
  for n in 0..10 {
    sheet.set_input("b", "{n}")
    sheet.discard_unused()
  }

  expect sheet.query("a", cell) == "1" and sheet.last_runs().is_empty()
}

test "an input's removal is still noticed after a discard" {
  var sheet = sheet_of([("a", "1")])
  expect sheet.query("a", cell) == "1"
  sheet.remove_input("a")
  sheet.discard_unused()
  expect sheet.query("a", cell) == "blank"
}

test "a steady turnover of keys needs no more memos" {
  var sheet = sheet_of([])
  for n in 0..100 {
    sheet.set_input("top", "=cell{n}")
    expect sheet.query("top", cell) == "blank"
    sheet.discard_unused()
    expect sheet.memo_count() == 2
  }
}

test "the largest number of rounds keeps everything" {
  var sheet = sheet_of([])
  _ = sheet.query("a", cell)
  sheet.discard_unused(Int.max_value())
  expect sheet.memo_count() == 1
}

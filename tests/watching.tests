import ./sheet { cell, sheet_of }

test "watching and stopping each say whether they made a difference" {
  var sheet = sheet_of([])
  expect not sheet.unwatch("a")
  expect sheet.watch("a") and not sheet.watch("a")
  expect sheet.unwatch("a") and not sheet.unwatch("a")
}

test "watching and stopping run nothing, and don't end a round" {
  var sheet = sheet_of([("a", "1"), ("b", "2")])
  _ = sheet.query("a", cell)
  sheet.watch("c")
  sheet.unwatch("c")
  expect sheet.last_runs() == ["a"] and sheet.memo_count() == 1
  _ = sheet.query("b", cell)
  sheet.discard_unused()
  expect sheet.memo_count() == 2
}

import incremental { Engine, Reader }
import random
import ./sheet { cell, sheet_of }

test "watching and stopping each say whether they made a difference" {
  var sheet = sheet_of([])
  expect not sheet.unwatch("a")
  expect sheet.watch("a") and not sheet.watch("a")
  expect sheet.unwatch("a") and not sheet.unwatch("a")
}

test "watching and stopping run nothing, and don't end a round" {
  var sheet = sheet_of([("a", "1"), ("b", "2")])
  _ = sheet.query("a", cell)
  sheet.watch("c")
  sheet.unwatch("c")
  expect sheet.last_runs() == ["a"] and sheet.memo_count() == 1
  _ = sheet.query("b", cell)
  sheet.discard_unused()
  expect sheet.memo_count() == 2
}

test "a refresh lists the answers that are new or different, in watched order" {
  var sheet = sheet_of([("a", "#c"), ("b", "=c"), ("c", "1")])
  sheet.watch("b")
  sheet.watch("a")
  expect sheet.refresh(cell).answers == [("b", :value("1")), ("a", :value("1"))]
  sheet.set_input("c", "2")
  expect sheet.refresh(cell).answers == [("b", :value("2"))]
  expect sheet.last_runs() == ["c", "b", "a"]
}

test "a refresh of no keys is still a request" {
  var sheet = sheet_of([])
  _ = sheet.query("a", cell)
  sheet.set_input("b", "1")
  expect sheet.refresh(cell).answers.is_empty() and sheet.last_runs().is_empty()
  sheet.discard_unused()
  expect sheet.memo_count() == 0
}

fn zero<D: Copy + Owned>(edit _reader: Reader<Int, Int, D>, _key: Int) -> Int { 0 }

// Nothing says that D can be compared, so this only compiles if these calls don't need that.
fn use_without_refreshing<D: Copy + Owned>() {
  var engine = Engine<Int, Int, D>.new()
  expect engine.watch(1) and engine.diagnostics(1, zero<D>).is_empty()
  engine.discard_unused()
  expect engine.unwatch(1)
}

test "only a refresh needs diagnostics that can be compared" {
  use_without_refreshing<random.Rng>()
}

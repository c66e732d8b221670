test "an input keeps its value until it's changed or removed" {
  var inputs = Inputs<Text, Int>.new()
  expect inputs.put("width", 3) and inputs.put("height", 4) and inputs.put("width", 5)
  expect inputs.get("width") == 5 and inputs.get("height") == 4
  expect inputs.put("width", none)
  expect inputs.get("width") is none and inputs.get("height") == 4
}

test "a batch of changes waits for one round to start" {
  var inputs = Inputs<Text, Int>.new()
  expect inputs.put("width", 3) and inputs.put("height", 4)
  expect inputs.round == 1 and inputs.has_changes
  inputs.start_round()
  expect inputs.round == 2 and not inputs.has_changes
}

test "putting what's already there is no change" {
  var inputs = Inputs<Text, Int>.new()
  expect inputs.put("width", 3)
  inputs.start_round()
  expect not inputs.put("width", 3) and not inputs.put("height", none)
  expect inputs.round == 2 and not inputs.has_changes
}

test "a query can depend on a missing input" {
  var inputs = Inputs<Text, Int>.new()
  width = inputs.find_or_add("width")
  expect inputs.value(width) is none and not inputs.has_changed_since(width, 1)
  expect inputs.put("width", 3)
  inputs.start_round()
  expect inputs.value(width) == 3
  expect inputs.has_changed_since(width, 1) and not inputs.has_changed_since(width, 2)
}

test "only a missing input that no query has read is dropped" {
  var inputs = Inputs<Text, Int>.new()
  expect inputs.put("removed", 1) and inputs.put("removed", none) and inputs.put("set", 2)
  _ = inputs.find_or_add("abandoned")
  awaited = inputs.find_or_add("awaited")
  new_ids = inputs.discard_missing(Set.of([awaited]))
  expect inputs.entries.keys() == ["set", "awaited"]
  expect new_ids.new_id(awaited) == inputs.find_or_add("awaited")
}

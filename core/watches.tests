test "keys stay in the order that they were watched" (toggles: List<(Bool, u8)>) {
  var watches = Watches<Int, Int>.new(), plain = List<Int>()
  for (is_added, number) in toggles {
    key = Int(number % 8)
    if is_added {
      expect watches.add(key) == not plain.has(key)
      plain.push_unique(key)
    } else {
      expect watches.remove(key) == plain.has(key)
      plain.retain(other => other != key)
    }

    expect watches.keys() == plain
  }
}

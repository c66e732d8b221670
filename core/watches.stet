// The keys that the user is watching.

// The table's own order isn't kept by a removal, so each key has a rank, which only grows.
type Watch { rank: Int }

pub type Watches<K: Key + Copy + Owned> { table: Map<K, Watch> = Map(), next_rank: Int = 0 }

pub fn Watches.new() -> Watches<K> { Watches {} }

// Puts a key last, unless it's already watched. Returns whether it's new.
pub fn Watches.add(edit self, key: K) -> Bool {
  if @table.has(key) { return false }
  @table[key] = Watch { rank: @next_rank }
  @next_rank += 1
  true
}

// Returns whether the key was watched.
pub fn Watches.remove(edit self, key: K) -> Bool { @table.swap_remove(key) is not none }

// Returns the keys in the order that they were watched.
pub fn Watches.keys(self) -> List<K> {
  var positions = List.filled_by(@table.size, position => position)
  positions.sort_by_int(position => @table.value_at(position).rank)
  positions.map(position => copy @table.key_at(position))
}

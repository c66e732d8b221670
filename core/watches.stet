// The keys that the user is watching, and the answer that each is showing.

type Watch<A: Owned> {
  // A removal doesn't keep the table's own order, so keys are ordered by this.
  rank: Int,

  // The answer that the previous refresh left the user with. It's none while the key is new.
  shown: A? = none,
}

pub type Watches<K: Key + Copy + Owned, A: Equal + Copy + Owned> {
  table: Map<K, Watch<A>> = Map(),
  next_rank: Int = 0,
}

pub fn Watches.new() -> Watches<K, A> { Watches {} }

// Puts a key last, unless it's already watched. Returns whether it's new.
pub fn Watches.add(edit self, key: K) -> Bool {
  if @table.has(key) { return false }
  @table[key] = Watch { rank: @next_rank }
  @next_rank += 1
  true
}

// Returns whether the key was watched.
pub fn Watches.remove(edit self, key: K) -> Bool { @table.swap_remove(key) is not none }

// Returns the keys in the order that they were watched.
pub fn Watches.keys(self) -> List<K> {
  var positions = List.filled_by(@table.size, position => position)
  positions.sort_by_int(position => @table.value_at(position).rank)
  positions.map(position => copy @table.key_at(position))
}

// Has a watched key show this answer, and returns whether it was showing anything else, or nothing.
pub fn Watches.show(edit self, key: K, answer: A) -> Bool {
  edit watch = @table[key]
  if watch.shown is some(shown) and shown == answer { return false }
  watch.shown = answer
  true
}

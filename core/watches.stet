// The keys that the user is watching, and the answer that each is showing.
import ./inputs { Round }

// An answer, and the round in which its query came to have it.
type ShownAnswer<A: Owned> { answer: A, changed_in: Round }

type Watch<A: Owned> {
  // A removal doesn't keep the table's own order, so keys are ordered by this.
  rank: Int,

  // The answer that the previous refresh left the user with. It's none while the key is new.
  shown: ShownAnswer<A>? = none,
}

pub type Watches<K: Key + Copy + Owned, A: Copy + Owned> {
  table: Map<K, Watch<A>> = Map(),
  next_rank: Int = 0,
}
  claim every _, watch in @table { watch.rank < @next_rank }

pub fn Watches.new() -> Watches<K, A> { Watches {} }

pub spec fn Watches.has(self, key: K) -> Bool { @table.has(key) }

pub spec fn Watches.shown(self, key: K) -> A? { (try @table.get(key)).shown?.answer }

// Both keys are watched, and the first was watched earlier.
pub spec fn Watches.is_before(self, first: K, second: K) -> Bool {
  @table.get(first) is some(earlier)
    and @table.get(second) is some(later)
    and earlier.rank < later.rank
}

// These are the watched keys, each once, in order.
pub spec fn Watches.is_listed_by(self, keys: [K]) -> Bool {
  (every key: K { keys.has(key) == @has(key) }) and every later, key in keys {
    every earlier in 0..later { keys[earlier] != key and not @is_before(key, keys[earlier]) }
  }
}

// Every other key is as it was: watched or not, in the same order, and showing the same answer.
pub spec fn Watches.differs_only_in(self, before: Watches<K, A>, key: K) -> Bool {
  every other: K {
    other == key or identical(@table.get(other), before.table.get(other))
  }
}

pub spec fn Watches.has_same_keys(self, before: Watches<K, A>) -> Bool {
  every key: K { @table.get(key)?.rank == before.table.get(key)?.rank }
}

// The key is new and last, and no other has been touched.
pub spec fn Watches.has_added(self, before: Watches<K, A>, key: K) -> Bool {
  @has(key)
    and @shown(key) is none
    and @differs_only_in(before, key)
    and every other: K { other == key or not @has(other) or @is_before(other, key) }
}

// Puts a key last, unless it's already watched. Returns whether it's new.
pub fn Watches.add(edit self, key: K) -> Bool {
  claim result == not (old self).has(key)
  claim if result { @has_added(old self, key) } else { identical(self, old self) }

  if @table.has(key) { return false }
  @table[key] = Watch { rank: @next_rank }
  @next_rank += 1
  true
}

// Returns whether the key was watched.
pub fn Watches.remove(edit self, key: K) -> Bool {
  claim result == (old self).has(key) and not @has(key)
  claim if result { @differs_only_in(old self, key) } else { identical(self, old self) }

  @table.swap_remove(key) is not none
}

// Returns the keys in the order that they were watched.
pub fn Watches.keys(self) -> List<K> {
  claim never panics
  claim @is_listed_by(result)

  var positions = List.filled_by(@table.size, position => position)
  positions.sort_by_int(position => @table.value_at(position).rank)
  keys = positions.map(position => copy @table.key_at(position))
  prove every position in 0..@table.size { keys.has(@table.key_at(position)) }
  keys
}

// The round in which the answer that a key is showing came about, or none if it's showing nothing.
pub fn Watches.shown_round(self, key: K) -> Round? { (try @table.get(key)).shown?.changed_in }

// Has a watched key show this answer, and returns what it was showing.
pub fn Watches.show(edit self, key: K, answer: A, changed_in: Round) -> A? {
  claim identical(result, (old self).shown(key))
  claim identical(@shown(key), some(answer)) and @shown_round(key) == changed_in
  claim @differs_only_in(old self, key) and @has_same_keys(old self)

  before = try replace(edit @table[key].shown, ShownAnswer { answer, changed_in })
  before.answer
}

// The values that the user sets, and when each last changed.
import ./renumbering { Renumbering }

// A round is all the requests between one batch of input changes and the next. They count from 1.
// A change of evaluation function starts one too, so that a query has just one answer in a round.
pub type Round = Int

// A position in the table of inputs.
pub type InputId = Int

// A missing input has an entry too once it has been read, so that its arrival is noticed.
type Input<V: Owned> { value: V?, changed_in: Round }

pub type Inputs<K: Key + Copy + Owned, V: Equal + Copy + Owned> {
  entries: Map<K, Input<V>> = Map(),
  pub readonly round: Round = 1,

  // Whether an input has changed since the last request, so that the next one starts a round.
  pub readonly has_changes: Bool = false,
}
  claim @round >= 1
  // The next request's round sees every change.
  claim every id in 0..@entries.size {
    @entries.value_at(id).changed_in <= @round + Int(@has_changes)
  }

pub fn Inputs.new() -> Inputs<K, V> { Inputs {} }

pub fn Inputs.get(self, key: K) -> V? { (try @entries.get(key)).value }

pub spec fn Inputs.has(self, id: InputId) -> Bool { 0 <= id < @entries.size }

pub spec fn Inputs.is_set(self, id: InputId) -> Bool {
  @has(id) and @entries.value_at(id).value is not none
}

pub spec fn Inputs.key(self, id: InputId) -> K? {
  if @has(id) { @entries.key_at(id) } else { none }
}

// Returns how many entries there are, including those for missing inputs.
pub fn Inputs.size(self) -> Size { @entries.size }

// The first round that sees an input's present value. It's 0 if the input has never been set.
pub spec fn Inputs.changed_in(self, id: InputId) -> Round {
  if @has(id) { @entries.value_at(id).changed_in } else { 0 }
}

// Sets an input, or removes it if the value is none. Returns whether that changed it.
pub fn Inputs.put(edit self, key: K, take value: V?) -> Bool {
  claim if result { identical(@get(key), old value) } else { @get(key) == old value }
  claim every other: K {
    other == key or identical(@get(other), (old self).get(other))
  }

  claim result == ((old self).get(key) != old value)

  // A change is newer than every memo, and the next request starts a round that will look for it.
  claim if result {
    @has_changes and @entries.get(key) is some(input) and input.changed_in > @round
  } else {
    identical(self, old self)
  }

  if @entries.get(key) is some(input) {
    if input.value == value { return false }
  } else if value is none {
    return false
  }

  @entries[key] = Input { value, changed_in: @round + 1 }
  @has_changes = true
  true
}

// Starts the round that sees every change so far.
pub fn Inputs.start_round(edit self) {
  claim identical(@entries, old @entries)
  claim @round == old @round + 1 and not @has_changes

  @round += 1
  @has_changes = false
}

// Returns an id by which a query can depend on this input, whether or not it's set.
pub fn Inputs.find_or_add(edit self, key: K) -> InputId {
  claim identical(@value(result), @get(key))
  claim every other: K { identical(@get(other), (old self).get(other)) }

  @entries.position_or_insert(key, Input { value: none, changed_in: 0 })
}

pub fn Inputs.value(self, id: InputId) -> V? { @entries.value_at(id).value }

pub fn Inputs.has_changed_since(self, id: InputId, round: Round) -> Bool {
  claim result == (@changed_in(id) > round)

  @entries.value_at(id).changed_in > round
}

// Drops the missing inputs that no query has read.
pub fn Inputs.discard_missing(edit self, needed: Set<InputId>) -> Renumbering {
  claim every key: K { identical(@get(key), (old self).get(key)) }
  claim @round == old @round and @has_changes == old @has_changes
  claim result.relates(old @entries, @entries)
  claim every id in 0..old @entries.size {
    (result.get(id) is not none) == ((old self).is_set(id) or needed.has(id))
  }

  is_kept =
    List.filled_by(@entries.size, id => @entries.value_at(id).value is not none or needed.has(id))
  renumbering.compact(edit @entries, is_kept)
}

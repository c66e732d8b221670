// What the engine remembers of each query: its answer, and the steps that led to it.
import ./inputs { InputId, Round }

// A position in the table of memos.
pub type QueryId = Int

// One thing that a query did through its reader.
pub type Step = input(InputId) | query(QueryId)

pub data Memo<V: Equal + Owned> {
  // This is none until the first run ends. A rerun leaves it in place, to compare with its own.
  value: V? = none,

  // The steps of the last run, in order.
  steps: List<Step> = [],

  // The last round in which the memo was known to hold.
  confirmed_in: Round = 0,

  // The last round in which the answer became different.
  changed_in: Round = 0,
}

pub type Memos<K: Key + Copy + Owned, V: Equal + Copy + Owned> { table: Map<K, Memo<V>> }

pub fn Memos.new() -> Memos<K, V> { Memos { table: Map() } }

// Returns the id of a key's memo, after adding an empty one if the key is new.
pub fn Memos.find_or_add(edit self, key: K) -> QueryId { @table.position_or_insert(key, Memo {}) }

pub fn Memos.key(self, id: QueryId) -> read K { @table.key_at(id) }

pub fn Memos.at(self, id: QueryId) -> edit Memo<V> { @table.value_at(id) }

// Stores what a run gave. An equal value is no change, which spares the queries that read it.
pub fn Memo.settle(edit self, take value: V, round: Round) {
  if @value != value { @changed_in = round }
  @value = value
}

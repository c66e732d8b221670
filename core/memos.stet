// What the engine remembers of each query: its answer, and the steps that led to it.
import ../incremental { Cycle }
import ./inputs { InputId, Round }
import ./renumbering { Renumbering }

// A position in the table of memos.
pub type QueryId = Int

// One thing that a query did through its reader. Most steps are reads, and the box keeps a large
// diagnostic from widening those.
pub type Step<D: Owned> = input(InputId) | query(QueryId) | report(Box<D>)

// How a run ended.
pub type Outcome<K: Key + Copy + Owned, V: Owned> = value(V) | failure(Cycle<K>)

pub data Memo<K: Key + Copy + Owned, V: Equal + Owned, D: Copy + Owned> {
  // This is none until the first run ends. A rerun leaves it in place, to compare with its own.
  outcome: Outcome<K, V>? = none,

  // The steps of the last run, in order.
  steps: List<Step<D>> = [],

  // The last round in which the memo was known to hold.
  confirmed_in: Round = 0,

  // The last round in which the answer became different.
  changed_in: Round = 0,

  // Where the query is on the engine's stack, while it's being brought up to date.
  stack_position: Int? = none,
}

pub type Memos<K: Key + Copy + Owned, V: Equal + Copy + Owned, D: Copy + Owned> {
  table: Map<K, Memo<K, V, D>>,
}

pub fn Memos.new() -> Memos<K, V, D> { Memos { table: Map() } }

pub fn Memos.size(self) -> Size { @table.size }

pub spec fn Memos.has(self, id: QueryId) -> Bool { 0 <= id < @table.size }

// Returns the id of a key's memo, after adding an empty one if the key is new.
pub fn Memos.find_or_add(edit self, key: K) -> QueryId { @table.position_or_insert(key, Memo {}) }

pub fn Memos.key(self, id: QueryId) -> read K { @table.key_at(id) }

pub fn Memos.at(self, id: QueryId) -> edit Memo<K, V, D> { @table.value_at(id) }

// Returns the diagnostics of a query that's up to date, and of all that it reads. It retraces the
// steps of a fresh run, in which each query would run where it's first read.
pub fn Memos.diagnostics(self, root: QueryId) -> List<D> {
  var found = List<D>(), visited = Set.of([root])
  var pending: List<(QueryId, Int)> = [(root, 0)]
  while pending.pop() is some((id, position)) {
    step = @at(id).steps.get(position) else continue
    pending.push((id, position + 1))
    match step {
      :input(_) => {}
      :query(dependency) => if visited.add(dependency) { pending.push((dependency, 0)) }
      :report(diagnostic) => found.push(diagnostic.value)
    }
  }

  found
}

// Drops the memos that were last confirmed in this round or earlier. Confirming a memo confirms all
// that it reads, so one that's kept never reads one that's dropped.
pub fn Memos.discard_through(edit self, round: Round) -> Renumbering {
  is_kept = @table.map((_, memo) => memo.confirmed_in > round)
  renumbering.compact(edit @table, is_kept)
}

pub fn Memos.watched_inputs(self) -> Set<InputId> {
  var watched = Set<InputId>()
  for _, memo in @table {
    for step in memo.steps {
      if step is :input(id) { watched.add(id) }
    }
  }

  watched
}

pub fn Memos.renumber_steps(edit self, inputs: Renumbering, queries: Renumbering) {
  for _, edit memo in @table {
    for edit step in memo.steps {
      match step {
        :input(id) => step = :input(inputs.new_id(id))
        :query(id) => step = :query(queries.new_id(id))
        :report(_) => {}
      }
    }
  }
}

// Stores what a run gave. An equal value is no change, which spares the queries that read it.
// Failures aren't compared, since each comparison could walk a whole cycle.
pub fn Memo.settle(edit self, take outcome: Outcome<K, V>, round: Round) {
  claim identical(self, Memo { ..old self, outcome: some(old outcome), changed_in: @changed_in })

  // A reader is told of every answer that isn't the value that it may have been given.
  claim match (old @outcome, old outcome) {
    (some(:value(last)), :value(value)) if last == value => @changed_in == old @changed_in
    else => @changed_in == round
  }

  is_same = @outcome is some(:value(last)) and outcome is :value(value) and value == last
  if not is_same { @changed_in = round }
  @outcome = outcome
}

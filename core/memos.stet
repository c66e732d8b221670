// What the engine remembers of each query: its answer, and the steps that led to it.

part dependents, diagnostics, reach

import ../incremental { Cycle }
import ./inputs { InputId, Round }
import ./renumbering { Renumbering }

// A position in the table of memos.
pub type QueryId = Int

// One thing that a query did through its reader. Most steps are reads, and the box keeps a large
// diagnostic from widening those.
pub type Step<D: Owned> = input(InputId) | query(QueryId) | report(Box<D>)

// How a run ended.
pub type Outcome<K: Key + Copy + Owned, V: Owned> = value(V) | failure(Cycle<K>)

pub data Memo<K: Key + Copy + Owned, V: Equal + Owned, D: Copy + Owned> {
  // This is none until the first run ends. A rerun leaves it in place, to compare with its own.
  outcome: Outcome<K, V>? = none,

  // The steps of the last run, in order.
  steps: List<Step<D>> = [],

  // The last round in which the memo was known to hold.
  confirmed_in: Round = 0,

  // The last round in which the answer became different.
  changed_in: Round = 0,

  // The last round in which a run started.
  ran_in: Round = 0,

  // The last round in which the outcome was worked out, by a run or by closing a cycle.
  settled_in: ProofOnly<Round> = proof_only(0),

  // Where the query is on the engine's stack, while it's being brought up to date.
  stack_position: Int? = none,
}

pub type Memos<K: Key + Copy + Owned, V: Equal + Copy + Owned, D: Copy + Owned> {
  table: Map<K, Memo<K, V, D>>,
}

pub fn Memos.new() -> Memos<K, V, D> { Memos { table: Map() } }

pub fn Memos.size(self) -> Size { @table.size }

pub spec fn Memos.has(self, id: QueryId) -> Bool { 0 <= id < @table.size }

pub spec fn Memos.get(self, key: K) -> Memo<K, V, D>? { @table.get(key) }

// Whether any memo has a step that reads this input.
pub spec fn Memos.reads_input(self, input: InputId) -> Bool {
  any id in 0..@table.size { @at(id).reads_input(input) }
}

pub spec fn Memo.reads_input(self, input: InputId) -> Bool {
  any step in @steps { step is :input(id) and id == input }
}

pub fn Memos.find(self, key: K) -> QueryId? { @table.position(key) }

// Returns the id of a key's memo, after adding an empty one if the key is new.
pub fn Memos.find_or_add(edit self, key: K) -> QueryId { @table.position_or_insert(key, Memo {}) }

pub fn Memos.key(self, id: QueryId) -> read K { @table.key_at(id) }

pub fn Memos.at(self, id: QueryId) -> edit Memo<K, V, D> { @table.value_at(id) }

pub fn Memos.keys_run_in(self, round: Round) -> List<K> {
  claim every key: K {
    result.has(key) == (@get(key) is some(memo) and memo.ran_in == round)
  }

  @table.filter_map((key, memo) => if memo.ran_in == round { copy key } else { none })
}

// Drops the memos whose flag is false. The steps of the others still have the old ids.
pub fn Memos.keep_only(edit self, is_kept: [Bool]) -> Renumbering {
  require is_kept.size == @size()

  claim result.relates(old @table, @table)
  claim every id in 0..old @table.size { (result.get(id) is not none) == is_kept[id] }
  claim every key: K {
    identical(
      @get(key),
      if (old self).find(key) is some(id) and is_kept[id] { (old self).get(key) } else { none },
    )
  }

  renumbering.compact(edit @table, is_kept)
}

pub fn Memos.read_inputs(self) -> Set<InputId> {
  claim every input: InputId { result.has(input) == @reads_input(input) }

  var inputs = Set<InputId>()
  for _, memo in @table {
    for step in memo.steps {
      if step is :input(id) { inputs.add(id) }
    }
  }

  inputs
}

pub fn Memos.renumber_steps(edit self, inputs: Renumbering, queries: Renumbering) {
  claim @table.size == old @table.size
  claim every id in 0..@table.size {
    @key(id) == (old self).key(id) and is_renumbered((old self).at(id), @at(id), inputs, queries)
  }

  for _, edit memo in @table { memo.renumber_steps(inputs, queries) }
}

fn Memo.renumber_steps(edit self, inputs: Renumbering, queries: Renumbering) {
  claim is_renumbered(old self, self, inputs, queries)

  for edit step in @steps {
    match step {
      :input(id) => step = :input(inputs.new_id(id))
      :query(id) => step = :query(queries.new_id(id))
      :report(_) => {}
    }
  }
}

// Whether a memo is as it was, except that its steps use the new ids.
pub spec fn is_renumbered<K: Key + Copy + Owned, V: Equal + Owned, D: Copy + Owned>(
  before: Memo<K, V, D>,
  after: Memo<K, V, D>,
  inputs: Renumbering,
  queries: Renumbering,
) -> Bool {
  identical(after, Memo { ..before, steps: after.steps })
    and after.steps.size == before.steps.size
    and every at, step in after.steps { is_same_step(before.steps[at], step, inputs, queries) }
}

pub spec fn is_same_step<D: Owned>(
  before: Step<D>,
  after: Step<D>,
  inputs: Renumbering,
  queries: Renumbering,
) -> Bool {
  match before {
    :input(id) => after is :input(new) and inputs.get(id) == new
    :query(id) => after is :query(new) and queries.get(id) == new
    :report(_) => identical(after, before)
  }
}

// Stores what a run gave. An equal value is no change, which spares the queries that read it.
// The old value stays, since their results may hold it, and a rerun of one of those is only quick
// to compare if it holds the very same parts.
//
// Failures aren't compared, since each comparison could walk a whole cycle.
pub fn Memo.settle(edit self, take outcome: Outcome<K, V>, round: Round) {
  claim identical(self, Memo {
    ..old self,
    outcome: @outcome,
    changed_in: @changed_in,
    settled_in: proof_only(round),
  })

  // A reader is told of every answer that isn't the value that it may have been given. Until then,
  // the memo has that very value, and not an equal one.
  claim match (old @outcome, old outcome) {
    (some(:value(last)), :value(value)) if last == value =>
      @changed_in == old @changed_in and identical(@outcome, old @outcome)
    else => @changed_in == round and identical(@outcome, some(old outcome))
  }

  // This compares whole outcomes so that `==` can skip a Frozen. comparing.stet says when it does.
  is_same = outcome is :value(_) and @outcome is some(last) and last == outcome
  if not is_same {
    @outcome = outcome
    @changed_in = round
  }

  @settled_in = proof_only(round)
}

// Compares the answers that the watched keys are showing with their new ones, for a refresh.
//
// When `==` skips a Frozen: if both sides hold the very same Frozen, `==` passes over it without
// looking inside, provided that both of these are so.
// - The Frozen is inside what's compared, as a record's field or a case's value is. Two bare
//   Frozens are always walked, so the engine compares whole outcomes and whole rings.
// - Its type can't hold a float, a Map, a Set or a type with its own `equals`. That's up to the
//   user, and README.md gives the ways round it.

part of incremental

// Has each watched key show its answer, and returns those that weren't showing it.
fn Engine.show_answers(edit self, keys: [K]) -> List<(K, Answer<K, V>)> {
  proved require @watches.is_listed_by(keys) and not @state.inputs.has_changes

  claim identical(self, Engine { ..old self, watches: @watches })
  claim @watches.has_same_keys(old @watches)
  claim @has_listed_answers(old @watches, result)

  var changes = List<(K, Answer<K, V>)>(), comparer = CycleComparer<K> {}
  for at, key in keys {
    invariant identical(self, Engine { ..old self, watches: @watches })
    invariant @watches.has_same_keys(old @watches)
    invariant every done in 0..at { @has_shown_answer(old @watches, changes, keys[done]) }
    invariant every left in at..keys.size {
      identical(@watches.shown(keys[left]), (old @watches).shown(keys[left]))
        and @watches.shown_round(keys[left]) == (old @watches).shown_round(keys[left])
        and every change in changes {
          change.0 != keys[left] and not @watches.is_before(keys[left], change.0)
        }
    }

    invariant @are_new_answers(old @watches, changes)

    // A proof can't follow an evaluation function, so it doesn't know that later runs left this
    // alone.
    if @state.memos.find(key) is not some(id) or not @state.is_current(id) {
      panic("a query stays up to date until its round ends")
    }

    // A query has one answer in a round, so this can tell that it's showing without looking at it.
    //
    // That it really is showing is only tested. A proof takes an evaluation function to be any that
    // an importer could store, which may leave its reader with any valid State. So it can't tell
    // that a memo with this round still has the answer that it had at the previous refresh.
    memo = @state.memos.at(id)
    if @watches.shown_round(key) == memo.changed_in { continue }

    answer = memo.outcome else panic("a query that's up to date has an outcome")
    if @watches.show(key, answer, memo.changed_in) is not some(shown)
        or not is_same_answer(edit comparer, shown, answer) {
      changes.push((key, answer))
    }
  }

  changes
}

fn is_same_answer<K: Key + Copy + Owned, V: Equal + Owned>(
  edit comparer: CycleComparer<K>,
  shown: Answer<K, V>,
  answer: Answer<K, V>,
) -> Bool {
  claim result == (shown == answer)

  if shown is :failure(left) and answer is :failure(right) {
    comparer.are_equal(left, right)
  } else {
    shown == answer
  }
}

// Compares many pairs of cycles. All the pairs that line two rings up in the same way have the same
// verdict, so just the first is walked. No key is twice on a ring, and a walk stops at the first
// difference, so the walks of two rings take no longer in all than one whole walk would.
type CycleComparer<K: Key + Copy + Owned> {
  // An alignment is looked up by its rings' first keys and its turn, since hashing would walk them.
  verdicts: Map<(K, K, Size), (Alignment<K>, Bool)> = Map(),
}
  claim every _, verdict in @verdicts { verdict.1 == verdict.0.matches() }

fn CycleComparer.are_equal(edit self, left: Cycle<K>, right: Cycle<K>) -> Bool {
  claim result == (left == right)

  size = left.ring.keys.size
  if size != right.ring.keys.size { return false }
  turn = right.ring.advance(right.start, size - left.start)
  alignment = Alignment { left: left.ring, right: right.ring, turn }
  proof equal_if_aligned(left, right, turn)
  label = (copy left.ring.keys[0], copy right.ring.keys[0], turn)
  if @verdicts.get(label) is some((known, verdict)) and known == alignment { return verdict }

  verdict = left == right
  @verdicts[label] = (alignment, verdict)
  verdict
}

// Two rings of one size, with the right one turned by this many steps.
type Alignment<K: Key + Copy + Owned> { left: Ring<K>, right: Ring<K>, turn: Size }

spec fn Alignment.matches(self) -> Bool {
  size = @left.keys.size
  size == @right.keys.size and every at in 0..size {
    every other in 0..size {
      if other == at + @turn or other == at + @turn - size { @left.keys[at] == @right.keys[other] }
    }
  }
}

// Two reports are equal just when their rings match, once those are turned to line the reports up.
proof fn equal_if_aligned<K: Key + Copy + Owned>(left: Cycle<K>, right: Cycle<K>, turn: Size) {
  spec size = left.ring.keys.size

  require size == right.ring.keys.size and turn < size
  require right.start == left.start + turn or right.start == left.start + turn - size

  claim Alignment { left: left.ring, right: right.ring, turn }.matches()
    == every steps in 0..size { left.key_after(steps) == right.key_after(steps) }

  prove every at in 0..size {
    steps = if at >= left.start { at - left.start } else { at - left.start + size }
    left.key_after(steps) == left.ring.keys[at]
      and right.key_after(steps)
        == right.ring.keys[if at + turn < size { at + turn } else { at + turn - size }]
  }
}

// The terms of the claims below Reader, which say why an answer that's reused is never stale.

part of incremental

// What a step read is still in the engine's tables.
spec fn Reader.knows(self, step: Step<D>) -> Bool {
  match step {
    :input(id) => @inputs.has(id)
    :query(id) => @memos.has(id)
    :report(_) => true
  }
}

// What a step read didn't last change after one round, and by another.
spec fn Reader.held(self, step: Step<D>, after: Round, through: Round) -> Bool {
  match step {
    :input(id) => not (after < @inputs.changed_in(id) <= through)
    :query(id) => @memos.has(id) and not (after < @memos.at(id).changed_in <= through)
    :report(_) => true
  }
}

// If a step read a query, that has been confirmed in this round or a later one.
spec fn Reader.is_confirmed(self, step: Step<D>, round: Round) -> Bool {
  if step is :query(id) { @memos.has(id) and @memos.at(id).confirmed_in >= round } else { true }
}

// The step read a query that's on the stack.
spec fn Reader.is_under_way(self, step: Step<D>) -> Bool {
  step is :query(id) and @memos.has(id) and @memos.at(id).stack_position is not none
}

// The query that a frame has got as far as reading, if it has.
spec fn Reader.awaited(self, frame: Frame) -> QueryId? {
  if not @memos.has(frame.id) { return none }
  steps = @memos.at(frame.id).steps
  at = if frame.has_started { steps.size - 1 } else { frame.checked }
  if steps.get(at) is some(:query(id)) { id } else { none }
}

// The query that a read or a report belongs to, unless its run is over.
spec fn Reader.recorder(self) -> QueryId? {
  if not @is_postponing and @stack.last() is some(frame) and not frame.is_on_cycle {
    frame.id
  } else {
    none
  }
}

// The step that a memo has gained, if it has gained just one and kept the others.
spec fn Reader.added_step(self, before: Reader<K, V, D>, id: QueryId) -> Step<D>? {
  if not @memos.has(id) or not before.memos.has(id) { return none }
  steps = @memos.at(id).steps
  earlier = before.memos.at(id).steps
  if steps.size == earlier.size + 1 and identical(steps[..earlier.size], earlier) {
    steps.last()
  } else {
    none
  }
}

// The frames in a range have been marked as on a cycle. No other query has been touched, and no run
// has lost a step.
spec fn Reader.has_stopped_only(self, before: Reader<K, V, D>, from: Int, to: Int) -> Bool {
  @stack.size == before.stack.size
    and @memos.size() == before.memos.size()
    and (every at, frame in before.stack {
      @stack[at] == Frame { ..frame, is_on_cycle: from <= at < to or frame.is_on_cycle }
        and (not frame.has_started
          or (@memos.has(frame.id)
            and identical(@memos.at(frame.id).steps, before.memos.at(frame.id).steps)))
    })
    and every id in 0..@memos.size() {
      @memos.key(id) == before.memos.key(id)
        and ((before.memos.at(id).stack_position is some(at) and from <= at < to)
          or identical(@memos.at(id), before.memos.at(id)))
    }
}

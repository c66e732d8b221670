// The terms that the engine's claims are written in. None of this is compiled.

part of incremental

// The key is up to date, and so is every query that an up-to-date one read. None of them read an
// input or a query that has changed since its own outcome was worked out.
spec fn State.has_answered(self, key: K) -> Bool {
  @stack.is_empty()
    and @memos.get(key) is some(own)
    and own.confirmed_in == @inputs.round
    and every id in 0..@memos.size() {
      memo = @memos.at(id)
      if memo.confirmed_in == @inputs.round {
        memo.outcome is not none
          and every step in memo.steps { @is_unchanged(step, memo.settled_in) }
      }
    }
}

// A request with this function would be in the same round as the last one, since that had an equal
// function and no input has changed since. The function is never none, here or in the next two
// terms. A plain parameter of its type would be a closure, which can't be compared.
spec fn State.continues_round(self, evaluate: Evaluate<K, V, D>?) -> Bool {
  not @inputs.has_changes and @last_given == evaluate
}

// A request with this function would find the key up to date.
spec fn State.can_reuse(self, key: K, evaluate: Evaluate<K, V, D>?) -> Bool {
  @continues_round(evaluate)
    and @memos.get(key) is some(memo)
    and memo.confirmed_in == @inputs.round
}

// A refresh with this function would have nothing to do. The inputs, the watches and the function
// are untouched since the previous one, and no watched query has been forgotten.
spec fn Engine.can_skip_refresh(self, evaluate: Evaluate<K, V, D>?) -> Bool {
  @is_refreshed and @state.continues_round(evaluate)
}

// A request ran no query, and left every answer and input as it was.
spec fn State.has_run_nothing(self, before: State<K, V, D>) -> Bool {
  @runs.is_empty()
    and identical(@inputs, before.inputs)
    and every key: K { identical(@memos.get(key), before.memos.get(key)) }
}

// An edit has dropped no answer, and if it was no change, it hasn't ended the round either.
spec fn State.has_only_changed_inputs(self, before: State<K, V, D>, is_change: Bool) -> Bool {
  identical(self, if is_change { State { ..before, inputs: @inputs } } else { before })
}

// Whether two memos differ only in the ids by which their engines know the keys that they read.
spec fn is_same_memo<K: Key + Copy + Owned, V: Equal + Copy + Owned, D: Copy + Owned>(
  before: State<K, V, D>,
  memo: Memo<K, V, D>,
  after: State<K, V, D>,
  kept: Memo<K, V, D>,
) -> Bool {
  identical(kept, Memo { ..memo, steps: kept.steps })
    and kept.steps.size == memo.steps.size
    and every at, step in memo.steps {
      match step {
        :input(id) => kept.steps[at] is :input(new)
          and before.inputs.has(id)
          and after.inputs.key(new) == before.inputs.key(id)
        :query(id) => kept.steps[at] is :query(new)
          and before.memos.has(id)
          and after.memos.has(new)
          and after.memos.key(new) == before.memos.key(id)
        :report(_) => identical(kept.steps[at], step)
      }
    }
}

// Whether a step would go as it did in an earlier round. For a query, that isn't known until it's
// up to date.
spec fn State.is_unchanged(self, step: Step<D>, since: Round) -> Bool {
  match step {
    :report(_) => true
    :input(id) => @inputs.changed_in(id) <= since
    :query(id) => @memos.has(id) and @is_current(id) and @memos.at(id).changed_in <= since
  }
}

// Whether a step is known to go differently now.
spec fn State.has_changed(self, step: Step<D>, since: Round) -> Bool {
  match step {
    :report(_) => false
    :input(id) => @inputs.changed_in(id) > since
    :query(id) => @memos.has(id) and @is_current(id) and @memos.at(id).changed_in > since
  }
}

// The top query has never finished, or was postponed, or read something that has since changed.
spec fn State.has_reason_to_run(self) -> Bool {
  frame = @stack.last() else return false
  if frame.is_on_cycle or not @memos.has(frame.id) { return false }
  memo = @memos.at(frame.id)
  memo.outcome is none
    or frame.has_started
    or (memo.steps.get(frame.checked) is some(step) and @has_changed(step, memo.confirmed_in))
}

// The top query has a new outcome, or else all the steps that led to its old one have passed.
spec fn State.is_top_finished(self) -> Bool {
  frame = @stack.last() else return false
  if not @memos.has(frame.id) { return false }
  memo = @memos.at(frame.id)
  memo.outcome is not none
    and if frame.has_started or frame.is_on_cycle {
      memo.settled_in == @inputs.round
    } else {
      frame.checked >= memo.steps.size
    }
}

// What a step read is still in the engine's tables.
spec fn State.knows(self, step: Step<D>) -> Bool {
  match step {
    :input(id) => @inputs.has(id)
    :query(id) => @memos.has(id)
    :report(_) => true
  }
}

// The last change to what a step read, if any, falls outside these rounds.
spec fn State.held(self, step: Step<D>, after: Round, through: Round) -> Bool {
  match step {
    :input(id) => not (after < @inputs.changed_in(id) <= through)
    :query(id) => @memos.has(id) and not (after < @memos.at(id).changed_in <= through)
    :report(_) => true
  }
}

// If a step read a query, that has been confirmed in this round or a later one.
spec fn State.is_confirmed(self, step: Step<D>, round: Round) -> Bool {
  if step is :query(id) { @memos.has(id) and @memos.at(id).confirmed_in >= round } else { true }
}

// The step read a query that's on the stack.
spec fn State.is_under_way(self, step: Step<D>) -> Bool {
  step is :query(id) and @memos.has(id) and @memos.at(id).stack_position is not none
}

// The query that a frame has got as far as reading, if it has.
spec fn State.awaited(self, frame: Frame) -> QueryId? {
  if not @memos.has(frame.id) { return none }
  steps = @memos.at(frame.id).steps
  at = if frame.has_started { steps.size - 1 } else { frame.checked }
  if steps.get(at) is some(:query(id)) { id } else { none }
}

// The query that a read or a report belongs to, unless its run is over.
spec fn Reader.recorder(self) -> QueryId? {
  if not @is_postponing and @state.stack.last() is some(frame) and not frame.is_on_cycle {
    frame.id
  } else {
    none
  }
}

// The step that a memo has gained, if it has gained just one and kept the others.
spec fn State.added_step(self, before: State<K, V, D>, id: QueryId) -> Step<D>? {
  if not @memos.has(id) or not before.memos.has(id) { return none }
  steps = @memos.at(id).steps
  earlier = before.memos.at(id).steps
  if steps.size == earlier.size + 1 and identical(steps[..earlier.size], earlier) {
    steps.last()
  } else {
    none
  }
}

// The frames in a range have been marked as on a cycle. No other query has been touched, and no run
// has lost a step.
spec fn State.has_stopped_only(self, before: State<K, V, D>, from: Int, to: Int) -> Bool {
  @stack.size == before.stack.size
    and @memos.size() == before.memos.size()
    and (every at, frame in before.stack {
      @stack[at] == Frame { ..frame, is_on_cycle: from <= at < to or frame.is_on_cycle }
        and (not frame.has_started
          or (@memos.has(frame.id)
            and identical(@memos.at(frame.id).steps, before.memos.at(frame.id).steps)))
    })
    and every id in 0..@memos.size() {
      @memos.key(id) == before.memos.key(id)
        and ((before.memos.at(id).stack_position is some(at) and from <= at < to)
          or identical(@memos.at(id), before.memos.at(id)))
    }
}

// The query is remembered, and it's watched or a watched one last read it, directly or not.
spec fn Engine.is_in_view(self, key: K) -> Bool {
  @state.memos.find(key) is some(id) and @state.memos.is_reached(@watches.keys(), id)
}

spec fn State.has_run_since_change(self, key: K) -> Bool {
  not @inputs.has_changes and @memos.get(key) is some(memo) and memo.ran_in == @inputs.round
}

// The query is named or depends on one that is, and none that has run since an input last changed
// depends on it.
spec fn State.should_forget(self, named: [K], key: K) -> Bool {
  @memos.find(key) is some(id)
    and @memos.is_dependent(named, id)
    and not @memos.is_reached(@keys_run_since_change(), id)
}

// No round has begun or ended, and the function is the same.
spec fn State.is_in_same_round(self, before: State<K, V, D>) -> Bool {
  @inputs.round == before.inputs.round
    and @inputs.has_changes == before.inputs.has_changes
    and identical(@evaluate, before.evaluate)
    and identical(@last_given, before.last_given)
}

spec fn State.still_remembers(self, before: State<K, V, D>, old_id: QueryId) -> Bool {
  before.memos.has(old_id) and @memos.get(before.memos.key(old_id)) is not none
}

// The latest runs are the earlier ones whose queries are still remembered, in the same order.
spec fn State.has_kept_runs(self, before: State<K, V, D>) -> Bool {
  kept = before.runs.filter(id => @still_remembers(before, id))
  @runs.size == kept.size and every at, id in @runs {
    @memos.has(id) and before.memos.has(kept[at]) and @memos.key(id) == before.memos.key(kept[at])
  }
}

// An ordinary request has left the watches and the previous refresh alone. If it found a new input
// or function, the next refresh will know.
spec fn Engine.has_kept_refresh(self, before: Engine<K, V, D>, is_untouched: Bool) -> Bool {
  identical(self, Engine { ..before, state: @state, is_refreshed: is_untouched })
}

spec fn State.outcome(self, key: K) -> Answer<K, V>? { (try @memos.get(key)).outcome }

spec fn State.changed_in(self, key: K) -> Round? { (try @memos.get(key)).changed_in }

// The key is up to date. If its answer hasn't changed since it was shown, it's left as it was.
// Otherwise it's now showing its answer, and is listed unless it was showing an equal one.
spec fn Engine.has_shown_answer(
  self,
  before: Watches<K, Answer<K, V>>,
  listed: [(K, Answer<K, V>)],
  key: K,
) -> Bool {
  @state.has_answered(key)
    and @watches.shown_round(key) == @state.changed_in(key)
    and if before.shown_round(key) == @state.changed_in(key) {
      identical(@watches.shown(key), before.shown(key))
    } else {
      identical(@watches.shown(key), @state.outcome(key))
        and (before.shown(key) == @state.outcome(key) or any entry in listed { entry.0 == key })
    }
}

// Each is a watched key with its answer, which has changed and which it wasn't showing. They're in
// order, and each is listed once.
spec fn Engine.are_new_answers(
  self,
  before: Watches<K, Answer<K, V>>,
  listed: [(K, Answer<K, V>)],
) -> Bool {
  every later, entry in listed {
    @watches.has(entry.0)
      and identical(some(entry.1), @state.outcome(entry.0))
      and before.shown(entry.0) != some(entry.1)
      and before.shown_round(entry.0) != @state.changed_in(entry.0)
      and every earlier in 0..later {
        listed[earlier].0 != entry.0 and not @watches.is_before(entry.0, listed[earlier].0)
      }
  }
}

spec fn Engine.has_listed_answers(
  self,
  before: Watches<K, Answer<K, V>>,
  listed: [(K, Answer<K, V>)],
) -> Bool {
  @are_new_answers(before, listed) and every key: K {
    not @watches.has(key) or @has_shown_answer(before, listed, key)
  }
}

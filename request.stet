// Starts a request, and a new round if it needs one.

part of incremental

// Makes a request for one key.
fn Engine.request(edit self, key: K, take evaluate: Evaluate<K, V, D>) -> QueryId {
  claim @state.has_answered(key) and @state.memos.has(result) and @state.memos.key(result) == key
  claim if (old @state).can_reuse(key, old evaluate) { @state.has_run_nothing(old @state) }
  claim @has_kept_refresh(old self, (old self).can_skip_refresh(old evaluate))

  @begin_request(evaluate)
  @update(key)
}

// Every request begins here. It starts a round if an input has changed since the last request, or
// if its function differs, so that a query has just one answer in a round.
fn Engine.begin_request(edit self, take evaluate: Evaluate<K, V, D>) {
  // The memos are cleared after a change of function, and at no other time.
  claim if old @state.last_given is some(last) and last == old evaluate {
    identical(@state.memos, old @state.memos) and identical(@state.evaluate, old @state.evaluate)
  } else {
    @state.memos.size() == 0
      and @state.evaluate is some(kept)
      and identical(kept.value, old evaluate)
  }

  claim identical(@state.last_given, some(old evaluate))
  claim @state.stack.is_empty() and @state.runs.is_empty() and not @state.inputs.has_changes
  claim @state.inputs.round
    == old @state.inputs.round + Int(not (old @state).continues_round(old evaluate))
  claim @is_refreshed == (old self).can_skip_refresh(old evaluate)

  @state.runs.clear()
  is_new_function = @state.last_given is not some(last) or last != evaluate
  if is_new_function {
    @state.memos = Memos.new()
    @state.evaluate = Frozen.of(evaluate)
  }

  @state.last_given = evaluate
  if is_new_function or @state.inputs.has_changes {
    @state.inputs.start_round()
    @is_refreshed = false
  }
}

// Brings a key up to date, as part of the request that has begun.
fn Engine.update(edit self, key: K) -> QueryId {
  id = @state.memos.find_or_add(key)
  if not @state.is_current(id) {
    var reader = Reader { state: replace(edit @state, State {}), max_nesting: @max_nesting }
    reader.update(id)
    swap(edit @state, edit reader.state)
  }

  // A proof can't follow an evaluation function, so it doesn't know that these were left alone.
  if not @state.is_current(id) or @state.memos.key(id) != key or @state.inputs.has_changes {
    panic("a request brings its key up to date, and changes no input")
  }

  id
}

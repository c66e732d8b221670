// Drops queries, for a discard or for forgetting.

part of incremental

// Drops the memos whose flag is false, and the missing inputs that none of the others read.
fn State.keep_only(edit self, is_kept: [Bool]) {
  proved require @stack.is_empty() and is_kept.size == @memos.size()

  // What's kept reads nothing that's dropped.
  proved require every id in 0..@memos.size() {
    if is_kept[id] {
      every step in @memos.at(id).steps {
        if step is :query(dependency) { is_kept[dependency] }
      }
    }
  }

  claim never panics
  claim @stack.is_empty() and @is_in_same_round(old self)
  claim @has_kept_runs(old self)
  claim every key: K { identical(@inputs.get(key), (old @inputs).get(key)) }
  claim every key: K {
    if (old @memos).find(key) is some(id) and is_kept[id] {
      @memos.get(key) is some(kept) and is_same_memo(old self, (old @memos).at(id), self, kept)
    } else {
      @memos.get(key) is none
    }
  }

  claim every id in 0..@inputs.size() { @inputs.is_set(id) or @memos.reads_input(id) }

  spec before = self
  queries = @memos.keep_only(is_kept)
  prove every id in 0..@memos.size() {
    before.memos.has(queries.old_id(id))
      and queries.get(queries.old_id(id)) == id
      and identical(@memos.at(id), before.memos.at(queries.old_id(id)))
  }

  // What's kept reads nothing that was dropped.
  prove every id in 0..before.memos.size() {
    if queries.get(id) is not none {
      every step in before.memos.at(id).steps {
        if step is :query(dependency) { queries.get(dependency) is not none }
      }
    }
  }

  spec kept_memos = @memos
  inputs = @inputs.discard_missing(@memos.read_inputs())
  @memos.renumber_steps(inputs, queries)
  @runs = @runs.filter(id => is_kept[id]).map(id => queries.new_id(id))
  proof filter_same(before.runs, id => is_kept[id], id => @still_remembers(before, id))

  // An input that was kept for a memo is still read by it, under its new id.
  prove every id in 0..@inputs.size() {
    @inputs.is_set(id) or kept_memos.reads_input(inputs.old_id(id))
  }

  prove every id in 0..@inputs.size() {
    every reader in 0..@memos.size() {
      if kept_memos.at(reader).reads_input(inputs.old_id(id)) { @memos.at(reader).reads_input(id) }
    }
  }

  // What's kept has only moved. These steps make the proofs of State's claims much quicker.
  prove every id in 0..before.inputs.size() {
    if inputs.get(id) is some(new) {
      @inputs.has(new) and @inputs.changed_in(new) == before.inputs.changed_in(id)
    }
  }

  prove every id in 0..before.memos.size() {
    if queries.get(id) is some(new) {
      @memos.has(new) and memos.is_renumbered(before.memos.at(id), @memos.at(new), inputs, queries)
    }
  }

  prove every id in 0..@memos.size() {
    before.memos.has(queries.old_id(id))
      and queries.get(queries.old_id(id)) == id
      and before.memos.at(queries.old_id(id)).stack_position is none
  }

  prove every id in 0..@memos.size() {
    memo = @memos.at(id)
    every at, step in memo.steps {
      earlier = before.memos.at(queries.old_id(id)).steps[at]
      memos.is_same_step(earlier, step, inputs, queries)
        and before.held(earlier, memo.settled_in, memo.confirmed_in)
        and before.is_confirmed(earlier, memo.confirmed_in)
        and @held(step, memo.settled_in, memo.confirmed_in)
        and @is_confirmed(step, memo.confirmed_in)
    }
  }
}

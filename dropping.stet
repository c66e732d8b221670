// Drops queries, for a discard or for forgetting.

part of incremental

// Drops the memos whose flag is false, and the missing inputs that none of the others read.
fn State.keep_only(edit self, is_kept: [Bool]) {
  proved require @stack.is_empty() and is_kept.size == @memos.size()

  // What's kept reads nothing that's dropped.
  proved require every id in 0..@memos.size() {
    if is_kept[id] {
      every step in @memos.at(id).steps {
        if step is :query(dependency) { is_kept[dependency] }
      }
    }
  }

  claim never panics
  claim @stack.is_empty() and @is_in_same_round(old self)
  claim @has_kept_runs(old self)
  claim every key: K { identical(@inputs.get(key), (old @inputs).get(key)) }
  claim every key: K {
    if (old @memos).find(key) is some(id) and is_kept[id] {
      @memos.get(key) is some(kept) and is_same_memo(old self, (old @memos).at(id), self, kept)
    } else {
      @memos.get(key) is none
    }
  }

  claim every id in 0..@inputs.size() { @inputs.is_set(id) or @memos.reads_input(id) }

  spec before = self
  queries = @memos.keep_only(is_kept)

  // Naming each memo's old id lets the prover quickly find what was known of it.
  prove every id in 0..@memos.size() {
    before.memos.has(queries.old_id(id))
      and queries.get(queries.old_id(id)) == id
      and identical(@memos.at(id), before.memos.at(queries.old_id(id)))
  }

  inputs = @inputs.discard_missing(@memos.read_inputs())
  @memos.renumber_steps(inputs, queries)
  @runs = @runs.filter(id => is_kept[id]).map(id => queries.new_id(id))

  // The flags pick out the same runs as `has_kept_runs` does.
  proof filter_same(before.runs, id => is_kept[id], id => @still_remembers(before, id))
}

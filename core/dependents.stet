// Finds the queries that depend on others.

part of memos

spec fn Memo.reads_query(self, query: QueryId) -> Bool {
  any step in @steps { step is :query(id) and id == query }
}

// The set has each of these queries that's remembered, and whatever reads any of its members.
pub spec fn Memos.covers_readers(self, keys: [K], ids: Set<QueryId>) -> Bool {
  (every key in keys {
    if @find(key) is some(id) { ids.has(id) }
  })
    and every id in 0..@size() {
      every step in @at(id).steps {
        if step is :query(dependency) and ids.has(dependency) { ids.has(id) }
      }
    }
}

// It's one of these queries, or it last read one, directly or not.
pub spec fn Memos.is_dependent(self, keys: [K], id: QueryId) -> Bool {
  every ids: Set<QueryId> {
    if @covers_readers(keys, ids) { ids.has(id) }
  }
}

// Returns those of these queries that are remembered, and all that last read one, directly or not.
pub fn Memos.dependents_of(self, keys: [K]) -> Set<QueryId> {
  claim @covers_readers(keys, result)
  claim every id: QueryId { result.has(id) == @is_dependent(keys, id) }

  readers = @readers()
  var found = Set<QueryId>(), pending = keys.filter_map(key => @find(key))
  while pending.pop() is some(id) {
    invariant every other in pending { @has(other) and @is_dependent(keys, other) }
    invariant every other in found { @has(other) and @is_dependent(keys, other) }
    invariant every key in keys {
      if @find(key) is some(named) { found.has(named) or pending.has(named) }
    }

    invariant every other in found {
      every reader in readers[other] { found.has(reader) or pending.has(reader) }
    }

    if found.add(id) { pending.extend(readers[id]) }
  }

  found
}

// Returns the queries that last read each one, by its id.
fn Memos.readers(self) -> List<List<QueryId>> {
  claim result.size == @size()
  claim every id, listed in result {
    every reader in listed { @has(reader) and @at(reader).reads_query(id) }
  }

  claim every id in 0..@size() {
    every step in @at(id).steps {
      if step is :query(dependency) { @has(dependency) and result[dependency].has(id) }
    }
  }

  var readers = List.filled(@size(), List<QueryId>())
  for id in 0..@size() {
    for step in @at(id).steps {
      if step is :query(dependency) { readers[dependency].push(id) }
    }
  }

  readers
}

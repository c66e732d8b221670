// Finds the queries that depend on others.

part of memos

// Returns those of these queries that are remembered, and all that last read one, directly or not.
pub fn Memos.dependents_of(self, keys: [K]) -> Set<QueryId> {
  readers = @readers()
  var found = Set<QueryId>(), pending = keys.filter_map(key => @find(key))
  while pending.pop() is some(id) {
    if found.add(id) { pending.extend(readers[id]) }
  }

  found
}

// Returns the queries that last read each one, by its id.
fn Memos.readers(self) -> List<List<QueryId>> {
  var readers = List.filled(@size(), List<QueryId>())
  for id in 0..@size() {
    for step in @at(id).steps {
      if step is :query(dependency) { readers[dependency].push(id) }
    }
  }

  readers
}

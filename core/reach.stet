// Finds the queries that others depend on.

part of memos

// Returns these queries and all that they last read, directly or not. If they're up to date, that's
// what a fresh run of them would start, in the same order.
pub fn Memos.reached_from(self, roots: [QueryId]) -> Set<QueryId> {
  var reached = Set<QueryId>(), pending = roots.reversed()
  while pending.pop() is some(id) {
    if not reached.add(id) { continue }
    for step in reverse @at(id).steps {
      if step is :query(dependency) { pending.push(dependency) }
    }
  }

  reached
}

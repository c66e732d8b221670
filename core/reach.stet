// Finds the queries that others depend on. Every claim about all that some queries read, directly
// or not, is written with `is_reached`.

part of memos

// The set has each of these queries that's remembered, and whatever any of its members reads.
pub spec fn Memos.covers(self, roots: [K], ids: Set<QueryId>) -> Bool {
  (every key in roots {
    if @find(key) is some(id) { ids.has(id) }
  })
    and every id in ids {
      @has(id) and every step in @at(id).steps {
        if step is :query(dependency) { ids.has(dependency) }
      }
    }
}

// It's one of the roots, or one that they last read, directly or not.
pub spec fn Memos.is_reached(self, roots: [K], id: QueryId) -> Bool {
  every ids: Set<QueryId> {
    if @covers(roots, ids) { ids.has(id) }
  }
}

// Each query that a memo read is remembered too.
pub spec fn Memos.has_all_that_was_read(self) -> Bool {
  every id in 0..@size() {
    every step in @at(id).steps {
      if step is :query(dependency) { @has(dependency) }
    }
  }
}

// Returns those of these queries that are remembered, and all that they last read, directly or not.
// If they're up to date, that's what a fresh run of them would start, in the same order.
pub fn Memos.reached_from(self, roots: [K]) -> Set<QueryId> {
  proved require @has_all_that_was_read()

  claim never panics
  claim @covers(roots, result)
  claim every id: QueryId { result.has(id) == @is_reached(roots, id) }

  var reached = Set<QueryId>(), pending = List<QueryId>()
  for key in reverse roots {
    if @find(key) is some(id) { pending.push(id) }
  }

  while pending.pop() is some(id) {
    invariant every other in pending { @has(other) and @is_reached(roots, other) }
    invariant every other in reached { @has(other) and @is_reached(roots, other) }
    invariant every key in roots {
      if @find(key) is some(root) { reached.has(root) or pending.has(root) }
    }

    invariant every other in reached {
      every step in @at(other).steps {
        if step is :query(dependency) { reached.has(dependency) or pending.has(dependency) }
      }
    }

    if not reached.add(id) { continue }
    spec waiting = pending
    for at, step in reverse @at(id).steps {
      invariant every other in waiting { pending.has(other) }
      invariant every done in at..@at(id).steps.size {
        if @at(id).steps[done] is :query(dependency) { pending.has(dependency) }
      }

      if step is :query(dependency) { pending.push(dependency) }
    }
  }

  reached
}

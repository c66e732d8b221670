// Collects the diagnostics that are kept among the memos' steps.

part of memos

// Where a diagnostic is kept: a memo, and a position among its steps.
type Source = (QueryId, Int)

spec fn Memos.step(self, id: QueryId, at: Int) -> Step<D>? {
  if @has(id) { @at(id).steps.get(at) } else { none }
}

// Each diagnostic is the one that's kept at its source. A query's own are in order, so none is
// doubled.
spec fn Memos.come_from(self, found: [D], sources: [Source]) -> Bool {
  sources.size == found.size and every index, source in sources {
    @step(source.0, source.1) is some(:report(kept))
      and identical(kept.value, found[index])
      and every earlier in 0..index {
        sources[earlier].0 != source.0 or sources[earlier].1 < source.1
      }
  }
}

// The sources are just the reports of the queries that are reached from the root.
spec fn Memos.are_sources(self, root: K, sources: [Source]) -> Bool {
  (every source in sources { @is_reached([root], source.0) }) and every id in 0..@size() {
    if @is_reached([root], id) {
      every at, step in @at(id).steps {
        if step is :report(_) { sources.has((id, at)) }
      }
    }
  }
}

// These are the diagnostics of the root and of all that it depends on, each once, and no others.
pub spec fn Memos.are_diagnostics(self, root: K, found: [D]) -> Bool {
  any sources: List<Source> { @come_from(found, sources) and @are_sources(root, sources) }
}

// Returns the diagnostics of a query that's up to date, and of all that it reads. It retraces the
// steps of a fresh run, in which each query would run where it's first read.
pub fn Memos.diagnostics(self, root: QueryId) -> List<D> {
  proved require @has(root)

  claim @are_diagnostics(@key(root), result)

  var found = List<D>(), visited = Set.of([root])
  var pending: List<(QueryId, Int)> = [(root, 0)]

  // How many steps of each visited query have been retraced.
  spec var retraced = SpecMap<QueryId, Int>().with_entry(root, 0)
  spec var sources = List<Source>()
  while pending.pop() is some((id, position)) {
    invariant visited.has(root) and @come_from(found, sources)
    invariant every other in visited { @is_reached([@key(root)], other) }
    invariant every source in sources {
      visited.has(source.0) and retraced.get(source.0) is some(count) and source.1 < count
    }

    invariant every index, entry in pending {
      visited.has(entry.0)
        and retraced.get(entry.0) == entry.1
        and entry.1 >= 0
        and every earlier in 0..index { pending[earlier].0 != entry.0 }
    }

    invariant every other in visited {
      retraced.get(other) is some(count)
        and (pending.has((other, count)) or (@has(other) and count >= @at(other).steps.size))
    }

    invariant every other in visited {
      if @has(other) and retraced.get(other) is some(count) {
        every at, step in @at(other).steps {
          if at < count {
            match step {
              :input(_) => true
              :query(dependency) => visited.has(dependency)
              :report(_) => sources.has((other, at))
            }
          }
        }
      }
    }

    step = @at(id).steps.get(position) else continue
    pending.push((id, position + 1))
    spec retraced = retraced.with_entry(id, position + 1)
    match step {
      :input(_) => {}
      :query(dependency) => if visited.add(dependency) {
        pending.push((dependency, 0))
        spec retraced = retraced.with_entry(dependency, 0)
      }
      :report(diagnostic) => {
        found.push(diagnostic.value)
        spec sources = sources + [(id, position)]
      }
    }
  }

  prove @covers([@key(root)], visited)
  prove @come_from(found, sources) and @are_sources(@key(root), sources)
  found
}

// The diagnostics among a memo's steps, in order.
pub spec fn Memo.reports(self) -> [D] {
  @steps.flat_map(step => if step is :report(kept) { [kept.value] } else { [] })
}

// Returns what a query reported itself, in order.
pub fn Memo.own_diagnostics(self) -> List<D> {
  claim identical(result[..], @reports())

  @steps.filter_map(step => if step is :report(diagnostic) { copy diagnostic.value } else { none })
}

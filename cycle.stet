// The report of queries that need each other's results.

part of incremental

// The failure of a query that needs its own result, or that read such a query and didn't catch it.
//
// Each query on a cycle has a report that starts with its own key. They share one list, so that a
// long cycle doesn't take memory for the square of its length.
pub type Cycle<K: Key + Copy + Owned> { ring: Ring<K>, start: Size } where start < ring.keys.size

// This is a record so that `==` can skip its Frozen. comparing.stet says when it does.
type Ring<K: Key + Copy + Owned> { keys: Frozen<List<K>> }

// Returns the position that's this many steps further round.
fn Ring.advance(self, position: Size, steps: Size) -> Size {
  require position < @keys.size and steps <= @keys.size

  if steps < @keys.size - position { position + steps } else { position + steps - @keys.size }
}

// Returns the report for each key of a ring, in the same order. If the first key's last report was
// the same, they share its ring, so that they're quick to compare with any that the user has kept.
fn cycle_reports<K: Key + Copy + Owned>(
  take keys: List<K>,
  last: Cycle<K>? = none,
) -> List<Cycle<K>> {
  claim result.size == (old keys).size
  claim every start, report in result { report.keys() == (old keys)[start..] + (old keys)[..start] }

  (ring, first) = if last is some(report)
      and report.ring.keys.size == keys.size
      and report.keys() == keys {
    (report.ring, report.start)
  } else {
    (Ring { keys: Frozen.of(keys) }, 0)
  }

  List.filled_by(ring.keys.size, steps => Cycle { ring, start: ring.advance(first, steps) })
}

// Returns each key on the cycle once. Each reads the next, and the last reads the first.
pub fn Cycle.keys(self) -> List<K> {
  claim result.size == @ring.keys.size
  claim every steps, key in result { key == @key_after(steps) }

  @ring.keys[@start..] + @ring.keys[..@start]
}

// The key that's this many reads along the cycle from the report's own.
spec fn Cycle.key_after(self, steps: Int) -> K {
  require 0 <= steps < @ring.keys.size

  at = @start + steps
  @ring.keys[if at < @ring.keys.size { at } else { at - @ring.keys.size }]
}

// Where the shared list begins depends on what was asked for first, so that mustn't show.
pub Cycle<K> is Equal {
  fn equals(self, other: Self) -> Bool {
    spec size = @ring.keys.size

    claim result
      == (size == other.ring.keys.size
        and every steps in 0..size { @key_after(steps) == other.key_after(steps) })

    if @ring.keys.size != other.ring.keys.size { return false }
    if @start == other.start and @ring == other.ring { return true }
    for steps in 0..@ring.keys.size {
      key = @ring.keys[@ring.advance(@start, steps)]
      if key != other.ring.keys[other.ring.advance(other.start, steps)] { return false }
    }

    true
  }
}

pub Cycle<K: Shown> is Shown {
  fn text(self) -> Text {
    var path = "queries form a cycle: "
    for key in @keys() { path.add("{key} -> ") }
    path + "{@ring.keys[@start]}"
  }
}

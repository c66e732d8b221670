// The report of queries that need each other's results.

part of incremental

// The failure of a query that needs its own result, or that read such a query and didn't catch it.
//
// Each query on a cycle has a report that starts with its own key. They share one list, so that a
// long cycle doesn't take memory for the square of its length.
pub type Cycle<K: Key + Copy + Owned> { ring: Frozen<List<K>>, start: Size }
  where start < ring.value.size

// Returns the report for each key of a ring, in the same order.
fn cycle_reports<K: Key + Copy + Owned>(take keys: List<K>) -> List<Cycle<K>> {
  claim result.size == (old keys).size
  claim every start, report in result { report.keys() == (old keys)[start..] + (old keys)[..start] }

  ring = Frozen.of(keys)
  List.filled_by(ring.value.size, start => Cycle { ring, start })
}

// Returns each key on the cycle once. Each reads the next, and the last reads the first.
pub fn Cycle.keys(self) -> List<K> {
  claim result.size == @ring.value.size
  claim every steps, key in result { key == @key_after(steps) }

  @ring.value[@start..] + @ring.value[..@start]
}

// The key that's this many reads along the cycle from the report's own.
spec fn Cycle.key_after(self, steps: Int) -> K {
  require 0 <= steps < @ring.value.size

  at = @start + steps
  @ring.value[if at < @ring.value.size { at } else { at - @ring.value.size }]
}

// Where the shared list begins depends on what was asked for first, so that mustn't show.
pub Cycle<K> is Equal {
  fn equals(self, other: Self) -> Bool {
    spec size = @ring.value.size

    claim result
      == (size == other.ring.value.size
        and every steps in 0..size { @key_after(steps) == other.key_after(steps) })

    @keys() == other.keys()
  }
}

pub Cycle<K: Shown> is Shown {
  fn text(self) -> Text {
    var path = "queries form a cycle: "
    for key in @keys() { path.add("{key} -> ") }
    path + "{@ring.value[@start]}"
  }
}

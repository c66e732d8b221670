// The report of queries that need each other's results.

part of incremental

// The failure of a query that needs its own result, or that read such a query and didn't catch it.
//
// Each query on a cycle has a report that starts with its own key. They share one list, so that a
// long cycle doesn't take memory for the square of its length.
pub type Cycle<K: Key + Copy + Owned> { ring: Ring<K>, start: Size } where start < ring.keys.size

// A ring is compared with itself at once, since `==` skips a shared Frozen that's inside a record.
type Ring<K: Key + Copy + Owned> { keys: Frozen<List<K>> }

// Returns the position that's this many steps further round.
fn Ring.advance(self, position: Size, steps: Size) -> Size {
  require position < @keys.size and steps <= @keys.size

  if steps < @keys.size - position { position + steps } else { position + steps - @keys.size }
}

// Returns the report for each key of a ring, in the same order. If the first key's last report was
// the same, they share its ring, so that they're quick to compare with any that the user has kept.
fn cycle_reports<K: Key + Copy + Owned>(
  take keys: List<K>,
  last: Cycle<K>? = none,
) -> List<Cycle<K>> {
  claim result.size == (old keys).size
  claim every start, report in result { report.keys() == (old keys)[start..] + (old keys)[..start] }

  (ring, first) = if last is some(report)
      and report.ring.keys.size == keys.size
      and report.keys() == keys {
    (report.ring, report.start)
  } else {
    (Ring { keys: Frozen.of(keys) }, 0)
  }

  List.filled_by(ring.keys.size, steps => Cycle { ring, start: ring.advance(first, steps) })
}

// Returns each key on the cycle once. Each reads the next, and the last reads the first.
pub fn Cycle.keys(self) -> List<K> {
  claim result.size == @ring.keys.size
  claim every steps, key in result { key == @key_after(steps) }

  @ring.keys[@start..] + @ring.keys[..@start]
}

// The key that's this many reads along the cycle from the report's own.
spec fn Cycle.key_after(self, steps: Int) -> K {
  require 0 <= steps < @ring.keys.size

  at = @start + steps
  @ring.keys[if at < @ring.keys.size { at } else { at - @ring.keys.size }]
}

// Where the shared list begins depends on what was asked for first, so that mustn't show.
pub Cycle<K> is Equal {
  fn equals(self, other: Self) -> Bool {
    spec size = @ring.keys.size

    claim result
      == (size == other.ring.keys.size
        and every steps in 0..size { @key_after(steps) == other.key_after(steps) })

    if @ring.keys.size != other.ring.keys.size { return false }
    if @start == other.start and @ring == other.ring { return true }
    for steps in 0..@ring.keys.size {
      key = @ring.keys[@ring.advance(@start, steps)]
      if key != other.ring.keys[other.ring.advance(other.start, steps)] { return false }
    }

    true
  }
}

pub Cycle<K: Shown> is Shown {
  fn text(self) -> Text {
    var path = "queries form a cycle: "
    for key in @keys() { path.add("{key} -> ") }
    path + "{@ring.keys[@start]}"
  }
}

// Two rings of one size, with the right one turned by this many steps.
type Alignment<K: Key + Copy + Owned> { left: Ring<K>, right: Ring<K>, turn: Size }

spec fn Alignment.matches(self) -> Bool {
  size = @left.keys.size
  size == @right.keys.size and every at in 0..size {
    every other in 0..size {
      if other == at + @turn or other == at + @turn - size { @left.keys[at] == @right.keys[other] }
    }
  }
}

// Two reports are equal just when their rings match, once those are turned to line the reports up.
proof fn equal_if_aligned<K: Key + Copy + Owned>(left: Cycle<K>, right: Cycle<K>, turn: Size) {
  spec size = left.ring.keys.size

  require size == right.ring.keys.size and turn < size
  require right.start == left.start + turn or right.start == left.start + turn - size

  claim Alignment { left: left.ring, right: right.ring, turn }.matches()
    == every steps in 0..size { left.key_after(steps) == right.key_after(steps) }

  prove every at in 0..size {
    steps = if at >= left.start { at - left.start } else { at - left.start + size }
    left.key_after(steps) == left.ring.keys[at]
      and right.key_after(steps)
        == right.ring.keys[if at + turn < size { at + turn } else { at + turn - size }]
  }
}

// Compares many pairs of cycles. All the pairs that line two rings up in the same way have the same
// verdict, so just the first is walked. No key is twice on a ring, and a walk stops at the first
// difference, so the walks of two rings take no longer in all than one whole walk would.
type Comparer<K: Key + Copy + Owned> {
  // An alignment is looked up by its rings' first keys and its turn, since hashing would walk them.
  verdicts: Map<(K, K, Size), (Alignment<K>, Bool)> = Map(),
}
  claim every _, verdict in @verdicts { verdict.1 == verdict.0.matches() }

fn Comparer.are_equal(edit self, left: Cycle<K>, right: Cycle<K>) -> Bool {
  claim result == (left == right)

  size = left.ring.keys.size
  if size != right.ring.keys.size { return false }
  turn = right.ring.advance(right.start, size - left.start)
  alignment = Alignment { left: left.ring, right: right.ring, turn }
  proof equal_if_aligned(left, right, turn)
  label = (copy left.ring.keys[0], copy right.ring.keys[0], turn)
  if @verdicts.get(label) is some((known, verdict)) and known == alignment { return verdict }

  verdict = left == right
  @verdicts[label] = (alignment, verdict)
  verdict
}

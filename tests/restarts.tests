// Under a `max_nesting`, no one query may be started over and over, whatever a program's shape.
import incremental { Engine, Reader }
import random

// Checks the runs of one request. To restart a query k times, it has to run at least
// (max_nesting + k) choose k different ones. For a limit of 500, that's 501, 125,751, 21,084,251…
pub fn check_restarts(runs: [Int], max_nesting: Int) {
  var starts = Map<Int, Int>()
  for key in runs { starts.increment(key) }
  expect runs.size <= 2 * starts.size

  var needed = 1
  for restart in 1..(starts.values().max() else 0) {
    needed = needed * (max_nesting + restart) / restart
    expect starts.size >= needed
  }
}

// The queries that each query reads.
type Tree = List<List<Int>>

// Grows chains of up to this length, each from one of the first few queries or from any at all. So
// trees range from one wide query over many chains, to chains that branch at every depth.
fn random_tree(edit rng: random.Rng, size: Int, max_chain: Int) -> Tree {
  hubs = if rng.below(2) == 0 { 1 + rng.below(20) } else { size }
  var tree: Tree = [[]]
  while tree.size < size {
    var parent = rng.below(min(hubs, tree.size))
    for _ in 0..=rng.below(max_chain) {
      tree[parent].push(tree.size)
      parent = tree.size
      tree.push([])
    }
  }

  tree
}

// Adds input 0 to the results of the query's children.
fn add_up(edit reader: Reader<Int, Int, Int>, key: Int, tree: Tree) -> Int {
  var total = reader.input(0) else 0
  for child in tree[key] { total += reader.query(child) }
  total
}

test "a query is started again only a few times, in a tree of any shape" {
  set_time_limit(120s)
  max_nesting = each(1, 2, 3, 5, 20)
  for seed in 0..100 {
    var rng = random.new(seed)
    tree = random_tree(edit rng, size: 1 + rng.below(1000), max_chain: 3 * max_nesting)
    var engine = Engine<Int, Int, Int>.new(max_nesting)

    // The second request reruns every query.
    for value in [1, 2] {
      engine.set_input(0, value)
      expect engine.query(0, add_up(_, _, tree)) == value * tree.size
      check_restarts(engine.last_runs(), max_nesting)
    }
  }
}

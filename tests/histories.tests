// Takes random programs through random histories, and checks the rules of NOTES.md at each step.
// playing.tests draws the histories, and world.tests has the checks.
import ./numbered { Name, Value }
import ./playing { Mix, large, play, small }

const ordinary = Mix {}
const changing_code = Mix { changes_code_one_in: 8 }
const branching = Mix { steps: 10, branches_one_in: 1 }
const watching = Mix { steps: 150, watches: true, changes_code_one_in: 30, branches_one_in: 30 }
const forgetting = Mix { ..watching, forgets_one_in: 5 }

test "a thousand fixed histories keep the rules" {
  set_time_limit(120s)
  for seed in 0..1000 { play<Int, Int>(u64(seed), ordinary, small, none) }
}

test "any history keeps the rules" (seed: u64) { play<Int, Int>(seed, ordinary, small, none) }

test "postponing runs changes no answer or diagnostic" {
  set_time_limit(120s)
  max_nesting = each(1, 2, 3)
  for seed in 0..500 { play<Int, Int>(u64(seed), ordinary, small, max_nesting) }
}

test "keys and values may be variants that own memory" {
  set_time_limit(120s)
  max_nesting: Int? = each(none, 2)
  for seed in 0..200 { play<Name, Value>(u64(seed), ordinary, small, max_nesting) }
}

test "programs of up to 200 queries keep the rules" {
  set_time_limit(120s)
  max_nesting: Int? = each(none, 1, 5)
  for seed in 0..100 { play<Int, Int>(u64(seed), ordinary, large, max_nesting) }
}

test "the evaluation function and its stored arguments may change at any time" {
  set_time_limit(120s)
  max_nesting: Int? = each(none, 2)
  for seed in 0..300 { play<Int, Int>(u64(seed), changing_code, small, max_nesting) }
}

test "an engine is plain data, and each copy keeps the rules by itself" {
  set_time_limit(120s)
  max_nesting: Int? = each(none, 2)
  for seed in 0..200 {
    play<Int, Int>(u64(seed), branching, small, max_nesting)
    play<Name, Value>(u64(seed), branching, small, max_nesting)
  }
}

test "histories that watch keys keep the rules" {
  set_time_limit(120s)
  max_nesting: Int? = each(none, 1, 2)
  for seed in 0..300 { play<Int, Int>(u64(seed), watching, small, max_nesting) }
  for seed in 0..50 { play<Name, Value>(u64(seed), watching, small, max_nesting) }
  for seed in 0..30 { play<Int, Int>(u64(seed), watching, large, max_nesting) }
}

test "any history that watches keys keeps the rules" (seed: u64) {
  play<Int, Int>(seed, watching, small, none)
}

test "histories that forget keys keep the rules" {
  set_time_limit(120s)
  max_nesting: Int? = each(none, 1, 2)
  for seed in 0..300 { play<Int, Int>(u64(seed), forgetting, small, max_nesting) }
  for seed in 0..50 { play<Name, Value>(u64(seed), forgetting, small, max_nesting) }
  for seed in 0..30 { play<Int, Int>(u64(seed), forgetting, large, max_nesting) }
}

test "any history that forgets keys keeps the rules" (seed: u64) {
  play<Int, Int>(seed, forgetting, small, none)
}

import incremental { Engine, Postponed, Reader }
import runtime
import sim
import tasks

type Shares = Engine<Int, Int, Int>

// Each key adds one to the key before it. Key 0 divides by input 0, and so panics if that's zero.
fn share(edit reader: Reader<Int, Int, Int>, key: Int) -> Int {
  if key == 0 { 100 / (reader.input(0) else 1) } else { reader.query(key - 1) + 1 }
}

// Makes a request on a copy, which it keeps unless a query panics.
fn try_query(edit shares: Shares, key: Int) -> Int? {
  (answer, updated) = tasks.isolated(() => {
    var draft = copy shares
    (draft.query(key, share), draft)
  }) catch _ {
    return none
  }

  shares = updated
  answer
}

test "a program can outlive a panic in a query, and keep its inputs and answers" {
  sim.allow_panics(1)
  var shares = Shares.new(max_nesting: each(none, 1))
  shares.set_input(0, 5)
  expect try_query(edit shares, 2) == 22

  shares.set_input(0, 0)
  expect try_query(edit shares, 3) is none
  expect shares.input(0) == 0 and shares.memo_count() == 3

  shares.set_input(0, 5)
  expect try_query(edit shares, 2) == 22 and shares.last_runs() == [0]
}

fn postpone(edit _reader: Reader<Int, Int, Int>, _key: Int) -> Int { fail Postponed {} }

test "a query that fails with a Postponed of its own is a panic" {
  sim.allow_panics(1)
  _ = tasks.isolated(() => {
    var engine = Engine<Int, Int, Int>.new(max_nesting: 500)
    engine.query(1, postpone)
  }) catch tasks.StopReport(_) {
    expect runtime.last_stop()?.message == "only the engine may postpone a run"
    return
  }

  panic("the request returned")
}

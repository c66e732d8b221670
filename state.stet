// The engine's state, the claims that always hold of it, and every method that only reads it.
//
// Code that changes it is in the file for its job: request.stet starts a request, update.stet
// brings queries up to date and records their runs, and dropping.stet drops them.

part of incremental

// All that the engine knows. None of its methods runs a query.
type State<K: Key + Copy + Owned, V: Equal + Copy + Owned, D: Copy + Owned> {
  inputs: Inputs<K, V> = Inputs.new(),
  memos: Memos<K, V, D> = Memos.new(),

  // The function that the memos came from. It's frozen so that each run needn't copy its arguments.
  evaluate: Frozen<Evaluate<K, V, D>>? = none,

  // The latest request's function, which is equal to that one. The next request's is likeliest to
  // share its Frozen arguments, so it's the quickest to compare with. Runs go on using the first,
  // since the remembered results may share its arguments in the same way.
  last_given: Evaluate<K, V, D>? = none,

  // The queries that are being brought up to date. Each is waiting for the next.
  stack: List<Frame> = [],

  // The runs that the latest request started, apart from those of queries since forgotten.
  runs: List<QueryId> = [],
}
  // These claims hold between any two calls. Their terms are in terms.stet.
  //
  // The stack and the memos agree on where each query is, so none is on the stack twice.
  claim every position, frame in @stack {
    @memos.has(frame.id) and @memos.at(frame.id).stack_position == position
  }
  claim every id in 0..@memos.size() {
    if @memos.at(id).stack_position is some(position) {
      0 <= position < @stack.size and @stack[position].id == id
    }
  }
  // A query that's up to date never goes back on the stack, which is the only place where it can
  // run.
  claim every id in 0..@memos.size() {
    memo = @memos.at(id)
    memo.confirmed_in < @inputs.round
      or (memo.confirmed_in == @inputs.round and memo.stack_position is none)
  }
  // No answer changed in the future, and a query that's up to date has a result or a failure.
  claim every id in 0..@memos.size() {
    @memos.at(id).changed_in <= @inputs.round
      and (@memos.at(id).confirmed_in < @inputs.round or @memos.at(id).outcome is not none)
  }
  // The latest request's runs are for queries that are up to date, or still on the stack.
  claim every id in @runs {
    @memos.has(id)
      and (@memos.at(id).confirmed_in == @inputs.round or @memos.at(id).stack_position is not none)
  }
  // Each of those queries is known to have run in this round.
  claim every id in @runs { @memos.has(id) and @memos.at(id).ran_in == @inputs.round }
  // Whatever a memo read is still there.
  claim every id in 0..@memos.size() {
    every step in @memos.at(id).steps { @knows(step) }
  }
  // Between a memo's last run and the last time that it was confirmed, nothing that it read
  // changed. The queries that it read were confirmed too, unless they're on a cycle that has just
  // closed.
  claim every id in 0..@memos.size() {
    memo = @memos.at(id)
    if memo.stack_position is none {
      every step in memo.steps {
        @held(step, memo.settled_in, memo.confirmed_in)
          and (@is_confirmed(step, memo.confirmed_in)
            or (@is_under_way(step) and memo.settled_in == @inputs.round))
      }
    }
  }
  // While a memo is being checked, the steps that have passed hold for this round too.
  claim every frame in @stack {
    if @memos.has(frame.id) and not frame.has_started and not frame.is_on_cycle {
      memo = @memos.at(frame.id)
      every at, step in memo.steps {
        if at < frame.checked {
          @held(step, memo.settled_in, @inputs.round) and @is_confirmed(step, @inputs.round)
        } else {
          @held(step, memo.settled_in, memo.confirmed_in)
        }
      }
    }
  }
  // A run only reads queries that are up to date, or that it's waiting for.
  claim every frame in @stack {
    if @memos.has(frame.id) and (frame.has_started or frame.is_on_cycle) {
      every step in @memos.at(frame.id).steps {
        @is_confirmed(step, @inputs.round) or @is_under_way(step)
      }
    }
  }
  // Each query on the stack is reading the next.
  claim every position in 1..@stack.size { @awaited(@stack[position - 1]) == @stack[position].id }
  // A query that's found on a cycle has failed, whatever it goes on to do.
  claim every frame in @stack {
    if @memos.has(frame.id) and frame.is_on_cycle {
      @memos.at(frame.id).outcome is some(:failure(_))
        and @memos.at(frame.id).settled_in == @inputs.round
    }
  }

// A query that's being brought up to date.
type Frame {
  id: QueryId,

  // How many of its memo's steps are known to be unchanged.
  checked: Size = 0,

  // Whether its run has started, so that its memo's steps are that run's.
  has_started: Bool = false,

  // How many times its run has been started again, after being postponed.
  restarts: Int = 0,

  // Whether it has been found on a cycle, which settles its outcome.
  is_on_cycle: Bool = false,
}

fn State.top(self) -> edit Frame { @stack[@stack.size - 1] }

fn State.is_current(self, id: QueryId) -> Bool { @memos.at(id).confirmed_in == @inputs.round }

fn State.has_failed(self, id: QueryId) -> Bool { @memos.at(id).outcome is some(:failure(_)) }

fn State.failure(self, id: QueryId) -> Cycle<K>? {
  if @memos.at(id).outcome is some(:failure(cycle)) { cycle } else { none }
}

fn State.fail_if_on_cycle(self) {
  if @top().is_on_cycle { @check_success(@top().id) }
}

fn State.check_success(self, id: QueryId) {
  if @memos.at(id).outcome is some(:failure(failure)) { fail failure }
}

fn State.answer(self, id: QueryId) -> V {
  require @is_current(id)

  match @memos.at(id).outcome {
    some(:value(value)) => value
    some(:failure(failure)) => fail failure
    none => panic("a query that's up to date has an outcome")
  }
}

// Whether a run is stopped along with the one that it's waiting for. It isn't if it has been
// restarted more often, or else a query that reads many long chains would start again for each.
fn State.stops_with(self, waiting: Int, stopped: Int) -> Bool {
  @stack[waiting].restarts <= @stack[stopped].restarts
}

fn State.keys_run_since_change(self) -> List<K> {
  claim never panics
  claim every key: K { result.has(key) == @has_run_since_change(key) }

  if @inputs.has_changes { [] } else { @memos.keys_run_in(@inputs.round) }
}

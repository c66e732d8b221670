// Brings a query up to date, by confirming its memo or else running it and recording its steps.
//
// A memo's steps are checked in the order that they were taken, up to the first that has changed.
// Evaluation is deterministic, so a fresh run would take those same steps. That's why checking
// never runs a query that the request doesn't need.

part of incremental

// What checking a memo has found.
type Finding = settled | must_run | waits_for(QueryId)

// Brings the query that a request asks for up to date.
fn Reader.update(edit self, id: QueryId) {
  proved require @state.memos.has(id) and not @state.is_current(id) and @state.stack.is_empty()

  claim @state.stack.is_empty()

  @state.enter(id)
  @work_down_to(0) catch Postponed { panic("a postponement stops runs, and not their request") }
}

// Finishes the queries from this position up. If a run is waiting for them, it's just below.
// Checking uses the engine's own stack, so only runs nest on the machine's.
fn Reader.work_down_to(edit self, base: Size) fails Postponed {
  claim if succeeds { @state.stack.size <= base } else { @is_postponing }

  while @state.stack.size > base {
    match @state.check_top() {
      :settled => @state.leave()
      :waits_for(dependency) => @state.enter(dependency)
      :must_run => {
        if @nesting == @max_nesting {
          @is_postponing = true
          fail Postponed {}
        }

        position = @state.stack.size - 1
        @run_top() catch Postponed {
          if base > 0 and @state.stops_with(base - 1, position) { fail Postponed {} }

          // The stopped runs' frames have stayed on the stack, so this loop will start each again,
          // and a cycle through them is still found.
          @is_postponing = false
          continue
        }

        @state.leave()
      }
    }
  }
}

// Puts a query on the stack. If it's already there, it has come to wait for itself.
fn State.enter(edit self, id: QueryId) {
  proved require @memos.has(id) and not @is_current(id)
  proved require if @stack.last() is some(frame) {
    not frame.is_on_cycle and (frame.has_started or @awaited(frame) == id)
  }

  // A run's read is recorded here, so that it never names a query that nothing is working on.
  if @stack.last() is some(frame) and frame.has_started {
    @memos.at(frame.id).steps.push(:query(id))
  }

  if @memos.at(id).stack_position is some(position) { return @close_cycle(position) }
  @memos.at(id).stack_position = @stack.size
  @stack.push(Frame { id })
}

// Marks the top query as up to date.
fn State.leave(edit self) {
  proved require @is_top_finished()

  frame = @stack.pop() else panic("only a query that was entered is left")
  edit memo = @memos.at(frame.id)
  memo.stack_position = none
  memo.confirmed_in = @inputs.round
}

// Fails every query from this position to the top of the stack. None of them can finish without the
// next, so the same ones fail whichever was asked for first.
fn State.close_cycle(edit self, position: Int) {
  // The top query reads this one. By State's claims, each of the others reads the next.
  proved require 0 <= position < @stack.size and @awaited(@top()) == @stack[position].id

  spec ring = (old @stack)[position..].map(frame => (old @memos).key(frame.id))

  claim @has_stopped_only(old self, position, @stack.size)

  // If a run had a part in closing it, each member reports just these keys, starting with its own.
  claim if (old @stack)[position..].any(frame => frame.has_started) {
    every index in 0..ring.size {
      @memos.at(@stack[position + index].id).outcome is some(:failure(report))
        and report.keys() == ring[index..] + ring[..index]
    }
  }

  // If remembered steps led all the way round, the memos already have this cycle.
  is_remembered = @stack[position..].all(frame => not frame.has_started and @has_failed(frame.id))
  reports = if is_remembered {
    []
  } else {
    keys = @stack[position..].map(frame => copy @memos.key(frame.id))
    cycle_reports(keys, last: @failure(@stack[position].id))
  }

  for member in position..@stack.size {
    invariant @has_stopped_only(old self, position, member)
    invariant @awaited(@top()) == @stack[position].id
    invariant if is_remembered {
      every at in position..@stack.size { @has_failed(@stack[at].id) }
    }

    invariant if not is_remembered {
      every at in position..member {
        identical(@memos.at(@stack[at].id).outcome, some(:failure(reports[at - position])))
      }
    }

    if not is_remembered {
      @memos.at(@stack[member].id).settle(:failure(reports[member - position]), @inputs.round)
    }

    @stop_on_cycle(member)
  }
}

// Ends the work on a query whose memo has the report of a cycle that it's on.
fn State.stop_on_cycle(edit self, position: Int) {
  proved require 0 <= position < @stack.size
  proved require @has_failed(@stack[position].id)
  proved require @awaited(@stack[position]) is some(next) and @is_under_way(:query(next))

  edit frame = @stack[position]
  edit memo = @memos.at(frame.id)
  frame.is_on_cycle = true
  memo.settled_in = proof_only(@inputs.round)

  // A fresh run would stop at the step that's being checked.
  if not frame.has_started { memo.steps.truncate(frame.checked + 1) }
}

// Checks the top query's steps, from where it last stopped.
fn State.check_top(edit self) -> Finding {
  spec before = old @top()
  spec last_run = old @memos.at(@top().id)

  claim identical(self, State { ..old self, stack: @stack })
  claim @stack
    == (old @stack).with_item_at(@stack.size - 1, Frame { ..before, checked: @top().checked })

  // It passes over a step only if that's known not to have changed.
  claim every at in before.checked..@top().checked {
    last_run.steps.get(at) is some(step) and @is_unchanged(step, last_run.confirmed_in)
  }

  claim match result {
    :settled => before.is_on_cycle
      or (last_run.outcome is not none
        and not before.has_started
        and @top().checked >= last_run.steps.size)
    :waits_for(id) => not before.has_started
      and not before.is_on_cycle
      and last_run.steps.get(@top().checked) is some(:query(read_id))
      and read_id == id
      and not @is_current(id)
    :must_run => @has_reason_to_run()
  }

  edit frame = @stack[@stack.size - 1]
  memo = @memos.at(frame.id)
  if frame.is_on_cycle { return :settled }
  if memo.outcome is none or frame.has_started { return :must_run }
  while memo.steps.get(frame.checked) is some(step) {
    match step {
      :report(_) => {}
      :input(id) => if @inputs.has_changed_since(id, memo.confirmed_in) { return :must_run }
      :query(id) => {
        dependency = @memos.at(id)
        if dependency.confirmed_in != @inputs.round { return :waits_for(id) }
        if dependency.changed_in > memo.confirmed_in { return :must_run }
      }
    }

    frame.checked += 1
  }

  :settled
}

fn Reader.run_top(edit self) fails Postponed {
  // No query runs again in a round once it has an outcome for that round. Callers have to prove the
  // second line, which never runs. The first is checked in a user's program too, whose types and
  // evaluation function these proofs aren't made for.
  require not @state.is_current(@state.top().id)
  proved require not @state.is_current(@state.top().id)
  proved require @state.has_reason_to_run()

  // Only a limit on nesting can make a run start again.
  require @max_nesting is not none or not @state.top().has_started

  claim if succeeds { @state.is_top_finished() } else { @is_postponing }

  id = @state.top().id
  if @state.top().has_started { @state.top().restarts += 1 }
  @state.top().has_started = true
  @state.memos.at(id).steps.clear()
  @state.memos.at(id).ran_in = @state.inputs.round
  @state.runs.push(id)

  @nesting += 1
  outcome = @call_evaluate(copy @state.memos.key(id))
  @nesting -= 1

  if @is_postponing { fail Postponed {} }
  if @state.top().id != id or not @state.top().has_started {
    panic("a run that ends is on top of the stack")
  }

  if @state.top().is_on_cycle { return }
  @state.memos.at(id)
    .settle(outcome else panic("only the engine may postpone a run"), @state.inputs.round)
}

// Returns none if the run was postponed.
fn Reader.call_evaluate(edit self, key: K) -> Outcome<K, V>? {
  evaluate = @state.evaluate else panic("a request stores its function first")
  value = evaluate.read(function => function(edit self, key)) catch failure {
    return match failure {
      Cycle(cycle) => :failure(cycle)
      Postponed => none
    }
  }

  :value(value)
}

// A run that catches its own cycle, or its postponement, is over as far as the engine is concerned.
fn Reader.record(edit self, take step: Step<D>) {
  proved require @state.knows(step) and @state.is_confirmed(step, @state.inputs.round)

  if not @is_postponing and not @state.top().is_on_cycle { @state.add_step(step) }
}

fn State.add_step(edit self, take step: Step<D>) {
  require @top().has_started
  proved require not @top().is_on_cycle and @knows(step) and @is_confirmed(step, @inputs.round)

  @memos.at(@top().id).steps.push(step)
}

// Records that the running query reads another, and puts that on the stack unless it's up to date.
fn State.begin_read(edit self, key: K) -> QueryId {
  require @top().has_started
  proved require not @top().is_on_cycle

  claim @memos.has(result) and @memos.key(result) == key
  claim @added_step(old self, old @top().id) is some(:query(id)) and id == result

  id = @memos.find_or_add(key)
  if @is_current(id) { @add_step(:query(id)) } else { @enter(id) }
  id
}

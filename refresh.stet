// Brings a query up to date, by confirming its memo or else running it.
//
// A memo's steps are checked in the order that they were taken, up to the first that has changed.
// Evaluation is deterministic, so a fresh run would take those same steps. That's why checking
// never runs a query that the request doesn't need.

part of incremental

// A query that's being brought up to date.
type Frame {
  id: QueryId,

  // How many of its memo's steps are known to be unchanged.
  checked: Int = 0,

  // Whether its run has started, so that its memo's steps are that run's.
  has_started: Bool = false,

  // Whether it has been found on a cycle, which settles its outcome.
  is_on_cycle: Bool = false,
}

// What checking a memo has found.
type Finding = settled | must_run | waits_for(QueryId)

fn Reader.top(self) -> edit Frame { @stack[@stack.size - 1] }

fn Reader.is_current(self, id: QueryId) -> Bool { @memos.at(id).confirmed_in == @inputs.round }

// Checking uses the engine's own stack, so only runs nest on the machine's.
fn Reader.refresh(edit self, id: QueryId) {
  if @is_current(id) { return }
  base = @stack.size
  @enter(id)
  while @stack.size > base {
    match @check_top() {
      :settled => @leave()
      :waits_for(dependency) => @enter(dependency)
      :must_run => {
        @run_top()
        @leave()
      }
    }
  }
}

// Puts a query on the stack. If it's already there, it has come to wait for itself.
fn Reader.enter(edit self, id: QueryId) {
  if @memos.at(id).stack_position is some(position) { return @close_cycle(position) }
  @memos.at(id).stack_position = @stack.size
  @stack.push(Frame { id })
}

fn Reader.leave(edit self) {
  frame = @stack.pop() else panic("only a query that was entered is left")
  edit memo = @memos.at(frame.id)
  memo.stack_position = none
  memo.confirmed_in = @inputs.round
}

// Fails every query from this position to the top of the stack. None of them can finish without the
// next, so the same ones fail whichever was asked for first.
fn Reader.close_cycle(edit self, position: Int) {
  for edit frame in @stack[position..] { frame.is_on_cycle = true }
  members = @stack[position..]

  // If remembered steps led all the way round, the memos already have this cycle.
  if not members.any(frame => frame.has_started) { return }

  reports = cycle_reports(members.map(frame => copy @memos.key(frame.id)))
  for index, frame in members {
    edit memo = @memos.at(frame.id)
    memo.settle(:failure(reports[index]), @inputs.round)

    // A fresh run would stop at the step that's being checked.
    if not frame.has_started { memo.steps.truncate(frame.checked + 1) }
  }
}

// Checks the top query's steps, from where it last stopped.
fn Reader.check_top(edit self) -> Finding {
  edit frame = @stack[@stack.size - 1]
  memo = @memos.at(frame.id)
  if frame.is_on_cycle { return :settled }
  if memo.outcome is none { return :must_run }
  while memo.steps.get(frame.checked) is some(step) {
    match step {
      :report(_) => {}
      :input(id) => if @inputs.has_changed_since(id, memo.confirmed_in) { return :must_run }
      :query(id) => {
        dependency = @memos.at(id)
        if dependency.confirmed_in != @inputs.round { return :waits_for(id) }
        if dependency.changed_in > memo.confirmed_in { return :must_run }
      }
    }

    frame.checked += 1
  }

  :settled
}

fn Reader.run_top(edit self) {
  id = @top().id
  evaluate = @evaluate else panic("a request stores its function first")
  key = copy @memos.key(id)
  @top().has_started = true
  @memos.at(id).steps.clear()
  @runs.push(id)
  outcome: Outcome<K, V> = (:value(
    evaluate.read(function => function(edit self, key))
  )) catch failure {
    :failure(failure)
  }

  if not @top().is_on_cycle { @memos.at(id).settle(outcome, @inputs.round) }
}

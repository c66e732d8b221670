// Brings a query up to date, by confirming its memo or else running it.
//
// A memo's steps are checked in the order that they were taken, up to the first that has changed.
// Evaluation is deterministic, so a fresh run would take those same steps. That's why checking
// never runs a query that the request doesn't need.

part of incremental

// A query that's being brought up to date.
type Frame {
  id: QueryId,

  // How many of its memo's steps are known to be unchanged.
  checked: Int = 0,
}

// What checking a memo has found.
type Finding = holds | must_run | waits_for(QueryId)

fn Reader.top(self) -> edit Frame { @stack[@stack.size - 1] }

fn Reader.is_current(self, id: QueryId) -> Bool { @memos.at(id).confirmed_in == @inputs.round }

// Checking uses the engine's own stack, so only runs nest on the machine's.
fn Reader.refresh(edit self, id: QueryId) {
  if @is_current(id) { return }
  base = @stack.size
  @enter(id)
  while @stack.size > base {
    match @check_top() {
      :holds => @leave()
      :waits_for(dependency) => @enter(dependency)
      :must_run => {
        @run_top()
        @leave()
      }
    }
  }
}

fn Reader.enter(edit self, id: QueryId) { @stack.push(Frame { id }) }

fn Reader.leave(edit self) {
  frame = @stack.pop() else panic("only a query that was entered is left")
  @memos.at(frame.id).confirmed_in = @inputs.round
}

// Checks the top query's steps, from where it last stopped.
fn Reader.check_top(edit self) -> Finding {
  edit frame = @stack[@stack.size - 1]
  memo = @memos.at(frame.id)
  if memo.value is none { return :must_run }
  while memo.steps.get(frame.checked) is some(step) {
    match step {
      :input(id) => if @inputs.has_changed_since(id, memo.confirmed_in) { return :must_run }
      :query(id) => {
        dependency = @memos.at(id)
        if dependency.confirmed_in != @inputs.round { return :waits_for(id) }
        if dependency.changed_in > memo.confirmed_in { return :must_run }
      }
    }

    frame.checked += 1
  }

  :holds
}

fn Reader.run_top(edit self) {
  id = @top().id
  evaluate = @evaluate else panic("a request stores its function first")
  key = copy @memos.key(id)
  @memos.at(id).steps.clear()
  @runs.push(id)
  value = evaluate.read(function => function(edit self, key))
  @memos.at(id).settle(value, @inputs.round)
}

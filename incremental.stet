// An incremental query engine. It remembers the answers to a program's queries, tracks what each
// one reads, and after an input changes, reruns only those that a request needs and that the change
// has reached.
//
// K is the type of the keys, V is the type of the inputs' values and the queries' results, and D is
// the type of the diagnostics.
//
// This file has the public calls, and cycle.stet has the type Cycle. To see how they work, start at
// state.stet. The terms in their claims are in terms.stet.

pub module

part comparing, cycle, dropping, request, state, terms, update

import ./core/inputs { Inputs, Round }
import ./core/memos { Memo, Memos, Outcome, QueryId, Step }
import ./core/shown_diagnostics { ShownDiagnostics }
import ./core/watches { Watches }

// Works out the result for one key. It's a stored function, so it can't use a port or change
// anything but its reader.
pub type Evaluate<K: Key + Copy + Owned, V: Equal + Copy + Owned, D: Copy + Owned> =
  fn(edit Reader<K, V, D>, K) -> V fails Cycle<K> | Postponed

// Stops a run that the engine will start again, which only happens under a `max_nesting`. Let it
// pass. If a query catches it, whatever that run goes on to do is ignored.
pub data Postponed {}

// A query's result, as `:value(result)`, or its cycle, as `:failure(cycle)`.
pub type Answer<K: Key + Copy + Owned, V: Owned> = Outcome<K, V>

// What differs between one refresh and the next.
pub data Changes<K: Key + Copy + Owned, V: Owned, D: Owned> {
  // Each watched key that's new or has a different answer, in the order that they were watched.
  answers: List<(K, Answer<K, V>)> = [],

  // Each query whose own diagnostics differ, with all that it now has. Those in view are in the
  // order that a fresh run would start them. Those that have left it follow, with empty lists.
  diagnostics: List<(K, List<D>)> = [],
}

// Holds the inputs and the remembered answers. It's plain data, so a page can keep it in a var.
pub type Engine<K: Key + Copy + Owned, V: Equal + Copy + Owned, D: Copy + Owned> {
  state: State<K, V, D> = State {},
  watches: Watches<K, Answer<K, V>> = Watches.new(),
  shown_diagnostics: ShownDiagnostics<K, D> = ShownDiagnostics.new(),
  max_nesting: Int?,

  // A refresh sets this. A new round clears it, as does a change to the watches, or forgetting a
  // watched query. So after an edit it stays true, until the next request starts a round.
  is_refreshed: Bool = false,
}
  // No request is ever left half done. Stet undoes or drops a value that a panic was changing.
  claim @state.stack.is_empty()

// A running query's view of the engine, which records all that's read through it. It's unique,
// since a read through a copy wouldn't be recorded. So that an Engine needn't be unique too, a
// reader lasts for just one request, and has the engine's state for that long.
pub unique type Reader<K: Key + Copy + Owned, V: Equal + Copy + Owned, D: Copy + Owned> {
  state: State<K, V, D>,

  // How many calls of `evaluate` are in progress, and how many may be.
  nesting: Int = 0,
  max_nesting: Int?,

  // Whether those calls are being stopped, because one more was needed.
  is_postponing: Bool = false,
}

// A query runs inside the one that reads it, so a long enough chain of them overflows the stack.
// With a `max_nesting`, a chain can be of any length. When it gets that deep, the engine stops some
// or all of the runs in progress, and starts each again once the query that it was reading is
// ready.
pub fn Engine.new(max_nesting: Int? = none) -> Engine<K, V, D> {
  require max_nesting is not some(limit) or limit >= 1

  Engine { max_nesting }
}

// Sets an input, and returns whether that changed it. Nothing is rerun until the next request.
pub fn Engine.set_input(edit self, key: K, take value: V) -> ignorable Bool {
  claim if result {
    identical(@input(key), some(old value))
  } else {
    @input(key) == some(old value)
  }

  claim every other: K {
    other == key or identical(@input(other), (old self).input(other))
  }

  claim result == ((old self).input(key) != some(old value))
  claim @state.has_only_changed_inputs(old @state, result)
  claim identical(self, Engine { ..old self, state: @state })

  @state.inputs.put(key, value)
}

// Removes an input, and returns whether it was there.
pub fn Engine.remove_input(edit self, key: K) -> ignorable Bool {
  claim @input(key) is none
  claim every other: K {
    other == key or identical(@input(other), (old self).input(other))
  }

  claim result == ((old self).input(key) is not none)
  claim @state.has_only_changed_inputs(old @state, result)
  claim identical(self, Engine { ..old self, state: @state })

  @state.inputs.put(key, none)
}

pub fn Engine.input(self, key: K) -> V? { @state.inputs.get(key) }

// Returns a query's result. If `evaluate` isn't equal to the last request's, as when one of its
// stored arguments differs, the engine first clears every answer.
pub fn Engine.query(edit self, key: K, take evaluate: Evaluate<K, V, D>) -> V fails Cycle<K> {
  // The answer is the key's own, and no change has reached it or anything that it depends on.
  claim @state.has_answered(key)
  claim @state.memos.get(key) is some(memo) and match memo.outcome {
    some(:value(value)) => succeeds and identical(result, value)
    some(:failure(cycle)) => if fails Cycle(found) { identical(found, cycle) } else { false }
    none => false
  }

  claim if (old @state).can_reuse(key, old evaluate) { @state.has_run_nothing(old @state) }
  claim @has_kept_refresh(old self, (old self).can_skip_refresh(old evaluate))

  id = @request(key, evaluate)
  @state.answer(id)
}

// Returns the diagnostics of a query and of all the queries that it reads, in the order that a
// fresh run would report them. It's a request, and fails when `query` would.
pub fn Engine.diagnostics(edit self, key: K, take evaluate: Evaluate<K, V, D>) -> List<D>
    fails Cycle<K> {
  claim @state.has_answered(key)
  claim @state.memos.get(key) is some(memo) and succeeds == (memo.outcome is some(:value(_)))
  claim if succeeds { @state.memos.are_diagnostics(key, result) }
  claim if (old @state).can_reuse(key, old evaluate) { @state.has_run_nothing(old @state) }
  claim @has_kept_refresh(old self, (old self).can_skip_refresh(old evaluate))

  id = @request(key, evaluate)
  @state.check_success(id)
  @state.memos.diagnostics(id)
}

// Watches a key, after those that are already watched, and returns whether it's new. Nothing runs.
pub fn Engine.watch(edit self, key: K) -> ignorable Bool {
  claim result == not (old @watches).has(key)
  claim if result { @watches.has_added(old @watches, key) } else { identical(self, old self) }
  claim identical(self, Engine {
    ..old self,
    watches: @watches,
    is_refreshed: old @is_refreshed and not result,
  })

  is_new = @watches.add(key)
  if is_new { @is_refreshed = false }
  is_new
}

// Stops watching a key, and returns whether it was watched.
pub fn Engine.unwatch(edit self, key: K) -> ignorable Bool {
  claim result == (old @watches).has(key) and not @watches.has(key)
  claim if result { @watches.differs_only_in(old @watches, key) } else { identical(self, old self) }
  claim identical(self, Engine {
    ..old self,
    watches: @watches,
    is_refreshed: old @is_refreshed and not result,
  })

  was_watched = @watches.remove(key)
  if was_watched { @is_refreshed = false }
  was_watched
}

// Brings every watched key up to date in one request, and returns what differs from the previous
// refresh. Nothing that happened between the two hides a change, or makes one up.
pub fn Engine.refresh<K, V, D: Equal + Copy + Owned>(
  edit self,
  take evaluate: Evaluate<K, V, D>,
) -> Changes<K, V, D> {
  claim @is_refreshed and @watches.has_same_keys(old @watches)
  claim if (old self).can_skip_refresh(old evaluate) {
    result.answers.is_empty()
      and result.diagnostics.is_empty()
      and @state.has_run_nothing(old @state)
      and identical(self, Engine { ..old self, state: @state })
  } else {
    @has_listed_answers(old @watches, result.answers)
      and @shown_diagnostics.shows(@state.memos, @watches.keys())
      and @shown_diagnostics.has_listed(old @shown_diagnostics, result.diagnostics)
  }

  @begin_request(evaluate)
  if @is_refreshed { return Changes {} }

  keys = @watches.keys()
  for key in keys { _ = @update(key) }
  answers = @show_answers(keys)
  diagnostics = @shown_diagnostics.show(@state.memos, keys)
  @is_refreshed = true

  // Showing answers changed no key, so that walk was of the view.
  prove every key: K { @watches.keys().has(key) == keys.has(key) }
  prove every ids: Set<QueryId> {
    @state.memos.covers(@watches.keys(), ids) == @state.memos.covers(keys, ids)
  }

  Changes { answers, diagnostics }
}

// Returns the keys that the latest request had to run, in the order that they started.
pub fn Engine.last_runs(self) -> List<K> { @state.runs.map(id => @state.memos.key(id)) }

// Returns how many queries the engine remembers.
pub fn Engine.memo_count(self) -> Size { @state.memos.size() }

// Discards the queries that no request has needed in the last few rounds. A round is all the
// requests between two input changes, so the default keeps just what the latest of those needed,
// even if inputs have changed since. It also keeps each watched query and all that it last read,
// however long ago. It takes time in proportion to all that the engine holds.
pub fn Engine.discard_unused(edit self, rounds: Int = 1) {
  require rounds >= 1

  claim never panics

  claim every key: K { identical(@input(key), (old self).input(key)) }
  claim identical(self, Engine { ..old self, state: @state })

  // It keeps just the queries that were needed in those rounds or that the watched keys reach, each
  // with its answer, its diagnostics and the keys that it read.
  claim every key: K {
    if old @state.memos.get(key) is some(memo)
        and (old @state.inputs.round - memo.confirmed_in < rounds or (old self).is_in_view(key)) {
      @state.memos.get(key) is some(kept) and is_same_memo(old @state, memo, @state, kept)
    } else {
      @state.memos.get(key) is none
    }
  }

  // An input that has no value takes up room only if one of those queries has read it.
  claim every id in 0..@state.inputs.size() {
    @state.inputs.is_set(id) or @state.memos.reads_input(id)
  }

  // Confirming a memo confirms all that it reads, so one that's kept reads none that's dropped.
  watched = @state.memos.reached_from(@watches.keys())
  too_old = @state.inputs.round - rounds
  is_kept = List.filled_by(
    @memo_count(),
    id => @state.memos.at(id).confirmed_in > too_old or watched.has(id),
  )

  @state.keep_only(is_kept)
}

// Forgets these queries, and each that last read one of them, directly or not. It returns how many
// it forgot, and takes time in proportion to all that the engine holds, plus the number of keys.
//
// No query runs twice in a round. So one that has run since an input last changed is spared, with
// all that it read.
pub fn Engine.forget(edit self, keys: [K]) -> ignorable Size {
  claim result == (old self).memo_count() - @memo_count()

  // It forgets just those queries, and each of the others has its answer, its diagnostics and the
  // keys that it read.
  claim every key: K {
    if old @state.memos.get(key) is some(memo) and not (old @state).should_forget(keys, key) {
      @state.memos.get(key) is some(kept) and is_same_memo(old @state, memo, @state, kept)
    } else {
      @state.memos.get(key) is none
    }
  }

  // It never makes a query run twice in a round.
  claim every key: K {
    if (old @state).has_run_since_change(key) { @state.has_run_since_change(key) }
  }

  claim @state.has_kept_runs(old @state)

  // It isn't an edit or a request, and it leaves the watches and what the user is showing.
  claim every key: K { identical(@input(key), (old self).input(key)) }
  claim @state.is_in_same_round(old @state)
  claim identical(self, Engine { ..old self, state: @state, is_refreshed: @is_refreshed })
  claim @is_refreshed
    == (old @is_refreshed
      and every key: K { not @watches.has(key) or @state.memos.get(key) is not none })

  dependents = @state.memos.dependents_of(keys)
  spared = @state.memos.reached_from(@state.keys_run_since_change())
  is_kept = List.filled_by(@memo_count(), id => not dependents.has(id) or spared.has(id))
  @state.keep_only(is_kept)
  if @watches.keys().any(key => @state.memos.find(key) is none) { @is_refreshed = false }
  is_kept.size - @memo_count()
}

// Returns an input's value, or none if it isn't set. The running query depends on it either way.
pub fn Reader.input(edit self, key: K) -> V? {
  claim identical(result, (old @state).inputs.get(key))
  claim every other: K {
    identical(@state.inputs.get(other), (old @state).inputs.get(other))
  }

  claim if (old self).recorder() is some(running) {
    @state.added_step(old @state, running) is some(:input(id)) and @state.inputs.key(id) == key
  }

  id = @state.inputs.find_or_add(key)
  @record(:input(id))
  @state.inputs.value(id)
}

// Returns another query's result, which the running query then depends on.
//
// If the running query is on a cycle, it fails even if it catches the failure, and so do its later
// calls of this method. A query that only reads from a cycle may catch it and carry on.
pub fn Reader.query(edit self, key: K) -> V fails Cycle<K> | Postponed {
  if @is_postponing { fail Postponed {} }
  @state.fail_if_on_cycle()
  base = @state.stack.size
  id = @state.begin_read(key)
  @work_down_to(base)
  @state.fail_if_on_cycle()
  @state.answer(id)
}

// Attaches a diagnostic to the running query. It doesn't affect the query's result.
pub fn Reader.report(edit self, take diagnostic: D) {
  claim if (old self).recorder() is some(running) {
    @state.added_step(old @state, running) is some(:report(kept))
      and identical(kept.value, diagnostic)
  }

  @record(:report(Box.of(diagnostic)))
}

// The diagnostics that the user is showing.
import ./memos { Memos }

// It holds keys and not ids, so that it outlasts a discard or a change of function.
pub type ShownDiagnostics<K: Key + Copy + Owned, D: Copy + Owned> {
  // Each query's own list at the previous refresh, in the order that they were in view. Empty ones
  // are left out.
  lists: Map<K, List<D>> = Map(),
}
  claim every _, list in @lists { not list.is_empty() }

pub fn ShownDiagnostics.new() -> ShownDiagnostics<K, D> { ShownDiagnostics {} }

pub spec fn ShownDiagnostics.shown(self, key: K) -> [D] { @lists.get(key) else [] }

// Each query that the watched keys reach is showing what it last reported, and no other is showing
// anything.
pub spec fn ShownDiagnostics.shows<K, D, V: Equal + Copy + Owned>(
  self,
  memos: Memos<K, V, D>,
  watched: [K],
) -> Bool {
  every key: K {
    if memos.find(key) is some(id) and memos.is_reached(watched, id) {
      identical(@shown(key), memos.at(id).reports())
    } else {
      @shown(key).is_empty()
    }
  }
}

spec fn is_listed<K: Key + Copy + Owned, D: Owned>(listed: [(K, List<D>)], key: K) -> Bool {
  any entry in listed { entry.0 == key }
}

// Each is a query with all that it's now showing, which it wasn't before. None is listed twice.
spec fn ShownDiagnostics.are_new_lists<K, D: Equal + Copy + Owned>(
  self,
  before: ShownDiagnostics<K, D>,
  listed: [(K, List<D>)],
) -> Bool {
  every later, entry in listed {
    identical(entry.1[..], @shown(entry.0))
      and before.shown(entry.0) != @shown(entry.0)
      and every earlier in 0..later { listed[earlier].0 != entry.0 }
  }
}

// Just the queries whose lists differ are listed.
pub spec fn ShownDiagnostics.has_listed<K, D: Equal + Copy + Owned>(
  self,
  before: ShownDiagnostics<K, D>,
  listed: [(K, List<D>)],
) -> Bool {
  @are_new_lists(before, listed)
    and every key: K { before.shown(key) == @shown(key) or is_listed(listed, key) }
}

// Shows the diagnostics of the queries in view and no others, and returns each list that differs.
pub fn ShownDiagnostics.show<K, D: Equal + Copy + Owned, V: Equal + Copy + Owned>(
  edit self,
  memos: Memos<K, V, D>,
  watched: [K],
) -> List<(K, List<D>)> {
  proved require memos.has_all_that_was_read()

  claim @shows(memos, watched) and @has_listed(old self, result)

  in_view = memos.reached_from(watched)
  before = replace(edit @lists, Map())
  var changes = List<(K, List<D>)>()
  for id in in_view {
    invariant @are_new_lists(old self, changes)
    invariant every _, list in @lists { not list.is_empty() }
    invariant every key: K {
      if memos.find(key) is some(done) and in_view.has(done) and not _rest.has(done) {
        identical(@shown(key), memos.at(done).reports())
          and ((old self).shown(key) == @shown(key) or is_listed(changes, key))
      } else {
        not @lists.has(key) and not is_listed(changes, key)
      }
    }

    key = memos.key(id)
    list = memos.at(id).own_diagnostics()
    is_same = if before.get(key) is some(shown) { shown == list } else { list.is_empty() }
    if not is_same { changes.push((key, list)) }
    if not list.is_empty() { @lists[key] = list }
  }

  for key, _ in before {
    invariant @are_new_lists(old self, changes)
    invariant every other: K {
      if _rest.has(other) and not (memos.find(other) is some(id) and in_view.has(id)) {
        not is_listed(changes, other)
      } else {
        (old self).shown(other) == @shown(other) or is_listed(changes, other)
      }
    }

    if memos.find(key) is not some(id) or not in_view.has(id) { changes.push((key, [])) }
  }

  changes
}

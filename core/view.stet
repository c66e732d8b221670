// The diagnostics that the user is showing.
import ./memos { Memos, QueryId }

// It holds keys and not ids, so that it outlasts a discard or a change of function.
pub type View<K: Key + Copy + Owned, D: Copy + Owned> {
  // Each query's own list at the previous refresh, in that view's order. Empty ones are left out.
  lists: Map<K, List<D>> = Map(),
}

pub fn View.new() -> View<K, D> { View {} }

// Shows the diagnostics of these queries and no others, and returns each list that differs.
pub fn View.show<K, D: Equal + Copy + Owned, V: Equal + Copy + Owned>(
  edit self,
  memos: Memos<K, V, D>,
  in_view: Set<QueryId>,
) -> List<(K, List<D>)> {
  before = replace(edit @lists, Map())
  var changes = List<(K, List<D>)>()
  for id in in_view {
    key = memos.key(id)
    list = memos.at(id).own_diagnostics()
    is_same = if before.get(key) is some(shown) { shown == list } else { list.is_empty() }
    if not is_same { changes.push((key, list)) }
    if not list.is_empty() { @lists[key] = list }
  }

  for key, _ in before {
    if memos.find(key) is not some(id) or not in_view.has(id) { changes.push((key, [])) }
  }

  changes
}

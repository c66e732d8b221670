// An id is a position in a table, so dropping some entries gives the later ones new ids.

pub type Renumbering { new_ids: List<Int?> }

// Drops the entries whose flag is false, and frees their memory.
pub fn compact<K: Key + Copy + Owned, V: Owned>(
  edit table: Map<K, V>,
  is_kept: [Bool],
) -> Renumbering {
  require is_kept.size == table.size

  entries = replace(edit table, Map()).into_list()
  var new_ids = List<Int?>()
  for id, (key, value) in take entries {
    new_ids.push(if is_kept[id] { table.size } else { none })
    if is_kept[id] { _ = table.put(key, value) }
  }

  Renumbering { new_ids }
}

pub fn Renumbering.new_id(self, id: Int) -> Int {
  @new_ids[id] else panic("nothing that's kept refers to an entry that was dropped")
}

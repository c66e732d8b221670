// An id is a position in a table, so dropping some entries gives the later ones new ids.

pub type Renumbering { new_ids: List<Int?> }

// Drops the entries whose flag is false, and frees their memory.
pub fn compact<K: Key + Copy + Owned, V: Owned>(
  edit table: Map<K, V>,
  is_kept: [Bool],
) -> Renumbering {
  require is_kept.size == table.size

  claim every id in 0..is_kept.size {
    if is_kept[id] {
      identical(table.get((old table).key_at(id)), some((old table).value_at(id)))
    } else {
      not table.has((old table).key_at(id))
    }
  }

  claim every key: K { (old table).has(key) or not table.has(key) }

  entries = replace(edit table, Map()).into_list()
  var new_ids = List<Int?>()
  for id, (key, value) in take entries {
    invariant every at in 0..is_kept.size {
      if at < id and is_kept[at] {
        identical(table.get((old table).key_at(at)), some((old table).value_at(at)))
      } else {
        not table.has((old table).key_at(at))
      }
    }

    new_ids.push(if is_kept[id] { table.size } else { none })
    if is_kept[id] { _ = table.put(key, value) }
  }

  Renumbering { new_ids }
}

pub fn Renumbering.new_id(self, id: Int) -> Int {
  @new_ids[id] else panic("nothing that's kept refers to an entry that was dropped")
}

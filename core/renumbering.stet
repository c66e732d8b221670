// An id is a position in a table, so dropping some entries gives the later ones new ids.

pub type Renumbering { new_ids: List<Int?>, old_ids: ProofOnly<List<Int>> }

// An entry's new id, or none if it was dropped.
pub spec fn Renumbering.get(self, id: Int) -> Int? { @new_ids.get(id) else none }

pub spec fn Renumbering.old_id(self, id: Int) -> Int { @old_ids.get(id) else -1 }

// Every entry that's left is an old one, which is unchanged and has the id that this gives it.
pub spec fn Renumbering.relates<K: Key + Copy + Owned, V: Owned>(
  self,
  before: Map<K, V>,
  after: Map<K, V>,
) -> Bool {
  @new_ids.size == before.size
    and @old_ids.size == after.size
    and (every id in 0..after.size { @get(@old_id(id)) == id })
    and every id in 0..before.size {
      if @get(id) is some(new) {
        0 <= new < after.size
          and @old_id(new) == id
          and after.key_at(new) == before.key_at(id)
          and identical(after.value_at(new), before.value_at(id))
      }
    }
}

// Drops the entries whose flag is false, and frees their memory.
pub fn compact<K: Key + Copy + Owned, V: Owned>(
  edit table: Map<K, V>,
  is_kept: [Bool],
) -> Renumbering {
  require is_kept.size == table.size

  claim every id in 0..is_kept.size {
    if is_kept[id] {
      identical(table.get((old table).key_at(id)), some((old table).value_at(id)))
    } else {
      not table.has((old table).key_at(id))
    }
  }

  claim result.relates(old table, table)
  claim every id, is_wanted in is_kept { (result.get(id) is not none) == is_wanted }
  claim every key: K { (old table).has(key) or not table.has(key) }

  entries = replace(edit table, Map()).into_list()
  var new_ids = List<Int?>()
  spec var old_ids = List<Int>()
  for id, (key, value) in take entries {
    invariant every at in 0..is_kept.size {
      if at < id and is_kept[at] {
        identical(table.get((old table).key_at(at)), some((old table).value_at(at)))
      } else {
        not table.has((old table).key_at(at))
      }
    }

    invariant new_ids.size == id and old_ids.size == table.size

    spec old_ids = if is_kept[id] { old_ids + [id] } else { old_ids }
    new_ids.push(if is_kept[id] { table.size } else { none })
    if is_kept[id] { _ = table.put(key, value) }
  }

  Renumbering { new_ids, old_ids: proof_only(old_ids) }
}

pub fn Renumbering.new_id(self, id: Int) -> Int {
  claim @get(id) == result

  @new_ids[id] else panic("nothing that's kept refers to an entry that was dropped")
}

// Remembers which table a lookup found its key in.
//
// It holds no values, so replacing one needs no forgetting. It's grouped by key, so that defining a
// key forgets that key for every table at once, with no walk over the descendants.
import ./ancestry { Id }

pub type Memo<K: Key + Copy + Owned> { owners: Map<K, Map<Id, Id>> }

pub fn Memo.new() -> Memo<K> { Memo { owners: Map() } }

pub fn Memo.owner(self, table: Id, key: read K) -> Id? { (try @owners.get(key)).get(table) }

pub fn Memo.remember(edit self, table: Id, key: read K, owner: Id) {
  @owners.get_or_insert(key, Map())[table] = owner
}

pub fn Memo.forget_key(edit self, key: read K) { @owners.swap_remove(key) }

pub fn Memo.size(self) -> Int {
  var size = 0
  for _, tables in @owners {
    size = size.checked_add(tables.size) else panic("what fits in memory can be counted")
  }

  size
}

// The claims in lineage.stet are written in terms of these definitions, which are never compiled.

pub spec fn Memo.is_empty(self) -> Bool { @owners.is_empty() }

// Every lookup of the key has gone, and no other.
pub spec fn Memo.has_forgotten(self, before: Memo<K>, key: K) -> Bool {
  every table: Id {
    every other: K {
      @owner(table, other) == if other == key { none } else { before.owner(table, other) }
    }
  }
}

pub spec fn Memo.differs_only_at(self, before: Memo<K>, table: Id, key: K) -> Bool {
  every other_table: Id {
    every other_key: K {
      (other_table == table and other_key == key)
        or @owner(other_table, other_key) == before.owner(other_table, other_key)
    }
  }
}

pub spec fn Memo.agrees_on(self, before: Memo<K>, key: K) -> Bool {
  every table: Id { @owner(table, key) == before.owner(table, key) }
}

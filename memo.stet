// Remembers which table a lookup found its key in.
//
// It holds no values, so replacing one needs no forgetting. It's grouped by key, so that defining a
// key forgets that key for every table at once, with no walk over the descendants.
import ./ancestry { Id }

pub type Memo<K: Key + Copy + Owned> { owners: Map<K, Map<Id, Id>> }

pub fn Memo.new() -> Memo<K> { Memo { owners: Map() } }

pub fn Memo.owner(self, table: Id, key: read K) -> Id? { (try @owners.get(key)).get(table) }

pub fn Memo.remember(edit self, table: Id, key: read K, owner: Id) {
  @owners.get_or_insert(key, Map())[table] = owner
}

pub fn Memo.forget_key(edit self, key: read K) { @owners.swap_remove(key) }

pub fn Memo.size(self) -> Int { @owners.map((_, tables) => tables.size).sum() }

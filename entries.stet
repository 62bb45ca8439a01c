// The entries that each table defines itself. It knows nothing of parents.
import ./ancestry { Id }

// A table has no map until it's given an entry.
pub type Entries<K: Key + Copy + Owned, V: Owned> { tables: Map<Id, Map<K, V>> }

pub fn Entries.new() -> Entries<K, V> { Entries { tables: Map() } }

pub fn Entries.get(self, table: Id, key: read K) -> read V? {
  from self

  (try @tables.get(table)).get(key)
}

pub fn Entries.defines(self, table: Id, key: read K) -> Bool { @get(table, key) is not none }

// Returns the first table in `order` that defines the key.
pub fn Entries.first_owner(self, order: [Id], key: read K) -> Id? {
  order[try order.find_where(table => @defines(table, key))]
}

pub fn Entries.keys(self, table: Id) -> List<K> {
  if @tables.get(table) is some(entries) { entries.keys() } else { [] }
}

// Returns the value that it replaced.
pub fn Entries.put(edit self, table: Id, key: read K, take value: V) -> V? {
  @tables.get_or_insert(table, Map()).put(key, value)
}

pub fn Entries.remove(edit self, table: Id, key: read K) -> V? {
  edit entries = try @tables.get(table)
  entries.swap_remove(key)
}

pub fn Entries.remove_table(edit self, table: Id) { _ = @tables.swap_remove(table) }

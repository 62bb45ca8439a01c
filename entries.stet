// The entries that each table defines itself. It knows nothing of parents.
import ./ancestry { Id }

// A table has no map until it's given an entry.
pub type Entries<K: Key + Copy + Owned, V: Owned> { tables: Map<Id, Map<K, V>> }

pub fn Entries.new() -> Entries<K, V> { Entries { tables: Map() } }

pub fn Entries.get(self, table: Id, key: read K) -> read V? {
  from self

  (try @tables.get(table)).get(key)
}

pub fn Entries.defines(self, table: Id, key: read K) -> Bool { @get(table, key) is not none }

// Returns the first table in `order` that defines the key.
pub fn Entries.first_owner(self, order: [Id], key: read K) -> Id? {
  claim if result is some(owner) {
    @is_first_owner(order, key, owner)
  } else {
    @has_no_owner(order, key)
  }

  order[try order.find_where(table => @defines(table, key))]
}

pub fn Entries.keys(self, table: Id) -> List<K> {
  claim every key: K { result.has(key) == @defines(table, key) }

  if @tables.get(table) is some(entries) { entries.keys() } else { [] }
}

// Returns the value that it replaced.
pub fn Entries.put(edit self, table: Id, key: read K, take value: V) -> V? {
  claim identical(result, (old self).get(table, key))
    and identical(@get(table, key), some(old value))
  claim @differs_only_at(old self, table, key)

  @tables.get_or_insert(table, Map()).put(key, value)
}

// For each key that the table doesn't define, gives it a copy of the first value along `order`.
pub fn Entries.copy_missing<K, V: Owned + Copy>(edit self, table: Id, order: [Id]) {
  for owner in order {
    for key in @keys(owner) {
      if not @defines(table, key) and @get(owner, key) is some(value) {
        _ = @put(table, key, value)
      }
    }
  }
}

pub fn Entries.remove(edit self, table: Id, key: read K) -> V? {
  claim identical(result, (old self).get(table, key)) and @get(table, key) is none
  claim @differs_only_at(old self, table, key)

  edit entries = try @tables.get(table)
  entries.swap_remove(key)
}

pub fn Entries.remove_table(edit self, table: Id) {
  claim not @has_storage(table) and @differs_only_in(old self, table)

  _ = @tables.swap_remove(table)
}

pub fn Entries.remove_tables(edit self, tables: [Id]) {
  claim @has_lost(old self, tables)

  for table in tables { _ = @tables.swap_remove(table) }
}

// The claims are written in terms of these definitions, which are never compiled.

pub spec fn Entries.has_storage(self, table: Id) -> Bool { @tables.has(table) }

pub spec fn Entries.is_first_owner(self, order: [Id], key: K, owner: Id) -> Bool {
  any at in 0..order.size {
    order[at] == owner and @defines(owner, key) and every i in 0..at { not @defines(order[i], key) }
  }
}

pub spec fn Entries.has_no_owner(self, order: [Id], key: K) -> Bool {
  every table in order { not @defines(table, key) }
}

pub spec fn Entries.differs_only_at(self, before: Entries<K, V>, table: Id, key: K) -> Bool {
  every other_table: Id {
    every other_key: K {
      (other_table == table and other_key == key)
        or identical(@get(other_table, other_key), before.get(other_table, other_key))
    }
  }
}

pub spec fn Entries.differs_only_in(self, before: Entries<K, V>, table: Id) -> Bool {
  every other: Id {
    every key: K {
      other == table or identical(@get(other, key), before.get(other, key))
    }
  }
}

// These tables' entries have gone, and no others.
pub spec fn Entries.has_lost(self, before: Entries<K, V>, tables: [Id]) -> Bool {
  every table: Id {
    if tables.has(table) {
      not @has_storage(table)
    } else {
      identical(@tables.get(table), before.tables.get(table))
    }
  }
}

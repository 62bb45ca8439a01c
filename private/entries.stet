// The entries that each table defines itself. It knows nothing of parents.
//
// An importer's release proves these claims again for its own values, and sees less far into
// ordinary code if those hold a function. So claims read entries only through spec functions, and
// `get` is inline.
import ./ancestry { Id }

// A table has no map until it's given an entry.
pub type Entries<K: Key + Copy + Owned, V: Owned> { tables: Map<Id, Map<K, Held<V>>> }

// The prover can follow a function into a Map and out again only if it's inside a record.
type Held<V: Owned> { value: V }

pub fn Entries.new() -> Entries<K, V> { Entries { tables: Map() } }

pub inline fn Entries.get(self, table: Id, key: read K) -> read V? {
  from self

  (try (try @tables.get(table)).get(key)).value
}

fn Entries.has(self, table: Id, key: read K) -> Bool { @get(table, key) is not none }

// Returns the first table in `order` that defines the key.
pub fn Entries.first_owner(self, order: [Id], key: read K) -> Id? {
  claim if result is some(owner) {
    @is_first_owner(order, key, owner)
  } else {
    @has_no_owner(order, key)
  }

  order[try order.find_where(table => @has(table, key))]
}

pub fn Entries.keys(self, table: Id) -> List<K> {
  claim every key: K { result.has(key) == @defines(table, key) }

  if @tables.get(table) is some(entries) { entries.keys() } else { [] }
}

// Returns the value that it replaced.
pub fn Entries.put(edit self, table: Id, key: read K, take value: V) -> V? {
  claim identical(result, (old self).value_of(table, key))
    and identical(@value_of(table, key), some(old value))
  claim @differs_only_at(old self, table, key)

  held = try @tables.get_or_insert(table, Map()).put(key, Held { value })
  take held.value
}

// For each key that the table doesn't define, gives it a copy of the first value along `order`.
pub fn Entries.copy_missing<K, V: Owned + Copy>(edit self, table: Id, order: [Id]) {
  proved require order.first() == table
  claim @has_first_values(old self, table, order) and @differs_only_in(old self, table)
  claim every other: Id {
    other == table or @has_storage(other) == (old self).has_storage(other)
  }

  for at in 1..order.size {
    invariant @has_first_values(old self, table, order[..at]) and @differs_only_in(old self, table)
    invariant every other: Id {
      other == table or @has_storage(other) == (old self).has_storage(other)
    }

    owner = order[at]
    spec before = self
    keys = @keys(owner)
    for done, key in keys {
      invariant @differs_only_in(before, table)
      invariant every other: Id {
        other == table or @has_storage(other) == (old self).has_storage(other)
      }

      invariant every each: K {
        identical(
          @value_of(table, each),
          before.value_of(
            if keys[..done].has(each) and not before.defines(table, each) { owner } else { table },
            each,
          ),
        )
      }

      if not @has(table, key) and @get(owner, key) is some(value) { _ = @put(table, key, value) }
    }
  }
}

pub fn Entries.remove(edit self, table: Id, key: read K) -> V? {
  claim identical(result, (old self).value_of(table, key)) and @value_of(table, key) is none
  claim @differs_only_at(old self, table, key)

  edit entries = try @tables.get(table)
  held = try entries.swap_remove(key)
  take held.value
}

pub fn Entries.remove_table(edit self, table: Id) {
  claim not @has_storage(table) and @differs_only_in(old self, table)

  _ = @tables.swap_remove(table)
}

pub fn Entries.remove_tables(edit self, tables: [Id]) {
  claim @has_lost(old self, tables)

  for table in tables { _ = @tables.swap_remove(table) }
}

// The claims are written in terms of these definitions, which are never compiled.

pub spec fn Entries.value_of(self, table: Id, key: K) -> read V? {
  (try (try @tables.get(table)).get(key)).value
}

pub spec fn Entries.defines(self, table: Id, key: K) -> Bool { @value_of(table, key) is not none }

pub spec fn Entries.has_storage(self, table: Id) -> Bool { @tables.has(table) }

pub spec fn Entries.is_first_owner(self, order: [Id], key: K, owner: Id) -> Bool {
  any at in 0..order.size {
    order[at] == owner and @defines(owner, key) and every i in 0..at { not @defines(order[i], key) }
  }
}

pub spec fn Entries.has_no_owner(self, order: [Id], key: K) -> Bool {
  every table in order { not @defines(table, key) }
}

// The table defines just the keys that `order` had in `before`, each with its first value there.
pub spec fn Entries.has_first_values(self, before: Entries<K, V>, table: Id, order: [Id]) -> Bool {
  every key: K {
    if order.find_where(owner => before.defines(owner, key)) is some(at) {
      identical(@value_of(table, key), before.value_of(order[at], key))
    } else {
      not @defines(table, key)
    }
  }
}

pub spec fn Entries.differs_only_at(self, before: Entries<K, V>, table: Id, key: K) -> Bool {
  every other_table: Id {
    every other_key: K {
      (other_table == table and other_key == key)
        or identical(@value_of(other_table, other_key), before.value_of(other_table, other_key))
    }
  }
}

pub spec fn Entries.differs_only_in(self, before: Entries<K, V>, table: Id) -> Bool {
  every other: Id {
    every key: K {
      other == table or identical(@value_of(other, key), before.value_of(other, key))
    }
  }
}

// These tables' entries have gone, and no others.
pub spec fn Entries.has_lost(self, before: Entries<K, V>, tables: [Id]) -> Bool {
  every table: Id {
    if tables.has(table) {
      not @has_storage(table)
    } else {
      identical(@tables.get(table), before.tables.get(table))
    }
  }
}

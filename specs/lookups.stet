// The terms in which a Hierarchy's claims say what a lookup finds and remembers.
part of lineage

spec fn Hierarchy.own_entry(self, table: Str, key: K) -> read V? {
  @entries.value_of(try @ancestry.id_of(table), key)
}

spec fn Hierarchy.is_first_definition(self, order: [Id], key: K, found: Definition<V>?) -> Bool {
  definition = found else return @entries.has_no_owner(order, key)
  @ancestry.id_of(definition.table) is some(owner)
    and @entries.is_first_owner(order, key, owner)
    and @entries.value_of(owner, key) is some(value)
    and identical(value, definition.value)
}

spec fn Hierarchy.are_definitions(self, tables: [Id], key: K, found: [Definition<V>]) -> Bool {
  owners = tables.filter(table => @entries.defines(table, key))
  found.size == owners.size and every at, definition in found {
    @ancestry.id_of(definition.table) == owners[at]
      and @entries.value_of(owners[at], key) is some(value)
      and identical(value, definition.value)
  }
}

// The table defines the key, and so does one of its ancestors.
spec fn Hierarchy.hides(self, table: Id, key: K) -> Bool {
  @entries.defines(table, key) and not @entries.has_no_owner(@ancestors_of(table), key)
}

spec fn Hierarchy.is_override(self, table: Id, entry: Override<K, V>) -> Bool {
  @entries.value_of(table, entry.key) is some(value)
    and identical(value, entry.value)
    and @are_definitions(@ancestors_of(table), entry.key, entry.hidden)
}

// The table has the same order, and each table in that has the same name and entries.
internal spec fn Hierarchy.answers_as(self, before: Hierarchy<K, V>, table: Str) -> Bool {
  @ancestry.id_of(table) == before.ancestry.id_of(table)
    and @order_of(table) == before.order_of(table)
    and every id in @order_of(table) {
      @ancestry.name_of(id) == before.ancestry.name_of(id) and every key: K {
        identical(@entries.value_of(id, key), before.entries.value_of(id, key))
      }
    }
}

pub spec fn Hierarchy.remembers(self, table: Str, key: K) -> Bool {
  @ancestry.id_of(table) is some(id) and @memo.owner(id, key) is not none
}

// The lookup is remembered just if it finds something, and the others are as they were.
spec fn Hierarchy.has_looked_up(self, before: Memo<K>, table: Id, key: K) -> Bool {
  (@memo.owner(table, key) is none) == @entries.has_no_owner(@ancestry.order_of(table), key)
    and @memo.differs_only_at(before, table, key)
}

// Finds a key's definitions, and keeps the remembered lookups in step with the entries.
part of lineage

// Returns the table that a lookup finds the key in, and remembers it.
fn Hierarchy.locate(edit self, table: Id, key: read K) -> Id? {
  proved require @ancestry.holds(table)
  spec order = (old @ancestry).order_of(table)
  claim identical(@ancestry, old @ancestry) and identical(@entries, old @entries)
  claim if result is some(owner) {
    @entries.is_first_owner(order, key, owner)
  } else {
    @entries.has_no_owner(order, key)
  }

  claim @has_looked_up(old @memo, table, key)

  if @memo.owner(table, key) is some(owner) { return owner }

  // A miss isn't remembered, or asking for made-up keys could fill the memory.
  owner = try @entries.first_owner(@ancestry.order(table), key)
  @memo.remember(table, key, owner)
  owner
}

// A key's lookups are forgotten when a table gains or loses it. Replacing a value moves no lookup.
//
// As methods, this and `undefine` would need a `proved require`, which stops the release of an
// importer that calls `set` or `unset` only in a claim.
fn define<K: Key + Copy + Owned, V: Owned>(
  edit entries: Entries<K, V>,
  edit memo: Memo<K>,
  table: Id,
  key: read K,
  take value: V,
) -> V? {
  replaced = entries.put(table, key, value)
  if replaced is none { memo.forget_key(key) }
  replaced
}

fn undefine<K: Key + Copy + Owned, V: Owned>(
  edit entries: Entries<K, V>,
  edit memo: Memo<K>,
  table: Id,
  key: read K,
) -> V? {
  removed = entries.remove(table, key)
  if removed is not none { memo.forget_key(key) }
  removed
}

// This and `definitions` are inline for importers that only make a lookup in a claim. Their release
// wouldn't otherwise confirm the `proved require` of a private function that it doesn't build.
inline fn Hierarchy.definition(self, owner: Id, key: read K) -> Definition<V>? {
  from self
  proved require @ancestry.holds(owner)

  Definition { table: @ancestry.name(owner), value: try @entries.get(owner, key) }
}

// Returns the key's definitions in these tables, in the same order.
inline fn Hierarchy.definitions(self, tables: [Id], key: read K) -> List<Definition<V>> {
  from self
  proved require @ancestry.holds_all(tables)
  claim @are_definitions(tables, key, result)
  claim result.is_empty() == @entries.has_no_owner(tables, key)

  var found = List<Definition<V>>()
  for at, table in tables {
    invariant @are_definitions(tables[..at], key, found)
    invariant found.is_empty() == @entries.has_no_owner(tables[..at], key)

    if @definition(table, key) is some(definition) { found.push(definition) }
  }

  found
}

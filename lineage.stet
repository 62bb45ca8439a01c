// Keyed tables that inherit entries from several parents, in C3 order.

pub module

// No tangle of parents may make a call hang.
must terminate

part proofs/lineage

import ./ancestry { Ancestry, Declared, Id, Revision }
import ./batch { Step }
import ./entries { Entries }
import ./memo { Memo }
import ./problems
import ./results

pub type Batch<K: Key + Copy + Owned, V: Owned> = batch.Batch<K, V>
pub type Report = results.Report
pub type Entry<K: Key + Copy + Owned, V: Owned> = results.Entry<K, V>

pub type Problem = problems.Problem
pub type Clash = problems.Clash
pub type Demand = problems.Demand
pub type Source = problems.Source
pub type NotInOrder = problems.NotInOrder
pub type BatchProblem = problems.BatchProblem
pub type BadStep = problems.BadStep
pub type MissingParent = problems.MissingParent

// A set of named tables, each of which maps keys of type K to values of type V.
//
// A call that names a table which doesn't exist fails with `:unknown_table`. A call that fails
// changes nothing.
//
// Public calls take a key as `K`, so that a Str or a slice is copied for the caller. Outside std,
// `read K` would refuse one.
pub type Hierarchy<K: Key + Copy + Owned, V: Owned> {
  ancestry: Ancestry,
  entries: Entries<K, V>,
  memo: Memo<K>,
}
  // No remembered lookup is out of date.
  claim every table: Id {
    every key: K {
      if @memo.owner(table, key) is some(owner) {
        @ancestry.holds(table) and @entries.is_first_owner(@ancestry.order_of(table), key, owner)
      }
    }
  }

  // Nothing is kept for a table that has been removed.
  claim every table: Id {
    if @entries.has_storage(table) { @ancestry.holds(table) }
  }

// A value, and the table that defines it. Both are borrowed from the hierarchy.
pub data Definition<V: Owned> { table: Str, value: read V }

// One of a table's own entries, and the inherited definitions that it hides, nearest first.
pub data Override<K: Key + Copy + Owned, V: Owned> {
  key: K,
  value: read V,
  hidden: List<Definition<V>>,
}

pub fn Hierarchy.new() -> Hierarchy<K, V> {
  Hierarchy { ancestry: Ancestry.new(), entries: Entries.new(), memo: Memo.new() }
}

// Adds an empty table. Its parents have to exist, and an earlier one wins over a later one. It
// fails with `:name_taken`, `:repeated_parent`, or `:clash` if they allow no consistent order.
pub fn Hierarchy.add_table(edit self, table: Str, parents: [Str] = []) fails Problem {
  claim if fails { identical(self, old self) }
  claim if (old @ancestry).can_add(table, parents) { succeeds }
  claim if fails problem { (old @ancestry).stops_adding(problem, table, parents) }
  claim if succeeds {
    (old @ancestry).id_of(table) is none and @has_parents(table, parents)
  }

  claim if succeeds {
    @ancestry.id_of(table) is some(id) and not @entries.has_storage(id)
  }

  claim every other: Text { other == table or @keeps_table(old self, other) }
  claim identical(@entries, old @entries) and identical(@memo, old @memo)

  _ = @ancestry.add(table, parents)
}

// Replaces a table's parents, and reorders it and its descendants. It fails with
// `:repeated_parent`, `:cycle`, or `:clash` if any of those tables would be left without a
// consistent order.
pub fn Hierarchy.set_parents(edit self, table: Str, parents: [Str]) fails Problem {
  claim if fails { identical(self, old self) }
  claim succeeds == (old self).can_reparent(table, parents)
  claim if fails problem { (old self).stops_reparenting(problem, table, parents) }
  claim if succeeds { @has_parents(table, parents) }
  claim if succeeds { @memo.is_empty() }
  claim identical(@entries, old @entries)
  claim @moves_only(old self, table)

  @ancestry.set_parents(@ancestry.id(table), parents)
  @memo = Memo.new()
}

// Fails just as `set_parents` would, but never makes the change.
pub fn Hierarchy.check_parents(self, table: Str, parents: [Str]) fails Problem {
  claim succeeds == @can_reparent(table, parents)
  claim if fails problem { @stops_reparenting(problem, table, parents) }

  @ancestry.check_parents(@ancestry.id(table), parents)
}

// Gives a table its own copy of each value that it inherits, and leaves it with no parents. It
// returns the sorted names of the table and its descendants, or no names if it had no parents. It
// fails with `:clash` if a descendant would be left without a consistent order.
pub fn Hierarchy.detach<K, V: Owned + Copy>(edit self, table: Str) -> ignorable List<Text>
    fails Problem {
  spec had_no_parents = (old self).has_parents(table, [])
  claim if fails or had_no_parents { identical(self, old self) }
  claim succeeds == (had_no_parents or (old self).can_reparent(table, []))
  claim if fails problem { (old self).stops_reparenting(problem, table, []) }
  claim if succeeds { @has_parents(table, []) }
  claim if succeeds and @ancestry.id_of(table) is some(id) {
    @order_of(table) == [id]
      and @entries.has_first_values(old @entries, id, (old self).order_of(table))
      and @entries.differs_only_in(old @entries, id)
  }

  claim @moves_only(old self, table)
  claim if succeeds {
    every other: Text {
      result.has(other) == (not had_no_parents and (old self).has_in_order(other, table))
    }
  }

  id = @ancestry.id(table)
  proof ancestry.order_is_consistent(@ancestry, id)
  if @ancestry.parents(id).is_empty() { return [] }
  order = copy @ancestry.order(id)
  family = @ancestry.family_names(id)
  @ancestry.set_parents(id, [])
  proof ancestry.root_stands_alone(@ancestry, id)

  // Nothing can fail from here on.
  @entries.copy_missing(id, order)
  @memo = Memo.new()
  family
}

// Removes a table and its entries. It fails with `:has_children` while the table is a parent.
pub fn Hierarchy.remove_table(edit self, table: Str) fails Problem {
  claim if fails { identical(self, old self) }
  claim if (old @ancestry).id_of(table) is some(id) {
    succeeds == (old @ancestry).can_remove(id)
      and if fails problem { (old @ancestry).stops_removing(problem, id) }
  } else {
    fails :unknown_table(name) and name == table
  }

  claim if succeeds { @ancestry.id_of(table) is none and @memo.is_empty() }
  claim every other: Text { other == table or @keeps_table(old self, other) }
  claim if (old @ancestry).id_of(table) is some(id) { @entries.differs_only_in(old @entries, id) }

  id = @ancestry.id(table)
  @ancestry.remove(id)
  @entries.remove_table(id)
  @memo = Memo.new()
}

// Takes all of a batch's steps, or none. Only the hierarchy that they end in has to be consistent.
pub fn Hierarchy.apply_batch(edit self, take edits: Batch<K, V>) -> ignorable Report
    fails BatchProblem {
  claim if fails { identical(self, old self) }
  claim if fails problem { (old self).stops_batch(problem, old edits) }
  claim if succeeds { (old self).check_batch(old edits) == result }
  claim if fails problem {
    (old self).check_batch(old edits) fails checked and checked == problem
  }

  claim if succeeds {
    @has_tables_of(old self, old edits) and @has_entries_of(old self, old edits)
  }

  claim if succeeds { @is_report(result, old self, old edits) }
  claim if succeeds {
    every table: Text {
      result.added.has(table)
        or result.removed.has(table)
        or result.changed.has(table)
        or @answers_as(old self, table)
    }
  }

  claim every key: K {
    if (old self).spares(old edits, key) { @memo.agrees_on(old @memo, key) }
  }

  spec before = self
  spec given = edits
  outline = batch.outline(edits, @ancestry)
  revision = @ancestry.revise(outline.declared)
  report = @ancestry.report(revision, outline.touched)

  // Nothing can fail from here on.
  spec planned = revision
  @replace_tables(revision)
  proof ancestry.revision_is_faithful(before.ancestry, @ancestry, planned, outline.declared)
  proof ancestry.report_is_faithful(before.ancestry, @ancestry, planned, outline.touched, report)
  @edit_all_entries(edits)
  proof unlisted_tables_are_unchanged(before, self, given, report)
  report
}

// Returns the report that applying the batch now would give, or fails as that would.
pub fn Hierarchy.check_batch(self, edits: Batch<K, V>) -> Report fails BatchProblem {
  claim if fails problem { @stops_batch(problem, edits) }

  outline = batch.outline(edits, @ancestry)
  @ancestry.report(@ancestry.revise(outline.declared), outline.touched)
}

pub fn Hierarchy.has_table(self, table: Str) -> Bool {
  claim result == (@ancestry.id_of(table) is not none)

  @ancestry.has(table)
}

// Returns the names of all the tables, sorted.
pub fn Hierarchy.tables(self) -> List<Text> {
  claim every name: Text { result.has(name) == @has_table(name) }

  @ancestry.all_names()
}

// Returns a table's parents, as they were declared.
pub fn Hierarchy.parents(self, table: Str) -> List<Text> fails Problem {
  claim fails == not @has_table(table)
  claim if succeeds { @ancestry.are_names_of(result, @parents_of(table)) }

  @ancestry.names(@ancestry.parents(@ancestry.id(table)))
}

// Returns the list that lookups follow: the table itself, and then its ancestors in C3 order.
pub fn Hierarchy.order(self, table: Str) -> List<Text> fails Problem {
  claim fails == not @has_table(table)
  claim if succeeds { @ancestry.are_names_of(result, @order_of(table)) }

  @ancestry.names(@ancestry.order(@ancestry.id(table)))
}

// Defines a key in the table itself. It returns the table's own earlier value, if it had one.
pub fn Hierarchy.set(edit self, table: Str, key: K, take value: V) -> ignorable V? fails Problem {
  claim if fails { identical(self, old self) }
  claim fails == not (old self).has_table(table)
  claim identical(@ancestry, old @ancestry)
  claim if @ancestry.id_of(table) is some(id) {
    succeeds
      and identical(result, (old @entries).value_of(id, key))
      and identical(@entries.value_of(id, key), some(old value))
      and @entries.differs_only_at(old @entries, id, key)
  }

  claim if succeeds and result is none {
    @memo.has_forgotten(old @memo, key)
  } else {
    identical(@memo, old @memo)
  }

  @define(@ancestry.id(table), key, value)
}

// Removes the table's own definition of a key, and returns it. An inherited one then shows again.
pub fn Hierarchy.unset(edit self, table: Str, key: K) -> ignorable V? fails Problem {
  claim if fails { identical(self, old self) }
  claim fails == not (old self).has_table(table)
  claim identical(@ancestry, old @ancestry)
  claim if @ancestry.id_of(table) is some(id) {
    succeeds
      and identical(result, (old @entries).value_of(id, key))
      and @entries.value_of(id, key) is none
      and @entries.differs_only_at(old @entries, id, key)
  }

  claim if succeeds and result is not none {
    @memo.has_forgotten(old @memo, key)
  } else {
    identical(@memo, old @memo)
  }

  @undefine(@ancestry.id(table), key)
}

// Returns a copy of the first value that a key has along the table's order. It remembers where that
// was, so asking again takes constant time.
pub fn Hierarchy.get<K, V: Owned + Copy>(edit self, table: Str, key: K) -> V? fails Problem {
  claim if fails { identical(self, old self) }
  claim fails == not @has_table(table)
  claim identical(@ancestry, old @ancestry) and identical(@entries, old @entries)
  claim if succeeds {
    (result is none) == @entries.has_no_owner(@order_of(table), key)
  }

  claim if succeeds and result is not none {
    any owner in @order_of(table) {
      @entries.is_first_owner(@order_of(table), key, owner)
        and identical(result, @entries.value_of(owner, key))
    }
  }

  claim if @ancestry.id_of(table) is some(id) { @has_looked_up(old @memo, id, key) }
  claim if (old self).remembers(table, key) {
    Ancestry.order never called and Entries.first_owner never called
  }

  owner = try @locate(@ancestry.id(table), key)
  @entries.get(owner, key)
}

// Returns the first definition of a key along the table's order, without copying its value. It uses
// a remembered lookup if there is one, but can't add one, since it only reads the hierarchy.
pub fn Hierarchy.find(self, table: Str, key: K) -> Definition<V>? fails Problem {
  from self
  claim fails == not @has_table(table)
  claim if succeeds { @is_first_definition(@order_of(table), key, result) }
  claim if @remembers(table, key) {
    Ancestry.order never called and Entries.first_owner never called
  }

  id = @ancestry.id(table)
  owner = @memo.owner(id, key) else try @entries.first_owner(@ancestry.order(id), key)
  @definition(owner, key)
}

// Remembers a lookup as `get` does, to speed up `find` for values that are costly or impossible to
// copy.
pub fn Hierarchy.remember(edit self, table: Str, key: K) fails Problem {
  claim if fails { identical(self, old self) }
  claim fails == not @has_table(table)
  claim identical(@ancestry, old @ancestry) and identical(@entries, old @entries)
  claim if @ancestry.id_of(table) is some(id) { @has_looked_up(old @memo, id, key) }

  _ = @locate(@ancestry.id(table), key)
}

// Returns the first definition of a key that comes after the table `after` in `table`'s order, as
// `super` does. That may be in a sibling of `after`, which `after` itself doesn't inherit from. It
// fails with `:not_in_order` unless `after` is the table or one of its ancestors.
pub fn Hierarchy.find_next(self, table: Str, key: K, after: Str) -> Definition<V>? fails Problem {
  from self
  claim fails == not @has_in_order(table, after)
  claim if succeeds {
    every at, start in @order_of(table) {
      if @ancestry.id_of(after) == start {
        @is_first_definition(@order_of(table)[at + 1..], key, result)
      }
    }
  }

  proof if @ancestry.id_of(table) is some(id) { ancestry.order_is_consistent(@ancestry, id) }
  order = @ancestry.order(@ancestry.id(table))
  at = order.find(@ancestry.id(after)) else fail :not_in_order(NotInOrder { table, after })
  @definition(try @entries.first_owner(order[at + 1..], key), key)
}

// Returns the table's own entries that hide an inherited definition, in no particular order.
pub fn Hierarchy.overrides(self, table: Str) -> List<Override<K, V>> fails Problem {
  from self
  claim fails == not @has_table(table)
  claim if succeeds and @ancestry.id_of(table) is some(id) {
    every key: K {
      @hides(id, key) == any entry in result { entry.key == key }
    }
  }

  claim if succeeds and @ancestry.id_of(table) is some(id) {
    every entry in result { @is_override(id, entry) }
  }

  id = @ancestry.id(table)
  ancestors = @ancestry.order(id)[1..]
  var overrides = List<Override<K, V>>()
  keys = @entries.keys(id)
  for at, key in keys {
    invariant every entry in overrides { @hides(id, entry.key) and @is_override(id, entry) }
    invariant every done in keys[..at] {
      if @hides(id, done) {
        any entry in overrides { entry.key == done }
      }
    }

    hidden = @definitions(ancestors, key)
    if not hidden.is_empty() and @entries.get(id, key) is some(value) {
      overrides.push(Override { key, value, hidden })
    }
  }

  overrides
}

// Returns the keys that the table defines itself, in no particular order.
pub fn Hierarchy.own_keys(self, table: Str) -> List<K> fails Problem {
  claim fails == not @has_table(table)
  claim if succeeds and @ancestry.id_of(table) is some(id) {
    every key: K { result.has(key) == @entries.defines(id, key) }
  }

  @entries.keys(@ancestry.id(table))
}

// Returns each key that the table defines or inherits, once. Those of nearer tables come first.
pub fn Hierarchy.keys(self, table: Str) -> List<K> fails Problem {
  claim fails == not @has_table(table)
  claim if succeeds {
    every key: K {
      result.has(key) == not @entries.has_no_owner(@order_of(table), key)
    }
  }

  order = @ancestry.order(@ancestry.id(table))
  var keys = Set<K>()
  for at, owner in order {
    invariant every key: K { keys.has(key) == not @entries.has_no_owner(order[..at], key) }

    keys.extend(@entries.keys(owner))
  }

  keys.into_list()
}

// Returns how many lookups are remembered.
pub fn Hierarchy.remembered_count(self) -> Int { @memo.size() }

// Frees the memory that remembered lookups take. No answer changes.
pub fn Hierarchy.forget_lookups(edit self) {
  claim @memo.is_empty()
  claim identical(@ancestry, old @ancestry) and identical(@entries, old @entries)

  @memo = Memo.new()
}

fn Hierarchy.replace_tables(edit self, take revision: Revision) {
  proved require @ancestry.can_commit(revision)
  claim @ancestry.is_revised(old @ancestry, old revision)
  claim if (old revision).only_adds() { identical(@memo, old @memo) }
  claim every table: Text {
    every key: K {
      if @has_table(table) {
        identical(@own_entry(table, key), (old self).own_entry(table, key))
      }
    }
  }

  if not revision.only_adds() { @memo = Memo.new() }
  @entries.remove_tables(revision.removed())
  @ancestry.commit(revision)
  proof ancestry.revision_keeps_tables(old @ancestry, @ancestry, old revision)
  prove if (old revision).only_adds() {
    every id: Id {
      every key: K { @entries.defines(id, key) == (old @entries).defines(id, key) }
    }
  }
}

// Does to the entries what a batch's steps do, once its tables are in place.
fn Hierarchy.edit_all_entries(edit self, take edits: Batch<K, V>) {
  spec given = old edits
  claim identical(@ancestry, old @ancestry) and @has_entries_of(old self, given)
  claim every key: K {
    if (old self).spares(given, key) { @memo.agrees_on(old @memo, key) }
  }

  for at, step in take batch.into_steps(edits) {
    invariant identical(@ancestry, old @ancestry) and @has_entries_after(old self, given, at)
    invariant every key: K {
      if (old self).spares(given, key) {
        @memo.agrees_on(old @memo, key) and every table: Text {
          (@own_entry(table, key) is none) == ((old self).own_entry(table, key) is none)
        }
      }
    }

    @edit_entries(step)
  }
}

fn Hierarchy.edit_entries(edit self, take step: Step<K, V>) {
  claim identical(@ancestry, old @ancestry)
  claim every table: Text {
    every key: K {
      if @has_table(table) {
        identical(
          @own_entry(table, key),
          (old step).entry_after((old self).own_entry(table, key), table, key),
        )
      }
    }
  }

  claim every key: K {
    if (old self).step_spares(old step, key) { @memo.agrees_on(old @memo, key) }
  }

  // If the table isn't there, the batch removes it, with all that was set in it.
  id = @ancestry.id(step.table()) catch _ { return }
  match take step {
    :set(_, key, value) => _ = @define(id, key, value)
    :unset(_, key) => _ = @undefine(id, key)

    // A later step adds the table again, with the same id.
    :remove_table(_) => {
      @entries.remove_table(id)
      @memo = Memo.new()
    }
    :add_table(_, _) | :set_parents(_, _) => {}
  }
}

// Returns the table that a lookup finds the key in, and remembers it.
fn Hierarchy.locate(edit self, table: Id, key: read K) -> Id? {
  proved require @ancestry.holds(table)
  spec order = (old @ancestry).order_of(table)
  claim identical(@ancestry, old @ancestry) and identical(@entries, old @entries)
  claim if result is some(owner) {
    @entries.is_first_owner(order, key, owner)
  } else {
    @entries.has_no_owner(order, key)
  }

  claim @has_looked_up(old @memo, table, key)

  if @memo.owner(table, key) is some(owner) { return owner }

  // A miss isn't remembered, or asking for made-up keys could fill the memory.
  owner = try @entries.first_owner(@ancestry.order(table), key)
  @memo.remember(table, key, owner)
  owner
}

// A key's lookups are forgotten when a table gains or loses it. Replacing a value moves no lookup.
inline fn Hierarchy.define(edit self, table: Id, key: read K, take value: V) -> V? {
  proved require @ancestry.holds(table)

  replaced = @entries.put(table, key, value)
  if replaced is none { @memo.forget_key(key) }
  replaced
}

inline fn Hierarchy.undefine(edit self, table: Id, key: read K) -> V? {
  proved require @ancestry.holds(table)

  removed = @entries.remove(table, key)
  if removed is not none { @memo.forget_key(key) }
  removed
}

// This and `definitions` are inline for importers that only make a lookup in a claim. Their release
// wouldn't otherwise confirm the `proved require` of a private function that it doesn't build.
inline fn Hierarchy.definition(self, owner: Id, key: read K) -> Definition<V>? {
  from self
  proved require @ancestry.holds(owner)

  Definition { table: @ancestry.name(owner), value: try @entries.get(owner, key) }
}

// Returns the key's definitions in these tables, in the same order.
inline fn Hierarchy.definitions(self, tables: [Id], key: read K) -> List<Definition<V>> {
  from self
  proved require @ancestry.holds_all(tables)
  claim @are_definitions(tables, key, result)
  claim result.is_empty() == @entries.has_no_owner(tables, key)

  var found = List<Definition<V>>()
  for at, table in tables {
    invariant @are_definitions(tables[..at], key, found)
    invariant found.is_empty() == @entries.has_no_owner(tables[..at], key)

    if @definition(table, key) is some(definition) { found.push(definition) }
  }

  found
}

// The claims above are written in terms of these definitions, which are never compiled.

spec fn Hierarchy.order_of(self, table: Str) -> [Id] {
  if @ancestry.id_of(table) is some(id) { @ancestry.order_of(id) } else { [] }
}

spec fn Hierarchy.parents_of(self, table: Str) -> [Id] {
  if @ancestry.id_of(table) is some(id) { @ancestry.parents_of(id) } else { [] }
}

// `other` is the table or one of its ancestors.
spec fn Hierarchy.has_in_order(self, table: Str, other: Str) -> Bool {
  @ancestry.id_of(other) is some(id) and @order_of(table).has(id)
}

// The name stands for the same table as before, or still for none, with the same parents and order.
spec fn Hierarchy.keeps_table(self, before: Hierarchy<K, V>, table: Str) -> Bool {
  @ancestry.id_of(table) == before.ancestry.id_of(table)
    and @parents_of(table) == before.parents_of(table)
    and @order_of(table) == before.order_of(table)
}

// There are the same tables as before. Only this one's parents may differ, and only its order and
// those of its descendants.
spec fn Hierarchy.moves_only(self, before: Hierarchy<K, V>, table: Str) -> Bool {
  every other: Text {
    @ancestry.id_of(other) == before.ancestry.id_of(other)
      and (other == table or @parents_of(other) == before.parents_of(other))
      and (before.has_in_order(other, table) or @order_of(other) == before.order_of(other))
  }
}

pub spec fn Hierarchy.remembers(self, table: Str, key: K) -> Bool {
  @ancestry.id_of(table) is some(id) and @memo.owner(id, key) is not none
}

// The lookup is remembered just if it finds something, and the others are as they were.
spec fn Hierarchy.has_looked_up(self, before: Memo<K>, table: Id, key: K) -> Bool {
  (@memo.owner(table, key) is none) == @entries.has_no_owner(@ancestry.order_of(table), key)
    and @memo.differs_only_at(before, table, key)
}

spec fn Hierarchy.can_reparent(self, table: Str, parents: [Str]) -> Bool {
  @ancestry.id_of(table) is some(id) and @ancestry.can_reparent(id, parents)
}

spec fn Hierarchy.stops_reparenting(self, problem: Problem, table: Str, parents: [Str]) -> Bool {
  id = @ancestry.id_of(table) else return problem is :unknown_table(name) and name == table
  @ancestry.stops_reparenting(problem, id, parents)
}

internal spec fn Hierarchy.has_parents(self, table: Str, parents: [Str]) -> Bool {
  @ancestry.id_of(table) is some(id) and @ancestry.are_named(@ancestry.parents_of(id), parents)
}

spec fn Hierarchy.is_first_definition(self, order: [Id], key: K, found: Definition<V>?) -> Bool {
  definition = found else return @entries.has_no_owner(order, key)
  @ancestry.id_of(definition.table) is some(owner)
    and @entries.is_first_owner(order, key, owner)
    and @entries.value_of(owner, key) is some(value)
    and identical(value, definition.value)
}

// The table defines the key, and so does one of its ancestors.
spec fn Hierarchy.hides(self, table: Id, key: K) -> Bool {
  @entries.defines(table, key) and not @entries.has_no_owner(@ancestors_of(table), key)
}

spec fn Hierarchy.ancestors_of(self, table: Id) -> [Id] {
  order = @ancestry.order_of(table)
  order[min(1, order.size)..]
}

spec fn Hierarchy.is_override(self, table: Id, entry: Override<K, V>) -> Bool {
  @entries.value_of(table, entry.key) is some(value)
    and identical(value, entry.value)
    and @are_definitions(@ancestors_of(table), entry.key, entry.hidden)
}

spec fn Hierarchy.are_definitions(self, tables: [Id], key: K, found: [Definition<V>]) -> Bool {
  owners = tables.filter(table => @entries.defines(table, key))
  found.size == owners.size and every at, definition in found {
    @ancestry.id_of(definition.table) == owners[at]
      and @entries.value_of(owners[at], key) is some(value)
      and identical(value, definition.value)
  }
}

spec fn Hierarchy.own_entry(self, table: Str, key: K) -> read V? {
  @entries.value_of(try @ancestry.id_of(table), key)
}

// The problem is the batch's first bad step. Or no step is bad, and it's a fault in the hierarchy
// that they lead to.
spec fn Hierarchy.stops_batch(self, problem: BatchProblem, edits: Batch<K, V>) -> Bool {
  if problem is :bad_step(bad) { return edits.is_first_bad_step(@ancestry, bad) }
  count = edits.all_steps().size
  edits.starts_well(@ancestry, count) and any declared: Declared {
    edits.leads_to(@ancestry, count, declared) and @ancestry.stops_revising(problem, declared)
  }
}

// No step was bad, and the tables and their parents are those that the steps lead to.
spec fn Hierarchy.has_tables_of(self, before: Hierarchy<K, V>, edits: Batch<K, V>) -> Bool {
  count = edits.all_steps().size
  edits.starts_well(before.ancestry, count) and every table: Text {
    @has_table(table) == edits.has_after(before.ancestry, count, table)
      and if @has_table(table) {
        @ancestry.parent_names_of(table) == edits.parents_after(before.ancestry, count, table)
      }
  }
}

spec fn Hierarchy.has_entries_of(self, before: Hierarchy<K, V>, edits: Batch<K, V>) -> Bool {
  @has_entries_after(before, edits, edits.all_steps().size)
}

spec fn Hierarchy.has_entries_after(
  self,
  before: Hierarchy<K, V>,
  edits: Batch<K, V>,
  count: Int,
) -> Bool {
  every table: Text {
    every key: K {
      if @has_table(table) {
        identical(
          @own_entry(table, key),
          edits.entry_after(before.own_entry(table, key), count, table, key),
        )
      }
    }
  }
}

// Orders are compared by their ids, which stand for the same names as before.
spec fn Hierarchy.is_report(
  self,
  report: Report,
  before: Hierarchy<K, V>,
  edits: Batch<K, V>,
) -> Bool {
  @ancestry.keeps_ids_of(before.ancestry) and every table: Text {
    report.added.has(table) == (@has_table(table) and not before.has_table(table))
      and report.removed.has(table) == (before.has_table(table) and not @has_table(table))
      and report.changed.has(table)
        == (before.has_table(table)
          and @has_table(table)
          and (@order_of(table) != before.order_of(table) or any id in @order_of(table) {
            edits.touches(edits.all_steps().size, @ancestry.name_of(id))
          }))
  }
}

// The table has the same order, and each table in that has the same name and entries.
internal spec fn Hierarchy.answers_as(self, before: Hierarchy<K, V>, table: Str) -> Bool {
  @ancestry.id_of(table) == before.ancestry.id_of(table)
    and @order_of(table) == before.order_of(table)
    and every id in @order_of(table) {
      @ancestry.name_of(id) == before.ancestry.name_of(id) and every key: K {
        identical(@entries.value_of(id, key), before.entries.value_of(id, key))
      }
    }
}

// None of the steps would forget this key's lookups if it were taken singly.
spec fn Hierarchy.spares(self, edits: Batch<K, V>, key: K) -> Bool {
  every step in edits.all_steps() { @step_spares(step, key) }
}

spec fn Hierarchy.step_spares(self, step: Step<K, V>, key: K) -> Bool {
  match step {
    :add_table(_, _) => true
    :set_parents(_, _) | :remove_table(_) => false
    :set(table, edited, _) => edited != key or @own_entry(table, key) is not none
    :unset(table, edited) => edited != key or @own_entry(table, key) is none
  }
}

internal proof fn root_stands_alone<K: Key + Copy + Owned, V: Owned>(
  tables: Hierarchy<K, V>,
  table: Str,
) {
  claim if tables.has_parents(table, []) {
    tables.ancestry.id_of(table) is some(id) and tables.order_of(table) == [id]
  }

  if tables.ancestry.id_of(table) is some(id) { ancestry.root_stands_alone(tables.ancestry, id) }
}

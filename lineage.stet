// Keyed tables that inherit entries from several parents, in C3 order.
//
// This file has a hierarchy's calls, and batch.stet has a batch's. The terms that the claims here
// use are defined in specs/.

pub module

// No tangle of parents may make a call hang.
must terminate

part private/applying, private/lookups
part specs/tables, specs/lookups, specs/batches, proofs/lineage

import ./private/ancestry { Ancestry, Declared, Id, Revision }
import ./batch { Step }
import ./private/entries { Entries }
import ./private/memo { Memo }
import ./problems
import ./results

pub type Batch<K: Key + Copy + Owned, V: Owned> = batch.Batch<K, V>
pub type Report = results.Report
pub type Entry<K: Key + Copy + Owned, V: Owned> = results.Entry<K, V>

pub type Problem = problems.Problem
pub type Clash = problems.Clash
pub type Demand = problems.Demand
pub type Source = problems.Source
pub type NotInOrder = problems.NotInOrder
pub type BatchProblem = problems.BatchProblem
pub type BadStep = problems.BadStep
pub type MissingParent = problems.MissingParent

// A set of named tables, each of which maps keys of type K to values of type V.
//
// A call that names a table which doesn't exist fails with `:unknown_table`. A call that fails
// changes nothing.
//
// Public calls take a key as `K`, so that a Str or a slice is copied for the caller. Outside std,
// `read K` would refuse one.
pub type Hierarchy<K: Key + Copy + Owned, V: Owned> {
  ancestry: Ancestry,
  entries: Entries<K, V>,
  memo: Memo<K>,
}
  // No remembered lookup is out of date.
  claim every table: Id {
    every key: K {
      if @memo.owner(table, key) is some(owner) {
        @ancestry.holds(table) and @entries.is_first_owner(@ancestry.order_of(table), key, owner)
      }
    }
  }

  // Nothing is kept for a table that has been removed.
  claim every table: Id {
    if @entries.has_storage(table) { @ancestry.holds(table) }
  }

// A value, and the table that defines it. Both are borrowed from the hierarchy.
pub data Definition<V: Owned> { table: Str, value: read V }

// One of a table's own entries, and the inherited definitions that it hides, nearest first.
pub data Override<K: Key + Copy + Owned, V: Owned> {
  key: K,
  value: read V,
  hidden: List<Definition<V>>,
}

pub fn Hierarchy.new() -> Hierarchy<K, V> {
  Hierarchy { ancestry: Ancestry.new(), entries: Entries.new(), memo: Memo.new() }
}

// Adds an empty table. Its parents have to exist, and an earlier one wins over a later one. It
// fails with `:name_taken`, `:repeated_parent`, or `:clash` if they allow no consistent order.
pub fn Hierarchy.add_table(edit self, table: Str, parents: [Str] = []) fails Problem {
  claim if fails { identical(self, old self) }
  claim if (old @ancestry).can_add(table, parents) { succeeds }
  claim if fails problem { (old @ancestry).stops_adding(problem, table, parents) }
  claim if succeeds {
    (old @ancestry).id_of(table) is none and @has_parents(table, parents)
  }

  claim if succeeds {
    @ancestry.id_of(table) is some(id) and not @entries.has_storage(id)
  }

  claim every other: Text { other == table or @keeps_table(old self, other) }
  claim identical(@entries, old @entries) and identical(@memo, old @memo)

  _ = @ancestry.add(table, parents)
}

// Replaces a table's parents, and reorders it and its descendants. It fails with
// `:repeated_parent`, `:cycle`, or `:clash` if any of those tables would be left without a
// consistent order.
pub fn Hierarchy.set_parents(edit self, table: Str, parents: [Str]) fails Problem {
  claim if fails { identical(self, old self) }
  claim succeeds == (old self).can_reparent(table, parents)
  claim if fails problem { (old self).stops_reparenting(problem, table, parents) }
  claim if succeeds { @has_parents(table, parents) }
  claim if succeeds { @memo.is_empty() }
  claim identical(@entries, old @entries)
  claim @moves_only(old self, table)

  @ancestry.set_parents(@ancestry.id(table), parents)
  @memo = Memo.new()
}

// Fails just as `set_parents` would, but never makes the change.
pub fn Hierarchy.check_parents(self, table: Str, parents: [Str]) fails Problem {
  claim succeeds == @can_reparent(table, parents)
  claim if fails problem { @stops_reparenting(problem, table, parents) }

  @ancestry.check_parents(@ancestry.id(table), parents)
}

// Gives a table its own copy of each value that it inherits, and leaves it with no parents. It
// returns the sorted names of the table and its descendants, or no names if it had no parents. It
// fails with `:clash` if a descendant would be left without a consistent order.
pub fn Hierarchy.detach<K, V: Owned + Copy>(edit self, table: Str) -> ignorable List<Text>
    fails Problem {
  spec had_no_parents = (old self).has_parents(table, [])
  claim if fails or had_no_parents { identical(self, old self) }
  claim succeeds == (had_no_parents or (old self).can_reparent(table, []))
  claim if fails problem { (old self).stops_reparenting(problem, table, []) }
  claim if succeeds { @has_parents(table, []) }
  claim if succeeds and @ancestry.id_of(table) is some(id) {
    @order_of(table) == [id]
      and @entries.has_first_values(old @entries, id, (old self).order_of(table))
      and @entries.differs_only_in(old @entries, id)
  }

  claim @moves_only(old self, table)
  claim if succeeds {
    every other: Text {
      result.has(other) == (not had_no_parents and (old self).has_in_order(other, table))
    }
  }

  id = @ancestry.id(table)
  proof ancestry.order_is_consistent(@ancestry, id)
  if @ancestry.parents(id).is_empty() { return [] }
  order = copy @ancestry.order(id)
  family = @ancestry.family([id]).into_list()
  prove every other: Id { family.has(other) == @ancestry.order_of(other).has(id) }
  redraw = @ancestry.sorted_names(family)
  @ancestry.set_parents(id, [])
  proof ancestry.root_stands_alone(@ancestry, id)

  // Nothing can fail from here on.
  @entries.copy_missing(id, order)
  @memo = Memo.new()
  redraw
}

// Removes a table and its entries. It fails with `:has_children` while the table is a parent.
pub fn Hierarchy.remove_table(edit self, table: Str) fails Problem {
  claim if fails { identical(self, old self) }
  claim if (old @ancestry).id_of(table) is some(id) {
    succeeds == (old @ancestry).can_remove(id)
      and if fails problem { (old @ancestry).stops_removing(problem, id) }
  } else {
    fails :unknown_table(name) and name == table
  }

  claim if succeeds { @ancestry.id_of(table) is none and @memo.is_empty() }
  claim every other: Text { other == table or @keeps_table(old self, other) }
  claim if (old @ancestry).id_of(table) is some(id) { @entries.differs_only_in(old @entries, id) }

  id = @ancestry.id(table)
  @ancestry.remove(id)
  @entries.remove_table(id)
  @memo = Memo.new()
}

// Takes all of a batch's steps, or none. Only the hierarchy that they end in has to be consistent.
pub fn Hierarchy.apply_batch(edit self, take edits: Batch<K, V>) -> ignorable Report
    fails BatchProblem {
  claim if fails { identical(self, old self) }
  claim if fails problem { (old self).stops_batch(problem, old edits) }
  claim if succeeds { (old self).check_batch(old edits) == result }
  claim if fails problem {
    (old self).check_batch(old edits) fails checked and checked == problem
  }

  claim if succeeds {
    @has_tables_of(old self, old edits) and @has_entries_of(old self, old edits)
  }

  claim if succeeds { @is_report(result, old self, old edits) }
  claim if succeeds {
    every table: Text {
      result.added.has(table)
        or result.removed.has(table)
        or result.changed.has(table)
        or @answers_as(old self, table)
    }
  }

  claim every key: K {
    if (old self).spares(old edits, key) { @memo.agrees_on(old @memo, key) }
  }

  spec before = self
  spec given = edits
  outline = batch.outline(edits, @ancestry)
  revision = @ancestry.revise(outline.declared)
  report = @ancestry.report(revision, outline.touched)

  // Nothing can fail from here on.
  spec planned = revision
  @replace_tables(revision)
  proof ancestry.revision_is_faithful(before.ancestry, @ancestry, planned, outline.declared)
  proof ancestry.report_is_faithful(before.ancestry, @ancestry, planned, outline.touched, report)
  @edit_all_entries(edits)
  proof unlisted_tables_are_unchanged(before, self, given, report)
  report
}

// Returns the report that applying the batch now would give, or fails as that would.
pub fn Hierarchy.check_batch(self, edits: Batch<K, V>) -> Report fails BatchProblem {
  claim if fails problem { @stops_batch(problem, edits) }

  outline = batch.outline(edits, @ancestry)
  @ancestry.report(@ancestry.revise(outline.declared), outline.touched)
}

pub fn Hierarchy.has_table(self, table: Str) -> Bool {
  claim result == (@ancestry.id_of(table) is not none)

  @ancestry.has(table)
}

// Returns the names of all the tables, sorted.
pub fn Hierarchy.tables(self) -> List<Text> {
  claim every name: Text { result.has(name) == @has_table(name) }

  @ancestry.all_names()
}

// Returns a table's parents, as they were declared.
pub fn Hierarchy.parents(self, table: Str) -> List<Text> fails Problem {
  claim fails == not @has_table(table)
  claim if succeeds { @ancestry.are_names_of(result, @parents_of(table)) }

  @ancestry.names(@ancestry.parents(@ancestry.id(table)))
}

// Returns the list that lookups follow: the table itself, and then its ancestors in C3 order.
pub fn Hierarchy.order(self, table: Str) -> List<Text> fails Problem {
  claim fails == not @has_table(table)
  claim if succeeds { @ancestry.are_names_of(result, @order_of(table)) }

  @ancestry.names(@ancestry.order(@ancestry.id(table)))
}

// Defines a key in the table itself. It returns the table's own earlier value, if it had one.
pub fn Hierarchy.set(edit self, table: Str, key: K, take value: V) -> ignorable V? fails Problem {
  claim if fails { identical(self, old self) }
  claim fails == not (old self).has_table(table)
  claim identical(@ancestry, old @ancestry)
  claim if @ancestry.id_of(table) is some(id) {
    succeeds
      and identical(result, (old @entries).value_of(id, key))
      and identical(@entries.value_of(id, key), some(old value))
      and @entries.differs_only_at(old @entries, id, key)
  }

  claim if succeeds and result is none {
    @memo.has_forgotten(old @memo, key)
  } else {
    identical(@memo, old @memo)
  }

  define(edit @entries, edit @memo, @ancestry.id(table), key, value)
}

// Removes the table's own definition of a key, and returns it. An inherited one then shows again.
pub fn Hierarchy.unset(edit self, table: Str, key: K) -> ignorable V? fails Problem {
  claim if fails { identical(self, old self) }
  claim fails == not (old self).has_table(table)
  claim identical(@ancestry, old @ancestry)
  claim if @ancestry.id_of(table) is some(id) {
    succeeds
      and identical(result, (old @entries).value_of(id, key))
      and @entries.value_of(id, key) is none
      and @entries.differs_only_at(old @entries, id, key)
  }

  claim if succeeds and result is not none {
    @memo.has_forgotten(old @memo, key)
  } else {
    identical(@memo, old @memo)
  }

  undefine(edit @entries, edit @memo, @ancestry.id(table), key)
}

// Returns a copy of the first value that a key has along the table's order. It remembers where that
// was, so asking again takes constant time.
pub fn Hierarchy.get<K, V: Owned + Copy>(edit self, table: Str, key: K) -> V? fails Problem {
  claim if fails { identical(self, old self) }
  claim fails == not @has_table(table)
  claim identical(@ancestry, old @ancestry) and identical(@entries, old @entries)
  claim if succeeds {
    (result is none) == @entries.has_no_owner(@order_of(table), key)
  }

  claim if succeeds and result is not none {
    any owner in @order_of(table) {
      @entries.is_first_owner(@order_of(table), key, owner)
        and identical(result, @entries.value_of(owner, key))
    }
  }

  claim if @ancestry.id_of(table) is some(id) { @has_looked_up(old @memo, id, key) }
  claim if (old self).remembers(table, key) {
    Ancestry.order never called and Entries.first_owner never called
  }

  owner = try @locate(@ancestry.id(table), key)
  @entries.get(owner, key)
}

// Returns the first definition of a key along the table's order, without copying its value. It uses
// a remembered lookup if there is one, but can't add one, since it only reads the hierarchy.
pub fn Hierarchy.find(self, table: Str, key: K) -> Definition<V>? fails Problem {
  from self
  claim fails == not @has_table(table)
  claim if succeeds { @is_first_definition(@order_of(table), key, result) }
  claim if @remembers(table, key) {
    Ancestry.order never called and Entries.first_owner never called
  }

  id = @ancestry.id(table)
  owner = @memo.owner(id, key) else try @entries.first_owner(@ancestry.order(id), key)
  @definition(owner, key)
}

// Remembers a lookup as `get` does, to speed up `find` for values that are costly or impossible to
// copy.
pub fn Hierarchy.remember(edit self, table: Str, key: K) fails Problem {
  claim if fails { identical(self, old self) }
  claim fails == not @has_table(table)
  claim identical(@ancestry, old @ancestry) and identical(@entries, old @entries)
  claim if @ancestry.id_of(table) is some(id) { @has_looked_up(old @memo, id, key) }

  _ = @locate(@ancestry.id(table), key)
}

// Returns the first definition of a key that comes after the table `after` in `table`'s order, as
// `super` does. That may be in a sibling of `after`, which `after` itself doesn't inherit from. It
// fails with `:not_in_order` unless `after` is the table or one of its ancestors.
pub fn Hierarchy.find_next(self, table: Str, key: K, after: Str) -> Definition<V>? fails Problem {
  from self
  claim fails == not @has_in_order(table, after)
  claim if succeeds {
    every at, start in @order_of(table) {
      if @ancestry.id_of(after) == start {
        @is_first_definition(@order_of(table)[at + 1..], key, result)
      }
    }
  }

  proof if @ancestry.id_of(table) is some(id) { ancestry.order_is_consistent(@ancestry, id) }
  order = @ancestry.order(@ancestry.id(table))
  at = order.find(@ancestry.id(after)) else fail :not_in_order(NotInOrder { table, after })
  @definition(try @entries.first_owner(order[at + 1..], key), key)
}

// Returns the table's own entries that hide an inherited definition, in no particular order.
pub fn Hierarchy.overrides(self, table: Str) -> List<Override<K, V>> fails Problem {
  from self
  claim fails == not @has_table(table)
  claim if succeeds and @ancestry.id_of(table) is some(id) {
    every key: K {
      @hides(id, key) == any entry in result { entry.key == key }
    }
  }

  claim if succeeds and @ancestry.id_of(table) is some(id) {
    every entry in result { @is_override(id, entry) }
  }

  id = @ancestry.id(table)
  ancestors = @ancestry.order(id)[1..]
  var overrides = List<Override<K, V>>()
  keys = @entries.keys(id)
  for at, key in keys {
    invariant every entry in overrides { @hides(id, entry.key) and @is_override(id, entry) }
    invariant every done in keys[..at] {
      if @hides(id, done) {
        any entry in overrides { entry.key == done }
      }
    }

    hidden = @definitions(ancestors, key)
    if not hidden.is_empty() and @entries.get(id, key) is some(value) {
      overrides.push(Override { key, value, hidden })
    }
  }

  overrides
}

// Returns the keys that the table defines itself, in no particular order.
pub fn Hierarchy.own_keys(self, table: Str) -> List<K> fails Problem {
  claim fails == not @has_table(table)
  claim if succeeds and @ancestry.id_of(table) is some(id) {
    every key: K { result.has(key) == @entries.defines(id, key) }
  }

  @entries.keys(@ancestry.id(table))
}

// Returns each key that the table defines or inherits, once. Those of nearer tables come first.
pub fn Hierarchy.keys(self, table: Str) -> List<K> fails Problem {
  claim fails == not @has_table(table)
  claim if succeeds {
    every key: K {
      result.has(key) == not @entries.has_no_owner(@order_of(table), key)
    }
  }

  order = @ancestry.order(@ancestry.id(table))
  var keys = Set<K>()
  for at, owner in order {
    invariant every key: K { keys.has(key) == not @entries.has_no_owner(order[..at], key) }

    keys.extend(@entries.keys(owner))
  }

  keys.into_list()
}

// Returns how many lookups are remembered.
pub fn Hierarchy.remembered_count(self) -> Int { @memo.size() }

// Frees the memory that remembered lookups take. No answer changes.
pub fn Hierarchy.forget_lookups(edit self) {
  claim @memo.is_empty()
  claim identical(@ancestry, old @ancestry) and identical(@entries, old @entries)

  @memo = Memo.new()
}

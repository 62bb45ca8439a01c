// A list of edits, and what they add up to. Parents are only names here.
import ./private/ancestry { Ancestry, Declared, is_repeated }
import ./problems { BadStep, BatchProblem, Problem }
import ./results { Entry }

// Edits that a hierarchy checks or applies as one. Nothing is judged until then.
pub type Batch<K: Key + Copy + Owned, V: Owned> { steps: List<Step<K, V>> }

// Each step begins with the name of its table.
pub type Step<K: Key + Copy + Owned, V: Owned> =
  | add_table(Text, List<Text>)
  | set_parents(Text, List<Text>)
  | remove_table(Text)
  | set(Text, K, V)
  | unset(Text, K)

pub data Outline {
  // The last parents of each table that a step added or gave parents, or none if it was removed.
  declared: Declared,
  // The tables that a step added, set an entry in or unset one in.
  touched: Set<Text>,
}

pub fn Batch.new() -> Batch<K, V> {
  claim result.steps.is_empty()

  Batch { steps: [] }
}

// Adds an empty table. Its parents only have to exist after the last step.
pub fn Batch.add_table(edit self, table: Str, parents: [Str] = []) {
  claim @added_to(old self) is some(:add_table(name, listed))
    and name == table
    and are_same(listed, parents)

  @steps.push(:add_table(table, parents.map(parent => Text(parent))))
}

// Replaces a table's parents, which only have to exist after the last step.
pub fn Batch.set_parents(edit self, table: Str, parents: [Str]) {
  claim @added_to(old self) is some(:set_parents(name, listed))
    and name == table
    and are_same(listed, parents)

  @steps.push(:set_parents(table, parents.map(parent => Text(parent))))
}

// Removes a table and its entries. By the last step, no table may list it, unless it's added again.
pub fn Batch.remove_table(edit self, table: Str) {
  claim @added_to(old self) is some(:remove_table(name)) and name == table

  @steps.push(:remove_table(table))
}

pub fn Batch.set(edit self, table: Str, key: K, take value: V) {
  claim @added_to(old self) is some(:set(name, of_key, stored))
    and name == table
    and of_key == key
    and identical(stored, old value)

  @steps.push(:set(table, key, value))
}

// Removes the table's own definition of a key, if it has one.
pub fn Batch.unset(edit self, table: Str, key: K) {
  claim @added_to(old self) is some(:unset(name, of_key)) and name == table and of_key == key

  @steps.push(:unset(table, key))
}

// Ends the batch without applying it, and returns what each `set` was given, in the order of the
// steps. That includes a value that a later step would have replaced, unset or removed.
pub fn Batch.give_up(take self) -> List<Entry<K, V>> {
  spec given = old self
  claim given.sets_just(given.steps.size, result)

  var entries = List<Entry<K, V>>()
  for at, step in take @steps {
    invariant given.sets_just(at, entries)

    if take step is :set(table, key, value) { entries.push(Entry { table, key, value }) }
  }

  entries
}

// Follows the steps from this ancestry, and fails at the first bad one.
pub fn outline<K: Key + Copy + Owned, V: Owned>(batch: Batch<K, V>, ancestry: Ancestry) -> Outline
    fails BatchProblem {
  spec count = batch.steps.size
  claim if succeeds {
    batch.starts_well(ancestry, count) and batch.leads_to(ancestry, count, result.declared)
  }

  claim if succeeds {
    every table: Text { result.touched.has(table) == batch.touches(count, table) }
  }

  claim if succeeds and batch.moves_no_table() { ancestry.are_new(result.declared) }
  claim if fails problem {
    problem is :bad_step(bad) and batch.is_first_bad_step(ancestry, bad)
  }

  var declared = Declared(), touched = Set<Text>()
  for at, step in batch.steps {
    invariant batch.starts_well(ancestry, at) and batch.leads_to(ancestry, at, declared)
    invariant every name: Text { touched.has(name) == batch.touches(at, name) }
    invariant if batch.moves_no_table() { ancestry.are_new(declared) }

    table = step.table()
    exists = if declared.get(table) is some(parents) {
      parents is not none
    } else {
      ancestry.has(table)
    }

    prove exists == batch.has_after(ancestry, at, table)
    if step.objection(exists) is some(problem) {
      fail :bad_step(BadStep { position: at + 1, problem })
    }

    match step {
      :add_table(_, parents) => {
        declared[table] = some(parents)
        touched.add(table)
      }
      :set_parents(_, parents) => declared[table] = some(parents)
      :remove_table(_) => declared[table] = none
      :set(_, _, _) | :unset(_, _) => touched.add(table)
    }
  }

  Outline { declared, touched }
}

pub fn into_steps<K: Key + Copy + Owned, V: Owned>(take batch: Batch<K, V>) -> List<Step<K, V>> {
  claim identical(result, (old batch).all_steps())

  take batch.steps
}

pub fn Step.table(self) -> Str {
  match self {
    :add_table(table, _) | :set_parents(table, _) | :remove_table(table) => table
    :set(table, _, _) | :unset(table, _) => table
  }
}

// Returns why the step is bad, given whether its table exists by then.
fn Step.objection(self, exists: Bool) -> Problem? {
  claim if result is some(problem) { @is_stopped_by(problem, exists) } else { @is_good(exists) }

  if self is :add_table(table, _) {
    if exists { return :name_taken(table) }
  } else if not exists {
    return :unknown_table(@table())
  }

  if self is :add_table(_, parents) | :set_parents(_, parents) {
    return :repeated_parent(try first_repeat(parents))
  }

  none
}

fn first_repeat(names: [Text]) -> Str? {
  claim if result is some(name) { is_repeated(names, name) } else { are_distinct(names) }

  var seen = Set<Str>()
  for at, name in names {
    invariant seen.size == at and every i in 0..at { names[i] == seen.key_at(i) }

    if not seen.add(name) { return name }
  }

  none
}

// The claims here and in lineage.stet are written in terms of these definitions, which are never
// compiled. Those that take a `count` describe the hierarchy after that many steps.

internal spec fn Batch.all_steps(self) -> [Step<K, V>] { @steps }

// The last step, if it's all that sets this batch apart from `before`.
spec fn Batch.added_to(self, before: Batch<K, V>) -> read Step<K, V>? {
  count = before.steps.size
  if @steps.size == count + 1 and identical(@steps[..count], before.steps[..]) {
    @steps[count]
  } else {
    none
  }
}

// The entries are those that the steps set, one for each, in the same order.
spec fn Batch.sets_just(self, count: Int, entries: [Entry<K, V>]) -> Bool {
  require 0 <= count <= @steps.size

  sets = @steps[..count].filter(step => step is :set(_, _, _))
  entries.size == sets.size and every at, entry in entries {
    sets[at] is :set(table, key, value)
      and entry.table == table
      and entry.key == key
      and identical(entry.value, value)
  }
}

internal spec fn Batch.has_after(self, start: Ancestry, count: Int, table: Str) -> Bool {
  if not 0 < count <= @steps.size { return start.id_of(table) is not none }
  match @steps[count - 1] {
    :add_table(name, _) if name == table => true
    :remove_table(name) if name == table => false
    else => @has_after(start, count - 1, table)
  }
}

internal spec fn Batch.parents_after(self, start: Ancestry, count: Int, table: Str) -> [Text] {
  if not 0 < count <= @steps.size { return start.parent_names_of(table) }
  match @steps[count - 1] {
    :add_table(name, parents) | :set_parents(name, parents) if name == table => parents
    :remove_table(name) if name == table => []
    else => @parents_after(start, count - 1, table)
  }
}

// `start` is the table's own entry before the first step.
internal spec fn Batch.entry_after(
  self,
  start: read V?,
  count: Int,
  table: Str,
  key: K,
) -> read V? {
  if not 0 < count <= @steps.size { return start }
  @steps[count - 1].entry_after(@entry_after(start, count - 1, table, key), table, key)
}

pub spec fn Step.entry_after(self, before: read V?, table: Str, key: K) -> read V? {
  match self {
    :set(name, edited, value) if name == table and edited == key => value
    :unset(name, edited) if name == table and edited == key => none
    :remove_table(name) if name == table => none
    else => before
  }
}

internal spec fn Batch.touches(self, count: Int, table: Str) -> Bool {
  if not 0 < count <= @steps.size { return false }
  match @steps[count - 1] {
    :add_table(name, _) | :set(name, _, _) | :unset(name, _) if name == table => true
    else => @touches(count - 1, table)
  }
}

internal spec fn Batch.leads_to(self, start: Ancestry, count: Int, declared: Declared) -> Bool {
  every table: Text {
    start.has_with(declared, table) == @has_after(start, count, table)
      and start.parents_with(declared, table) == @parents_after(start, count, table)
  }
}

internal spec fn Batch.moves_no_table(self) -> Bool {
  every step in @steps { step is not (:set_parents(_, _) | :remove_table(_)) }
}

// None of the first `count` steps is bad.
internal spec fn Batch.starts_well(self, start: Ancestry, count: Int) -> Bool {
  count <= @steps.size and every at in 0..count {
    @steps[at].is_good(@has_after(start, at, @steps[at].table()))
  }
}

internal spec fn Batch.is_first_bad_step(self, start: Ancestry, bad: BadStep) -> Bool {
  at = bad.position - 1
  0 <= at < @steps.size
    and @starts_well(start, at)
    and @steps[at].is_stopped_by(bad.problem, @has_after(start, at, @steps[at].table()))
}

spec fn Step.is_good(self, exists: Bool) -> Bool {
  match self {
    :add_table(_, parents) => not exists and are_distinct(parents)
    :set_parents(_, parents) => exists and are_distinct(parents)
    else => exists
  }
}

spec fn Step.is_stopped_by(self, problem: Problem, exists: Bool) -> Bool {
  match problem {
    :name_taken(name) => name == @table() and exists and self is :add_table(_, _)
    :unknown_table(name) => name == @table() and not exists and self is not :add_table(_, _)
    :repeated_parent(name) => {
      self is :add_table(_, parents) | :set_parents(_, parents) and is_repeated(parents, name)
    }
    else => false
  }
}

spec fn are_distinct(names: [Text]) -> Bool {
  every j in 0..names.size {
    every i in 0..j { names[i] != names[j] }
  }
}

spec fn are_same(owned: [Text], names: [Str]) -> Bool {
  owned.size == names.size and every at, name in names { owned[at] == name }
}

// A table that's there at the end was only removed if it was added again, which touches it.
pub proof fn untouched_entries_stay<K: Key + Copy + Owned, V: Owned>(
  edits: Batch<K, V>,
  start: Ancestry,
  count: Int,
  table: Str,
  key: K,
  entry: read V?,
) {
  require edits.has_after(start, count, table), not edits.touches(count, table)
  claim identical(edits.entry_after(entry, count, table, key), entry)

  if 0 < count <= edits.steps.size {
    untouched_entries_stay(edits, start, count - 1, table, key, entry)
  }
}

// A list of edits, and what they add up to. Parents are only names here.
import ./ancestry { Ancestry, Declared }
import ./problems { BadStep, BatchProblem, Problem }

// Edits that a hierarchy checks or applies as one. Nothing is judged until then.
pub type Batch<K: Key + Copy + Owned, V: Owned> { steps: List<Step<K, V>> }

// Each step begins with the name of its table.
pub type Step<K: Key + Copy + Owned, V: Owned> =
  | add_table(Text, List<Text>)
  | set_parents(Text, List<Text>)
  | remove_table(Text)
  | set(Text, K, V)
  | unset(Text, K)

pub data Outline {
  // The last parents of each table that a step added or gave parents, or none if it was removed.
  declared: Declared,
  // The tables that a step added, set an entry in or unset one in.
  touched: Set<Text>,
}

pub fn Batch.new() -> Batch<K, V> { Batch { steps: [] } }

// Adds an empty table. Its parents only have to exist after the last step.
pub fn Batch.add_table(edit self, table: Str, parents: [Str] = []) {
  @steps.push(:add_table(table, parents.map(parent => Text(parent))))
}

// Replaces a table's parents, which only have to exist after the last step.
pub fn Batch.set_parents(edit self, table: Str, parents: [Str]) {
  @steps.push(:set_parents(table, parents.map(parent => Text(parent))))
}

// Removes a table and its entries. By the last step, no table may list it, unless it's added again.
pub fn Batch.remove_table(edit self, table: Str) { @steps.push(:remove_table(table)) }

pub fn Batch.set(edit self, table: Str, key: K, take value: V) {
  @steps.push(:set(table, key, value))
}

// Removes the table's own definition of a key, if it has one.
pub fn Batch.unset(edit self, table: Str, key: K) { @steps.push(:unset(table, key)) }

// Follows the steps from this ancestry, and fails at the first bad one.
pub fn outline<K: Key + Copy + Owned, V: Owned>(batch: Batch<K, V>, ancestry: Ancestry) -> Outline
    fails BatchProblem {
  var declared = Declared(), touched = Set<Text>()
  for at, step in batch.steps {
    table = step.table()
    exists = if declared.get(table) is some(parents) {
      parents is not none
    } else {
      ancestry.has(table)
    }

    if step.objection(exists) is some(problem) {
      fail :bad_step(BadStep { position: at + 1, problem })
    }

    match step {
      :add_table(_, parents) => {
        declared[table] = some(parents)
        touched.add(table)
      }
      :set_parents(_, parents) => declared[table] = some(parents)
      :remove_table(_) => declared[table] = none
      :set(_, _, _) | :unset(_, _) => touched.add(table)
    }
  }

  Outline { declared, touched }
}

pub fn into_steps<K: Key + Copy + Owned, V: Owned>(take batch: Batch<K, V>) -> List<Step<K, V>> {
  take batch.steps
}

pub fn Step.table(self) -> Str {
  match self {
    :add_table(table, _) | :set_parents(table, _) | :remove_table(table) => table
    :set(table, _, _) | :unset(table, _) => table
  }
}

// Returns why the step is bad, given whether its table exists by then.
fn Step.objection(self, exists: Bool) -> Problem? {
  if self is :add_table(table, _) {
    if exists { return :name_taken(table) }
  } else if not exists {
    return :unknown_table(@table())
  }

  if self is :add_table(_, parents) | :set_parents(_, parents) {
    return :repeated_parent(try first_repeat(parents))
  }

  none
}

fn first_repeat(names: [Text]) -> Str? {
  var seen = Set<Str>()
  for name in names {
    if not seen.add(name) { return name }
  }

  none
}

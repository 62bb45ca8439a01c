// Keyed tables that inherit entries from several parents, in C3 order.

pub module

import ./ancestry { Ancestry }
import ./problems

pub type Problem = problems.Problem
pub type Clash = problems.Clash
pub type Demand = problems.Demand
pub type Source = problems.Source

// A set of named tables, each of which maps keys of type K to values of type V.
//
// A call that names a table which doesn't exist fails with `:unknown_table`. A call that fails
// changes nothing.
pub type Hierarchy<K: Key + Copy + Owned, V: Owned> { ancestry: Ancestry }

pub fn Hierarchy.new() -> Hierarchy<K, V> { Hierarchy { ancestry: Ancestry.new() } }

// Adds an empty table. Its parents have to exist, and an earlier one wins over a later one. It
// fails with `:name_taken`, `:repeated_parent`, or `:clash` if they allow no consistent order.
pub fn Hierarchy.add_table(edit self, table: Str, parents: [Str] = []) fails Problem {
  _ = @ancestry.add(table, parents)
}

pub fn Hierarchy.has_table(self, table: Str) -> Bool { @ancestry.has(table) }

// Returns the names of all the tables, sorted.
pub fn Hierarchy.tables(self) -> List<Text> { @ancestry.all_names() }

// Returns a table's parents, as they were declared.
pub fn Hierarchy.parents(self, table: Str) -> List<Text> fails Problem {
  @ancestry.names(@ancestry.parents(@ancestry.id(table)))
}

// Returns the list that lookups follow: the table itself, and then its ancestors in C3 order.
pub fn Hierarchy.order(self, table: Str) -> List<Text> fails Problem {
  @ancestry.names(@ancestry.order(@ancestry.id(table)))
}

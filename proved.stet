// This file is only here for its proofs, and users can't import it.

// Most claims say nothing of a call that panics, so the package's indexes and lookups have to be
// proved too. In lineage.stet, this line would make each user's release prove the package again.
must only panic explicitly

import ./lineage { Hierarchy, Problem }

// Whatever `get` finds, it leaves remembered, so that asking again needs no walk.
pub fn ask_once(edit tables: Hierarchy<Int, Int>, table: Str, key: Int) -> Int? fails Problem {
  claim if succeeds { tables.remembers(table, key) == (result is not none) }

  tables.get(table, key)
}

// Detaching a table neither loses, adds nor changes any of its answers.
pub fn detach_once(edit tables: Hierarchy<Int, Int>, table: Str) fails Problem {
  claim if succeeds {
    every key: Int {
      tables.find(table, key)?.value == (old tables).find(table, key)?.value
    }
  }

  tables.detach(table)
}

// The calls that edit one table.
pub type Edit =
  | add_table(List<Text>)
  | set_parents(List<Text>)
  | detach
  | remove_table
  | set(Int, Int)
  | unset(Int)

// While a table has no parents, no edit to another table changes its answers.
pub fn edit_once(edit tables: Hierarchy<Int, Int>, edited: Str, change: Edit) fails Problem {
  claim every table: Text {
    if table != edited and (old tables).has_parents(table, []) {
      tables.answers_as(old tables, table)
    }
  } by {
    lineage.root_stands_alone(old tables, table)
    lineage.root_stands_alone(tables, table)
  }

  match change {
    :add_table(parents) => tables.add_table(edited, parents)
    :set_parents(parents) => tables.set_parents(edited, parents)
    :detach => tables.detach(edited)
    :remove_table => tables.remove_table(edited)
    :set(key, value) => tables.set(edited, key, value)
    :unset(key) => tables.unset(edited, key)
  }
}

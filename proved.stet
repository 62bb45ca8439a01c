// This file is only here for its proofs, and users can't import it.

// Most claims say nothing of a call that panics, so the package's indexes and lookups have to be
// proved too. In lineage.stet, this line would make each user's release prove the package again.
must only panic explicitly

import ./lineage { Hierarchy, Problem }

// Whatever `get` finds, it leaves remembered, so that asking again needs no walk.
pub fn ask_once(edit tables: Hierarchy<Int, Int>, table: Str, key: Int) -> Int? fails Problem {
  claim if succeeds { tables.remembers(table, key) == (result is not none) }

  tables.get(table, key)
}

// Detaching a table neither loses, adds nor changes any of its answers.
pub fn detach_once(edit tables: Hierarchy<Int, Int>, table: Str) fails Problem {
  claim if succeeds {
    every key: Int {
      tables.find(table, key)?.value == (old tables).find(table, key)?.value
    }
  }

  tables.detach(table)
}

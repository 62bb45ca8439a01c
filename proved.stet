// Laws about several calls. This file is only here for its proofs, and users can't import it.
//
// A lookup has to hash its key, and `get` copies a value, so the limits on work are for Ints. They
// depend on the length of the table's name, and not at all on the size of the hierarchy.

// Most claims say nothing of a call that panics, so the package's indexes and lookups have to be
// proved too. In lineage.stet, this line would make each user's release prove the package again.
must only panic explicitly

import cost
import ./lineage { Hierarchy, Problem }

type Tables = Hierarchy<Int, Int>

pub fn remembered_get(edit tables: Tables, table: Str, key: Int) -> Int? fails Problem {
  proved require tables.remembers(table, key)
  claim cost.steps() <= 10 + table.size

  tables.get(table, key)
}

pub fn remembered_find(tables: Tables, table: Str, key: Int) -> Int? fails Problem {
  proved require tables.remembers(table, key)
  claim cost.steps() <= 10 + table.size

  tables.find(table, key)?.value
}

// Once `get` has found a key, asking again either way is within those limits.
pub fn ask_again(edit tables: Tables, table: Str, key: Int) fails Problem {
  if tables.get(table, key) is none { return }
  _ = remembered_get(edit tables, table, key)
  _ = remembered_find(tables, table, key)
}

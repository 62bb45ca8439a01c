// Calls `set` only in a claim. Its release stops with "assumes a claim that isn't confirmed" if a
// helper of `set` has a `proved require`. Keep it this small, since more calls could hide that.
import local/lineage { Hierarchy, Problem }

spec fn survives_set(tables: Hierarchy<Int, Int>, name: Str) -> Bool fails Problem {
  var after = tables
  _ = after.set(name, 1, 1)
  after.has_table(name)
}

fn add(edit tables: Hierarchy<Int, Int>, name: Str) fails Problem {
  claim if succeeds and survives_set(tables, name) returns survives { survives }

  tables.add_table(name)
}

fn main() {
  var tables = Hierarchy<Int, Int>.new()
  add(edit tables, "base")
}

// Claims something of `find`, `find_next` and `overrides`, and calls none of them, which can stop a
// release with "assumes a claim that isn't confirmed". Unlike claims/after_detach, it doesn't even
// call `set`, since building more of the package could hide that.
import local/lineage { Hierarchy, Problem }

fn detach(edit tables: Hierarchy<Int, Int>, name: Str) fails Problem {
  claim if succeeds { tables.find(name, 1)?.value == (old tables).find(name, 1)?.value }
  claim if succeeds { tables.find_next(name, 1, after: name) is none }
  claim if succeeds { tables.overrides(name).is_empty() }

  tables.detach(name)
}

fn main() {
  var tables = Hierarchy<Int, Int>.new()
  tables.add_table("base")
  detach(edit tables, "base")
}

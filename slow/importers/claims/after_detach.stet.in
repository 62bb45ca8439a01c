// An importer has to be able to prove that `detach` keeps a value, even one that has no `==`,
// without making a lookup.
import local/lineage { Hierarchy, Problem }
import ./values { Value, sample }

type Tables = Hierarchy<Text, Value>

fn detach(edit tables: Tables, name: Str) fails Problem {
  claim if succeeds {
    identical(tables.find(name, "damage")?.value, (old tables).find(name, "damage")?.value)
  }

  claim if succeeds { tables.find_next(name, "damage", after: name) is none }
  claim if succeeds { tables.overrides(name).is_empty() }
  claim if succeeds { tables.parents(name).is_empty() and tables.order(name).size == 1 }

  tables.detach(name)
}

fn main() {
  var tables = Tables.new()
  tables.add_table("sword")
  tables.set("sword", "damage", sample())
  detach(edit tables, "sword")
}

// An importer has to be able to prove what lookups give after `unset`, without making them.
import local/lineage { Hierarchy, Problem }
import ./values { Value, sample }

type Tables = Hierarchy<Text, Value>

fn undefine(edit tables: Tables, name: Str) fails Problem {
  claim if succeeds { not tables.own_keys(name).has("damage") }
  claim if succeeds and tables.find(name, "damage") is some(found) { found.table != name }
  claim if succeeds {
    every entry in tables.overrides(name) { entry.key != "damage" }
  }

  tables.unset(name, "damage")
}

fn main() {
  var tables = Tables.new()
  tables.add_table("sword")
  tables.set("sword", "damage", sample())
  undefine(edit tables, "sword")
}

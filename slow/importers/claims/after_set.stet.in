// An importer has to be able to prove what lookups give after `set`, without making them.
import local/lineage { Hierarchy, Problem }
import ./values { Value, sample }

type Tables = Hierarchy<Text, Value>

fn define(edit tables: Tables, name: Str, take value: Value) fails Problem {
  claim if succeeds {
    tables.find(name, "damage") is some(found)
      and found.table == name
      and identical(found.value, value)
  }

  claim if succeeds { tables.keys(name).has("damage") and tables.own_keys(name).has("damage") }
  claim if succeeds and tables.find_next(name, "damage", after: name) is not none {
    any entry in tables.overrides(name) { entry.key == "damage" }
  }

  tables.set(name, "damage", value)
}

fn main() {
  var tables = Tables.new()
  tables.add_table("sword")
  define(edit tables, "sword", sample())
}

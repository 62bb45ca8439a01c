// An importer has to be able to prove that `get` agrees with `find`, without calling `find`.
import local/lineage { Hierarchy, Problem }
import ./values { Value, sample }

type Tables = Hierarchy<Text, Value>

fn look_up(edit tables: Tables, name: Str) -> Value? fails Problem {
  claim if succeeds { (result is none) == (tables.find(name, "damage") is none) }

  tables.get(name, "damage")
}

fn main() {
  var tables = Tables.new()
  tables.add_table("sword")
  tables.set("sword", "damage", sample())
  _ = look_up(edit tables, "sword")
}

// An importer has to be able to prove claims about `check_parents` and `check_batch`. Unlike its
// neighbors, this calls what its claims are about, as README.md says that it has to.
import local/lineage { Batch, Hierarchy, Problem }
import ./values { Value, sample }

type Tables = Hierarchy<Text, Value>
type Edits = Batch<Text, Value>

fn remove(edit tables: Tables, name: Str) fails Problem {
  claim if succeeds { tables.check_parents(name, []) fails }

  tables.remove_table(name)
}

fn one_step(tables: Tables, name: Str) -> Edits {
  claim if tables.check_batch(result) fails :bad_step(bad) { bad.position == 1 }

  var edits = Edits.new()
  if tables.has_table(name) { edits.set(name, "damage", sample()) }
  edits
}

fn main() {
  var tables = Tables.new()
  tables.add_table("sword")
  _ = tables.check_batch(one_step(tables, "sword"))
  tables.check_parents("sword", [])
  remove(edit tables, "sword")
}

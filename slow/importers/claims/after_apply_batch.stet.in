// An importer has to be able to prove what follows from a batch's report, without making a lookup.
import local/lineage { Batch, BatchProblem, Hierarchy, Report }
import ./values { Value, sample }

type Tables = Hierarchy<Text, Value>
type Edits = Batch<Text, Value>

fn apply(edit tables: Tables, take edits: Edits) -> Report fails BatchProblem {
  claim succeeds == ((old tables).check_batch(edits) succeeds)
  claim if succeeds { (old tables).check_batch(edits) == result }
  claim if fails { identical(tables, old tables) }
  claim if succeeds {
    every name in result.added { tables.has_table(name) and tables.tables().has(name) }
  }

  claim if succeeds
      and (old tables).has_table("blade")
      and not (result.removed + result.changed).has("blade") {
    (tables.find("blade", "damage") is none) == ((old tables).find("blade", "damage") is none)
  }

  tables.apply_batch(edits)
}

fn main() {
  var tables = Tables.new(), edits = Edits.new()
  edits.add_table("sword")
  edits.set("sword", "damage", sample())
  _ = apply(edit tables, edits)
}

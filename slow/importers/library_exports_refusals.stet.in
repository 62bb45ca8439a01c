// A library that passes on a refusal and returns a report. Its release says `not-exportable` if
// those types aren't declared in pub modules.
import local/lineage { Batch, BatchProblem, Hierarchy, Problem, Report }

export fn order_of(table: Str) -> List<Text> fails Problem {
  var tables = Hierarchy<Text, Text>.new()
  tables.add_table("base")
  tables.order(table)
}

export fn add_table(table: Str) -> Report fails BatchProblem {
  var tables = Hierarchy<Text, Text>.new()
  var batch = Batch<Text, Text>.new()
  batch.add_table(table)
  tables.apply_batch(batch)
}

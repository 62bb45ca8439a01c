// An importer may name problems.stet and results.stet itself, so moving or renaming one breaks it.
import local/lineage { Batch, Hierarchy }
import local/lineage/problems { Problem }
import local/lineage/results { Report }

fn main() {
  var tables = Hierarchy<Int, Int>.new()
  report: Report = tables.apply_batch(Batch.new())
  Console.print("{report.added.size} added, and {Problem.unknown_table("paper")}")
}

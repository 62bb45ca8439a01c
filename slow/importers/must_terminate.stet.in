// With this `must` line, a release has to prove that the package's loops end. It can't if they rest
// on a `proved require` that builds a Map.
must terminate

import local/lineage { Batch, Hierarchy }

fn main() {
  var tables = Hierarchy<Int, Int>.new(), batch = Batch<Int, Int>.new()
  tables.add_table("base")
  batch.add_table("dark")
  tables.apply_batch(batch)
  tables.set_parents("dark", ["base"])
  tables.detach("dark")
}

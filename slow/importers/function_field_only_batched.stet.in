// Only applies a batch whose values hold a function. Its release "doesn't get past
// `Hierarchy.check_batch`" if claims read entries through ordinary code. Keep it this small, since
// more calls could hide that.
import local/lineage { Batch, Hierarchy }

data Rule { f: fn(Int) -> Int }

fn double(n: Int) -> Int { n * 2 }

fn main() {
  var items = Hierarchy<Text, Rule>.new()
  var batch = Batch<Text, Rule>.new()
  batch.add_table("sword")
  batch.set("sword", "damage", Rule { f: double })
  Console.print(items.apply_batch(batch).added.join(", "))
}

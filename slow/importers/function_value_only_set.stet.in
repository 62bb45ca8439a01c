// Only sets an entry to a function. Its release finds no proof of `Entries.put` if values aren't
// stored inside a record. Keep it this small, since more calls could hide that.
import local/lineage { Hierarchy }

fn double(n: Int) -> Int { n * 2 }

fn main() {
  var items = Hierarchy<Text, fn(Int) -> Int>.new()
  items.add_table("sword")
  _ = items.set("sword", "damage", double)
  Console.print(items.own_keys("sword").join(", "))
}

// Sets one entry to a function.
import local/lineage { Hierarchy }

fn double(n: Int) -> Int { n * 2 }

fn main() {
  var items = Hierarchy<Text, fn(Int) -> Int>.new()
  items.add_table("sword")
  _ = items.set("sword", "damage", double)
  Console.print(items.own_keys("sword").join(", "))
}

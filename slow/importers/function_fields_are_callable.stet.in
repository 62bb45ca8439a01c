// Values that hold a function have to release, and be the right ones to call when `find` and
// `find_next` lend them.
import local/lineage { Batch, Definition, Hierarchy }

data Rule { f: fn(Int) -> Int }

fn double(n: Int) -> Int { n * 2 }

fn add_one(n: Int) -> Int { n + 1 }

fn print_damage(found: Definition<Rule>?) {
  Console.print(if found is some(definition) { "{definition.value.f(21)}" } else { "unset" })
}

fn main() {
  var items = Hierarchy<Text, Rule>.new(), batch = Batch<Text, Rule>.new()
  batch.add_table("sword", ["blade"])
  batch.add_table("blade")
  batch.set("blade", "damage", Rule { f: double })
  Console.print(items.check_batch(batch).added.join(", "))
  Console.print(items.apply_batch(batch).added.join(", "))
  print_damage(items.find("sword", "damage"))

  items.set("sword", "damage", Rule { f: add_one })
  print_damage(items.find("sword", "damage"))
  print_damage(items.find_next("sword", "damage", after: "sword"))
}

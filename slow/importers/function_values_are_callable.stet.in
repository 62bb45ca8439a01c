// Values that are functions have to release, and be the right ones to call after `set`, `get`,
// `detach` and a batch.
import local/lineage { Batch, Hierarchy }

type Rule = fn(Int) -> Int

fn double(n: Int) -> Int { n * 2 }

fn add_one(n: Int) -> Int { n + 1 }

fn print_damage(found: Rule?) {
  Console.print(if found is some(rule) { "{rule(21)}" } else { "unset" })
}

fn main() {
  var items = Hierarchy<Text, Rule>.new(), batch = Batch<Text, Rule>.new()
  items.add_table("blade")
  items.add_table("sword", ["blade"])
  items.set("blade", "damage", double)
  print_damage(items.get("sword", "damage"))

  items.detach("sword")
  batch.set("blade", "damage", add_one)
  report = items.apply_batch(batch)
  Console.print("{report.added.size} {report.removed.size} {report.changed.join(", ")}")
  print_damage(items.get("sword", "damage"))
  print_damage(items.get("blade", "damage"))
}

// Makes every call that the package offers, so that a release has to build them all.
import local/lineage { Batch, Hierarchy }
import ./values { Value, sample }

fn main() {
  var items = Hierarchy<Text, Value>.new()
  items.add_table("blade")
  items.add_table("sword")
  items.check_parents("sword", ["blade"])
  items.set_parents("sword", ["blade"])
  for table in items.tables() { items.set(table, "damage", sample()) }
  items.remember("sword", "damage")
  _ = (items.has_table("sword"), items.parents("sword"), items.order("sword"))
  _ = (items.keys("sword"), items.own_keys("sword"), items.overrides("sword"))
  _ = (items.find("sword", "damage"), items.find_next("sword", "damage", after: "sword"))
  _ = items.get("sword", "damage")
  _ = items.remembered_count()
  items.forget_lookups()
  items.unset("sword", "damage")
  items.detach("sword")
  items.remove_table("blade")

  var batch = Batch<Text, Value>.new()
  batch.add_table("axe")
  batch.set_parents("axe", ["sword"])
  batch.set("axe", "damage", sample())
  batch.unset("axe", "damage")
  batch.remove_table("axe")
  _ = items.check_batch(batch)
  _ = (copy batch).give_up()
  items.apply_batch(batch)
}

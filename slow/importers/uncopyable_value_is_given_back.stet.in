// A value that can't be copied has to release, and not be lost in a batch with a bad step.
import local/lineage { Batch, Hierarchy }

unique type Voucher { code: Text }

fn main() {
  var tables = Hierarchy<Text, Voucher>.new(), batch = Batch<Text, Voucher>.new()
  tables.add_table("base")
  batch.set("base", "gift", Voucher { code: "A1" })
  batch.add_table("dark", ["base", "base"])
  _ = tables.check_batch(batch) catch problem { Console.print("{problem}") }

  var retry = Batch<Text, Voucher>.new()
  for entry in take batch.give_up() {
    Console.print("{entry.table} {entry.key} {entry.value.code}")
    retry.set(entry.table, entry.key, take entry.value)
  }

  tables.apply_batch(retry)
  Console.print(tables.find("base", "gift")?.value.code else "unset")
}

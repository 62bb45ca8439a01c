// An importer has to be able to prove that `give_up` returns the very value that was set.
import local/lineage { Batch, Entry }
import ./values { Value, sample }

fn round_trip(name: Str, take value: Value) -> List<Entry<Text, Value>> {
  claim result.size == 1 and result[0].table == name and identical(result[0].value, value)

  var edits = Batch<Text, Value>.new()
  edits.set(name, "damage", value)
  edits.remove_table(name)
  edits.give_up()
}

fn main() { _ = round_trip("sword", sample()) }

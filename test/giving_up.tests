// Giving up a batch, as a caller sees it.
import lineage { BadStep, Batch, Entry, Hierarchy }
import ./helpers { Voucher }

type Edits = Batch<Text, Voucher>

fn entry_lines(entries: [Entry<Text, Voucher>]) -> List<Text> {
  entries.map(entry => "{entry.table} {entry.key} {entry.value.code}")
}

test "a value that can't be copied is saved from a batch with a bad step" {
  var tables = Hierarchy<Text, Voucher>.new(), edits = Edits.new(), retry = Edits.new()
  tables.add_table("base")
  edits.set("base", "gift", Voucher { code: "A1" })
  edits.add_table("dark", ["base", "base"])
  expect tables.check_batch(edits) fails :bad_step(BadStep {
    position: 2,
    problem: :repeated_parent("base"),
  })

  entries = edits.give_up()
  expect entry_lines(entries) == ["base gift A1"]
  expect tables.own_keys("base").is_empty()

  for entry in take entries { retry.set(entry.table, entry.key, take entry.value) }
  tables.apply_batch(retry)
  expect tables.find("base", "gift")?.value.code == "A1"
}

test "values come back in order, even those that a later step would have dropped" {
  var edits = Edits.new()
  edits.set("dark", "gift", Voucher { code: "A1" })
  edits.set("base", "gift", Voucher { code: "B2" })
  edits.set("dark", "gift", Voucher { code: "C3" })
  edits.unset("base", "gift")
  edits.remove_table("dark")
  edits.set("paper", "prize", Voucher { code: "D4" })
  expect entry_lines(edits.give_up())
    == ["dark gift A1", "base gift B2", "dark gift C3", "paper prize D4"]
}

test "a batch that sets nothing returns nothing" {
  var edits = Edits.new()
  if each(false, true) { edits.add_table("base") }
  expect edits.give_up().is_empty()
}

type Call =
  | add_table(List<Text>)
  | set_parents(List<Text>)
  | remove_table
  | set(Bool, Int?)
  | unset(Bool)

// There are just two tables and two keys, so that steps often undo each other.
test "any batch returns each value that it was given, once" (calls: List<(Bool, Call)>) {
  var edits = Batch<Bool, Int?>.new(), given = List<Entry<Bool, Int?>>()
  for (is_base, call) in calls {
    table = if is_base { "base" } else { "dark" }
    match call {
      :add_table(parents) => edits.add_table(table, parents)
      :set_parents(parents) => edits.set_parents(table, parents)
      :remove_table => edits.remove_table(table)
      :unset(key) => edits.unset(table, key)
      :set(key, value) => {
        edits.set(table, key, value)
        given.push(Entry { table, key, value })
      }
    }
  }

  expect edits.give_up() == given
}

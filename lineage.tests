// These tests read a private field, so they can't be in test/ with the others.
import ./test/helpers { Tables, sized_diamond }

test "a removed table's entries are freed" {
  var tables = sized_diamond()
  tables.unset("left", "size")  // An emptied table has storage to free too.
  for table in ["both", "left", "right", "base"] { tables.remove_table(table) }
  expect tables.entries == Tables.new().entries
}

test "a batch frees the entries of the tables that it removes, even those that it set" {
  var tables = sized_diamond(), edits = Batch<Text, Int>.new()
  edits.add_table("draft")
  for table in ["draft", "base", "left", "right", "both"] {
    edits.set(table, "color", 1)
    edits.remove_table(table)
  }

  tables.apply_batch(edits)
  expect tables.entries == Tables.new().entries
}

// Passes keys in the forms that a caller has them in.
import lineage { Batch, Hierarchy }

test "a text key can come from a list of literals" {
  var themes = Hierarchy<Text, Text>.new()
  themes.add_table("base")
  themes.set("base", "text", "charcoal")
  themes.set("base", "border", "charcoal")
  for key in ["text", "border"] { expect themes.get("base", key) == "charcoal" }
}

test "every call takes a text key as a Str, and it means the same as the Text" (owned: Text) {
  key: Str = owned
  var tables = Hierarchy<Text, Int>.new()
  tables.add_table("base")
  tables.add_table("child", ["base"])
  tables.set("base", owned, 1)
  expect tables.set("child", key, 2) is none
  tables.remember("child", key)
  expect tables.remembered_count() == 1 and tables.keys("child") == [owned]
  expect tables.get("child", key) == 2 and tables.get("child", owned) == 2
  expect tables.find("child", key)?.value == 2
  expect tables.find_next("child", key, after: "child")?.value == 1
  expect tables.unset("child", key) == 2 and tables.get("child", owned) == 1
}

test "every call takes a list key as a slice, and it means the same as the List" (owned: List<u8>) {
  key: [u8] = owned
  var tables = Hierarchy<List<u8>, Int>.new()
  tables.add_table("base")
  tables.add_table("child", ["base"])
  tables.set("base", owned, 1)
  expect tables.set("child", key, 2) is none
  tables.remember("child", key)
  expect tables.remembered_count() == 1 and tables.keys("child") == [owned]
  expect tables.get("child", key) == 2 and tables.get("child", owned) == 2
  expect tables.find("child", key)?.value == 2
  expect tables.find_next("child", key, after: "child")?.value == 1
  expect tables.unset("child", key) == 2 and tables.get("child", owned) == 1
}

test "a batch takes a text key as a Str" (owned: Text) {
  key: Str = owned
  var tables = Hierarchy<Text, Int>.new(), edits = Batch<Text, Int>.new()
  edits.add_table("base")
  edits.add_table("child", ["base"])
  edits.set("base", key, 1)
  edits.set("child", owned, 2)
  edits.unset("child", key)
  tables.apply_batch(edits)
  expect tables.get("child", owned) == 1
}

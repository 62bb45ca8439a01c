// Entries, lookups and what's remembered of them, as a caller sees them.
import lineage { Hierarchy }
import ./helpers { Voucher, describe, diamond, refusal, sized_diamond }

test "a lookup follows the order, and doesn't go depth first" {
  var tables = diamond()
  tables.set("base", "size", 1)
  expect describe(tables.find("both", "size")) == "1 from base"
  tables.set("right", "size", 2)
  expect describe(tables.find("both", "size")) == "2 from right"
  expect describe(tables.find("left", "size")) == "1 from base"
  tables.set("left", "size", 3)
  expect describe(tables.find("both", "size")) == "3 from left"
  expect describe(tables.find("both", "color")) == "nothing"
}

test "set and unset touch only the table's own entry" {
  var tables = diamond()
  expect tables.set("base", "size", 1) is none
  expect tables.unset("left", "size") is none
  expect tables.set("left", "size", 2) is none
  expect tables.set("left", "size", 3) == 2
  expect tables.unset("left", "size") == 3
  expect describe(tables.find("left", "size")) == "1 from base"
}

test "an inherited key is listed once" {
  var tables = diamond()
  tables.set("base", "size", 1)
  tables.set("base", "color", 2)
  tables.set("right", "color", 3)
  expect tables.keys("both") == ["color", "size"]
  expect tables.own_keys("both") == [] and tables.own_keys("right") == ["color"]
}

test "a misspelled table isn't taken for an empty one" {
  var tables = diamond()
  expect tables.set("bsae", "size", 1) fails :unknown_table("bsae")
  expect tables.unset("bsae", "size") fails :unknown_table("bsae")
  expect tables.find("bsae", "size") fails :unknown_table("bsae")
  expect tables.find_next("bsae", "size", after: "base") fails :unknown_table("bsae")
  expect tables.keys("bsae") fails :unknown_table("bsae")
  expect tables.own_keys("bsae") fails :unknown_table("bsae")
}

test "keys can be of any key type, and values needn't be copyable" {
  var tables = Hierarchy<(Int, Int), Voucher>.new()
  tables.add_table("base")
  tables.add_table("child", ["base"])
  _ = tables.set("base", (1, 2), Voucher { code: "A1" })
  expect tables.find("child", (1, 2))?.value.code == "A1"
}

test "an optional value of none still hides an inherited one" {
  var tables = Hierarchy<Text, Int?>.new()
  tables.add_table("base")
  tables.add_table("child", ["base"])
  tables.set("base", "limit", 5)
  tables.set("child", "limit", none)
  expect tables.find("child", "limit") is some(found) and found.value is none
}

test "the next definition depends on the table that's asked" {
  tables = sized_diamond()
  expect describe(tables.find_next("both", "size", after: "both")) == "1 from left"
  expect describe(tables.find_next("both", "size", after: "left")) == "2 from right"
  expect describe(tables.find_next("left", "size", after: "left")) == "0 from base"
  expect describe(tables.find_next("both", "size", after: "base")) == "nothing"
}

test "a next lookup can start at, and pass over, tables without the key" {
  var tables = diamond()
  tables.set("base", "size", 1)
  expect describe(tables.find_next("both", "size", after: "left")) == "1 from base"
}

test "a next lookup has to start in the table's order" {
  tables = sized_diamond()
  expect tables.find_next("left", "size", after: "bsae") fails :unknown_table("bsae")
  expect refusal(() => { _ = tables.find_next("left", "size", after: "right") })
    == "left doesn't inherit from right"
}

test "an override lists all that it hides" {
  var tables = sized_diamond()
  tables.set("both", "new", 4)
  tables.set("left", "color", 5)
  tables.set("right", "color", 6)
  [only] = tables.overrides("both") else panic("only size is overridden")
  expect only.key == "size" and only.value == 3
  expect only.hidden.map(found => describe(found)) == ["1 from left", "2 from right", "0 from base"]
  expect tables.overrides("base").is_empty()
  expect tables.overrides("bsae") fails :unknown_table("bsae")
}

test "an entry overrides an inherited one of the same value" {
  var tables = diamond()
  for table in ["base", "both"] { tables.set(table, "size", 1) }
  [only] = tables.overrides("both") else panic("only size is overridden")
  expect only.hidden.map(found => describe(found)) == ["1 from base"]
}

test "a remembered lookup follows edits to entries" {
  var tables = diamond()
  expect tables.get("both", "size") is none
  tables.set("base", "size", 1)
  expect tables.get("both", "size") == 1
  tables.set("base", "size", 2)
  expect tables.get("both", "size") == 2
  tables.set("right", "size", 3)
  expect tables.get("both", "size") == 3
  tables.unset("right", "size")
  expect tables.get("both", "size") == 2
  tables.unset("base", "size")
  expect tables.get("both", "size") is none
}

test "a remembered lookup follows edits to the hierarchy" {
  var tables = sized_diamond()
  tables.add_table("leaf", ["both"])
  tables.unset("both", "size")
  expect tables.get("leaf", "size") == 1
  tables.set_parents("both", ["right", "left"])
  expect tables.get("leaf", "size") == 2
  tables.remove_table("leaf")
  expect tables.remembered_count() == 0
  expect tables.get("leaf", "size") fails :unknown_table("leaf")
  tables.add_table("leaf")
  expect tables.get("leaf", "size") is none
}

test "a lookup stays remembered through edits that can't move it" {
  var tables = sized_diamond()
  expect tables.get("both", "size") == 3 and tables.get("left", "size") == 1
  tables.set("left", "size", 9)
  tables.set("left", "color", 1)
  tables.add_table("leaf", ["both"])
  tables.unset("leaf", "size")
  expect tables.set_parents("right", ["left"]) fails :clash(_)
  expect tables.remembered_count() == 2
  tables.forget_lookups()
  expect tables.remembered_count() == 0 and tables.get("left", "size") == 9
}

test "misses and next lookups take no memory" {
  var tables = sized_diamond()
  for n in 0..100 { expect tables.get("both", "key {n}") is none }
  expect describe(tables.find_next("both", "size", after: "both")) == "1 from left"
  expect tables.remembered_count() == 0
}

test "find shares what's remembered, and follows edits too" {
  var tables = diamond()
  tables.set("base", "size", 1)
  tables.remember("both", "size")
  expect tables.remembered_count() == 1 and describe(tables.find("both", "size")) == "1 from base"
  tables.set("right", "size", 2)
  expect describe(tables.find("both", "size")) == "2 from right"
  expect tables.remember("bsae", "size") fails :unknown_table("bsae")
}

type Tables = Hierarchy<Text, Int>

// Each line is a table's name, followed by its parents.
fn build(lines: [Str]) -> Tables {
  var tables = Tables.new()
  for line in lines {
    words = line.words().list()
    tables.add_table(words[0], words[1..])
  }

  tables
}

fn diamond() -> Tables {
  build(["base", "left base", "right base", "both left right"])
}

fn Hierarchy.order_text(self, table: Str) -> Text { @order(table).join(" ") }

// The words for what a change fails with.
fn refusal(change: fn() fails Problem) -> Text? {
  change() catch problem { return "{problem}" }
  none
}

test "a shared ancestor comes after all of its children" {
  tables = diamond()
  expect tables.order_text("both") == "both left right base"
  expect tables.order_text("base") == "base"
  expect tables.parents("both") == ["left", "right"]
  expect tables.tables() == ["base", "both", "left", "right"]
  expect tables.has_table("left") and not tables.has_table("Left")
}

// These orders are the ones in "The Python 2.3 Method Resolution Order" and in Barrett and others,
// "A Monotonic Superclass Linearization for Dylan".
test "the published examples" {
  letters = build(["O", "F O", "E O", "D O", "C D F", "B D E", "A B C", "B2 E D", "A2 B2 C"])
  expect letters.order_text("A") == "A B C D E F O"
  expect letters.order_text("A2") == "A2 B2 E C D F O"

  mixed =
    build(["O", "A O", "B O", "C O", "D O", "E O", "K1 A B C", "K2 D B E", "K3 D A", "Z K1 K2 K3"])

  expect mixed.order_text("Z") == "Z K1 K2 K3 D A B C E O"

  panes = build([
    "object",
    "pane object",
    "scrolling object",
    "editing object",
    "scrollable pane scrolling",
    "editable pane editing",
    "both scrollable editable",
  ])

  expect panes.order_text("both") == "both scrollable editable pane scrolling editing object"
}

test "parents that disagree are refused with both demands" {
  var tables = build(["x", "y", "xy x y", "yx y x"])
  expect tables.add_table("both", ["xy", "yx"]) fails :clash(Clash {
    table: "both",
    demands: [
      Demand { first: "x", second: "y", source: :order_of("xy") },
      Demand { first: "y", second: "x", source: :order_of("yx") },
    ],
  })

  expect not tables.has_table("both")
}

test "a parent can't be listed before its own child" {
  var tables = diamond()
  expect refusal(() => tables.add_table("odd", ["base", "left"]))
    == "odd would have no consistent order: odd lists base before left, and "
      + "left's order has left before base"
}

test "a clash can need three demands" {
  var tables = build(["a", "b", "c", "ab a b", "bc b c", "ca c a"])
  expect refusal(() => tables.add_table("all", ["ab", "bc", "ca"]))
    == "all would have no consistent order: ab's order has a before b, and "
      + "bc's order has b before c, and ca's order has c before a"
}

test "bad names are refused" {
  var tables = diamond()
  expect refusal(() => tables.add_table("left")) == "there's already a table named left"
  expect refusal(() => tables.add_table("new", ["new"])) == "there's no table named new"
  expect refusal(() => tables.add_table("new", ["left", "right", "left"]))
    == "left is listed as a parent more than once"

  expect tables.order("new") fails :unknown_table("new")
  expect tables.parents("new") fails :unknown_table("new")
}

test "any text is a name, and names are compared byte for byte" {
  var tables = Tables.new()
  names: List<Text> = ["", " ", "a", "A", "\u{e9}", "e\u{301}"]
  for name in names { tables.add_table(name) }
  tables.add_table("all", names)
  expect tables.order("all")[1..] == names
}

fn describe(found: Definition<Int>?) -> Text {
  if found is some(definition) { "{definition.value} from {definition.table}" } else { "nothing" }
}

test "a lookup follows the order, and doesn't go depth first" {
  var tables = diamond()
  tables.set("base", "size", 1)
  expect describe(tables.find("both", "size")) == "1 from base"
  tables.set("right", "size", 2)
  expect describe(tables.find("both", "size")) == "2 from right"
  expect describe(tables.find("left", "size")) == "1 from base"
  tables.set("left", "size", 3)
  expect describe(tables.find("both", "size")) == "3 from left"
  expect describe(tables.find("both", "color")) == "nothing"
}

test "set and unset touch only the table's own entry" {
  var tables = diamond()
  expect tables.set("base", "size", 1) is none
  expect tables.unset("left", "size") is none
  expect tables.set("left", "size", 2) is none
  expect tables.set("left", "size", 3) == 2
  expect tables.unset("left", "size") == 3
  expect describe(tables.find("left", "size")) == "1 from base"
}

test "an inherited key is listed once" {
  var tables = diamond()
  tables.set("base", "size", 1)
  tables.set("base", "color", 2)
  tables.set("right", "color", 3)
  expect tables.keys("both") == ["color", "size"]
  expect tables.own_keys("both") == [] and tables.own_keys("right") == ["color"]
}

test "a misspelled table isn't taken for an empty one" {
  var tables = diamond()
  expect tables.set("bsae", "size", 1) fails :unknown_table("bsae")
  expect tables.unset("bsae", "size") fails :unknown_table("bsae")
  expect tables.find("bsae", "size") fails :unknown_table("bsae")
  expect tables.find_next("bsae", "size", after: "base") fails :unknown_table("bsae")
  expect tables.keys("bsae") fails :unknown_table("bsae")
  expect tables.own_keys("bsae") fails :unknown_table("bsae")
}

unique type Ticket { number: Int }

test "keys can be of any key type, and values needn't be copyable" {
  var tables = Hierarchy<(Int, Int), Ticket>.new()
  tables.add_table("base")
  tables.add_table("child", ["base"])
  _ = tables.set("base", (1, 2), Ticket { number: 7 })
  expect tables.find("child", (1, 2))?.value.number == 7
}

test "an optional value of none still hides an inherited one" {
  var tables = Hierarchy<Text, Int?>.new()
  tables.add_table("base")
  tables.add_table("child", ["base"])
  tables.set("base", "limit", 5)
  tables.set("child", "limit", none)
  expect tables.find("child", "limit") is some(found) and found.value is none
}

// A diamond in which every table defines "size".
fn sized_diamond() -> Tables {
  var tables = diamond()
  for size, table in ["base", "left", "right", "both"] { tables.set(table, "size", size) }
  tables
}

test "the next definition depends on the table that's asked" {
  tables = sized_diamond()
  expect describe(tables.find_next("both", "size", after: "both")) == "1 from left"
  expect describe(tables.find_next("both", "size", after: "left")) == "2 from right"
  expect describe(tables.find_next("left", "size", after: "left")) == "0 from base"
  expect describe(tables.find_next("both", "size", after: "base")) == "nothing"
}

test "a next lookup can start at, and pass over, tables without the key" {
  var tables = diamond()
  tables.set("base", "size", 1)
  expect describe(tables.find_next("both", "size", after: "left")) == "1 from base"
}

test "a next lookup has to start in the table's order" {
  tables = sized_diamond()
  expect tables.find_next("left", "size", after: "bsae") fails :unknown_table("bsae")
  expect refusal(() => { _ = tables.find_next("left", "size", after: "right") })
    == "left doesn't inherit from right"
}

test "an override lists all that it hides" {
  var tables = sized_diamond()
  tables.set("both", "new", 4)
  tables.set("left", "color", 5)
  tables.set("right", "color", 6)
  [only] = tables.overrides("both") else panic("only size is overridden")
  expect only.key == "size" and only.value == 3
  expect only.hidden.map(found => describe(found)) == ["1 from left", "2 from right", "0 from base"]
  expect tables.overrides("base").is_empty()
  expect tables.overrides("bsae") fails :unknown_table("bsae")
}

test "an entry overrides an inherited one of the same value" {
  var tables = diamond()
  for table in ["base", "both"] { tables.set(table, "size", 1) }
  [only] = tables.overrides("both") else panic("only size is overridden")
  expect only.hidden.map(found => describe(found)) == ["1 from base"]
}

test "new parents reorder every descendant" {
  var tables = build(["base", "extra", "left base", "right base", "both left right", "leaf both"])
  tables.set_parents("left", ["extra", "base"])
  expect tables.parents("left") == ["extra", "base"]
  expect tables.order_text("leaf") == "leaf both left extra right base"
  tables.set_parents("right", [])
  expect tables.order_text("leaf") == "leaf both left extra base right"
}

test "a descendant is reordered after its parents, even if it's older and nearer" {
  var tables = build(["top", "leaf", "upper top", "lower upper", "extra"])
  tables.set_parents("leaf", ["lower", "top"])
  tables.set_parents("top", ["extra"])
  expect tables.order_text("leaf") == "leaf lower upper top extra"
}

test "a change that only breaks a distant descendant is refused, and changes nothing" {
  var tables = build(["x", "y", "a x y", "b x y", "under_a a", "both under_a b"])
  before = copy tables
  expect refusal(() => tables.set_parents("a", ["y", "x"]))
    == "both would have no consistent order: under_a's order has y before x, and "
      + "b's order has x before y"

  expect tables == before
}

test "a change can clash with the parents that a descendant declares" {
  var tables = build(["x", "y", "xy x y"])
  expect refusal(() => tables.set_parents("y", ["x"]))
    == "xy would have no consistent order: xy lists x before y, and y's order has y before x"
}

test "two parents can be swapped in tables that share a descendant, a step at a time" {
  var tables = build(["x", "y", "a x y", "b x y", "both a b"])
  expect tables.set_parents("a", ["y", "x"]) fails :clash(Clash { table: "both", .. })
  tables.set_parents("b", ["x"])
  tables.set_parents("a", ["y", "x"])
  tables.set_parents("b", ["y", "x"])
  expect tables.order_text("both") == "both a b y x"
}

test "dropping a parent doesn't free a swap across a third one, but starting afresh does" {
  var tables = build(["x", "m", "y", "a x m y", "b x m y", "both a b"])
  for kept in [["x", "m"], ["m", "y"]] {
    tables.set_parents("b", kept)
    expect tables.set_parents("a", ["y", "m", "x"]) fails :clash(Clash { table: "both", .. })
  }

  for table in ["both", "a", "b"] { tables.set_parents(table, []) }
  for table in ["a", "b"] { tables.set_parents(table, ["y", "m", "x"]) }
  tables.set_parents("both", ["a", "b"])
  expect tables.order_text("both") == "both a b y m x"
}

test "a cycle is refused with its path" {
  var tables = diamond()
  expect tables.set_parents("left", ["left"]) fails :cycle(["left", "left"])
  expect refusal(() => tables.set_parents("base", ["both"]))
    == "a table would inherit from itself: base -> both -> left -> base"
}

test "a former parent can become a child" {
  var tables = build(["a", "b a"])
  tables.set_parents("b", [])
  tables.set_parents("a", ["b"])
  expect tables.order_text("a") == "a b" and tables.order_text("b") == "b"
}

test "a change can be checked without making it" {
  tables = diamond()
  tables.check_parents("both", ["right", "left"])
  expect tables.check_parents("right", ["left"]) fails :clash(Clash { table: "both", .. })
  expect tables.check_parents("both", ["left", "left"]) fails :repeated_parent("left")
}

test "a table can be removed once it has no children" {
  var tables = diamond()
  expect refusal(() => tables.remove_table("base")) == "the table is still a parent of left, right"
  tables.remove_table("both")
  tables.remove_table("left")
  tables.set_parents("right", [])
  tables.remove_table("base")
  expect tables.tables() == ["right"]
  expect tables.remove_table("base") fails :unknown_table("base")
}

test "a new table gets nothing from a removed one of the same name" {
  var tables = sized_diamond()
  tables.remove_table("both")
  tables.add_table("both")
  expect tables.order_text("both") == "both" and tables.keys("both") == []
}

test "a removed table's entries are freed" {
  var tables = sized_diamond()
  tables.unset("left", "size")  // An emptied table has storage to free too.
  for table in ["both", "left", "right", "base"] { tables.remove_table(table) }
  expect tables.entries == Tables.new().entries
}

test "a batch frees the entries of the tables that it removes, even those that it set" {
  var tables = sized_diamond(), edits = Batch<Text, Int>.new()
  edits.add_table("draft")
  for table in ["draft", "base", "left", "right", "both"] {
    edits.set(table, "color", 1)
    edits.remove_table(table)
  }

  tables.apply_batch(edits)
  expect tables.entries == Tables.new().entries
}

test "a remembered lookup follows edits to entries" {
  var tables = diamond()
  expect tables.get("both", "size") is none
  tables.set("base", "size", 1)
  expect tables.get("both", "size") == 1
  tables.set("base", "size", 2)
  expect tables.get("both", "size") == 2
  tables.set("right", "size", 3)
  expect tables.get("both", "size") == 3
  tables.unset("right", "size")
  expect tables.get("both", "size") == 2
  tables.unset("base", "size")
  expect tables.get("both", "size") is none
}

test "a remembered lookup follows edits to the hierarchy" {
  var tables = sized_diamond()
  tables.add_table("leaf", ["both"])
  tables.unset("both", "size")
  expect tables.get("leaf", "size") == 1
  tables.set_parents("both", ["right", "left"])
  expect tables.get("leaf", "size") == 2
  tables.remove_table("leaf")
  expect tables.remembered_count() == 0
  expect tables.get("leaf", "size") fails :unknown_table("leaf")
  tables.add_table("leaf")
  expect tables.get("leaf", "size") is none
}

test "a lookup stays remembered through edits that can't move it" {
  var tables = sized_diamond()
  expect tables.get("both", "size") == 3 and tables.get("left", "size") == 1
  tables.set("left", "size", 9)
  tables.set("left", "color", 1)
  tables.add_table("leaf", ["both"])
  tables.unset("leaf", "size")
  expect tables.set_parents("right", ["left"]) fails :clash(_)
  expect tables.remembered_count() == 2
  tables.forget_lookups()
  expect tables.remembered_count() == 0 and tables.get("left", "size") == 9
}

test "misses and next lookups take no memory" {
  var tables = sized_diamond()
  for n in 0..100 { expect tables.get("both", "key {n}") is none }
  expect describe(tables.find_next("both", "size", after: "both")) == "1 from left"
  expect tables.remembered_count() == 0
}

test "find shares what's remembered, and follows edits too" {
  var tables = diamond()
  tables.set("base", "size", 1)
  tables.remember("both", "size")
  expect tables.remembered_count() == 1 and describe(tables.find("both", "size")) == "1 from base"
  tables.set("right", "size", 2)
  expect describe(tables.find("both", "size")) == "2 from right"
  expect tables.remember("bsae", "size") fails :unknown_table("bsae")
}

test "a long chain is reordered, and its cycle is found" {
  var tables = build(["extra", "0"])
  for n in 1..500 { tables.add_table("{n}", ["{n - 1}"]) }
  tables.set("extra", "size", 1)
  tables.set_parents("0", ["extra"])
  expect tables.order("499").size == 501 and tables.get("499", "size") == 1
  expect tables.set_parents("extra", ["499"]) fails :cycle(_)
}

// A walk that followed every path would take 2^60 steps.
test "stacked diamonds are reordered once each" {
  var tables = build(["extra", "a0", "b0"])
  for n in 1..=60 {
    for name in ["a{n}", "b{n}"] { tables.add_table(name, ["a{n - 1}", "b{n - 1}"]) }
  }

  tables.set_parents("a0", ["extra"])
  expect tables.order("a60").last_items(4) == ["b1", "a0", "extra", "b0"]
}

test "many parents keep their declared order" {
  var tables = build(["root"])
  parents = List.filled_by(500, n => "{n * 7 % 500}")
  for parent in parents.sorted() { tables.add_table(parent, ["root"]) }
  tables.add_table("all", parents)
  expect tables.order_text("all") == "all {parents.join(" ")} root"
  tables.set_parents("all", parents.reversed())
  expect tables.order_text("all") == "all {parents.reversed().join(" ")} root"
}

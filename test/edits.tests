// Single edits to tables and their parents, as a caller sees them.
import lineage { Clash, Demand }
import ./helpers { Tables, build, diamond, refusal, sized_diamond }

fn order_text(tables: Tables, table: Str) -> Text { tables.order(table).join(" ") }

test "a shared ancestor comes after all of its children" {
  tables = diamond()
  expect order_text(tables, "both") == "both left right base"
  expect order_text(tables, "base") == "base"
  expect tables.parents("both") == ["left", "right"]
  expect tables.tables() == ["base", "both", "left", "right"]
  expect tables.has_table("left") and not tables.has_table("Left")
}

// These orders are the ones in "The Python 2.3 Method Resolution Order" and in Barrett and others,
// "A Monotonic Superclass Linearization for Dylan".
test "the published examples" {
  letters = build(["O", "F O", "E O", "D O", "C D F", "B D E", "A B C", "B2 E D", "A2 B2 C"])
  expect order_text(letters, "A") == "A B C D E F O"
  expect order_text(letters, "A2") == "A2 B2 E C D F O"

  mixed =
    build(["O", "A O", "B O", "C O", "D O", "E O", "K1 A B C", "K2 D B E", "K3 D A", "Z K1 K2 K3"])

  expect order_text(mixed, "Z") == "Z K1 K2 K3 D A B C E O"

  panes = build([
    "object",
    "pane object",
    "scrolling object",
    "editing object",
    "scrollable pane scrolling",
    "editable pane editing",
    "both scrollable editable",
  ])

  expect order_text(panes, "both") == "both scrollable editable pane scrolling editing object"
}

test "parents that disagree are refused with both demands" {
  var tables = build(["x", "y", "xy x y", "yx y x"])
  expect tables.add_table("both", ["xy", "yx"]) fails :clash(Clash {
    table: "both",
    demands: [
      Demand { first: "x", second: "y", source: :order_of("xy") },
      Demand { first: "y", second: "x", source: :order_of("yx") },
    ],
  })

  expect not tables.has_table("both")
}

test "a parent can't be listed before its own child" {
  var tables = diamond()
  expect refusal(() => tables.add_table("odd", ["base", "left"]))
    == "odd would have no consistent order: odd lists base before left, and "
      + "left's order has left before base"
}

test "a clash can need three demands" {
  var tables = build(["a", "b", "c", "ab a b", "bc b c", "ca c a"])
  expect refusal(() => tables.add_table("all", ["ab", "bc", "ca"]))
    == "all would have no consistent order: ab's order has a before b, and "
      + "bc's order has b before c, and ca's order has c before a"
}

test "bad names are refused" {
  var tables = diamond()
  expect refusal(() => tables.add_table("left")) == "there's already a table named left"
  expect refusal(() => tables.add_table("new", ["new"])) == "there's no table named new"
  expect refusal(() => tables.add_table("new", ["left", "right", "left"]))
    == "left is listed as a parent more than once"

  expect tables.order("new") fails :unknown_table("new")
  expect tables.parents("new") fails :unknown_table("new")
}

test "any text is a name, and names are compared byte for byte" {
  var tables = Tables.new()
  names: List<Text> = ["", " ", "a", "A", "\u{e9}", "e\u{301}"]
  for name in names { tables.add_table(name) }
  tables.add_table("all", names)
  expect tables.order("all")[1..] == names
}

test "new parents reorder every descendant" {
  var tables = build(["base", "extra", "left base", "right base", "both left right", "leaf both"])
  tables.set_parents("left", ["extra", "base"])
  expect tables.parents("left") == ["extra", "base"]
  expect order_text(tables, "leaf") == "leaf both left extra right base"
  tables.set_parents("right", [])
  expect order_text(tables, "leaf") == "leaf both left extra base right"
}

test "a descendant is reordered after its parents, even if it's older and nearer" {
  var tables = build(["top", "leaf", "upper top", "lower upper", "extra"])
  tables.set_parents("leaf", ["lower", "top"])
  tables.set_parents("top", ["extra"])
  expect order_text(tables, "leaf") == "leaf lower upper top extra"
}

test "a change that only breaks a distant descendant is refused, and changes nothing" {
  var tables = build(["x", "y", "a x y", "b x y", "under_a a", "both under_a b"])
  before = copy tables
  expect refusal(() => tables.set_parents("a", ["y", "x"]))
    == "both would have no consistent order: under_a's order has y before x, and "
      + "b's order has x before y"

  expect tables == before
}

test "a change can clash with the parents that a descendant declares" {
  var tables = build(["x", "y", "xy x y"])
  expect refusal(() => tables.set_parents("y", ["x"]))
    == "xy would have no consistent order: xy lists x before y, and y's order has y before x"
}

test "two parents can be swapped in tables that share a descendant, a step at a time" {
  var tables = build(["x", "y", "a x y", "b x y", "both a b"])
  expect tables.set_parents("a", ["y", "x"]) fails :clash(Clash { table: "both", .. })
  tables.set_parents("b", ["x"])
  tables.set_parents("a", ["y", "x"])
  tables.set_parents("b", ["y", "x"])
  expect order_text(tables, "both") == "both a b y x"
}

test "dropping a parent doesn't free a swap across a third one, but starting afresh does" {
  var tables = build(["x", "m", "y", "a x m y", "b x m y", "both a b"])
  for kept in [["x", "m"], ["m", "y"]] {
    tables.set_parents("b", kept)
    expect tables.set_parents("a", ["y", "m", "x"]) fails :clash(Clash { table: "both", .. })
  }

  for table in ["both", "a", "b"] { tables.set_parents(table, []) }
  for table in ["a", "b"] { tables.set_parents(table, ["y", "m", "x"]) }
  tables.set_parents("both", ["a", "b"])
  expect order_text(tables, "both") == "both a b y m x"
}

test "a cycle is refused with its path" {
  var tables = diamond()
  expect tables.set_parents("left", ["left"]) fails :cycle(["left", "left"])
  expect refusal(() => tables.set_parents("base", ["both"]))
    == "a table would inherit from itself: base -> both -> left -> base"
}

test "a former parent can become a child" {
  var tables = build(["a", "b a"])
  tables.set_parents("b", [])
  tables.set_parents("a", ["b"])
  expect order_text(tables, "a") == "a b" and order_text(tables, "b") == "b"
}

test "a change can be checked without making it" {
  tables = diamond()
  tables.check_parents("both", ["right", "left"])
  expect tables.check_parents("right", ["left"]) fails :clash(Clash { table: "both", .. })
  expect tables.check_parents("both", ["left", "left"]) fails :repeated_parent("left")
}

test "a table can be removed once it has no children" {
  var tables = diamond()
  expect refusal(() => tables.remove_table("base")) == "the table is still a parent of left, right"
  tables.remove_table("both")
  tables.remove_table("left")
  tables.set_parents("right", [])
  tables.remove_table("base")
  expect tables.tables() == ["right"]
  expect tables.remove_table("base") fails :unknown_table("base")
}

test "a new table gets nothing from a removed one of the same name" {
  var tables = sized_diamond()
  tables.remove_table("both")
  tables.add_table("both")
  expect order_text(tables, "both") == "both" and tables.keys("both") == []
}

test "a long chain is reordered, and its cycle is found" {
  var tables = build(["extra", "0"])
  for n in 1..500 { tables.add_table("{n}", ["{n - 1}"]) }
  tables.set("extra", "size", 1)
  tables.set_parents("0", ["extra"])
  expect tables.order("499").size == 501 and tables.get("499", "size") == 1
  expect tables.set_parents("extra", ["499"]) fails :cycle(_)
}

// A walk that followed every path would take 2^60 steps.
test "stacked diamonds are reordered once each" {
  var tables = build(["extra", "a0", "b0"])
  for n in 1..=60 {
    for name in ["a{n}", "b{n}"] { tables.add_table(name, ["a{n - 1}", "b{n - 1}"]) }
  }

  tables.set_parents("a0", ["extra"])
  expect tables.order("a60").last_items(4) == ["b1", "a0", "extra", "b0"]
}

test "many parents keep their declared order" {
  var tables = build(["root"])
  parents = List.filled_by(500, n => "{n * 7 % 500}")
  for parent in parents.sorted() { tables.add_table(parent, ["root"]) }
  tables.add_table("all", parents)
  expect order_text(tables, "all") == "all {parents.join(" ")} root"
  tables.set_parents("all", parents.reversed())
  expect order_text(tables, "all") == "all {parents.reversed().join(" ")} root"
}

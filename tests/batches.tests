// Batches, as a caller sees them.
import lineage { Batch, Clash, Demand, Hierarchy, MissingParent, Report }

type Themes = Hierarchy<Text, Text>
type Edits = Batch<Text, Text>

fn night_themes() -> Themes {
  var themes = Themes.new()
  themes.add_table("base")
  for table in ["dark", "contrast"] { themes.add_table(table, ["base"]) }
  themes.add_table("night", ["dark", "contrast"])
  themes.set("base", "text", "charcoal")
  themes.set("contrast", "text", "yellow")
  themes
}

fn only_changed(tables: List<Text>) -> Report { Report { added: [], removed: [], changed: tables } }

// The words for what a check fails with.
fn refusal(themes: Themes, edits: Edits) -> Text? {
  _ = themes.check_batch(edits) catch problem { return "{problem}" }
  none
}

test "an empty batch is accepted, with three empty lists" {
  expect night_themes().check_batch(Edits.new()) == only_changed([])
}

test "a bad step outranks a missing parent, which outranks a cycle, which outranks a clash" {
  themes = night_themes()
  var edits = Edits.new()
  edits.add_table("odd", ["base", "dark"])
  expect themes.check_batch(edits) fails :clash(Clash { table: "odd", .. })
  edits.add_table("loop", ["loop"])
  expect refusal(themes, edits) == "a table would inherit from itself: loop -> loop"
  edits.add_table("print", ["paper"])
  expect refusal(themes, edits) == "print lists paper, which doesn't exist"
  edits.remove_table("paper")
  expect refusal(themes, edits) == "step 4: there's no table named paper"
}

test "a cycle can pass through tables that no step names" {
  var edits = Edits.new()
  edits.set_parents("base", ["new"])
  edits.add_table("new", ["night"])
  expect night_themes().check_batch(edits) fails :cycle(["base", "new", "night", "dark", "base"])
}

test "a clash can be among tables that are only being added" {
  var edits = Edits.new()
  edits.add_table("both", ["xy", "yx"])
  edits.add_table("xy", ["x", "y"])
  edits.add_table("yx", ["y", "x"])
  for table in ["x", "y"] { edits.add_table(table) }
  expect Themes.new().check_batch(edits) fails :clash(Clash {
    table: "both",
    demands: [
      Demand { first: "x", second: "y", source: :order_of("xy") },
      Demand { first: "y", second: "x", source: :order_of("yx") },
    ],
  })
}

test "a table that comes and goes isn't reported, and can't be a parent" {
  var edits = Edits.new()
  edits.add_table("draft", ["nowhere"])
  edits.set("draft", "text", "red")
  edits.remove_table("draft")
  expect night_themes().check_batch(edits) == only_changed([])
  edits.set_parents("dark", ["draft"])
  expect night_themes().check_batch(edits) fails :missing_parent(MissingParent {
    table: "dark",
    parent: "draft",
  })
}

test "new parents that leave every order the same change no table" {
  var edits = Edits.new()
  edits.set_parents("dark", ["base"])
  edits.set_parents("night", ["dark", "contrast", "base"])
  expect night_themes().check_batch(edits) == only_changed([])
}

test "an entry's step counts even if it makes no difference" {
  var edits = Edits.new()
  if each(true, false) {
    edits.set("contrast", "text", "yellow")
  } else {
    edits.unset("contrast", "size")
  }

  expect night_themes().check_batch(edits) == only_changed(["contrast", "night"])
}

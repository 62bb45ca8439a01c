// Batches, as a caller sees them.
import lineage { BadStep, Batch, Clash, Demand, Entry, Hierarchy, MissingParent, Report }
import ./helpers { Themes, Voucher, night_themes }

type Edits = Batch<Text, Text>

fn only_changed(tables: List<Text>) -> Report { Report { added: [], removed: [], changed: tables } }

// The words for what a check fails with.
fn refusal(themes: Themes, edits: Edits) -> Text? {
  _ = themes.check_batch(edits) catch problem { return "{problem}" }
  none
}

test "children can be added before their parents" {
  var themes = Themes.new(), edits = Edits.new()
  edits.add_table("night", ["dark", "contrast"])
  for table in ["dark", "contrast"] { edits.add_table(table, ["base"]) }
  edits.add_table("base")
  edits.set("base", "text", "charcoal")
  edits.set("contrast", "text", "yellow")
  expect themes.apply_batch(edits)
    == Report { added: ["base", "contrast", "dark", "night"], removed: [], changed: [] }

  expect themes.order("night") == ["night", "dark", "contrast", "base"]
  expect themes.get("night", "text") == "yellow"
}

test "changes that are only consistent together are accepted together" {
  var themes = Themes.new(), edits = Edits.new()
  for table in ["x", "m", "y"] { themes.add_table(table) }
  for table in ["a", "b"] { themes.add_table(table, ["x", "m", "y"]) }
  themes.add_table("c", ["a", "b"])
  edits.set_parents("a", ["y", "m", "x"])
  expect themes.apply_batch(edits) fails :clash(Clash { table: "c", .. })
  edits.set_parents("b", ["y", "m", "x"])
  expect themes.apply_batch(edits) == only_changed(["a", "b", "c"])
  expect themes.order("c") == ["c", "a", "b", "y", "m", "x"]
}

test "a missing parent refuses the whole batch, and nothing is forgotten" {
  var themes = night_themes(), edits = Edits.new()
  expect themes.get("night", "text") == "yellow"
  edits.set("dark", "text", "white")
  edits.add_table("print", ["paper"])
  expect themes.apply_batch(edits) fails :missing_parent(MissingParent {
    table: "print",
    parent: "paper",
  })

  expect not themes.has_table("print") and themes.remembered_count() == 1
  expect themes.get("night", "text") == "yellow"
}

test "a table can't be edited before it's added" {
  var themes = night_themes(), edits = Edits.new()
  edits.set("dark", "text", "white")
  edits.set("print", "text", "black")
  edits.add_table("print")
  expect themes.apply_batch(edits) fails :bad_step(BadStep {
    position: 2,
    problem: :unknown_table("print"),
  })

  expect themes.get("night", "text") == "yellow"
}

test "a table that's removed and added again starts empty, and keeps its children" {
  var themes = night_themes(), edits = Edits.new()
  expect themes.get("night", "text") == "yellow"
  edits.remove_table("contrast")
  edits.add_table("contrast", ["base"])
  edits.set("contrast", "border", "thick")
  expect themes.apply_batch(edits) == only_changed(["contrast", "night"])
  expect themes.order("night") == ["night", "dark", "contrast", "base"]
  expect themes.get("night", "text") == "charcoal" and themes.get("night", "border") == "thick"
}

test "a parent can be removed before its children, but not without them" {
  var themes = night_themes(), edits = Edits.new()
  edits.remove_table("dark")
  expect themes.apply_batch(edits) fails :missing_parent(MissingParent {
    table: "night",
    parent: "dark",
  })

  edits.remove_table("night")
  expect themes.apply_batch(edits) == Report { added: [], removed: ["dark", "night"], changed: [] }
  expect themes.tables() == ["base", "contrast"]
}

test "a cycle or a clash on the way doesn't matter" {
  var themes = night_themes(), edits = Edits.new()
  edits.set_parents("base", ["dark"])
  expect themes.apply_batch(edits) fails :cycle(["base", "dark", "base"])
  edits.set_parents("dark", [])
  expect themes.apply_batch(edits) fails :clash(Clash { table: "night", .. })
  expect refusal(themes, edits)
    == "night would have no consistent order: night lists dark before contrast, and "
      + "contrast's order has contrast before dark"

  edits.set_parents("night", ["contrast"])
  expect themes.apply_batch(edits) == only_changed(["base", "contrast", "dark", "night"])
  expect themes.order("night") == ["night", "contrast", "base", "dark"]
}

test "a check changes nothing, and leaves the batch ready to apply" {
  var themes = night_themes(), edits = Edits.new()
  edits.unset("contrast", "text")
  expect themes.check_batch(edits) == only_changed(["contrast", "night"])
  expect themes.get("night", "text") == "yellow"
  expect themes.apply_batch(edits) == only_changed(["contrast", "night"])
  expect themes.get("night", "text") == "charcoal"
}

test "a batch that passed its check is judged again when it's applied" {
  var themes = night_themes(), edits = Edits.new()
  edits.remove_table("night")
  expect themes.check_batch(edits).removed == ["night"]
  themes.add_table("midnight", ["night"])
  expect themes.apply_batch(edits) fails :missing_parent(MissingParent {
    table: "midnight",
    parent: "night",
  })
}

test "a batch forgets only the lookups that its steps would singly" {
  var themes = night_themes(), edits = Edits.new()
  themes.set("base", "border", "thin")
  for key in ["text", "border"] { themes.remember("night", key) }
  edits.add_table("midnight", ["night"])
  edits.set("contrast", "text", "lime")
  edits.unset("dark", "text")
  edits.set_parents("dark", ["base"])
  themes.apply_batch(edits)
  expect themes.remembered_count() == 2 and themes.get("night", "text") == "lime"

  edits = Edits.new()
  edits.set("dark", "text", "white")
  themes.apply_batch(edits)
  expect themes.remembered_count() == 1 and themes.get("night", "text") == "white"
}

test "a batch can hold values that can't be copied" {
  var tables = Hierarchy<Int, Voucher>.new(), edits = Batch<Int, Voucher>.new()
  edits.add_table("child", ["base"])
  expect tables.check_batch(edits) fails :missing_parent(_)
  edits.add_table("base")
  for code in ["A1", "B2"] { edits.set("base", 1, Voucher { code }) }
  checked = tables.check_batch(edits)
  expect tables.apply_batch(edits) == checked
  expect tables.find("child", 1)?.value.code == "B2"
}

test "an empty batch is accepted, with three empty lists" {
  var themes = night_themes()
  expect themes.check_batch(Edits.new()) == only_changed([])
  expect themes.apply_batch(Edits.new()) == only_changed([])
}

test "a bad step outranks a missing parent, which outranks a cycle, which outranks a clash" {
  themes = night_themes()
  var edits = Edits.new()
  edits.add_table("odd", ["base", "dark"])
  expect themes.check_batch(edits) fails :clash(Clash { table: "odd", .. })
  edits.add_table("loop", ["loop"])
  expect refusal(themes, edits) == "a table would inherit from itself: loop -> loop"
  edits.add_table("print", ["paper"])
  expect refusal(themes, edits) == "print lists paper, which doesn't exist"
  edits.remove_table("paper")
  expect refusal(themes, edits) == "step 4: there's no table named paper"
}

test "a cycle can pass through tables that no step names" {
  var edits = Edits.new()
  edits.set_parents("base", ["new"])
  edits.add_table("new", ["night"])
  expect night_themes().check_batch(edits) fails :cycle(["base", "new", "night", "dark", "base"])
}

test "a clash can be among tables that are only being added" {
  var edits = Edits.new()
  edits.add_table("both", ["xy", "yx"])
  edits.add_table("xy", ["x", "y"])
  edits.add_table("yx", ["y", "x"])
  for table in ["x", "y"] { edits.add_table(table) }
  expect Themes.new().check_batch(edits) fails :clash(Clash {
    table: "both",
    demands: [
      Demand { first: "x", second: "y", source: :order_of("xy") },
      Demand { first: "y", second: "x", source: :order_of("yx") },
    ],
  })
}

test "a table that comes and goes isn't reported, and can't be a parent" {
  var edits = Edits.new()
  edits.add_table("draft", ["nowhere"])
  edits.set("draft", "text", "red")
  edits.remove_table("draft")
  expect night_themes().check_batch(edits) == only_changed([])
  edits.set_parents("dark", ["draft"])
  expect night_themes().check_batch(edits) fails :missing_parent(MissingParent {
    table: "dark",
    parent: "draft",
  })
}

test "new parents that leave every order the same change no table" {
  var edits = Edits.new()
  edits.set_parents("dark", ["base"])
  edits.set_parents("night", ["dark", "contrast", "base"])
  expect night_themes().check_batch(edits) == only_changed([])
}

test "an entry's step counts even if it makes no difference" {
  var edits = Edits.new()
  if each(true, false) {
    edits.set("contrast", "text", "yellow")
  } else {
    edits.unset("contrast", "size")
  }

  expect night_themes().check_batch(edits) == only_changed(["contrast", "night"])
}

test "a single edit meets an unknown parent first, and a batch a repeated one" {
  var themes = night_themes(), edits = Edits.new()
  parents = ["paper", "base", "base"]
  expect themes.add_table("print", parents) fails :unknown_table("paper")
  expect themes.set_parents("night", parents) fails :unknown_table("paper")
  edits.add_table("print", parents)
  expect themes.apply_batch(edits) fails :bad_step(BadStep {
    position: 1,
    problem: :repeated_parent("base"),
  })
}

test "a batch that's checked and given up forgets no lookup" {
  var themes = night_themes(), edits = Edits.new()
  expect themes.get("night", "text") == "yellow" and themes.remembered_count() == 1
  edits.set("dark", "text", "white")
  expect themes.check_batch(edits) == only_changed(["dark", "night"])
  expect edits.give_up() is [Entry { table: "dark", key: "text", value: "white" }]
  expect themes.remembered_count() == 1 and themes.get("night", "text") == "yellow"
}

test "a report's names are sorted byte for byte" {
  var themes = night_themes(), edits = Edits.new()
  for table in ["b", "B", "é", "a10", "a9"] { edits.add_table(table) }
  expect themes.apply_batch(edits)
    == Report { added: ["B", "a10", "a9", "b", "é"], removed: [], changed: [] }
}

test "a single edit and a batch can name different tables that they'd break" {
  var themes = Themes.new(), edits = Edits.new()
  for table in ["a", "b"] { themes.add_table(table) }
  for table in ["c", "d"] { themes.add_table(table, ["a", "b"]) }
  expect themes.check_parents("b", ["a"]) fails :clash(Clash {
    table: "c",
    demands: [
      Demand { first: "a", second: "b", source: :parents_of("c") },
      Demand { first: "b", second: "a", source: :order_of("b") },
    ],
  })

  edits.set_parents("b", ["a"])
  expect refusal(themes, edits)
    == "d would have no consistent order: d lists a before b, and b's order has b before a"
}

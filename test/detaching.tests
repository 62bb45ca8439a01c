// Detaching a table, as a caller sees it.
import lineage { Clash, Demand, Hierarchy, NotInOrder }
import ./helpers { Themes, describe, night_themes, problem_of }

// Night inherits something from each of the other three.
fn styled_themes() -> Themes {
  var themes = night_themes()
  themes.set("base", "border", "thin")
  themes.set("dark", "background", "slate")
  themes
}

test "a detached table owns all that it inherited" {
  var themes = styled_themes()
  expect themes.detach("night") == ["night"]
  expect themes.order("night") == ["night"] and themes.parents("night") == []
  expect themes.own_keys("night").sorted() == ["background", "border", "text"]
  expect describe(themes.find("night", "background")) == "slate from night"
  expect describe(themes.find("night", "border")) == "thin from night"
  expect describe(themes.find("night", "text")) == "yellow from night"
  expect themes.overrides("night").is_empty()
}

test "a detached table stays as it is while its former ancestors change" {
  var themes = styled_themes()
  themes.detach("night")
  themes.set("base", "border", "wide")
  themes.set("base", "font", "serif")
  expect themes.get("night", "border") == "thin" and themes.get("night", "font") is none
  expect themes.get("dark", "border") == "wide"
}

test "a table keeps its own entry, and nothing is left behind it" {
  var themes = styled_themes()
  themes.set("night", "text", "lime")
  themes.detach("night")
  expect themes.get("night", "text") == "lime"
  themes.unset("night", "text")
  expect themes.get("night", "text") is none and themes.get("contrast", "text") == "yellow"
}

test "a copied entry can change a descendant's answer, even one that's remembered" {
  var themes = styled_themes()
  if each(false, true) { themes.remember("night", "text") }
  expect themes.detach("dark") == ["dark", "night"]
  expect themes.order("dark") == ["dark"]
  expect themes.parents("night") == ["dark", "contrast"]
  expect themes.order("night") == ["night", "dark", "contrast", "base"]
  expect describe(themes.find("night", "text")) == "charcoal from dark"
  expect themes.get("contrast", "text") == "yellow"
}

test "detaching a table with no parents changes nothing, and forgets nothing" {
  var themes = styled_themes()
  expect themes.get("night", "text") == "yellow"
  before = copy themes
  expect themes.detach("base") == []
  expect themes.remembered_count() == 1
  expect themes.order("night") == ["night", "dark", "contrast", "base"]
  expect themes == before
}

test "only a table that exists can be detached" {
  var themes = styled_themes()
  expect themes.detach("paper") fails :unknown_table("paper")
}

test "the copies stay a table's own when it's given parents again" {
  var themes = styled_themes()
  themes.detach("night")
  themes.set_parents("night", ["dark"])
  expect themes.get("night", "text") == "yellow"
  overrides = themes.overrides("night").map(entry => {
    "{entry.key} hides {entry.hidden.map(found => describe(found)).join(" and ")}"
  })

  expect overrides.sorted() == [
    "background hides slate from dark",
    "border hides thin from base",
    "text hides charcoal from base",
  ]

  themes.unset("night", "text")
  expect themes.get("night", "text") == "charcoal"
}

// Only xy's parents put x before y in mixed's order, and leaf relies on that.
test "a detach that would leave a descendant with no order is refused, and changes nothing" {
  var themes = Themes.new()
  for table in ["x", "y"] {
    themes.add_table(table)
    themes.add_table("under_{table}", [table])
  }

  themes.add_table("xy", ["x", "y"])
  themes.add_table("mixed", ["xy", "under_y", "under_x"])
  themes.add_table("leaf", ["mixed", "x", "y"])
  themes.set("x", "text", "charcoal")
  themes.remember("leaf", "text")
  before = copy themes
  expect themes.detach("xy") fails :clash(Clash {
    table: "leaf",
    demands: [
      Demand { first: "y", second: "x", source: :order_of("mixed") },
      Demand { first: "x", second: "y", source: :parents_of("leaf") },
    ],
  })

  expect themes == before

  // Once nothing relies on it, the same call is accepted.
  themes.set_parents("leaf", ["mixed"])
  expect themes.detach("xy") == ["leaf", "mixed", "xy"]
  expect themes.order("leaf") == ["leaf", "mixed", "xy", "under_y", "y", "under_x", "x"]
}

test "a detach is refused if a descendant's order would reverse the parents of one further down" {
  var themes = Themes.new()
  themes.add_table("base")
  for table in ["dark", "contrast"] { themes.add_table(table, ["base"]) }
  themes.add_table("night", ["dark", "contrast"])
  themes.add_table("poster", ["night", "contrast", "base"])
  themes.set("base", "border", "thin")
  expect themes.detach("contrast") fails :clash(Clash {
    table: "poster",
    demands: [
      Demand { first: "base", second: "contrast", source: :order_of("night") },
      Demand { first: "contrast", second: "base", source: :parents_of("poster") },
    ],
  })

  expect themes.parents("contrast") == ["base"] and themes.own_keys("contrast").is_empty()
}

test "an optional value of none is kept or copied like any other" {
  var tables = Hierarchy<Text, Int?>.new()
  tables.add_table("base")
  tables.add_table("middle", ["base"])
  tables.add_table("leaf", ["middle"])
  tables.set("base", "limit", 5)
  tables.set(each("middle", "leaf"), "limit", none)
  tables.detach("leaf")
  expect tables.find("leaf", "limit") is some(found) and found.value is none
}

test "detaching children first keeps the values that they showed" {
  var themes = night_themes()
  for table in ["night", "dark", "contrast"] { expect themes.detach(table) == [table] }
  expect describe(themes.find("night", "text")) == "yellow from night"
}

test "detaching parents first can freeze a value that a child never showed" {
  var themes = night_themes()
  expect themes.detach("contrast") == ["contrast", "night"]
  expect themes.detach("dark") == ["dark", "night"]
  expect themes.detach("night") == ["night"]
  expect describe(themes.find("night", "text")) == "charcoal from night"
}

test "a detached table outlives its former ancestors" {
  var themes = night_themes()
  themes.detach("night")
  expect themes.find_next("night", "text", after: "dark") fails :not_in_order(NotInOrder {
    table: "night",
    after: "dark",
  })

  for table in ["dark", "contrast", "base"] { themes.remove_table(table) }
  expect themes.tables() == ["night"] and themes.get("night", "text") == "yellow"
}

test "a check foretells a detach's clash, which detaching the descendant clears" {
  var themes = night_themes()
  themes.add_table("poster", ["night", "contrast", "base"])
  checked = problem_of(() => themes.check_parents("contrast", []))
  expect checked is some(:clash(Clash { table: "poster", .. }))
  expect problem_of(() => { themes.detach("contrast") }) == checked

  themes.detach("poster")
  expect themes.check_parents("contrast", []) succeeds
  expect themes.detach("contrast") == ["contrast", "night"]
  expect themes.order("night") == ["night", "dark", "base", "contrast"]
  expect describe(themes.find("night", "text")) == "charcoal from base"
}

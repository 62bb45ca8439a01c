// What several files of tests share.
import lineage { Definition, Hierarchy, Problem }

pub type Tables = Hierarchy<Text, Int>
pub type Themes = Hierarchy<Text, Text>

// A value that can't be copied.
pub unique type Voucher { pub code: Text }

// Each line is a table's name, followed by its parents.
pub fn build(lines: [Str]) -> Tables {
  var tables = Tables.new()
  for line in lines {
    words = line.words().list()
    tables.add_table(words[0], words[1..])
  }

  tables
}

pub fn diamond() -> Tables {
  build(["base", "left base", "right base", "both left right"])
}

// A diamond in which every table defines "size".
pub fn sized_diamond() -> Tables {
  var tables = diamond()
  for size, table in ["base", "left", "right", "both"] { tables.set(table, "size", size) }
  tables
}

pub fn night_themes() -> Themes {
  var themes = Themes.new()
  themes.add_table("base")
  for table in ["dark", "contrast"] { themes.add_table(table, ["base"]) }
  themes.add_table("night", ["dark", "contrast"])
  themes.set("base", "text", "charcoal")
  themes.set("contrast", "text", "yellow")
  themes
}

pub fn describe<V: Owned + Shown>(found: Definition<V>?) -> Text {
  if found is some(definition) { "{definition.value} from {definition.table}" } else { "nothing" }
}

// What a call fails with.
pub fn problem_of(change: fn() fails Problem) -> Problem? {
  change() catch problem { return problem }
  none
}

// The words for what a call fails with.
pub fn refusal(change: fn() fails Problem) -> Text? {
  problem_of(change).map(problem => "{problem}")
}

// A program that uses the package. A dark, high-contrast theme builds on two themes with one base.
import lineage { Hierarchy }

type Themes = Hierarchy<Text, Text>

fn sample_themes() -> Themes {
  var themes = Themes.new()
  themes.add_table("base")
  themes.set("base", "background", "white")
  themes.set("base", "text", "charcoal")
  themes.set("base", "border", "thin")

  themes.add_table("dark", ["base"])
  themes.set("dark", "background", "slate")
  themes.set("dark", "text", "silver")

  themes.add_table("contrast", ["base"])
  themes.set("contrast", "text", "yellow")
  themes.set("contrast", "border", "thick")

  themes.add_table("night", ["dark", "contrast"])
  themes.set("night", "background", "black")
  themes
}

fn print_theme(themes: Themes, name: Str) {
  Console.print(themes.order(name).join(" > "))
  for key in themes.keys(name).sorted() {
    if themes.find(name, key) is some(found) {
      Console.print("  {key} is {found.value}, from {found.table}")
    }
  }
}

fn main() {
  var themes = sample_themes()
  print_theme(themes, "night")

  // This is contrast's, though dark doesn't inherit from contrast.
  if themes.find_next("night", "text", after: "dark") is some(next) {
    Console.print("After dark, text is {next.value}, from {next.table}")
  }

  for entry in themes.overrides("night") {
    hidden = entry.hidden.map(found => "{found.table}'s {found.value}").join(" and ")
    Console.print("night's {entry.key} overrides {hidden}")
  }

  // That would suit contrast itself, but night lists the two the other way round.
  themes.set_parents("contrast", ["dark"]) catch problem { Console.print("Refused: {problem}") }

  Console.print("Text is {themes.get("night", "text") else "unset"}")
  themes.set_parents("night", ["contrast", "dark"])
  Console.print("With contrast first, text is {themes.get("night", "text") else "unset"}")
}

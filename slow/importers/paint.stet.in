// Claims something of a lookup that it never makes.
import local/lineage { Hierarchy, Problem }

fn paint(edit themes: Hierarchy<Text, Text>, name: Str) fails Problem {
  claim if succeeds { themes.find(name, "text") is not none }

  themes.set(name, "text", "yellow")
}

fn main() {
  var themes = Hierarchy<Text, Text>.new()
  themes.add_table("base")
  paint(edit themes, "base")
}

// Claims something of `find`, and never calls it. Its release stops with "assumes a claim that
// isn't confirmed" if a private helper of `find` has a `proved require` and isn't inline. Keep it
// this small, since more calls could hide that.
import local/lineage { Hierarchy, Problem }

fn paint(edit themes: Hierarchy<Text, Text>, name: Str) fails Problem {
  claim if succeeds { themes.find(name, "text") is not none }

  themes.set(name, "text", "yellow")
}

fn main() {
  var themes = Hierarchy<Text, Text>.new()
  themes.add_table("base")
  paint(edit themes, "base")
}

// Passes keys in the forms that a caller has them in.
import lineage { Hierarchy }

test "a text key can come from a list of literals" {
  var themes = Hierarchy<Text, Text>.new()
  themes.add_table("base")
  themes.set("base", "text", "charcoal")
  themes.set("base", "border", "charcoal")
  for key in ["text", "border"] { expect themes.get("base", key) == "charcoal" }
}

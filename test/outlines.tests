// What a batch's steps add up to, before any order is worked out.
import ../batch { Batch, outline }
import ../private/ancestry { Ancestry }

type Edits = Batch<Int, Int>

fn only_base() -> Ancestry {
  var ancestry = Ancestry.new()
  _ = ancestry.add("base", [])
  ancestry
}

// The words for the batch's first bad step.
fn refusal(edits: Edits) -> Text? {
  _ = outline(edits, only_base()) catch problem { return "{problem}" }
  none
}

test "a later step wins, and parents are only names" {
  var edits = Edits.new()
  edits.add_table("a", ["nowhere"])
  edits.set_parents("a", ["a", "base"])
  edits.remove_table("base")
  declared = outline(edits, only_base()).declared
  expect declared.keys() == ["a", "base"]
  expect declared["a"] is some(["a", "base"]) and declared["base"] is none
}

test "a name is taken from when it's added until it's removed" {
  var edits = Edits.new()
  edits.remove_table("base")
  edits.add_table("base")
  expect refusal(edits) is none
  edits.add_table("base")
  expect refusal(edits) == "step 3: there's already a table named base"
}

test "no step can edit a table that isn't there at that point" {
  var edits = Edits.new()
  edits.unset("base", 1)
  edits.remove_table("base")
  match each(0..4) {
    0 => edits.set_parents("base", [])
    1 => edits.remove_table("base")
    2 => edits.set("base", 1, 1)
    else => edits.unset("base", 1)
  }

  edits.add_table("base")
  expect refusal(edits) == "step 3: there's no table named base"
}

test "a repeated parent is refused, even if a later step would replace it" {
  var edits = Edits.new()
  parents = ["x", "y", "x"]
  if each(true, false) { edits.add_table("a", parents) } else { edits.set_parents("base", parents) }
  edits.set_parents("base", [])
  edits.remove_table("a")
  expect refusal(edits) == "step 1: x is listed as a parent more than once"
}

test "a step that's bad in two ways is refused for its table" {
  var edits = Edits.new()
  edits.add_table("base", ["x", "x"])
  expect refusal(edits) == "step 1: there's already a table named base"
}

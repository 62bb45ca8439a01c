// Checks the built package's answers at the sizes that README.md quotes, and that its work doesn't
// grow with parts of the hierarchy that a call shouldn't visit.
import lineage { Hierarchy, Problem }

type Tables = Hierarchy<Int, Int>

fn check(what: Str, holds: Bool) {
  if not holds { panic("it isn't true that {what}") }
}

// Each run of calls takes about a second at most. If each call visited every table, it would take
// minutes, so this limit leaves room for a slow machine.
fn repeat_quickly(what: Str, count: Int, call: fn(Int) fails Problem) {
  start = Clock.monotonic()
  for n in 0..count {
    call(n)
    if Clock.monotonic() - start > 30s { panic("{what} are too slow") }
  }
}

fn many_tables() {
  var tables = Tables.new()
  for table in ["root", "extra"] { tables.add_table(table) }
  for table in ["left", "right"] { tables.add_table(table, ["root"]) }
  repeat_quickly("additions", 100_000, n => tables.add_table("{n}", ["left", "right"]))
  repeat_quickly("changes", 100_000, n => tables.set_parents("{n}", ["right", "left"]))
  tables.set_parents("root", ["extra"])
  for n in 0..100_000 {
    check("{n} is reordered", tables.order("{n}").join(" ") == "{n} right left root extra")
  }

  repeat_quickly("removals", 100_000, n => tables.remove_table("{n}"))
  check("the others remain", tables.tables().join(" ") == "extra left right root")
}

fn deep_chain() {
  var tables = Tables.new()
  for table in ["extra", "0"] { tables.add_table(table) }
  for n in 1..5000 { tables.add_table("{n}", ["{n - 1}"]) }
  tables.set("extra", 1, 7)
  tables.set_parents("0", ["extra"])
  check("the chain is reordered", tables.order("4999").size == 5001)
  check("its end inherits from the new root", tables.get("4999", 1) == 7)
  repeat_quickly("remembered gets", 10_000_000, _ => {
    check("get still inherits", tables.get("4999", 1) == 7)
  })

  repeat_quickly("remembered finds", 10_000_000, _ => {
    check("find inherits too", tables.find("4999", 1)?.value == 7)
  })
}

fn main() {
  many_tables()
  deep_chain()
}

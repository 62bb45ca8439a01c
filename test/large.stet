// Checks the built package's answers at the sizes that README.md quotes, and that its work doesn't
// grow with parts of the hierarchy that a call shouldn't visit.
import lineage { Batch, BatchProblem, Entry, Hierarchy, Problem }

type Tables = Hierarchy<Int, Int>
type Edits = Batch<Int, Int>

fn check(what: Str, holds: Bool) {
  if not holds { panic("it isn't true that {what}") }
}

// Each run of calls takes about a second at most. If each call visited every table, it would take
// minutes, so this limit leaves room for a slow machine.
fn repeat_quickly(what: Str, count: Int, call: fn(Int) fails Problem | BatchProblem) {
  start = Clock.monotonic()
  for n in 0..count {
    call(n)
    if Clock.monotonic() - start > 30s { panic("{what} are too slow") }
  }
}

fn many_tables() {
  var tables = Tables.new()
  for table in ["root", "extra"] { tables.add_table(table) }
  for table in ["left", "right"] { tables.add_table(table, ["root"]) }
  repeat_quickly("additions", 100_000, n => tables.add_table("{n}", ["left", "right"]))
  repeat_quickly("changes", 100_000, n => tables.set_parents("{n}", ["right", "left"]))
  tables.set_parents("root", ["extra"])
  for n in 0..100_000 {
    check("{n} is reordered", tables.order("{n}").join(" ") == "{n} right left root extra")
  }

  repeat_quickly("removals", 100_000, n => tables.remove_table("{n}"))
  check("the others remain", tables.tables().join(" ") == "extra left right root")
}

fn deep_chain() {
  var tables = Tables.new()
  for table in ["extra", "0"] { tables.add_table(table) }
  for n in 1..5000 { tables.add_table("{n}", ["{n - 1}"]) }
  tables.set("extra", 1, 7)
  tables.set_parents("0", ["extra"])
  check("the chain is reordered", tables.order("4999").size == 5001)
  check("its end inherits from the new root", tables.get("4999", 1) == 7)
  repeat_quickly("remembered gets", 10_000_000, _ => {
    check("get still inherits", tables.get("4999", 1) == 7)
  })

  repeat_quickly("remembered finds", 10_000_000, _ => {
    check("find inherits too", tables.find("4999", 1)?.value == 7)
  })
}

fn many_tables_in_batches() {
  var tables = Tables.new(), edits = Edits.new()
  for n in 0..100_000 { edits.add_table("{n}", ["base {n % 300}"]) }
  for n in 0..300 { edits.add_table("base {n}", ["root"]) }
  edits.add_table("root")
  edits.set("root", 1, 7)
  repeat_quickly(
    "loads",
    1,
    _ => check("all are added", tables.apply_batch(edits).added.size == 100_301),
  )
  for n in 0..100_000 { check("{n} inherits", tables.get("{n}", 1) == 7) }

  repeat_quickly("small batches", 100_000, n => {
    var reload = Edits.new()
    reload.set_parents("root", [])  // This is as it was, so it affects none of the descendants.
    reload.remove_table("{n}")
    reload.add_table("{n}", ["base {(n + 1) % 300}"])
    reload.set("{n}", 2, n)
    check("only {n} would change", tables.check_batch(reload).changed == ["{n}"])
    check("only {n} changes", tables.apply_batch(reload).changed == ["{n}"])
  })
}

fn deep_chain_in_a_batch() {
  var tables = Tables.new(), edits = Edits.new()
  for n in reverse 1..5000 { edits.add_table("{n}", ["{n - 1}"]) }
  edits.add_table("0")
  repeat_quickly("loads of a chain", 1, _ => { tables.apply_batch(edits) })
  check("the chain is loaded", tables.order("4999").size == 5000)

  // None of these needs the chain's orders to be worked out again.
  repeat_quickly("batches of entries", 300, n => {
    var entry = Edits.new()
    entry.set("0", 1, n)
    check("the whole chain changes", tables.apply_batch(entry).changed.size == 5000)
    check("its end inherits the value", tables.get("4999", 1) == n)
  })
}

fn many_detaches() {
  var tables = Tables.new()
  tables.add_table("root")
  for key in 0..50 { tables.set("root", key, key) }
  for n in 0..100_000 {
    tables.add_table("{n}", ["root"])
    tables.remember("{n}", 1)
  }

  repeat_quickly("detaches", 10_000, n => {
    check("only {n * 10} is redrawn", tables.detach("{n * 10}") == ["{n * 10}"])
  })

  tables.set("root", 1, 7)
  for n in 0..100_000 {
    (own_count, value) = if n % 10 == 0 { (50, 1) } else { (0, 7) }
    check("{n} has {own_count} entries", tables.own_keys("{n}").size == own_count)
    check("{n} answers {value}", tables.get("{n}", 1) == value)
  }

  // Those are too few calls to reach the limit, even if each visited every table.
  repeat_quickly("repeated detaches", 200_000, _ => {
    tables.set_parents("0", ["root"])
    check("only 0 is redrawn", tables.detach("0") == ["0"])
  })

  tables.add_table("extra")
  tables.set_parents("root", ["extra"])
  check("the root's family is redrawn", tables.detach("root").size == 90_001)
}

// Walking the order afresh for each key would take billions of steps.
fn detaches_in_a_deep_chain() {
  var tables = Tables.new()
  tables.add_table("0")
  for n in 1..5000 { tables.add_table("{n}", ["{n - 1}"]) }
  for key in 0..1_000_000 { tables.set("{key % 5000}", key, key) }
  repeat_quickly("detaches in a chain", 1, _ => {
    check("only its end is redrawn", tables.detach("4999") == ["4999"])
    check("its lower half is redrawn", tables.detach("2499").size == 2500)
  })

  check("its end has every key", tables.own_keys("4999").size == 1_000_000)
  check("its middle has half of them", tables.own_keys("2499").size == 500_000)
  check("its lower half inherits the copies", tables.find("4998", 0)?.table == "2499")
}

fn giving_up_a_long_batch() {
  var edits = Edits.new()
  for n in 0..1_000_000 {
    edits.set("{n % 100}", n % 7, n)
    edits.remove_table("{n % 100}")
  }

  entries = edits.give_up()
  check("every value is returned", entries.size == 1_000_000)
  for n, entry in entries {
    check("{n} is in its place", entry == Entry { table: "{n % 100}", key: n % 7, value: n })
  }
}

fn main() {
  many_tables()
  deep_chain()
  many_tables_in_batches()
  deep_chain_in_a_batch()
  many_detaches()
  detaches_in_a_deep_chain()
  giving_up_a_long_batch()
}

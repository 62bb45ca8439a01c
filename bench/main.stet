// Times the package on large hierarchies of several shapes.
import lineage { Batch, BatchProblem, Hierarchy, Problem }

type Tables = Hierarchy<Int, Int>
type Edits = Batch<Int, Int>

fn timed(label: Str, work: fn() fails Problem | BatchProblem) {
  start = Clock.monotonic()
  work()
  Console.print("{label}: {(Clock.monotonic() - start).ms()} ms")
}

fn many_tables() {
  var tables = Tables.new()
  tables.add_table("root")
  tables.add_table("extra")
  for n in 0..100 {
    tables.add_table("kind {n}", ["root"])
    tables.add_table("trait {n}", ["root"])
  }

  timed("add 100,000 tables of two parents", () => {
    for n in 0..100_000 {
      tables.add_table("item {n}", ["kind {n % 100}", "trait {n / 1000}"])
    }
  })

  timed("give each of them new parents", () => {
    for n in 0..100_000 {
      tables.set_parents("item {n}", ["trait {n / 1000}", "kind {n % 100}"])
    }
  })

  timed("give their root a parent", () => tables.set_parents("root", ["extra"]))
  timed("remove them", () => {
    for n in 0..100_000 { tables.remove_table("item {n}") }
  })
}

fn deep_chain() {
  var tables = Tables.new()
  tables.add_table("extra")
  tables.add_table("link 0")
  timed("add a chain of 5,000 tables", () => {
    for n in 1..5000 { tables.add_table("link {n}", ["link {n - 1}"]) }
  })

  timed("give its root a parent", () => tables.set_parents("link 0", ["extra"]))
  for key in 0..1000 { tables.set("extra", key, key) }
  timed("look up 1,000 keys through the whole chain", () => {
    for key in 0..1000 { _ = tables.get("link 4999", key) }
  })

  timed("repeat those lookups 10,000 times", () => {
    var total = 0
    for n in 0..10_000_000 {
      total += tables.get("link 4999", n % 1000) else panic("it was set")
    }

    if total != 4_995_000_000 { panic("a lookup was wrong") }
  })
}

fn many_parents() {
  var tables = Tables.new()
  tables.add_table("root")
  parents = List.filled_by(5000, n => "mixin {n}")
  for parent in parents { tables.add_table(parent, ["root"]) }
  timed("add a table of 5,000 parents", () => tables.add_table("all", parents))
}

// Each table has its parents, and comes after them.
fn load(shape: Str, take declared: List<(Text, List<Text>)>) {
  for direction in ["parents", "children"] {
    var tables = Tables.new()
    timed("load {shape} in a batch, {direction} first", () => {
      var edits = Edits.new()
      for (table, parents) in declared { edits.add_table(table, parents) }
      tables.apply_batch(edits)
    })

    timed("then apply 100,000 batches of two steps", () => {
      for _ in 0..100_000 {
        var edits = Edits.new()
        if tables.has_table("extra") { edits.remove_table("extra") }
        edits.add_table("extra")
        tables.apply_batch(edits)
      }
    })

    declared.reverse()
  }
}

fn batches() {
  var items: List<(Text, List<Text>)> = [("root", [])]
  var chain: List<(Text, List<Text>)> = [("link 0", [])]
  for n in 0..100 {
    items.extend([("kind {n}", ["root"]), ("trait {n}", ["root"])])
  }

  for n in 0..100_000 {
    items.push(("item {n}", ["kind {n % 100}", "trait {n / 1000}"]))
  }

  load("100,000 tables", items)

  for n in 1..5000 { chain.push(("link {n}", ["link {n - 1}"])) }
  load("a chain of 5,000", chain)
}

fn detaches() {
  var tables = Tables.new()
  tables.add_table("root")
  for key in 0..50 { tables.set("root", key, key) }
  for n in 0..100_000 { tables.add_table("item {n}", ["root"]) }
  timed("detach 10,000 of 100,000 tables that inherit 50 entries", () => {
    for n in 0..10_000 { tables.detach("item {n * 10}") }
  })

  tables.add_table("link 0")
  for n in 1..5000 { tables.add_table("link {n}", ["link {n - 1}"]) }
  for key in 0..1_000_000 { tables.set("link {key % 5000}", key, key) }
  timed("detach the end of a chain of 5,000 that has a million entries", () => {
    tables.detach("link 4999")
  })

  timed("detach its second table", () => { tables.detach("link 1") })
}

fn main() {
  many_tables()
  deep_chain()
  many_parents()
  batches()
  detaches()
}

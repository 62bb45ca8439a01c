# lineage
Keyed tables that inherit entries from several parents, for themes, item prototypes and document
styles. Each table's ancestors are put in C3 order, as Python does for classes, and a lookup takes
the first definition along that order. An edit that would leave any table without a consistent order
is refused, with the demands that clash.

Add it to a project with `stet add PATH/TO/THIS/FOLDER local/lineage`.

```stet
import local/lineage { Hierarchy }

fn main() {
  var themes = Hierarchy<Text, Text>.new()  // The types of the keys and of the values.
  themes.add_table("base")
  themes.add_table("dark", ["base"])
  themes.add_table("contrast", ["base"])
  themes.add_table("night", ["dark", "contrast"])
  themes.set("base", "text", "charcoal")
  themes.set("contrast", "text", "yellow")

  Console.print(themes.order("night").join(" > "))
  Console.print(themes.get("night", "text") else "unset")
  if themes.find_next("night", "text", after: "contrast") is some(next) {
    Console.print("{next.value}, from {next.table}")
  }

  themes.set_parents("contrast", ["dark"]) catch problem { Console.print("{problem}") }
}
```
```text
night > dark > contrast > base
yellow
charcoal, from base
night would have no consistent order: night lists dark before contrast, and contrast's order has contrast before dark
```
demo/main.stet is a longer example.

## Calls
| Call | What it does |
|-|-|
| `add_table(table, parents = [])` | Adds an empty table. Its parents have to exist, and earlier ones win. |
| `set_parents(table, parents)` | Replaces a table's parents, and reorders its descendants. |
| `check_parents(table, parents)` | Fails as `set_parents` would, but never makes the change. |
| `remove_table(table)` | Removes a table that has no children, with its entries. |
| `tables()`, `has_table(table)`, `parents(table)` | Describe the hierarchy. |
| `order(table)` | Lists the table, and then its ancestors in C3 order. |
| `set(table, key, value)`, `unset(table, key)` | Edit the table's own entry, and return the value that it had. |
| `get(table, key)` | Returns a copy of the first value along the order, and remembers where it was. |
| `find(table, key)` | Borrows that value, with the name of the table that defines it. |
| `find_next(table, key, after)` | The same, for the first definition after the table `after` in `table`'s order. |
| `overrides(table)` | Lists the table's own entries that hide inherited ones, each with all that it hides. |
| `keys(table)`, `own_keys(table)` | List its keys, with or without the inherited ones. |
| `remember(table, key)` | Remembers a lookup for `find`, which only reads and so can't do that itself. |
| `remembered_count()`, `forget_lookups()` | Count the remembered lookups, and free their memory. |

A Text key can be passed as a Str, and a List key as a slice, which is then copied for the call. A
key that nothing defines gives none.

A call that's refused changes nothing, and fails with a `Problem`, which you can print or match:
`:unknown_table`, `:name_taken`, `:repeated_parent`, `:cycle`, `:clash`, `:has_children` or
`:not_in_order`. A `:clash` names the table that would have no order, and a circle of demands. Each
says that one table comes before another, and whether that's from the declared parents or from a
parent's order. problems.stet has the details.

Each edit is checked by itself, so changes that are only consistent together can be refused one by
one. To make them, clear the parents of those tables and all their descendants, children first. Then
give each its parents, parents first. If the result is consistent, no step is refused.

## Costs
A remembered lookup takes constant time, and any other walks the order. `set_parents` reorders only
the table and its descendants. Each table stores its whole order, so a chain's memory grows with the
square of its depth. On one machine, bench/main.stet added 100,000 tables in 0.1 s, and a chain of
5,000 in 0.6 s, with a peak of 310 MB while that chain was reordered. A remembered lookup through it
took 30 ns.

Three things cost more:
- **Linking children before their parents,** since each `set_parents` reorders all that's below it.
  A chain of 1,000 took 7 s that way, and twice as many take eight times as long. When you load a
  hierarchy, do parents first.
- **Thousands of parents for one table.** The time grows with the square of their number: 0.15 s for
  5,000, and 9 s for 40,000.
- **`overrides` in a deep hierarchy,** since it walks the order for each of the table's own keys.
  With 100,000 keys, it took 0.2 s at a depth of 100, and 10 s at 5,000.

## What's proved
**Orders**
- After any edits, each table's order is the C3 merge of its parents' orders and its list of parents,
  and only one order fits that description. So the table comes first, each ancestor is there once,
  and neither its parents nor any parent's own order are reversed.
- `order`, `parents`, `tables` and `has_table` report just what the hierarchy holds.

**Refusals**
- No good edit is refused. `add_table` is accepted if the name is free, and the parents exist and
  allow a consistent order. `set_parents` and `check_parents` succeed just when the tables that they
  name exist and every table would have a C3 order. `remove_table` succeeds just when the table
  exists and has no children.
- The `Problem` that those four fail with is true, names and all. A cycle's links would all exist. A
  clash's demands are made by the parents or orders that it names, as they would be after the edit,
  and they form a circle that no order can meet.
- A refused edit changes nothing.

**Accepted edits**
- `add_table` adds an empty table with the parents that were asked for, and changes nothing else.
- `set_parents` gives the table the parents that were asked for. It changes no entry, no other
  table's parents, and no order but those of the table and its descendants.
- `remove_table` removes that table and keeps none of its entries. The others keep their parents,
  orders and entries.
- `set` and `unset` change one entry, return its earlier value, and leave the other entries and the
  hierarchy alone.

**Lookups**
- `get` and `find` give the first definition along the order, and `find_next` the first after the
  given table, or none if there isn't one.
- `overrides` lists just the table's entries that hide an inherited one, each with all that it hides,
  nearest first. `keys` and `own_keys` list just the keys that they should.
- No remembered lookup is ever out of date. `get` and `remember` remember a lookup if it finds
  something, and it's kept until an edit that NOTES.md names, or `forget_lookups`.
- `get` and `find` answer a remembered lookup without fetching or searching the table's order. The
  time that it takes is only tested.

No call loops forever, and no index or internal lookup can panic.

The proofs are checked for Int keys and values. They assume that Stet's standard library does what it
says, and that memory doesn't run out.

## What's only tested
- Which `Problem` is given when several are true, that `check_parents` gives the same one as
  `set_parents`, the `Problem` from a call that reads a table or edits an entry, and the wording.
- That lists of tables and keys are in the order that's promised, and that they and `overrides` have
  no repeats.
- `remembered_count`, and that a new hierarchy is empty.
- That a remembered lookup stays quick in a deep chain, and an edit among many unrelated tables.

Tests compare the package with a plain model over thousands of random edits of 8 tables, and hundreds
of 40 tables with up to 16 parents each. They compare orders with published examples, and
test/large.stet runs 100,000 tables and a chain of 5,000. The times and the memory under Costs were
measured by hand.

The overflow of a 64-bit count, such as that of the tables ever added, is checked at run time.

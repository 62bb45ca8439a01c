# lineage
Keyed tables that inherit entries from several parents, for themes, item prototypes and document
styles. Each table's ancestors are put in C3 order, as Python does for classes, and a lookup takes
the first definition along that order. An edit that would leave any table without a consistent order
is refused, with the demands that clash.

Add it to a project with `stet add PATH/TO/THIS/FOLDER local/lineage`.

```stet
import local/lineage { Hierarchy }

fn main() {
  var themes = Hierarchy<Text, Text>.new()  // The types of the keys and of the values.
  themes.add_table("base")
  themes.add_table("dark", ["base"])
  themes.add_table("contrast", ["base"])
  themes.add_table("night", ["dark", "contrast"])
  themes.set("base", "text", "charcoal")
  themes.set("contrast", "text", "yellow")

  Console.print(themes.order("night").join(" > "))
  Console.print(themes.get("night", "text") else "unset")
  if themes.find_next("night", "text", after: "contrast") is some(next) {
    Console.print("{next.value}, from {next.table}")
  }

  themes.set_parents("contrast", ["dark"]) catch problem { Console.print("{problem}") }
}
```
```text
night > dark > contrast > base
yellow
charcoal, from base
night would have no consistent order: night lists dark before contrast, and contrast's order has contrast before dark
```
demo/main.stet is a longer example.

## Calls
| Call | What it does |
|-|-|
| `add_table(table, parents = [])` | Adds an empty table. Its parents have to exist, and earlier ones win. |
| `set_parents(table, parents)` | Replaces a table's parents, and reorders its descendants. |
| `check_parents(table, parents)` | Fails as `set_parents` would, but never makes the change. |
| `remove_table(table)` | Removes a table that has no children, with its entries. |
| `tables()`, `has_table(table)`, `parents(table)` | Describe the hierarchy. |
| `order(table)` | Lists the table, and then its ancestors in C3 order. |
| `set(table, key, value)`, `unset(table, key)` | Edit the table's own entry, and return the value that it had. |
| `get(table, key)` | Returns a copy of the first value along the order, and remembers where it was. |
| `find(table, key)` | Borrows that value, with the name of the table that defines it. |
| `find_next(table, key, after)` | The same, for the first definition after the table `after` in `table`'s order. |
| `overrides(table)` | Lists the table's own entries that hide inherited ones, each with all that it hides. |
| `keys(table)`, `own_keys(table)` | List its keys, with or without the inherited ones. |
| `remember(table, key)` | Remembers a lookup for `find`, which only reads and so can't do that itself. |
| `remembered_count()`, `forget_lookups()` | Count the remembered lookups, and free their memory. |

A key that nothing defines gives none. A call that's refused changes nothing, and fails with a
`Problem`, which you can print or match: `:unknown_table`, `:name_taken`, `:repeated_parent`,
`:cycle`, `:clash`, `:has_children` or `:not_in_order`. A `:clash` names the table that would have no
order, and a circle of demands. Each says that one table comes before another, and whether that's
from the declared parents or from a parent's order. problems.stet has the details.

## Costs
A remembered lookup takes constant time, and any other walks the order. `set_parents` reorders only
the table and its descendants. Each table stores its whole order, so a chain's memory grows with the
square of its depth. On one machine, bench/main.stet added 100,000 tables in 0.1 s, and a chain of
5,000 in 0.6 s, with a peak of 310 MB while that chain was reordered. A remembered lookup through it
took 30 ns.

## What's proved
- After any edits, each table's order is the C3 merge of its parents' orders and its list of parents.
  So the table comes first, each ancestor is there once, and neither its parents nor any parent's own
  order are reversed.
- An accepted `add_table` or `set_parents` gives the table the parents that were asked for. A refused
  edit changes nothing.
- The merge fails only with a circle of demands that its lists really make, and no order can meet
  such a circle.
- `get` and `find` give the first definition along the order, and `find_next` the first after the
  given table, or none if there isn't one. No remembered lookup is ever out of date.
- `set` and `unset` change one entry, and leave the others alone.
- No call loops forever.

Proofs that involve entries, or a `Hierarchy`'s own methods, are checked for Int keys and values.

## What's only tested
That good edits are accepted, which `Problem` a bad one gets, the names in a refusal or in a list of
tables, `check_parents`, what `remove_table` removes, `overrides` and the lists of keys. Tests compare
these with a plain model over thousands of random edits, and the orders with published examples. The
package's own indexes and counts are checked at run time, where only a bug in it could cause a panic.

# lineage
This package gives you keyed tables that inherit entries from several parents. It's for things like
themes, item prototypes and document styles, which often build on more than one base.

You add named tables, give each a list of parents, and set entries in them. The package puts each
table's ancestors in C3 order, as Python does for classes, and a lookup takes the first definition
along that order. An edit that would leave any table without a consistent order is refused, with the
demands that clash.

Add it to a project with `stet add PATH/TO/THIS/FOLDER local/lineage`. Then put this in
src/main.stet, and `stet run` prints the lines below it.

```stet
import local/lineage { Hierarchy }

fn main() {
  var themes = Hierarchy<Text, Text>.new()  // The types of the keys and of the values.
  themes.add_table("base")
  themes.add_table("dark", ["base"])
  themes.add_table("contrast", ["base"])
  themes.add_table("night", ["dark", "contrast"])
  themes.set("base", "text", "charcoal")
  themes.set("contrast", "text", "yellow")

  Console.print(themes.order("night").join(" > "))
  Console.print(themes.get("night", "text") else "unset")
  if themes.find_next("night", "text", after: "contrast") is some(next) {
    Console.print("{next.value}, from {next.table}")
  }

  themes.set_parents("contrast", ["dark"]) catch problem { Console.print("{problem}") }
}
```
```text
night > dark > contrast > base
yellow
charcoal, from base
night would have no consistent order: night lists dark before contrast, and contrast's order has contrast before dark
```
demo/main.stet is a longer example.

## Calls
| Call | What it does |
|-|-|
| `add_table(table, parents = [])` | Adds an empty table. Its parents have to exist, and earlier ones win. |
| `set_parents(table, parents)` | Replaces a table's parents, and reorders its descendants. |
| `check_parents(table, parents)` | Fails as `set_parents` would, but never makes the change. |
| `detach(table)` | Gives a table copies of all that it inherits, and no parents. It returns the tables to redraw. See Detaching. |
| `remove_table(table)` | Removes a table that has no children, with its entries. |
| `apply_batch(batch)` | Makes many edits as one, and reports the tables that they affect. See Batches. |
| `check_batch(batch)` | Reports or fails as `apply_batch` would, but changes nothing, and leaves you the batch. |
| `tables()`, `has_table(table)`, `parents(table)` | Describe the hierarchy. |
| `order(table)` | Lists the table, and then its ancestors in C3 order. |
| `set(table, key, value)`, `unset(table, key)` | Edit the table's own entry, and return the value that it had. |
| `get(table, key)` | Returns a copy of the first value along the order, and remembers where it was. |
| `find(table, key)` | Borrows that value, with the name of the table that defines it. |
| `find_next(table, key, after)` | The same, for the first definition after the table `after` in `table`'s order. |
| `overrides(table)` | Lists the table's own entries that hide inherited ones, each with all that it hides. |
| `keys(table)`, `own_keys(table)` | List its keys, with or without the inherited ones. |
| `remember(table, key)` | Remembers a lookup for `find`, which only reads and so can't do that itself. |
| `remembered_count()`, `forget_lookups()` | Count the remembered lookups, and free their memory. |

A Text key can be passed as a Str, and a List key as a slice, which is then copied for the call. A
key that nothing defines gives none.

A call that's refused changes nothing. Except for a batch, it fails with a `Problem`, which you can
print or match: `:unknown_table`, `:name_taken`, `:repeated_parent`, `:cycle`, `:clash`,
`:has_children` or `:not_in_order`. A `:clash` names the table that would have no order, and a
circle of demands. Each says that one table comes before another, and whether that's from the
declared parents or from a parent's order. problems.stet has the details.

## Batches
Each of those edits is checked by itself. To make many as one, as when files are reloaded, collect
them in a `Batch`. It applies whole or not at all, and reports which tables need redrawing.

```stet
import local/lineage { Batch, Hierarchy }

data ThemeFile { name: Text, parents: List<Text>, entries: List<(Text, Text)> }

// Makes the themes match the files. Pass all of them, in any order.
fn reload(edit themes: Hierarchy<Text, Text>, files: [ThemeFile]) {
  var batch = Batch<Text, Text>.new()

  // Starting afresh drops whatever has been deleted, and refuses two files of one name.
  for table in themes.tables() { batch.remove_table(table) }
  for file in files {
    batch.add_table(file.name, file.parents)
    for (key, value) in file.entries { batch.set(file.name, key, value) }
  }

  report = themes.apply_batch(batch) catch problem {
    Console.print("Nothing was reloaded: {problem}")
    return
  }

  Console.print("Redraw {(report.added + report.changed).join(", ")}")
  for table in report.removed { Console.print("Close {table}") }
}

fn main() {
  base = ThemeFile { name: "base", parents: [], entries: [("text", "charcoal")] }
  dark = ThemeFile { name: "dark", parents: ["base"], entries: [("text", "silver")] }
  night = ThemeFile { name: "night", parents: ["dark"], entries: [] }
  emptied_dark = ThemeFile { ..dark, entries: [] }

  var themes = Hierarchy<Text, Text>.new()
  reload(edit themes, [night, dark, base])
  reload(edit themes, [night, base])
  reload(edit themes, [dark, emptied_dark, base])
  reload(edit themes, [emptied_dark, base])
  Console.print(themes.get("dark", "text") else "unset")
}
```
```text
Redraw base, dark, night
Nothing was reloaded: night lists dark, which doesn't exist
Nothing was reloaded: step 6: there's already a table named dark
Redraw base, dark
Close night
charcoal
```
That adds every table again, so they all have to be redrawn. If you know which file has changed,
remove and add just its table, and the report lists only that table and its descendants.

A batch has `add_table`, `set_parents`, `remove_table`, `set` and `unset`, which take the same
arguments as a hierarchy's, and only record a step. Steps count in order, so a later one wins.
Parents are only names until the last step, and only the final hierarchy is judged. A table that's
removed and added again starts empty, and the tables that list its name inherit from the new one.

A refusal is a `BatchProblem`, which you can print or match. It's the first of these that's true:

| Case | What's wrong |
|-|-|
| `:bad_step(BadStep { position, problem })` | This is the first step, counted from 1, that adds a `:name_taken`, edits or removes an `:unknown_table`, or has a `:repeated_parent`. |
| `:missing_parent(MissingParent { table, parent })` | A table would list a parent that doesn't exist. |
| `:cycle(path)` | A table would inherit from itself. |
| `:clash(clash)` | A table would have no consistent order. |

A `Report` has three sorted lists of names: `added`, `removed` and `changed`. A table that exists
both before and after is changed if its order reads differently, or holds a table that a step added,
set an entry in or unset one in. Values aren't compared.

`apply_batch` takes the batch, even if it refuses it. If its values can't be copied and mustn't be
lost, call `check_batch` first. If that fails, `batch.give_up()` ends the batch and returns an
`Entry { table, key, value }` for each `set` step, in the order of the steps. That includes a value
that a later step would have replaced, unset or removed with its table. You can give up any batch
that you still hold, checked or not, and it never fails.

## Detaching
To keep a finished table as it is while its bases go on changing, detach it. It keeps its own
entries, gets a copy of each value that it only inherited, and is left with no parents.

```stet
import local/lineage { Hierarchy }

fn main() {
  var themes = Hierarchy<Text, Text>.new()
  themes.add_table("base")
  themes.add_table("dark", ["base"])
  themes.add_table("night", ["dark"])
  themes.set("base", "border", "thin")

  redraw = themes.detach("dark")
  Console.print("Redraw {redraw.join(", ")}")

  themes.set("base", "border", "wide")
  Console.print(themes.get("dark", "border") else "unset")
}
```
```text
Redraw dark, night
thin
```

Its children stay its children. A copy counts like any other entry, so it may hide what a descendant
used to get from a later parent. That's why the call returns the sorted names of the table and all
its descendants. If the table has no parents, nothing changes and the list is empty. A detached table
can be edited or given parents again, and the copies stay its own.

**To detach several tables, do children before their parents.** Otherwise a child can be frozen with
a value that it never showed. In the first example on this page, night's text is yellow. If you
detach dark first, dark gets a copy of base's charcoal, which hides the yellow, and detaching night
then keeps charcoal. Parents first is also far slower (see Costs). A child's `order` is always longer
than its parent's, so you can go from the longest order to the shortest.

Like `set_parents(table, [])`, a detach can be refused with a `:clash`. That happens if the table's
parents were all that kept a descendant's ancestors in an order which a table further down needs.
`check_parents(table, [])` tells you beforehand.

`detach` needs values that can be copied, and isn't a step of a batch.

## Releasing a program that uses it
Your release proves the calls that you use again, for your own types, and your claims can build on
them. Values can be functions, or hold them. A library that you build for another language can fail
with a `Problem` or a `BatchProblem`, and return a `Report`.

**If a claim of yours is about `check_parents` or `check_batch`, make that call somewhere in your
program too.** Otherwise the release can stop, saying that your claim "assumes a claim that isn't
confirmed".

## Costs
A remembered lookup takes constant time, and any other walks the order. `set_parents` reorders only
the table and its descendants. Each table stores its whole order, so a chain's memory grows with the
square of its depth. On one machine, bench/main.stet added 100,000 tables in 0.1 s, and a chain of
5,000 in 0.6 s, with a peak of 310 MB while that chain was reordered. A remembered lookup through it
took 30 ns.

A batch's time follows its steps and the tables that they affect, and checking one takes nearly as
long as applying it. Loading those 100,000 tables took 0.2 s and the chain 0.4 s, whether children
or parents came first. A batch of two steps among the 100,000 took under a microsecond.

A detach's time follows the table's ancestors, their entries and its descendants. Detaching 10,000 of
100,000 tables, each of which inherited 50 entries, took 0.06 s in all. Copying a million entries
from a chain of 5,000 took 0.15 s. Like `set_parents`, it also frees the remembered lookups.

Four things cost more:
- **Linking children before their parents,** since each `set_parents` reorders all that's below it.
  A chain of 1,000 took 7 s that way, and twice as many take eight times as long. When you load a
  hierarchy, use a batch, or do parents first.
- **Detaching parents before their children,** for the same reason. A chain of 2,000 took 29 s that
  way, against 0.08 s with children first.
- **Thousands of parents for one table.** The time grows with the square of their number: 0.15 s for
  5,000, and 9 s for 40,000.
- **`overrides` in a deep hierarchy,** since it walks the order for each of the table's own keys.
  With 100,000 keys, it took 0.2 s at a depth of 100, and 10 s at 5,000.

## What's proved
The proofs are checked here for Int keys and values. They assume that Stet's standard library does
what it says, and that memory doesn't run out. Below, a change is a single edit, a detach or a batch.

**Orders are right.**
- After any changes, each table's order is the C3 merge of its parents' orders and its list of
  parents, and only one order fits that description. So the table comes first, each ancestor is there
  once, and neither its parents nor any parent's own order are reversed.
- `order`, `parents`, `tables` and `has_table` report just what the hierarchy holds.

**Lookups follow the order.**
- `get` and `find` give the first definition along the order, and `find_next` the first after the
  given table, or none if there isn't one. No remembered lookup is ever out of date.
- `overrides` lists just the table's entries that hide an inherited one, each with all that it hides,
  nearest first. `own_keys` lists just the keys that the table defines, and `keys` adds those that it
  inherits.
- `get` and `remember` remember a lookup if it finds something. `get` and `find` then answer it
  without fetching or searching the table's order.
- A lookup is forgotten only if some table gains or loses its key, or by `set_parents`,
  `remove_table`, `detach` or `forget_lookups`. A batch's steps count as those calls do.

**A change is refused only for a true reason.**
- A refused change changes nothing.
- `add_table` is accepted if the name is free, and the parents exist and allow a consistent order.
  `set_parents`, `check_parents` and `detach` succeed just when the tables that they name exist and
  every table would have a C3 order. `remove_table` succeeds just when the table exists and has no
  children.
- When one of those calls or a batch is refused, the reason is true and names the right tables. A
  cycle's links would all exist. A clash's demands are made by the parents or orders that it names,
  as they would be after the change, and they form a circle that no order can meet.
- A batch with a bad step is refused, with the first such step and its position. Any other batch is
  refused only for a missing parent, a cycle or a clash in the final hierarchy.
- `check_batch` gives the same report or refusal as `apply_batch`.

**An accepted change does what was asked, and no more.**
- `add_table` adds an empty table with the given parents, `set_parents` replaces a table's parents,
  and `remove_table` removes a table and keeps none of its entries.
- `detach` leaves a table with no parents. Its own entries are just the keys that it had or
  inherited, each with the value that a lookup gave. If it had no parents, nothing changes, not even
  a remembered lookup.
- None of those four changes another table's parents or entries, or any order but those of the table
  and its descendants. `set_parents` changes no entry at all.
- `set` and `unset` change just one entry, and return its earlier value.
- A batch leaves just the tables, parents and entries that its steps lead to.
- While a table has no parents, no single edit or detach of another table changes its answers.

**What a call returns leaves nothing out.**
- A batch's report lists just the tables that were added, removed or changed. A table that it doesn't
  list answers every lookup as before.
- `detach` returns just the table and its descendants, or no names if the table had no parents.
- `give_up` returns the table, key and value of each `set` step, once and in order, and nothing else.

**No call loops forever,** and no index or internal lookup can panic. The overflow of a 64-bit count,
such as that of the tables ever added, is checked at run time.

## What's only tested
- Only tests check which reason a refusal gives when several are true, such as a batch's missing
  parent ahead of its cycle, and that `check_parents` gives the same one as `set_parents`. The same
  goes for the wording, and for the `Problem` from a call that reads a table or edits an entry.
- Tests check that lists of tables and keys come in the order that's promised, and that they and
  `overrides` have no repeats.
- They check that a new hierarchy is empty, and that a table with no parents keeps its answers
  through a batch that edits only other tables.
- They check `remembered_count`, that a detach forgets even the lookups that are still right, and
  which lookups stay remembered when a batch's `set_parents` steps change nothing.
- Speed isn't proved. test/large.stet runs 100,000 tables and a chain of 5,000. It checks that a
  remembered lookup stays quick in the chain, that an edit, a detach or a small batch stays quick
  among unrelated tables, and that a batch loads quickly children first. The times and the memory
  under Costs were measured by hand.
- It isn't proved that your program will release. slow/importers.py releases programs with values
  that are functions or hold one, claims about lookups, libraries for eight hosts, and the examples on
  this page. It takes some minutes, so it's run by hand.

Tests also compare the package with a plain model over thousands of random edits, batches and
detaches of 8 tables, and hundreds of edits of 40 tables with up to 16 parents each. Others compare
its orders with published examples.

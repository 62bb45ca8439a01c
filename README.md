# lineage
Keyed tables that inherit entries from several parents, for themes, item prototypes and document
styles. Each table's ancestors are put in C3 order, as Python does for classes, and a lookup takes
the first definition along that order. An edit that would leave any table without a consistent order
is refused, with the demands that clash.

Add it to a project with `stet add PATH/TO/THIS/FOLDER local/lineage`.

```stet
import local/lineage { Hierarchy }

fn main() {
  var themes = Hierarchy<Text, Text>.new()  // The types of the keys and of the values.
  themes.add_table("base")
  themes.add_table("dark", ["base"])
  themes.add_table("contrast", ["base"])
  themes.add_table("night", ["dark", "contrast"])
  themes.set("base", "text", "charcoal")
  themes.set("contrast", "text", "yellow")

  Console.print(themes.order("night").join(" > "))
  Console.print(themes.get("night", "text") else "unset")
  if themes.find_next("night", "text", after: "contrast") is some(next) {
    Console.print("{next.value}, from {next.table}")
  }

  themes.set_parents("contrast", ["dark"]) catch problem { Console.print("{problem}") }
}
```
```text
night > dark > contrast > base
yellow
charcoal, from base
night would have no consistent order: night lists dark before contrast, and contrast's order has contrast before dark
```
demo/main.stet is a longer example.

## Calls
| Call | What it does |
|-|-|
| `add_table(table, parents = [])` | Adds an empty table. Its parents have to exist, and earlier ones win. |
| `set_parents(table, parents)` | Replaces a table's parents, and reorders its descendants. |
| `check_parents(table, parents)` | Fails as `set_parents` would, but never makes the change. |
| `detach(table)` | Gives a table copies of all that it inherits, and no parents. It returns the tables to redraw. See Detaching. |
| `remove_table(table)` | Removes a table that has no children, with its entries. |
| `apply_batch(batch)` | Makes many edits as one, and reports the tables that they affect. See Batches. |
| `check_batch(batch)` | Reports or fails as `apply_batch` would, but changes nothing, and leaves you the batch. |
| `tables()`, `has_table(table)`, `parents(table)` | Describe the hierarchy. |
| `order(table)` | Lists the table, and then its ancestors in C3 order. |
| `set(table, key, value)`, `unset(table, key)` | Edit the table's own entry, and return the value that it had. |
| `get(table, key)` | Returns a copy of the first value along the order, and remembers where it was. |
| `find(table, key)` | Borrows that value, with the name of the table that defines it. |
| `find_next(table, key, after)` | The same, for the first definition after the table `after` in `table`'s order. |
| `overrides(table)` | Lists the table's own entries that hide inherited ones, each with all that it hides. |
| `keys(table)`, `own_keys(table)` | List its keys, with or without the inherited ones. |
| `remember(table, key)` | Remembers a lookup for `find`, which only reads and so can't do that itself. |
| `remembered_count()`, `forget_lookups()` | Count the remembered lookups, and free their memory. |

A Text key can be passed as a Str, and a List key as a slice, which is then copied for the call. A
key that nothing defines gives none.

A call that's refused changes nothing. Except for a batch, it fails with a `Problem`, which you can
print or match: `:unknown_table`, `:name_taken`, `:repeated_parent`, `:cycle`, `:clash`,
`:has_children` or `:not_in_order`. A `:clash` names the table that would have no order, and a
circle of demands. Each says that one table comes before another, and whether that's from the
declared parents or from a parent's order. problems.stet has the details.

Values can be functions, or hold them. A library that you build for another language can fail with a
`Problem` or a `BatchProblem`, and return a `Report`.

## Batches
Each of those edits is checked by itself. To make many as one, as when files are reloaded, collect
them in a `Batch`. It applies whole or not at all, and reports which tables need redrawing.

```stet
import local/lineage { Batch, Hierarchy }

data ThemeFile { name: Text, parents: List<Text>, entries: List<(Text, Text)> }

// The files can come in any order.
fn reload(edit themes: Hierarchy<Text, Text>, files: [ThemeFile]) {
  var batch = Batch<Text, Text>.new()
  for file in files {
    // This drops the entries that the file no longer has. The table's children stay its children.
    if themes.has_table(file.name) { batch.remove_table(file.name) }
    batch.add_table(file.name, file.parents)
    for (key, value) in file.entries { batch.set(file.name, key, value) }
  }

  report = themes.apply_batch(batch) catch problem {
    Console.print("Nothing was reloaded: {problem}")
    return
  }

  Console.print("Redraw {(report.added + report.changed).join(", ")}")
}

fn main() {
  var themes = Hierarchy<Text, Text>.new()
  reload(edit themes, [
    ThemeFile { name: "night", parents: ["dark"], entries: [] },
    ThemeFile { name: "dark", parents: ["base"], entries: [("text", "silver")] },
    ThemeFile { name: "base", parents: [], entries: [("text", "charcoal")] },
  ])

  reload(edit themes, [ThemeFile { name: "dark", parents: ["base"], entries: [] }])
  reload(edit themes, [ThemeFile { name: "dark", parents: ["paper"], entries: [] }])
  Console.print(themes.get("night", "text") else "unset")
}
```
```text
Redraw base, dark, night
Redraw dark, night
Nothing was reloaded: dark lists paper, which doesn't exist
charcoal
```

A batch has `add_table`, `set_parents`, `remove_table`, `set` and `unset`, which take the same
arguments as a hierarchy's, and only record a step. Steps count in order, so a later one wins.
Parents are only names until the last step, and only the final hierarchy is judged. A table that's
removed and added again starts empty, and the tables that list its name inherit from the new one.

A refusal is a `BatchProblem`, which you can print or match. It's the first of these that's true:

| Case | What's wrong |
|-|-|
| `:bad_step(BadStep { position, problem })` | This is the first step, counted from 1, that adds a `:name_taken`, edits or removes an `:unknown_table`, or has a `:repeated_parent`. |
| `:missing_parent(MissingParent { table, parent })` | A table would list a parent that doesn't exist. |
| `:cycle(path)` | A table would inherit from itself. |
| `:clash(clash)` | A table would have no consistent order. |

A `Report` has three sorted lists of names: `added`, `removed` and `changed`. A table that exists
both before and after is changed if its order reads differently, or holds a table that a step added,
set an entry in or unset one in. Values aren't compared.

`apply_batch` takes the batch, even if it refuses it. If its values can't be copied and mustn't be
lost, call `check_batch` first. If that fails, `batch.give_up()` ends the batch and returns an
`Entry { table, key, value }` for each `set` step, in the order of the steps. That includes a value
that a later step would have replaced, unset or removed with its table. You can give up any batch
that you still hold, checked or not, and it never fails.

## Detaching
To keep a finished table as it is while its bases go on changing, detach it. It keeps its own
entries, gets a copy of each value that it only inherited, and is left with no parents.

```stet
import local/lineage { Hierarchy }

fn main() {
  var themes = Hierarchy<Text, Text>.new()
  themes.add_table("base")
  themes.add_table("dark", ["base"])
  themes.add_table("night", ["dark"])
  themes.set("base", "border", "thin")

  redraw = themes.detach("dark")
  Console.print("Redraw {redraw.join(", ")}")

  themes.set("base", "border", "wide")
  Console.print(themes.get("dark", "border") else "unset")
}
```
```text
Redraw dark, night
thin
```

Its children stay its children. A copy counts like any other entry, so it may hide what a descendant
used to get from a later parent. That's why the call returns the sorted names of the table and all
its descendants. If the table has no parents, nothing changes and the list is empty. A detached table
can be edited or given parents again, and the copies stay its own.

Like `set_parents(table, [])`, a detach can be refused with a `:clash`. That happens if the table's
parents were all that kept a descendant's ancestors in an order which a table further down needs.
`check_parents(table, [])` tells you beforehand.

`detach` needs values that can be copied, and isn't a step of a batch.

## Costs
A remembered lookup takes constant time, and any other walks the order. `set_parents` reorders only
the table and its descendants. Each table stores its whole order, so a chain's memory grows with the
square of its depth. On one machine, bench/main.stet added 100,000 tables in 0.1 s, and a chain of
5,000 in 0.6 s, with a peak of 310 MB while that chain was reordered. A remembered lookup through it
took 30 ns.

A batch's time follows its steps and the tables that they affect, and checking one takes nearly as
long as applying it. Loading those 100,000 tables took 0.2 s and the chain 0.4 s, whether children
or parents came first. A batch of two steps among the 100,000 took under a microsecond.

A detach's time follows the table's ancestors, their entries and its descendants. Detaching 10,000 of
100,000 tables, each of which inherited 50 entries, took 0.06 s in all. Copying a million entries
from a chain of 5,000 took 0.15 s. Like `set_parents`, it also frees the remembered lookups.

Three things cost more:
- **Linking children before their parents,** since each `set_parents` reorders all that's below it.
  A chain of 1,000 took 7 s that way, and twice as many take eight times as long. When you load a
  hierarchy, use a batch, or do parents first.
- **Thousands of parents for one table.** The time grows with the square of their number: 0.15 s for
  5,000, and 9 s for 40,000.
- **`overrides` in a deep hierarchy,** since it walks the order for each of the table's own keys.
  With 100,000 keys, it took 0.2 s at a depth of 100, and 10 s at 5,000.

## What's proved
The proofs here are checked for Int keys and values. They assume that Stet's standard library does
what it says, and that memory doesn't run out. Your own release proves the calls that you use again,
for your types, and your own claims can build on them. If a claim of yours is about `check_parents` or
`check_batch`, make that call somewhere in your program too. Otherwise the release can stop, saying
that it "assumes a claim that isn't confirmed".

**Orders**
- After any edits, each table's order is the C3 merge of its parents' orders and its list of parents,
  and only one order fits that description. So the table comes first, each ancestor is there once,
  and neither its parents nor any parent's own order are reversed.
- `order`, `parents`, `tables` and `has_table` report just what the hierarchy holds.

**Refusals**
- No good edit is refused. `add_table` is accepted if the name is free, and the parents exist and
  allow a consistent order. `set_parents` and `check_parents` succeed just when the tables that they
  name exist and every table would have a C3 order. `remove_table` succeeds just when the table
  exists and has no children.
- When one of those four calls is refused, its `Problem` gives a true reason and names the right
  tables. A cycle's links would all exist. A clash's demands are made by the parents or orders that
  it names, as they would be after the edit, and they form a circle that no order can meet.
- A refused edit changes nothing.

**Accepted edits**
- `add_table` adds an empty table with the parents that were asked for, and changes nothing else.
- `set_parents` gives the table the parents that were asked for. It changes no entry, no other
  table's parents, and no order but those of the table and its descendants.
- `remove_table` removes that table and keeps none of its entries. The others keep their parents,
  orders and entries.
- `set` and `unset` change one entry, return its earlier value, and leave the other entries and the
  hierarchy alone.

**Batches**
- A refused batch changes nothing. If a step is bad, the refusal gives the first such step and its
  position. Otherwise it gives a missing parent, a cycle or a clash that the final hierarchy would
  really have.
- An accepted batch has no bad step, and leaves just the tables, parents and entries that its steps
  lead to. What's proved of orders and lookups still holds, so they're those of that hierarchy,
  however it was built.
- The report lists just the tables that were added, removed or changed. A table that it doesn't list
  answers every lookup as before.
- `check_batch` gives the same report or refusal as `apply_batch`.
- A batch with no `set_parents` or `remove_table` step keeps the remembered lookups of each key that
  it doesn't newly define or undefine in some table.
- `give_up` returns the table, key and value of each `set` step, once and in order, and nothing else.

**Detaching**
- A detached table has no parents, and its order is just itself. Its own entries are just the keys
  that it had or inherited, each with the value that a lookup gave.
- No other table's parents or entries change, and no order but those of the table and its
  descendants. Those are just the tables that the call returns.
- If the table has no parents, the call succeeds, returns no names and changes nothing, not even a
  remembered lookup. Otherwise it succeeds just when the table exists and every table would still
  have a C3 order. A refusal's `Problem` is true, and nothing changes.
- While a table has no parents, no single edit to another table changes its answers. That a batch
  doesn't either is only tested.

**Lookups**
- `get` and `find` give the first definition along the order, and `find_next` the first after the
  given table, or none if there isn't one.
- `overrides` lists just the table's entries that hide an inherited one, each with all that it hides,
  nearest first. `own_keys` lists just the keys that the table defines, and `keys` adds those that it
  inherits.
- No remembered lookup is ever out of date.
- `get` and `remember` remember a lookup if it finds something. It's forgotten only if some table
  gains or loses that key, or by `set_parents`, `remove_table`, `detach` or `forget_lookups`.
- `get` and `find` answer a remembered lookup without fetching or searching the table's order. The
  time that it takes is only tested.

No call loops forever, and no index or internal lookup can panic.

## What's only tested
- Which `Problem` is given when several are true, that `check_parents` gives the same one as
  `set_parents`, the `Problem` from a call that reads a table or edits an entry, and the wording.
- That a batch's missing parent is given ahead of its cycle, and that ahead of its clash, and which
  lookups stay remembered when its `set_parents` steps change nothing.
- That lists of tables and keys, a report's and a detach's too, are in the order that's promised, and
  that they and `overrides` have no repeats.
- `remembered_count`, that a detach forgets even the lookups that are still right, and that a new
  hierarchy is empty.
- That a remembered lookup stays quick in a deep chain, and an edit, a detach or a small batch among
  many unrelated tables, and that a batch loads quickly children first.
- That programs which import the package release. slow/importers.py tries values that are functions
  or hold one, claims about lookups, and libraries for eight hosts. It takes some minutes, so it's
  run by hand.

Tests compare the package with a plain model over thousands of random edits, batches and detaches of
8 tables, and hundreds of edits of 40 tables with up to 16 parents each. They compare orders with
published examples, and test/large.stet runs 100,000 tables and a chain of 5,000. The times and the
memory under Costs were measured by hand.

The overflow of a 64-bit count, such as that of the tables ever added, is checked at run time.

# Reviews

## 2027-01-07, at b3f38bf
Two bugs, both of which stop a program from being released if its values hold functions. No order,
lookup, report or refusal was wrong.

### Bugs
The right answer for both is a release. SPEC.md promises tables "of any values", for programs that
import the package, and an item's prototype may well hold a behavior. A program that keeps the same
function in a plain Map releases. Each program below is the whole of src/main.stet, after
`stet add PATH local/lineage`. Both also fail at ef7b6c7, before detaching was added.

**1. A program that applies a batch can't be released if its values are records with a function.**
```stet
import local/lineage { Batch, Hierarchy }

data Rule { f: fn(Int) -> Int }

fn double(n: Int) -> Int { n * 2 }

fn main() {
  var items = Hierarchy<Text, Rule>.new()
  var batch = Batch<Text, Rule>.new()
  batch.add_table("sword")
  batch.set("sword", "damage", Rule { f: double })
  Console.print(items.apply_batch(batch).added.join(", "))
}
```
`stet run` prints `sword`, but `stet release` builds nothing:
```text
deps/local.lineage/revisions.stet:421: not proved: its proof doesn't get past `Hierarchy.check_batch`, and Stet can't say why.
release: FAILED: the claim at deps/local.lineage/revisions.stet:421 isn't proved.
```
It's the same for a Frozen record or a bare function, where `--thorough` didn't help. Some programs
are stopped at lineage.stet:538 instead, even with an empty batch. With `set`, `get`, `detach` or
`check_batch`, and no `apply_batch`, a program with these values releases.

**2. A program that calls `set` can't be released if its values are functions.**
```stet
import local/lineage { Hierarchy }

fn double(n: Int) -> Int { n * 2 }

fn main() {
  var items = Hierarchy<Text, fn(Int) -> Int>.new()
  items.add_table("sword")
  _ = items.set("sword", "damage", double)
  Console.print(items.own_keys("sword").join(", "))
}
```
`stet run` prints `damage`, but `stet release` builds nothing:
```text
deps/local.lineage/entries.stet:38: not proved: no proof was found. The search got stuck where the function ends at line 40.
release: FAILED: the claim at deps/local.lineage/entries.stet:38 isn't proved.
```

### For the owner to decide
- **Detaching several tables can freeze a value that the user never saw.** With the ticket's four
  tables, night's text is yellow. Detach them all in the order of `tables()`, and it's charcoal for
  good. Detach night first, and it stays yellow. That follows from the ticket's case 4, but README.md
  doesn't say to detach children first.
- **Detaching a whole chain parents first is slow.** It took 3.6 s for 1,000 tables, 28 s for 2,000,
  and 8 minutes for 5,000 on a busy machine. Children first, the 5,000 took 0.08 s. It's like the
  slow linking that you accepted, but README.md doesn't list it, and no batch can do it instead.
- **A detach can be refused with a clash,** which the ticket doesn't mention. This is the open
  question in NOTES.md. It happened in 27 of some 5,400 random detaches, and rightly each time.
- **A detach forgets the remembered lookups of unrelated tables,** as README.md says, so its time
  does follow their number. One that takes 0.01 ms took 17 ms with 11 million remembered.

### What I tried
- 160,000 random edits, batches, detaches and lookups through an importer, against Python's own
  class order. They had up to 32 tables, with empty, accented and NUL-bearing names, Text keys and
  optional values. Orders, lookups, overrides, reports, kinds of refusal and counts of remembered
  lookups all matched.
- Releasing importers with other types. Tuple, variant, optional and Decimal keys all release. So do
  values that are floats, recursive variants, Frozen text, Maps, Sets, Deques, Boxes, arrays,
  Durations or can't be copied.
- README.md's three examples, which print what it shows.
- Times with 10,000 to a million tables, a million keys, keys that are multiples of large powers of
  two, a cycle through 5,000 tables, and a clash of 5,000 demands.
- Each sentence under "What's proved", against its claims. In a scratch copy, `stet prove` refused an
  endless loop and a bad index that I planted in code which only `apply_batch` reaches.

## 2027-01-07, at 1462df8
A second look, where the review above didn't go. One bug, which stops a program from being released
if it makes a claim about a lookup. No order, lookup, report or refusal was wrong.

### Bugs
**1. A program can't be released if a claim of its own is about what `find`, `find_next` or
`overrides` returns.** This is the whole of src/main.stet, after `stet add PATH local/lineage`:
```stet
import local/lineage { Hierarchy, Problem }

fn paint(edit themes: Hierarchy<Text, Text>, name: Str) fails Problem {
  claim if succeeds { themes.find(name, "text") is not none }

  themes.set(name, "text", "yellow")
}

fn main() {
  var themes = Hierarchy<Text, Text>.new()
  themes.add_table("base")
  paint(edit themes, "base")
}
```
The right answer is a release. The claim follows from what README.md calls proved of `set` and
`find`, and the same function is proved when it's put in the package's own proved.stet. The program
runs under `stet run`, but `stet release` builds nothing, and doesn't say which claim it lacks:
```text
src/main.stet:4: not proved: the prover wasn't run on it, because it assumes a claim that isn't confirmed
release: FAILED: the claim at src/main.stet:4 isn't proved.
```
It's the same with Int keys and values, with `--thorough`, after `stet prove deps`, and at 02fa921,
before batches. So are these true claims on a function that only calls `detach`: `find` gives the same
value as before, `find_next` gives none, and `overrides` is empty. Claims about `has_table`, `parents`,
`order`, `keys` and `own_keys` do release. I couldn't tell whether the fault is the package's or Stet's.

### For the owner to decide
- **`check_batch` doesn't always save values that can't be copied,** though README.md says to call it
  if they mustn't be lost. No call takes a value or a step back out of a batch. I set a `unique`
  voucher in one, and then added dark with the parents base, base. The check refused that step, and
  still did after later steps corrected dark's parents and removed it. That batch can never be
  applied, so its voucher can only be dropped.
- **README.md's `reload` example lets one file silently replace another.** Two files that are both
  named dark are refused on a first load. If dark is already loaded, they're accepted, and the first
  one's entries are lost. The example also keeps a table whose file has been deleted.
- **A library for Python can't pass on a `Problem` or return a `Report`.** With an `export fn` that
  does, `stet release --lib python` says `not-exportable`, as the type "isn't pub, or that's in a
  private module". An export that fails with a `Problem` releases for C and JavaScript, and a small
  package of my own had no such trouble in Python. Failing with a type of your own works.

### What I tried
- Releasing importers that make every call, with 15 more pairs of key and value types. Those included
  ranged, distinct, recursive and array keys, JSON trees, records with claims, hierarchies as values,
  and two kinds of hierarchy in one program. All released.
- Releasing for JavaScript, which I ran, and for Wasm and ARM, which I didn't. Importers with
  `must terminate` or `must only panic explicitly` release. One with `must not panic` doesn't, because
  of the 64-bit counts that README.md mentions.
- 200 tasks that share a hierarchy, a saved copy that's restored after edits, and names with line
  breaks and escapes in a logged refusal, which come out quoted.
- 400,000 random edits, for gaps that README.md lists as only tested. `check_parents` gave the same
  refusal as `set_parents` and `detach`. No batch reached another table that had no parents, or forgot
  a lookup when its parents ended as they were. `keys` had nearer tables' first, and neither it nor
  `overrides` had repeats.
- Times for dense shapes: 1,000 tables that each list all their ancestors, 50 layers of 50, 20,000
  tables of 50 parents, a cycle through a million, and a hierarchy that had shrunk from a million
  tables. The slowest took 2.2 s.
- Memory. It stayed at 13 MB through a million rounds of batches, refusals, detaches and removals.
  100,000 tables with 5 million remembered lookups took 247 MB.

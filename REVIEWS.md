# Reviews

## 2027-01-07, at b3f38bf
Two bugs, both of which stop a program from being released if its values hold functions. No order,
lookup, report or refusal was wrong.

### Bugs
The right answer for both is a release. SPEC.md promises tables "of any values", for programs that
import the package, and an item's prototype may well hold a behavior. A program that keeps the same
function in a plain Map releases. Each program below is the whole of src/main.stet, after
`stet add PATH local/lineage`. Both also fail at ef7b6c7, before detaching was added.

**1. A program that applies a batch can't be released if its values are records with a function.**
```stet
import local/lineage { Batch, Hierarchy }

data Rule { f: fn(Int) -> Int }

fn double(n: Int) -> Int { n * 2 }

fn main() {
  var items = Hierarchy<Text, Rule>.new()
  var batch = Batch<Text, Rule>.new()
  batch.add_table("sword")
  batch.set("sword", "damage", Rule { f: double })
  Console.print(items.apply_batch(batch).added.join(", "))
}
```
`stet run` prints `sword`, but `stet release` builds nothing:
```text
deps/local.lineage/revisions.stet:421: not proved: its proof doesn't get past `Hierarchy.check_batch`, and Stet can't say why.
release: FAILED: the claim at deps/local.lineage/revisions.stet:421 isn't proved.
```
It's the same for a Frozen record or a bare function, where `--thorough` didn't help. Some programs
are stopped at lineage.stet:538 instead, even with an empty batch. With `set`, `get`, `detach` or
`check_batch`, and no `apply_batch`, a program with these values releases.

**2. A program that calls `set` can't be released if its values are functions.**
```stet
import local/lineage { Hierarchy }

fn double(n: Int) -> Int { n * 2 }

fn main() {
  var items = Hierarchy<Text, fn(Int) -> Int>.new()
  items.add_table("sword")
  _ = items.set("sword", "damage", double)
  Console.print(items.own_keys("sword").join(", "))
}
```
`stet run` prints `damage`, but `stet release` builds nothing:
```text
deps/local.lineage/entries.stet:38: not proved: no proof was found. The search got stuck where the function ends at line 40.
release: FAILED: the claim at deps/local.lineage/entries.stet:38 isn't proved.
```

### For the owner to decide
- **Detaching several tables can freeze a value that the user never saw.** With the ticket's four
  tables, night's text is yellow. Detach them all in the order of `tables()`, and it's charcoal for
  good. Detach night first, and it stays yellow. That follows from the ticket's case 4, but README.md
  doesn't say to detach children first.
- **Detaching a whole chain parents first is slow.** It took 3.6 s for 1,000 tables, 28 s for 2,000,
  and 8 minutes for 5,000 on a busy machine. Children first, the 5,000 took 0.08 s. It's like the
  slow linking that you accepted, but README.md doesn't list it, and no batch can do it instead.
- **A detach can be refused with a clash,** which the ticket doesn't mention. This is the open
  question in NOTES.md. It happened in 27 of some 5,400 random detaches, and rightly each time.
- **A detach forgets the remembered lookups of unrelated tables,** as README.md says, so its time
  does follow their number. One that takes 0.01 ms took 17 ms with 11 million remembered.

### What I tried
- 160,000 random edits, batches, detaches and lookups through an importer, against Python's own
  class order. They had up to 32 tables, with empty, accented and NUL-bearing names, Text keys and
  optional values. Orders, lookups, overrides, reports, kinds of refusal and counts of remembered
  lookups all matched.
- Releasing importers with other types. Tuple, variant, optional and Decimal keys all release. So do
  values that are floats, recursive variants, Frozen text, Maps, Sets, Deques, Boxes, arrays,
  Durations or can't be copied.
- README.md's three examples, which print what it shows.
- Times with 10,000 to a million tables, a million keys, keys that are multiples of large powers of
  two, a cycle through 5,000 tables, and a clash of 5,000 demands.
- Each sentence under "What's proved", against its claims. In a scratch copy, `stet prove` refused an
  endless loop and a bad index that I planted in code which only `apply_batch` reaches.

# Notes

## Rules that must always hold
1. A table's order is the C3 order. The table comes first, each ancestor is there once, and neither
   the parents that I declared nor any parent's own order are reversed.
2. A lookup gives me the first definition along that order, and a next lookup the first one after
   the table that I name.
3. A remembered lookup never gives me an answer that a fresh one wouldn't, and asking for it again
   takes no longer in a larger hierarchy.
4. An edit, a detach or a batch applies whole or not at all. One that would leave any table without
   a consistent order is refused with a clash, and a refused one changes nothing.
5. A change is refused only for a true reason, which the refusal names. A clash shows me demands
   that are really made, and that can't all be met. A batch's reason is a bad step, or a fault in
   the final hierarchy.
6. An accepted change touches only what I asked it to, and the orders that follow from that. No other
   table, list of parents or entry is lost or altered, even by a detach.
7. A removed table's entries are freed, and never show up in a later table.
8. After a batch, every order and lookup is what I'd get by building the final hierarchy from
   scratch, and a table that its report doesn't list answers every lookup as before.
9. A table that I detach has just the keys that it had or inherited, each with the same value.
10. While a table has no parents, no edit to another table changes its answers.
11. A batch that I give up returns each value that I put in it, exactly once.
12. Whether a table's values are functions, or hold one, makes no difference to whether my program
    releases.

## Other rules
- Any text is a table's name, even an empty one, and names are compared and sorted byte for byte.
- If a change would break several tables, the refusal names one, whose parents would all still have
  orders. A single edit and a batch of the same edit may name different ones.
- A single edit is refused for the first parent in its list that's unknown or repeated. A batch's
  step that's bad in two ways is refused for its table's name, and not for its repeated parent.
- A refused `set` drops the value that it was given, even one that can't be copied.
- A step that unsets a key which isn't there still counts for the report, so the table and its
  descendants are listed as changed.
- An entry overrides an inherited one even if their values are equal.
- Only lookups that find something are remembered, and `find_next` never is.
- Adding or removing a definition forgets every remembered lookup of that key. An accepted
  `set_parents` or `remove_table` forgets them all, and so does detaching a table that has parents.
  Replacing a value or adding a table forgets none.
- An accepted batch forgets at most what its steps would singly. A `set_parents` step forgets none if
  the table ends with the parents that it had.

# Notes

## Rules that must always hold
1. A table comes before its parents, and its parents stay in the order that I declared.
2. A table's order is the C3 order: it has each ancestor once, and never reverses a parent's order.
3. A lookup gives me the first definition along that order, and a next lookup the first one after
   the table that I name.
4. A change that would leave any table without a consistent order is refused, and a refused change
   changes nothing.
5. A refusal shows me demands that are really made, and that can't all be met.
6. A remembered lookup never gives me an answer that a fresh one wouldn't, and asking for it again
   takes no longer in a larger hierarchy.
7. A change is refused only for a real reason, which the refusal names.
8. An accepted change touches only what I asked it to, and the orders that follow from that. No other
   table, list of parents or entry is lost or altered.
9. A removed table's entries are freed, and never show up in a later table.
10. A batch applies whole or not at all, and is refused only for a true reason: a bad step, or a fault
    in the final hierarchy.
11. After a batch, every order and lookup, remembered or not, is what I'd get by building the final
    hierarchy from scratch.
12. A table that a batch's report doesn't list answers every lookup as before.
13. A table that I detach has just the keys that it had or inherited, each with the same value.
14. While a table has no parents, no edit to another table changes its answers.
15. Detaching changes no other table's parents or own entries.
16. A detach that would leave a descendant with no consistent order is refused with a clash.
17. A batch that I give up returns each value that I put in it, exactly once.
18. Whether a table's values are functions, or hold one, makes no difference to whether my program
    releases.

## Other rules
- Any text is a table's name, even an empty one, and names are compared byte for byte.
- If an edit would break several tables, the refusal names one, whose parents would all still have
  orders. Its demands quote those orders as they would be after the edit.
- A refused `set` or `apply_batch` drops the values that it was given, even those that can't be
  copied. `check_batch` drops none.
- A step that's bad in two ways is refused for its table's name, and not for its repeated parent.
- A step that unsets a key which isn't there still counts for the report, so the table and its
  descendants are listed as changed.
- An entry overrides an inherited one even if their values are equal.
- Adding or removing a definition forgets every remembered lookup of that key. An accepted
  `set_parents` or `remove_table` forgets them all, and so does detaching a table that has parents.
  Replacing a value or adding a table forgets none.
- An accepted batch forgets at most what its steps would singly. A `set_parents` step forgets none if
  the table ends with the parents that it had.
- Only lookups that find something are remembered, and `find_next` never is.

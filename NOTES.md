# Notes

## Open questions
- The spec doesn't say what removing a table does to its children. Removal is refused while it has
  any, so that no table loses entries unnoticed.
- "The entries a table overrides" is read as the inherited definitions that the table's own entries
  hide. Where one parent's entry hides another parent's, the child overrides nothing.
- Should several tables be able to change parents in one checked edit? Today each edit is checked by
  itself, so a swap in two tables that share a descendant takes the steps in README.md. If the goal
  turns out to clash, the caller is left partway, unless they worked on a copy.

## Rules that must always hold
1. A table comes before its parents, and its parents stay in the order that I declared.
2. A table's order is the C3 order: it has each ancestor once, and never reverses a parent's order.
3. A lookup gives me the first definition along that order, and a next lookup the first one after
   the table that I name.
4. A change that would leave any table without a consistent order is refused, and a refused change
   changes nothing.
5. A refusal shows me demands that are really made, and that can't all be met.
6. A remembered lookup never gives me an answer that a fresh one wouldn't, and asking for it again
   takes no longer in a larger hierarchy.
7. A change is refused only for a real reason, which the refusal names.
8. An accepted change touches only what I asked it to, and the orders that follow from that. No other
   table, list of parents or entry is lost or altered.
9. A removed table's entries are freed, and never show up in a later table.

## Other rules
- Any text is a table's name, even an empty one, and names are compared byte for byte.
- If an edit would break several tables, the refusal names one, whose parents would all still have
  orders. Its demands quote those orders as they would be after the edit.
- A refused `set` drops the value that it was given, even one that can't be copied.
- An entry overrides an inherited one even if their values are equal.
- Adding or removing a definition forgets every remembered lookup of that key. An accepted
  `set_parents` or `remove_table` forgets them all. Replacing a value or adding a table forgets none.
- Only lookups that find something are remembered, and `find_next` never is.

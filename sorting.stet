// Puts tables after their parents, or finds a cycle that makes that impossible.
//
// It's a depth-first walk that looks at each link once. It keeps its own stack, since a chain can
// be of any length.

// The path begins and ends with the same table, and each table has the next as a parent.
pub data Cycle { path: List<Int> }

// A table whose first `checked` parents need no more work.
type Visit { table: Int, checked: Size }

// Sorts the map's keys. A parent that isn't a key is left out.
pub fn parents_first(parents: Map<Int, List<Int>>) -> List<Int> fails Cycle {
  // A table that's in neither set is on the path, where each table is a child of the next.
  var unseen = Set.of(parents.keys()), sorted = Set<Int>(), path = List<Visit>()
  while not (path.is_empty() and unseen.is_empty()) {
    decreases 2 * unseen.size + path.size

    next = if path.pop() is some(visit) {
      rest = parents[visit.table][visit.checked..]
      at = rest.find_where(parent => parents.has(parent) and not sorted.has(parent)) else {
        sorted.add(visit.table)
        continue
      }

      path.push(Visit { table: visit.table, checked: visit.checked + at })
      rest[at]
    } else {
      unseen.key_at(0)
    }

    if not unseen.swap_remove(next) { fail close_cycle(path, next) }
    path.push(Visit { table: next, checked: 0 })
  }

  sorted.into_list()
}

// `parent` is on the path, and is a parent of the path's last table.
fn close_cycle(path: [Visit], parent: Int) -> Cycle {
  start = path.find_where(visit => visit.table == parent) else panic("the parent is on the path")
  Cycle { path: path[start..].map(visit => visit.table) + [parent] }
}

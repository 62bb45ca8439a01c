// Puts tables after their parents, or finds a cycle that makes that impossible.
//
// It's a depth-first walk that looks at each link once. It keeps its own stack, since a chain can
// be of any length.

// The path begins and ends with the same table, and each table has the next as a parent.
pub data Cycle { path: List<Int> }

// A table whose first `checked` parents need no more work.
type Visit { table: Int, checked: Size }

// Sorts the map's keys. A parent that isn't a key is left out.
pub fn parents_first(parents: Map<Int, List<Int>>) -> List<Int> fails Cycle {
  claim if succeeds { is_sorted(parents, result) }
  claim if succeeds {
    every table: Int { result.has(table) == parents.has(table) }
  }

  claim if fails cycle { is_cycle(parents, cycle.path) }

  // A table that's in neither set is on the path, where each table is a child of the next.
  var unseen = Set.of(parents.keys()), sorted = Set<Int>(), path = List<Visit>()
  while not (path.is_empty() and unseen.is_empty()) {
    invariant every table in unseen { parents.has(table) and not sorted.has(table) }
    invariant every table in sorted { parents.has(table) }
    invariant every table, _ in parents {
      unseen.has(table) or sorted.has(table) or any visit in path { visit.table == table }
    }

    invariant every visit in path {
      is_checked(parents, sorted, visit)
        and not unseen.has(visit.table)
        and not sorted.has(visit.table)
    }

    invariant every j in 0..path.size {
      every i in 0..j { path[i].table != path[j].table }
    }

    invariant every at in 1..path.size { is_link(parents, path[at - 1].table, path[at].table) }
    invariant is_sorted(parents, sorted.keys())
    decreases 2 * unseen.size + path.size

    next = if path.pop() is some(visit) {
      rest = parents[visit.table][visit.checked..]
      at = rest.find_where(parent => parents.has(parent) and not sorted.has(parent)) else {
        spec before = sorted.keys()
        prove every parent in parents[visit.table] { not parents.has(parent) or sorted.has(parent) }
        prove every parent in parents[visit.table] { not parents.has(parent) or before.has(parent) }
        proof stays_sorted(parents, before, visit.table)
        sorted.add(visit.table)
        prove sorted.keys() == before + [visit.table]
        continue
      }

      path.push(Visit { table: visit.table, checked: visit.checked + at })
      rest[at]
    } else {
      unseen.key_at(0)
    }

    if not unseen.swap_remove(next) { fail close_cycle(path, next) }
    path.push(Visit { table: next, checked: 0 })
  }

  sorted.into_list()
}

// `parent` is on the path, and is a parent of the path's last table.
fn close_cycle(path: [Visit], parent: Int) -> Cycle {
  proved require any visit in path { visit.table == parent }
  claim never panics

  start = path.find_where(visit => visit.table == parent) else panic("the parent is on the path")
  Cycle { path: path[start..].map(visit => visit.table) + [parent] }
}

// The claims above are written in terms of these definitions, which are never compiled.

// No table comes twice, and each comes after those of its parents that are keys.
pub spec fn is_sorted(parents: Map<Int, List<Int>>, tables: [Int]) -> Bool {
  every at, table in tables {
    parents.has(table)
      and not tables[..at].has(table)
      and every parent in parents[table] { not parents.has(parent) or tables[..at].has(parent) }
  }
}

pub spec fn is_cycle(parents: Map<Int, List<Int>>, path: [Int]) -> Bool {
  path.size >= 2
    and path[0] == path[path.size - 1]
    and (every table in path { parents.has(table) })
    and every at in 1..path.size { is_link(parents, path[at - 1], path[at]) }
}

spec fn is_link(parents: Map<Int, List<Int>>, child: Int, parent: Int) -> Bool {
  parents.has(child) and parents[child].has(parent)
}

spec fn is_checked(parents: Map<Int, List<Int>>, sorted: Set<Int>, visit: Visit) -> Bool {
  parents.has(visit.table)
    and visit.checked <= parents[visit.table].size
    and every at in 0..visit.checked {
      not parents.has(parents[visit.table][at]) or sorted.has(parents[visit.table][at])
    }
}

proof fn stays_sorted(parents: Map<Int, List<Int>>, tables: [Int], next: Int) {
  require is_sorted(parents, tables), parents.has(next), not tables.has(next)
  require every parent in parents[next] { not parents.has(parent) or tables.has(parent) }
  claim is_sorted(parents, tables + [next])
}

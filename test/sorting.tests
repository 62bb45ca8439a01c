// The walk that lines up a batch's tables, by itself.
import ../private/sorting { Cycle, parents_first }

type Table = Int where 0 <= it < 6

test "tables come after their parents, or there's a real cycle" (
  listed: List<(Table, List<Table>)>,
) {
  var parents = Map<Int, List<Int>>()
  for (table, list) in listed { parents[table] = list.map(parent => Int(parent)) }
  sorted = parents_first(parents) catch cycle {
    path = cycle.path
    expect path.size >= 2 and path.first() == path.last()
    for at in 1..path.size { expect parents[path[at - 1]].has(path[at]) }
    return
  }

  expect sorted.sorted() == parents.keys().sorted()
  for at, table in sorted {
    expect not parents[table].any(parent => sorted[at..].has(parent))
  }
}

test "a cycle leaves out the tables that only lead to it" {
  parents = Map<Int, List<Int>>.of_pairs([(0, [1]), (1, [9, 2]), (2, [1])])
  expect parents_first(parents) fails Cycle { path: [1, 2, 1] }
}

test "a chain can be deeper than the call stack" {
  var parents = Map<Int, List<Int>>()
  for n in 0..100_000 { parents[n] = [n + 1] }
  expect parents_first(parents) == List.filled_by(100_000, n => 99_999 - n)
}

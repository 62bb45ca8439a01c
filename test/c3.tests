// The C3 merge by itself.
import ../private/c3 { Deadlock, Demand, merge }

expect merge([]) == []
expect merge([[], [1, 2], []]) == [1, 2]

test "a shared item waits for everything that comes before it" {
  expect merge([[1, 0], [2, 0], [1, 2]]) == [1, 2, 0]
}

test "each step starts again from the first list" {
  expect merge([[1, 3], [2, 1, 4]]) == [2, 1, 3, 4]
}

test "a deadlock names only the demands in the circle" {
  // 9 is stuck too, but only behind the circle.
  expect merge([[9], [0, 1, 2, 9], [2, 3], [3, 1]]) fails Deadlock {
    demands: [
      Demand { list: 1, first: 1, second: 2 },
      Demand { list: 2, first: 2, second: 3 },
      Demand { list: 3, first: 3, second: 1 },
    ],
  }
}

test "a list that repeats an item clashes with itself" {
  expect merge([[1, 1]]) fails Deadlock { demands: [Demand { list: 0, first: 1, second: 1 }] }
}

// The merge as it's usually defined, with no counts or positions.
fn plain_merge(lists: [List<Int>]) -> List<Int>? {
  rests = lists.filter(list => not list.is_empty())
  if rests.is_empty() { return [] }
  chosen = try rests.first_where(list => rests.all(other => not other[1..].has(list[0])))
  later = try plain_merge(rests.map(list => list.filter(item => item != chosen[0])))
  var merged: List<Int> = [chosen[0]]
  merged + later
}

type Item = Int where 0 <= it < 6

test "it agrees with the plain merge, or shows a real circle" (drawn: List<List<Item>>) {
  // Most drawn lists repeat an item, and so deadlock at once. Both kinds are tried.
  keeps_repeats = each(true, false)
  lists = drawn.map(list => {
    items: List<Int> = list.map(item => Int(item))
    if keeps_repeats { items } else { Set.of(items).keys() }
  })

  merged = merge(lists) catch deadlock {
    expect plain_merge(lists) is none and not deadlock.demands.is_empty()
    for at, demand in deadlock.demands {
      list = lists[demand.list]
      expect list.find(demand.first) is some(first) and list[first + 1..].has(demand.second)
      expect demand.second == deadlock.demands[(at + 1) % deadlock.demands.size].first
    }

    return
  }

  expect plain_merge(lists) == merged
}

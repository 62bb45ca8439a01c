// The C3 merge, which makes one order out of several lists without reversing any of them.
//
// Each step takes the first list's head that no list has in its tail. A count of each item's places
// in the tails makes that test one lookup, so a step takes time only for the number of lists.

// The list at this index has `first` somewhere before `second`.
pub data Demand { list: Size, first: Int, second: Int }

// Demands that form a circle. Each one's `second` is the next one's `first`, and the last leads
// back to the start, so no order can meet them all.
pub data Deadlock { demands: List<Demand> }

pub fn merge(lists: [List<Int>]) -> List<Int> fails Deadlock {
  var merged = List<Int>(), heads = List<Size>.filled(lists.size, 0), waiting = count_tails(lists)
  while free_head(lists, heads, waiting) is some(item) {
    merged.push(item)
    advance(lists, edit heads, edit waiting, item)
  }

  for at, list in lists {
    if heads[at] < list.size { fail Deadlock { demands: find_circle(lists, heads, at) } }
  }

  merged
}

// Counts how often each item comes after the head of a list.
fn count_tails(lists: [List<Int>]) -> Map<Int, Int> {
  var waiting = Map<Int, Int>()
  for list in lists {
    for at in 1..list.size { waiting[list[at]] = (waiting.get(list[at]) else 0) + 1 }
  }

  waiting
}

// Returns the first head that's in no tail. `heads` has the position that each list has reached.
fn free_head(lists: [List<Int>], heads: [Size], waiting: Map<Int, Int>) -> Int? {
  for at, list in lists {
    head = list.get(heads[at]) else continue
    if (waiting.get(head) else 0) == 0 { return head }
  }

  none
}

// Moves on each list whose head is `item`, so that its next item leaves the tail.
fn advance(lists: [List<Int>], edit heads: List<Size>, edit waiting: Map<Int, Int>, item: Int) {
  for at, list in lists {
    if list.get(heads[at]) != item { continue }
    heads[at] += 1
    if list.get(heads[at]) is some(head) { waiting[head] -= 1 }
  }
}

// When the merge is stuck, every head is in some list's tail, and so waits for that list's head.
// Following those waits from any unfinished list has to come back to a list that it has passed.
fn find_circle(lists: [List<Int>], heads: [Size], start: Size) -> List<Demand> {
  var trail = List<Demand>(), second = lists[start][heads[start]]
  loop {
    list = blocker(lists, heads, second)
    first = lists[list][heads[list]]
    trail.push(Demand { list, first, second })
    if trail.find_where(demand => demand.second == first) is some(at) {
      return trail[at..].reversed()
    }

    second = first
  }
}

// Returns the index of the first list that has `item` in its tail.
fn blocker(lists: [List<Int>], heads: [Size], item: Int) -> Size {
  for at, list in lists {
    if heads[at] < list.size and list[heads[at] + 1..].has(item) { return at }
  }

  panic("a head that isn't free is in some tail")
}

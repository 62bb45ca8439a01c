// The C3 merge, which makes one order out of several lists without reversing any of them.
//
// Each step takes the first list's head that no list has in its tail. A count of each item's places
// in the tails makes that test one lookup, so a step takes time only for the number of lists.

part proofs/c3

// The list at this index has `first` somewhere before `second`.
pub data Demand { list: Size, first: Int, second: Int }

// Demands that form a circle. Each one's `second` is the next one's `first`, and the last leads
// back to the start, so no order can meet them all.
pub data Deadlock { demands: List<Demand> }

pub fn merge(lists: [List<Int>]) -> List<Int> fails Deadlock {
  claim if succeeds {
    is_merge(lists, result) and prefers_earlier_lists(lists, result)
  }

  claim if succeeds {
    every list in lists { list.size <= result.size }
  }

  claim if fails deadlock { is_circle(lists, deadlock.demands) }

  var merged = List<Int>(), heads = List<Size>.filled(lists.size, 0), waiting = count_tails(lists)
  while free_head(lists, heads, waiting) is some(item) {
    // The counts match the tails, and what's merged is just what the heads have passed.
    invariant fits(lists, heads) and is_counted(lists, heads, waiting)
    invariant is_taken(lists, heads, merged)
    invariant every list in lists { keeps_order(merged, list) }
    invariant every head in heads { head <= merged.size }
    decreases items_left(lists, heads)

    prove not merged.has(item)
    prove every list in lists { keeps_order(merged + [item], list) } by {
      take_keeps_order(merged, list, item)
    }

    proof first_free_is_preferred(lists, heads, merged, item)

    merged.push(item)
    spec before = heads
    advance(lists, edit heads, edit waiting, item)
    proof fewer_items_left(lists, before, heads)
  }

  for at, list in lists {
    if heads[at] < list.size { fail Deadlock { demands: find_circle(lists, heads, at) } }
  }

  merged
}

// Counts how often each item comes after the head of a list.
fn count_tails(lists: [List<Int>]) -> Map<Int, Int> {
  claim every item: Int {
    (result.get(item) else 0) == lists.sum(list => tail(list, 0).count_of(item))
  }

  var waiting = Map<Int, Int>()
  for list in lists {
    spec before = waiting
    for at in 1..list.size {
      invariant every item: Int {
        (waiting.get(item) else 0)
          == (before.get(item) else 0) + tail(list, 0)[..at - 1].count_of(item)
      }

      // As `+= 1`, this is a count, whose overflow needn't be ruled out by a proof.
      var count = waiting.get(list[at]) else 0
      count += 1
      waiting[list[at]] = count
    }
  }

  waiting
}

// Returns the first head that's in no tail. `heads` has the position that each list has reached.
fn free_head(lists: [List<Int>], heads: [Size], waiting: Map<Int, Int>) -> Int? {
  proved require fits(lists, heads) and is_counted(lists, heads, waiting)
  claim if result is some(item) {
    is_first_free(lists, heads, item)
  } else {
    is_stuck(lists, heads, lists.size)
  }

  for at, list in lists {
    head = list.get(heads[at]) else continue
    proof no_waits_means_no_tail(lists, heads, head)
    if (waiting.get(head) else 0) == 0 { return head }
  }

  none
}

// Moves on each list whose head is `item`, so that its next item leaves the tail.
fn advance(lists: [List<Int>], edit heads: List<Size>, edit waiting: Map<Int, Int>, item: Int) {
  proved require fits(lists, heads) and is_counted(lists, heads, waiting)
  claim fits(lists, heads) and is_counted(lists, heads, waiting)
  claim every at, list in lists { heads[at] == moved(list, (old heads)[at], item) }

  for at, list in lists {
    if list.get(heads[at]) != item { continue }
    spec before = heads
    heads[at] += 1
    prove every other: Int {
      waits(lists, heads, other)
        == waits(lists, before, other) - if list.get(heads[at]) == other { 1 } else { 0 }
    } by {
      one_less_wait(lists, before, heads, at, other)
    }

    if list.get(heads[at]) is some(head) { waiting[head] -= 1 }
  }
}

// When the merge is stuck, every head is in some list's tail, and so waits for that list's head.
// Following those waits from any unfinished list has to come back to a list that it has passed.
fn find_circle(lists: [List<Int>], heads: [Size], start: Size) -> List<Demand> {
  proved require fits(lists, heads) and start < lists.size and heads[start] < lists[start].size
  proved require is_stuck(lists, heads, lists.size)
  claim is_circle(lists, result)

  var trail = List<Demand>(), second = lists[start][heads[start]]
  loop {
    invariant every demand in trail { demand.second != second }
    invariant is_head(lists, heads, second)
    invariant every demand in trail { is_made(lists, demand) }
    invariant every at in 1..trail.size { trail[at].second == trail[at - 1].first }
    invariant trail.is_empty() or trail[trail.size - 1].first == second
    decreases heads_left(lists, heads, trail)

    list = blocker(lists, heads, second)
    first = lists[list][heads[list]]
    proof fewer_heads_left(lists, heads, trail, Demand { list, first, second })
    trail.push(Demand { list, first, second })
    if trail.find_where(demand => demand.second == first) is some(at) {
      return trail[at..].reversed()
    }

    second = first
  }
}

// Returns the index of the first list that has `item` in its tail.
fn blocker(lists: [List<Int>], heads: [Size], item: Int) -> Size {
  proved require is_in_a_tail(lists, heads, item)
  claim never panics

  for at, list in lists {
    if heads[at] < list.size and list[heads[at] + 1..].has(item) { return at }
  }

  panic("a head that isn't free is in some tail")
}

// The claims above are written in terms of these definitions, which are never compiled.

// `merged` has each of the lists' items once and nothing else, and reverses no list.
pub spec fn is_merge(lists: [List<Int>], merged: [Int]) -> Bool {
  has_no_repeats(merged)
    and (every item in merged { is_listed(lists, item) })
    and every list in lists { respects(merged, list) }
}

// This is what sets C3 apart from other merges. Each item comes from the first list that has one
// which could go next.
pub spec fn prefers_earlier_lists(lists: [List<Int>], merged: [Int]) -> Bool {
  every n in 0..merged.size { is_preferred(lists, merged[..n], merged[n]) }
}

spec fn is_preferred(lists: [List<Int>], taken: [Int], item: Int) -> Bool {
  any at in 0..lists.size {
    lists[at].has(item) and every k in 0..at {
      every other in lists[k] { taken.has(other) or has_to_wait(lists, taken, other) }
    }
  }
}

spec fn has_to_wait(lists: [List<Int>], taken: [Int], item: Int) -> Bool {
  any list in lists {
    any at in 0..list.size { not taken.has(list[at]) and tail(list, at).has(item) }
  }
}

// `order` has all of the list's items, in the list's order.
pub spec fn respects(order: [Int], list: [Int]) -> Bool {
  (every item in list { order.has(item) }) and every j in 0..list.size {
    every i in 0..j { rank(order, list[i]) < rank(order, list[j]) }
  }
}

pub spec fn rank(order: [Int], item: Int) -> Int { order.find(item) else order.size }

pub spec fn has_no_repeats(order: [Int]) -> Bool {
  every j in 0..order.size {
    every i in 0..j { order[i] != order[j] }
  }
}

pub spec fn is_listed(lists: [List<Int>], item: Int) -> Bool {
  any list in lists { list.has(item) }
}

pub spec fn is_circle(lists: [List<Int>], demands: [Demand]) -> Bool {
  demands.size > 0
    and (every demand in demands { is_made(lists, demand) })
    and (every at in 1..demands.size { demands[at - 1].second == demands[at].first })
    and demands[demands.size - 1].second == demands[0].first
}

spec fn is_made(lists: [List<Int>], demand: Demand) -> Bool {
  demand.list < lists.size and has_before(lists[demand.list], demand.first, demand.second)
}

pub spec fn has_before(list: [Int], first: Int, second: Int) -> Bool {
  any at, item in list { item == first and tail(list, at).has(second) }
}

spec fn tail(list: [Int], head: Int) -> [Int] {
  if 0 <= head < list.size { list[head + 1..] } else { [] }
}

// The rules above leave no choice, so it's right to speak of "the" C3 order.
pub proof fn merge_is_unique(lists: [List<Int>], one: [Int], other: [Int]) {
  require is_merge(lists, one), prefers_earlier_lists(lists, one)
  require is_merge(lists, other), prefers_earlier_lists(lists, other)
  claim one == other

  n = min(one.size, other.size)
  merges_start_alike(lists, one, other, n)
}

// A deadlock is never a false alarm: whatever order one tries, it goes against some list.
pub proof fn no_order_meets_a_circle(lists: [List<Int>], demands: [Demand], order: [Int]) {
  require is_circle(lists, demands)
  claim any list in lists { not respects(order, list) }

  if every list in lists { respects(order, list) } {
    ranks = demands.map(demand => (rank(order, demand.first), rank(order, demand.second)))
    ranks_rise(ranks, demands.size - 1)
  }
}

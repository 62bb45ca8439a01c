// The terms and lemmas that the merge's loops are proved with.
part of c3

spec fn fits(lists: [List<Int>], heads: [Size]) -> Bool {
  heads.size == lists.size and every at, list in lists { heads[at] <= list.size }
}

// The items that have been merged are just those before the heads.
spec fn is_taken(lists: [List<Int>], heads: [Size], merged: [Int]) -> Bool {
  heads.size == lists.size and every at, list in lists {
    every i, item in list { merged.has(item) == (i < heads[at]) }
  }
}

// Like `respects`, for an order that doesn't have all of the list yet.
spec fn keeps_order(order: [Int], list: [Int]) -> Bool {
  every j in 0..list.size {
    every i in 0..j {
      if order.has(list[j]) { rank(order, list[i]) < rank(order, list[j]) }
    }
  }
}

spec fn moved(list: [Int], head: Int, taken: Int) -> Int {
  if 0 <= head < list.size and list[head] == taken { head + 1 } else { head }
}

spec fn waits(lists: [List<Int>], heads: [Size], item: Int) -> Int {
  range_list(0, lists.size).sum(at => tail(lists[at], heads.get(at) else 0).count_of(item))
}

spec fn is_counted(lists: [List<Int>], heads: [Size], waiting: Map<Int, Int>) -> Bool {
  every item: Int { (waiting.get(item) else 0) == waits(lists, heads, item) }
}

spec fn is_in_a_tail(lists: [List<Int>], heads: [Size], item: Int) -> Bool {
  heads.size == lists.size and any at, list in lists { tail(list, heads[at]).has(item) }
}

// None of the first `count` lists has a free head.
spec fn is_stuck(lists: [List<Int>], heads: [Size], count: Int) -> Bool {
  heads.size == lists.size and count <= lists.size and every at in 0..count {
    if heads[at] < lists[at].size { is_in_a_tail(lists, heads, lists[at][heads[at]]) }
  }
}

spec fn is_first_free(lists: [List<Int>], heads: [Size], item: Int) -> Bool {
  heads.size == lists.size
    and not is_in_a_tail(lists, heads, item)
    and any at, list in lists { list.get(heads[at]) == item and is_stuck(lists, heads, at) }
}

proof fn no_waits_means_no_tail(lists: [List<Int>], heads: [Size], item: Int) {
  require fits(lists, heads)
  claim (waits(lists, heads, item) == 0) == not is_in_a_tail(lists, heads, item)
}

proof fn one_less_wait(lists: [List<Int>], before: [Size], after: [Size], at: Int, item: Int) {
  require fits(lists, before), 0 <= at < lists.size, after.size == before.size
  require after[at] == before[at] + 1,
    every k in 0..before.size { k == at or after[k] == before[k] }
  claim waits(lists, after, item)
    == waits(lists, before, item) - if lists[at].get(after[at]) == item { 1 } else { 0 }

  sum_differs_at(
    range_list(0, lists.size),
    at,
    k => tail(lists[k], before.get(k) else 0).count_of(item),
    k => tail(lists[k], after.get(k) else 0).count_of(item),
  )
}

proof fn take_keeps_order(order: [Int], list: [Int], item: Int) {
  require keeps_order(order, list), not order.has(item)
  require every j in 0..list.size {
    every i in 0..j {
      if list[j] == item { order.has(list[i]) }
    }
  }

  claim keeps_order(order + [item], list)
}

proof fn first_free_is_preferred(lists: [List<Int>], heads: [Size], merged: [Int], item: Int) {
  require fits(lists, heads), is_taken(lists, heads, merged), is_first_free(lists, heads, item)
  require prefers_earlier_lists(lists, merged)
  claim prefers_earlier_lists(lists, merged + [item])
}

// Each pair has the ranks of a demand's two items. If every demand of a chain is met, the chain
// ends later than it starts, so it isn't a circle.
pub proof fn ranks_rise(ranks: [(Int, Int)], last: Int) {
  require 0 <= last < ranks.size, every pair in ranks { pair.0 < pair.1 }
  require every at in 1..ranks.size { ranks[at - 1].1 == ranks[at].0 }
  claim ranks[0].0 < ranks[last].1

  if last > 0 { ranks_rise(ranks, last - 1) }
}

spec fn left_in(lists: [List<Int>], heads: [Size], at: Int) -> Int {
  if 0 <= at < lists.size and at < heads.size { max(lists[at].size - heads[at], 0) } else { 0 }
}

spec fn items_left(lists: [List<Int>], heads: [Size]) -> Int {
  claim result >= 0

  range_list(0, lists.size).sum(at => left_in(lists, heads, at))
}

proof fn fewer_items_left(lists: [List<Int>], before: [Size], after: [Size]) {
  require fits(lists, before), fits(lists, after)
  require every at in 0..lists.size { after[at] >= before[at] }
  require any at in 0..lists.size { after[at] > before[at] }
  claim items_left(lists, after) < items_left(lists, before)
}

spec fn is_head_of(lists: [List<Int>], heads: [Size], at: Int, item: Int) -> Bool {
  0 <= at < lists.size and at < heads.size and lists[at].get(heads[at]) == item
}

spec fn is_head(lists: [List<Int>], heads: [Size], item: Int) -> Bool {
  any at in 0..lists.size { is_head_of(lists, heads, at, item) }
}

// This is 1 if the trail hasn't passed the list's head yet.
spec fn unpassed(lists: [List<Int>], heads: [Size], trail: [Demand], at: Int) -> Int {
  if any demand in trail { is_head_of(lists, heads, at, demand.second) } { 0 } else { 1 }
}

spec fn heads_left(lists: [List<Int>], heads: [Size], trail: [Demand]) -> Int {
  claim result >= 0

  range_list(0, lists.size).sum(at => unpassed(lists, heads, trail, at))
}

proof fn fewer_heads_left(lists: [List<Int>], heads: [Size], trail: [Demand], next: Demand) {
  require is_head(lists, heads, next.second), every demand in trail { demand.second != next.second }
  claim heads_left(lists, heads, trail + [next]) < heads_left(lists, heads, trail)
}

proof fn next_is_ready(lists: [List<Int>], merged: [Int], n: Int) {
  require is_merge(lists, merged), 0 <= n < merged.size
  claim not merged[..n].has(merged[n]) and not has_to_wait(lists, merged[..n], merged[n])
}

// After the same start, both take a ready item from the first list that has one, and a list has
// only one that's ready.
proof fn merges_start_alike(lists: [List<Int>], one: [Int], other: [Int], n: Int) {
  require is_merge(lists, one), prefers_earlier_lists(lists, one)
  require is_merge(lists, other), prefers_earlier_lists(lists, other)
  require 0 <= n <= min(one.size, other.size)
  claim one[..n] == other[..n]

  if n > 0 {
    merges_start_alike(lists, one, other, n - 1)
    next_is_ready(lists, one, n - 1)
    next_is_ready(lists, other, n - 1)
  }
}

// The terms and lemmas that planning is proved with.
part of ancestry

// `sorted` has every table that needs a new order, each after its parents.
//
// This is in a `proved require`, so it mustn't build a Map, even an empty one. That would stop the
// release of an importer that has `must terminate`.
spec fn Ancestry.is_lined_up(
  self,
  roster: Roster,
  parents: Map<Id, List<Id>>,
  sorted: [Id],
) -> Bool {
  @spares_the_rest(roster, parents, sorted)
    and (every id, _ in roster.names { sorted.has(id) and parents.has(id) })
    and @holds_all_after(roster, sorted)
    and every at, table in sorted { @is_ready(roster, parents, sorted[at..], table) }
}

// A table that isn't pending keeps its parents, and they aren't pending either.
spec fn Ancestry.spares_the_rest(
  self,
  roster: Roster,
  parents: Map<Id, List<Id>>,
  pending: [Id],
) -> Bool {
  every table: Id {
    if @holds_after(roster, table) and not pending.has(table) {
      @holds(table) and not parents.has(table) and @is_ready(roster, parents, pending, table)
    }
  }
}

spec fn Ancestry.holds_lists(self, roster: Roster, lists: [List<Id>]) -> Bool {
  every list in lists { @holds_all_after(roster, list) }
}

proof fn lists_are_held(
  ancestry: Ancestry,
  roster: Roster,
  orders: Map<Id, List<Id>>,
  parents: List<Id>,
) {
  require is_closed(ancestry.nodes, roster.stale), ancestry.holds_all_after(roster, parents)
  require every parent in parents { orders.has(parent) or not roster.names.has(parent) }
  require every _, order in orders { ancestry.holds_all_after(roster, order) }
  claim ancestry.holds_lists(roster, planned_lists(ancestry.nodes, orders, parents))

  prove every parent in parents {
    ancestry.holds_all_after(roster, planned_order(ancestry.nodes, orders, parent))
  } by {
    if not orders.has(parent) {
      ancestors_are_shorter(ancestry.nodes, parent)
      heirs_are_included(ancestry.nodes, roster.stale, parent)
    }
  }
}

proof fn merge_is_held(ancestry: Ancestry, roster: Roster, id: Id, lists: [List<Id>], order: [Id]) {
  require ancestry.holds_after(roster, id), ancestry.holds_lists(roster, lists)
  require is_linearization(id, lists, order)
  claim ancestry.holds_all_after(roster, order)
}

proof fn naming_keeps_demand(
  ancestry: Ancestry,
  roster: Roster,
  parents: [Id],
  orders: Map<Id, List<Id>>,
  table: Str,
  demand: c3.Demand,
  named: Demand,
) {
  spec lists = planned_lists(ancestry.nodes, orders, parents)

  require demand.list < lists.size, c3.has_before(lists[demand.list], demand.first, demand.second)
  require ancestry.id_after(roster, named.first) == demand.first
  require ancestry.id_after(roster, named.second) == demand.second
  require match named.source {
    :parents_of(name) => demand.list == parents.size and name == table
    :order_of(name) =>
      demand.list < parents.size and ancestry.id_after(roster, name) == parents[demand.list]
  }

  claim ancestry.is_made(named, table, roster, parents, orders)
}

proof fn plan_starts(
  ancestry: Ancestry,
  roster: Roster,
  parents: Map<Id, List<Id>>,
  orders: Map<Id, List<Id>>,
  pending: [Id],
) {
  require ancestry.spares_the_rest(roster, parents, pending), orders.is_empty()
  claim ancestry.is_partial_plan(roster, parents, orders, pending)

  prove every _, node in ancestry.nodes {
    identical(
      planned_lists(ancestry.nodes, orders, node.parents),
      lists_to_merge(ancestry.nodes, node.parents),
    )
  }
}

proof fn next_is_ready(
  ancestry: Ancestry,
  roster: Roster,
  parents: Map<Id, List<Id>>,
  sorted: [Id],
  at: Int,
) {
  require ancestry.is_lined_up(roster, parents, sorted), 0 <= at < sorted.size
  claim ancestry.is_ready(roster, parents, sorted[at..], sorted[at])
  claim every parent in planned_parents(ancestry.nodes, parents, sorted[at]) {
    sorted[..at].has(parent) or not roster.names.has(parent)
  }
}

proof fn plan_grows(
  ancestry: Ancestry,
  roster: Roster,
  parents: Map<Id, List<Id>>,
  before: Map<Id, List<Id>>,
  after: Map<Id, List<Id>>,
  sorted: [Id],
  at: Int,
) {
  require 0 <= at < sorted.size, ancestry.is_partial_plan(roster, parents, before, sorted[at..])

  spec nodes = ancestry.nodes
  spec next = sorted[at]

  require ancestry.is_ready(roster, parents, sorted[at..], next), after.has(next)
  require every other: Id {
    other == next or identical(after.get(other), before.get(other))
  }

  require is_linearization(
    next,
    planned_lists(nodes, before, planned_parents(nodes, parents, next)),
    after[next],
  )

  claim ancestry.is_partial_plan(roster, parents, after, sorted[at + 1..])

  prove every table: Id {
    if ancestry.holds_after(roster, table) and not sorted[at + 1..].has(table) {
      ancestry.is_ready(roster, parents, sorted[at..], table)
        and is_settled(nodes, parents, after, table)
    }
  } by {
    map_same(
      planned_parents(nodes, parents, table),
      parent => planned_order(nodes, before, parent),
      parent => planned_order(nodes, after, parent),
    )
  }
}

proof fn following_keeps_order(
  before: Ancestry,
  roster: Roster,
  parents: Map<Id, List<Id>>,
  orders: Map<Id, List<Id>>,
  after: Map<Id, Node>,
) {
  require before.is_plan(roster, parents, orders)
  require every table: Id { after.has(table) == before.holds_after(roster, table) }
  require every table, node in after {
    node.parents == planned_parents(before.nodes, parents, table)
      and node.order == planned_order(before.nodes, orders, table)
  }

  claim is_ordered(after)

  prove every table, node in after {
    is_linearization(table, lists_to_merge(after, node.parents), node.order)
  } by {
    prove identical(
      lists_to_merge(after, node.parents),
      planned_lists(before.nodes, orders, node.parents),
    )
  }
}

// The terms and lemmas that planning is proved with.
part of ancestry

spec fn Ancestry.holds_lists(self, roster: Roster, lists: [List<Id>]) -> Bool {
  every list in lists { @holds_all_after(roster, list) }
}

proof fn lists_are_held(
  ancestry: Ancestry,
  roster: Roster,
  orders: Map<Id, List<Id>>,
  parents: List<Id>,
) {
  require is_closed(ancestry.nodes, roster.stale), ancestry.holds_all_after(roster, parents)
  require every parent in parents { orders.has(parent) or not roster.names.has(parent) }
  require every _, order in orders { ancestry.holds_all_after(roster, order) }
  claim ancestry.holds_lists(roster, planned_lists(ancestry.nodes, orders, parents))

  prove every parent in parents {
    ancestry.holds_all_after(roster, planned_order(ancestry.nodes, orders, parent))
  } by {
    if not orders.has(parent) {
      ancestors_are_shorter(ancestry.nodes, parent)
      heirs_are_included(ancestry.nodes, roster.stale, parent)
    }
  }
}

proof fn merge_is_held(ancestry: Ancestry, roster: Roster, id: Id, lists: [List<Id>], order: [Id]) {
  require ancestry.holds_after(roster, id), ancestry.holds_lists(roster, lists)
  require is_linearization(id, lists, order)
  claim ancestry.holds_all_after(roster, order)
}

proof fn naming_keeps_demand(
  ancestry: Ancestry,
  roster: Roster,
  parents: [Id],
  orders: Map<Id, List<Id>>,
  table: Str,
  demand: c3.Demand,
  named: Demand,
) {
  spec lists = planned_lists(ancestry.nodes, orders, parents)

  require demand.list < lists.size, c3.has_before(lists[demand.list], demand.first, demand.second)
  require ancestry.id_after(roster, named.first) == demand.first
  require ancestry.id_after(roster, named.second) == demand.second
  require match named.source {
    :parents_of(name) => demand.list == parents.size and name == table
    :order_of(name) =>
      demand.list < parents.size and ancestry.id_after(roster, name) == parents[demand.list]
  }

  claim ancestry.is_made(named, table, roster, parents, orders)
}

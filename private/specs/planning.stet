// What makes a plan right, or a clash true, for single edits and batches alike.
//
// A plan gives some of a roster's tables new `parents` or `orders`. The rest stay as they are.
part of ancestry

spec fn Ancestry.fits(self, roster: Roster) -> Bool {
  is_closed(@nodes, roster.stale)
    and @is_numbered(roster.ids, roster.names, roster.next_id)
    and every id, _ in roster.names { roster.stale.has(id) or not @holds(id) }
}

// A name keeps the id that it has, and a new name gets an id that's never been used.
spec fn Ancestry.is_numbered(self, ids: Map<Text, Id>, names: Map<Id, Text>, next_id: Id) -> Bool {
  @next_id <= next_id
    and (every id, name in names { ids.get(name) == id and id < next_id })
    and every name, id in ids {
      names.get(id) == name
        and if @id_of(name) is some(present) { id == present } else { id >= @next_id }
    }
}

// The id that a name will have.
spec fn Ancestry.id_after(self, roster: Roster, name: Str) -> Id? { revised_id(@ids, roster, name) }

spec fn revised_id(ids: Map<Text, Id>, roster: Roster, name: Str) -> Id? {
  if roster.ids.has(name) { return roster.ids[name] }
  if ids.get(name) is some(id) and not roster.stale.has(id) { id } else { none }
}

spec fn Ancestry.name_after(self, roster: Roster, id: Id) -> Text {
  roster.names.get(id) else @name_of(id)
}

spec fn Ancestry.holds_after(self, roster: Roster, id: Id) -> Bool {
  roster.names.has(id) or (@holds(id) and not roster.stale.has(id))
}

spec fn Ancestry.holds_all_after(self, roster: Roster, ids: [Id]) -> Bool {
  every id in ids { @holds_after(roster, id) }
}

spec fn planned_order(nodes: Map<Id, Node>, orders: Map<Id, List<Id>>, table: Id) -> List<Id> {
  orders.get(table) else order_in(nodes, table)
}

spec fn planned_parents(nodes: Map<Id, Node>, parents: Map<Id, List<Id>>, table: Id) -> List<Id> {
  parents.get(table) else (nodes.get(table)?.parents else [])
}

spec fn planned_lists(
  nodes: Map<Id, Node>,
  orders: Map<Id, List<Id>>,
  parents: List<Id>,
) -> [List<Id>] {
  parents.map(parent => planned_order(nodes, orders, parent)) + [parents]
}

// The table would have the C3 order of the parents that it would have.
spec fn is_settled(
  nodes: Map<Id, Node>,
  parents: Map<Id, List<Id>>,
  orders: Map<Id, List<Id>>,
  table: Id,
) -> Bool {
  lists = planned_lists(nodes, orders, planned_parents(nodes, parents, table))
  is_linearization(table, lists, planned_order(nodes, orders, table))
}

// Every table's parents would exist, and it would have its C3 order.
spec fn Ancestry.is_plan(
  self,
  roster: Roster,
  parents: Map<Id, List<Id>>,
  orders: Map<Id, List<Id>>,
) -> Bool {
  (every table, _ in orders { @holds_after(roster, table) }) and every table: Id {
    if @holds_after(roster, table) {
      @holds_all_after(roster, planned_parents(@nodes, parents, table))
        and is_settled(@nodes, parents, orders, table)
    }
  }
}

// Each table that isn't pending has the C3 order that it would have, and so do its parents.
spec fn Ancestry.is_partial_plan(
  self,
  roster: Roster,
  parents: Map<Id, List<Id>>,
  orders: Map<Id, List<Id>>,
  pending: [Id],
) -> Bool {
  every table: Id {
    if @holds_after(roster, table) and not pending.has(table) {
      @is_ready(roster, parents, pending, table) and is_settled(@nodes, parents, orders, table)
    }
  }
}

// The table's parents would all exist, and none is still waiting for its order.
spec fn Ancestry.is_ready(
  self,
  roster: Roster,
  parents: Map<Id, List<Id>>,
  pending: [Id],
  table: Id,
) -> Bool {
  every parent in planned_parents(@nodes, parents, table) {
    @holds_after(roster, parent) and not pending.has(parent)
  }
}

// All of the clashing table's ancestors would have orders, and its demands quote those.
spec fn Ancestry.is_clash(self, clash: Clash, roster: Roster, parents: Map<Id, List<Id>>) -> Bool {
  any orders: Map<Id, List<Id>> {
    any pending: List<Id> { @is_stuck_at(clash, roster, parents, orders, pending) }
  }
}

spec fn Ancestry.is_stuck_at(
  self,
  clash: Clash,
  roster: Roster,
  parents: Map<Id, List<Id>>,
  orders: Map<Id, List<Id>>,
  pending: [Id],
) -> Bool {
  table = @id_after(roster, clash.table) else return false
  @is_partial_plan(roster, parents, orders, pending)
    and @is_ready(roster, parents, pending, table)
    and @is_circle(clash, roster, planned_parents(@nodes, parents, table), orders)
}

// The demands lead back to where they start, and each is made by the source that it names. An order
// in `orders` takes the place of a parent's present one.
spec fn Ancestry.is_circle(
  self,
  clash: Clash,
  roster: Roster,
  parents: [Id],
  orders: Map<Id, List<Id>>,
) -> Bool {
  demands = clash.demands
  demands.size > 0
    and (every demand in demands { @is_made(demand, clash.table, roster, parents, orders) })
    and (every at in 1..demands.size { demands[at - 1].second == demands[at].first })
    and demands[demands.size - 1].second == demands[0].first
}

spec fn Ancestry.is_made(
  self,
  demand: Demand,
  table: Str,
  roster: Roster,
  parents: [Id],
  orders: Map<Id, List<Id>>,
) -> Bool {
  first = @id_after(roster, demand.first) else return false
  second = @id_after(roster, demand.second) else return false
  match demand.source {
    :parents_of(name) => name == table and c3.has_before(parents, first, second)
    :order_of(name) => {
      @id_after(roster, name) is some(parent)
        and parents.has(parent)
        and c3.has_before(planned_order(@nodes, orders, parent), first, second)
    }
  }
}

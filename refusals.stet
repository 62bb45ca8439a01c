// When an edit is possible, and what makes a refusal true. None of this is ever compiled.
part of ancestry

// The name is free, and some order of the ancestors respects the parents and all of their orders.
pub spec fn Ancestry.can_add(self, name: Str, parent_names: [Str]) -> Bool {
  @id_of(name) is none and @knows_all(parent_names) and any order: List<Id> {
    c3.is_merge(lists_to_merge(@nodes, @ids_of(parent_names)), order)
  }
}

pub spec fn Ancestry.stops_adding(self, problem: Problem, name: Str, parent_names: [Str]) -> Bool {
  match problem {
    :name_taken(taken) => taken == name and @id_of(name) is not none
    :clash(clash) => {
      clash.table == name and @is_circle(clash, @same_tables(), @ids_of(parent_names), Map())
    }
    else => @is_bad_list(problem, parent_names)
  }
}

// With these parents for `id`, there's a way to give every table its C3 order.
pub spec fn Ancestry.can_reparent(self, id: Id, parent_names: [Str]) -> Bool {
  @knows_all(parent_names)
    and any orders: Map<Id, List<Id>> { is_plan(@nodes, orders, id, @ids_of(parent_names)) }
}

pub spec fn Ancestry.stops_reparenting(
  self,
  problem: Problem,
  id: Id,
  parent_names: [Str],
) -> Bool {
  @is_bad_list(problem, parent_names)
    or (@knows_all(parent_names) and @stops_planning(problem, id, @ids_of(parent_names)))
}

pub spec fn Ancestry.can_remove(self, id: Id) -> Bool {
  every other: Id { not @parents_of(other).has(id) }
}

// The refusal lists all of the table's children, and nothing else.
pub spec fn Ancestry.stops_removing(self, problem: Problem, id: Id) -> Bool {
  problem is :has_children(names) and every name: Text {
    names.has(name) == (@id_of(name) is some(child) and @parents_of(child).has(id))
  }
}

spec fn Ancestry.stops_planning(self, problem: Problem, id: Id, new_parents: List<Id>) -> Bool {
  match problem {
    :cycle(path) => @is_cycle(path, id, new_parents)
    :clash(clash) => any orders: Map<Id, List<Id>> {
      any pending: List<Id> { @is_clash(clash, id, new_parents, orders, pending) }
    }
    else => false
  }
}

// The path leads from `id` back to it, and each table would have the next as a parent.
spec fn Ancestry.is_cycle(self, path: [Text], id: Id, new_parents: List<Id>) -> Bool {
  path.size >= 2
    and @id_of(path[0]) == id
    and @id_of(path[path.size - 1]) == id
    and every at in 1..path.size {
      @id_of(path[at - 1]) is some(child)
        and @id_of(path[at]) is some(parent)
        and planned_parents(@nodes, child, id, new_parents).has(parent)
    }
}

// All of the clashing table's ancestors would have orders, and its demands quote those.
spec fn Ancestry.is_clash(
  self,
  clash: Clash,
  id: Id,
  new_parents: List<Id>,
  orders: Map<Id, List<Id>>,
  pending: [Id],
) -> Bool {
  table = @id_of(clash.table) else return false
  parents = planned_parents(@nodes, table, id, new_parents)
  is_partial_plan(@nodes, orders, id, new_parents, pending)
    and (every parent in parents { not pending.has(parent) })
    and @is_circle(clash, @same_tables(), parents, orders)
}

// Each table that isn't pending has the C3 order that it would have, and so do its parents.
spec fn is_partial_plan(
  nodes: Map<Id, Node>,
  orders: Map<Id, List<Id>>,
  id: Id,
  new_parents: List<Id>,
  pending: [Id],
) -> Bool {
  every table, _ in nodes {
    pending.has(table)
      or (is_settled(nodes, orders, id, new_parents, table)
        and every parent in planned_parents(nodes, table, id, new_parents) {
          not pending.has(parent)
        })
  }
}

spec fn Ancestry.knows_all(self, names: [Str]) -> Bool {
  every name in names { @id_of(name) is not none }
}

// This only means something if it knows all the names.
spec fn Ancestry.ids_of(self, names: [Str]) -> [Id] { names.map(name => @id_of(name) else -1) }

spec fn Ancestry.is_bad_list(self, problem: Problem, names: [Str]) -> Bool {
  match problem {
    :unknown_table(name) => names.has(name) and @id_of(name) is none
    :repeated_parent(name) => any j in 0..names.size {
      any i in 0..j { names[i] == name and names[j] == name }
    }
    else => false
  }
}

// A single edit is planned among the tables that there are now.
spec fn Ancestry.same_tables(self) -> Roster { Roster { next_id: @next_id } }

// The demands lead back to where they start, and each is made by the source that it names. An order
// in `orders` takes the place of a parent's present one.
spec fn Ancestry.is_circle(
  self,
  clash: Clash,
  roster: Roster,
  parents: [Id],
  orders: Map<Id, List<Id>>,
) -> Bool {
  demands = clash.demands
  demands.size > 0
    and (every demand in demands { @is_made(demand, clash.table, roster, parents, orders) })
    and (every at in 1..demands.size { demands[at - 1].second == demands[at].first })
    and demands[demands.size - 1].second == demands[0].first
}

spec fn Ancestry.is_made(
  self,
  demand: Demand,
  table: Str,
  roster: Roster,
  parents: [Id],
  orders: Map<Id, List<Id>>,
) -> Bool {
  first = @id_after(roster, demand.first) else return false
  second = @id_after(roster, demand.second) else return false
  match demand.source {
    :parents_of(name) => name == table and c3.has_before(parents, first, second)
    :order_of(name) => {
      @id_after(roster, name) is some(parent)
        and parents.has(parent)
        and c3.has_before(planned_order(@nodes, orders, parent), first, second)
    }
  }
}

// A plan gives `id` new parents, and some tables new `orders`. The rest stay as they are.

spec fn planned_order(nodes: Map<Id, Node>, orders: Map<Id, List<Id>>, table: Id) -> List<Id> {
  orders.get(table) else order_in(nodes, table)
}

spec fn planned_parents(
  nodes: Map<Id, Node>,
  table: Id,
  id: Id,
  new_parents: List<Id>,
) -> List<Id> {
  if table == id { new_parents } else { nodes.get(table)?.parents else [] }
}

spec fn planned_lists(
  nodes: Map<Id, Node>,
  orders: Map<Id, List<Id>>,
  parents: List<Id>,
) -> [List<Id>] {
  parents.map(parent => planned_order(nodes, orders, parent)) + [parents]
}

// The table would have the right order, if `id` had the new parents and `orders` were applied.
spec fn is_settled(
  nodes: Map<Id, Node>,
  orders: Map<Id, List<Id>>,
  id: Id,
  new_parents: List<Id>,
  table: Id,
) -> Bool {
  lists = planned_lists(nodes, orders, planned_parents(nodes, table, id, new_parents))
  is_linearization(table, lists, planned_order(nodes, orders, table))
}

spec fn is_plan(
  nodes: Map<Id, Node>,
  orders: Map<Id, List<Id>>,
  id: Id,
  new_parents: List<Id>,
) -> Bool {
  (every table, _ in orders { nodes.has(table) }) and every table, _ in nodes {
    (every parent in planned_parents(nodes, table, id, new_parents) { nodes.has(parent) })
      and is_settled(nodes, orders, id, new_parents, table)
  }
}

// When an edit is possible, and what makes a refusal true. None of this is ever compiled.
part of ancestry

// The name is free, and some order of the ancestors respects the parents and all of their orders.
pub spec fn Ancestry.can_add(self, name: Str, parent_names: [Str]) -> Bool {
  @id_of(name) is none and @knows_all(parent_names) and any order: List<Id> {
    c3.is_merge(lists_to_merge(@nodes, @ids_of(parent_names)), order)
  }
}

pub spec fn Ancestry.stops_adding(self, problem: Problem, name: Str, parent_names: [Str]) -> Bool {
  match problem {
    :name_taken(taken) => taken == name and @id_of(name) is not none
    :clash(clash) => {
      clash.table == name and @is_circle(clash, @same_tables(), @ids_of(parent_names), Map())
    }
    else => @is_bad_list(problem, parent_names)
  }
}

// With these parents for `id`, there's a way to give every table its C3 order.
pub spec fn Ancestry.can_reparent(self, id: Id, parent_names: [Str]) -> Bool {
  @knows_all(parent_names)
    and any orders: Map<Id, List<Id>> { @is_plan_for(id, @ids_of(parent_names), orders) }
}

spec fn Ancestry.is_plan_for(self, id: Id, new_parents: [Id], orders: Map<Id, List<Id>>) -> Bool {
  any parents: Map<Id, List<Id>> {
    is_single(parents, id, new_parents) and @is_plan(@same_tables(), parents, orders)
  }
}

pub spec fn Ancestry.stops_reparenting(
  self,
  problem: Problem,
  id: Id,
  parent_names: [Str],
) -> Bool {
  @is_bad_list(problem, parent_names)
    or (@knows_all(parent_names) and @stops_planning(problem, id, @ids_of(parent_names)))
}

pub spec fn Ancestry.can_remove(self, id: Id) -> Bool {
  every other: Id { not @parents_of(other).has(id) }
}

// The refusal lists all of the table's children, and nothing else.
pub spec fn Ancestry.stops_removing(self, problem: Problem, id: Id) -> Bool {
  problem is :has_children(names) and every name: Text {
    names.has(name) == (@id_of(name) is some(child) and @parents_of(child).has(id))
  }
}

spec fn Ancestry.stops_planning(self, problem: Problem, id: Id, new_parents: [Id]) -> Bool {
  match problem {
    :cycle(path) => @is_cycle(path, id, new_parents)
    :clash(clash) => any parents: Map<Id, List<Id>> {
      is_single(parents, id, new_parents) and @is_clash(clash, @same_tables(), parents)
    }
    else => false
  }
}

// The map gives new parents to just one table, as a single edit does.
spec fn is_single(parents: Map<Id, List<Id>>, id: Id, new_parents: [Id]) -> Bool {
  parents.has(id) and parents[id] == new_parents and every table, _ in parents { table == id }
}

// The path leads from `id` back to it, and each table would have the next as a parent.
spec fn Ancestry.is_cycle(self, path: [Text], id: Id, new_parents: [Id]) -> Bool {
  path.size >= 2
    and @id_of(path[0]) == id
    and @id_of(path[path.size - 1]) == id
    and every at in 1..path.size {
      @id_of(path[at - 1]) is some(child)
        and @id_of(path[at]) is some(parent)
        and if child == id { new_parents.has(parent) } else { @parents_of(child).has(parent) }
    }
}

// All of the clashing table's ancestors would have orders, and its demands quote those.
spec fn Ancestry.is_clash(self, clash: Clash, roster: Roster, parents: Map<Id, List<Id>>) -> Bool {
  any orders: Map<Id, List<Id>> {
    any pending: List<Id> { @is_stuck_at(clash, roster, parents, orders, pending) }
  }
}

spec fn Ancestry.is_stuck_at(
  self,
  clash: Clash,
  roster: Roster,
  parents: Map<Id, List<Id>>,
  orders: Map<Id, List<Id>>,
  pending: [Id],
) -> Bool {
  table = @id_after(roster, clash.table) else return false
  @is_partial_plan(roster, parents, orders, pending)
    and @is_ready(roster, parents, pending, table)
    and @is_circle(clash, roster, planned_parents(@nodes, parents, table), orders)
}

spec fn Ancestry.knows_all(self, names: [Str]) -> Bool {
  every name in names { @id_of(name) is not none }
}

// This only means something if it knows all the names.
spec fn Ancestry.ids_of(self, names: [Str]) -> [Id] { names.map(name => @id_of(name) else -1) }

spec fn Ancestry.is_bad_list(self, problem: Problem, names: [Str]) -> Bool {
  match problem {
    :unknown_table(name) => names.has(name) and @id_of(name) is none
    :repeated_parent(name) => any j in 0..names.size {
      any i in 0..j { names[i] == name and names[j] == name }
    }
    else => false
  }
}

// A single edit is planned among the tables that there are now.
spec fn Ancestry.same_tables(self) -> Roster { Roster { next_id: @next_id } }

// The demands lead back to where they start, and each is made by the source that it names. An order
// in `orders` takes the place of a parent's present one.
spec fn Ancestry.is_circle(
  self,
  clash: Clash,
  roster: Roster,
  parents: [Id],
  orders: Map<Id, List<Id>>,
) -> Bool {
  demands = clash.demands
  demands.size > 0
    and (every demand in demands { @is_made(demand, clash.table, roster, parents, orders) })
    and (every at in 1..demands.size { demands[at - 1].second == demands[at].first })
    and demands[demands.size - 1].second == demands[0].first
}

spec fn Ancestry.is_made(
  self,
  demand: Demand,
  table: Str,
  roster: Roster,
  parents: [Id],
  orders: Map<Id, List<Id>>,
) -> Bool {
  first = @id_after(roster, demand.first) else return false
  second = @id_after(roster, demand.second) else return false
  match demand.source {
    :parents_of(name) => name == table and c3.has_before(parents, first, second)
    :order_of(name) => {
      @id_after(roster, name) is some(parent)
        and parents.has(parent)
        and c3.has_before(planned_order(@nodes, orders, parent), first, second)
    }
  }
}

// A plan gives some of a roster's tables new `parents` or `orders`. The rest stay as they are.

spec fn planned_order(nodes: Map<Id, Node>, orders: Map<Id, List<Id>>, table: Id) -> List<Id> {
  orders.get(table) else order_in(nodes, table)
}

spec fn planned_parents(nodes: Map<Id, Node>, parents: Map<Id, List<Id>>, table: Id) -> List<Id> {
  parents.get(table) else (nodes.get(table)?.parents else [])
}

spec fn planned_lists(
  nodes: Map<Id, Node>,
  orders: Map<Id, List<Id>>,
  parents: List<Id>,
) -> [List<Id>] {
  parents.map(parent => planned_order(nodes, orders, parent)) + [parents]
}

// The table would have the C3 order of the parents that it would have.
spec fn is_settled(
  nodes: Map<Id, Node>,
  parents: Map<Id, List<Id>>,
  orders: Map<Id, List<Id>>,
  table: Id,
) -> Bool {
  lists = planned_lists(nodes, orders, planned_parents(nodes, parents, table))
  is_linearization(table, lists, planned_order(nodes, orders, table))
}

// Every table's parents would exist, and it would have its C3 order.
spec fn Ancestry.is_plan(
  self,
  roster: Roster,
  parents: Map<Id, List<Id>>,
  orders: Map<Id, List<Id>>,
) -> Bool {
  (every table, _ in orders { @holds_after(roster, table) }) and every table: Id {
    if @holds_after(roster, table) {
      @holds_all_after(roster, planned_parents(@nodes, parents, table))
        and is_settled(@nodes, parents, orders, table)
    }
  }
}

// Each table that isn't pending has the C3 order that it would have, and so do its parents.
spec fn Ancestry.is_partial_plan(
  self,
  roster: Roster,
  parents: Map<Id, List<Id>>,
  orders: Map<Id, List<Id>>,
  pending: [Id],
) -> Bool {
  every table: Id {
    if @holds_after(roster, table) and not pending.has(table) {
      @is_ready(roster, parents, pending, table) and is_settled(@nodes, parents, orders, table)
    }
  }
}

// The table's parents would all exist, and none is still waiting for its order.
spec fn Ancestry.is_ready(
  self,
  roster: Roster,
  parents: Map<Id, List<Id>>,
  pending: [Id],
  table: Id,
) -> Bool {
  every parent in planned_parents(@nodes, parents, table) {
    @holds_after(roster, parent) and not pending.has(parent)
  }
}

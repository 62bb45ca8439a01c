// The lemmas which show that a true refusal leaves no way to make the edit.
part of ancestry

spec fn Ancestry.rank(self, order: [Id], name: Str) -> Int { c3.rank(order, @id_of(name) else -1) }

proof fn ranks_follow(order: [Id], list: [Id], first: Id, second: Id) {
  require c3.respects(order, list), c3.has_before(list, first, second)
  claim c3.rank(order, first) < c3.rank(order, second)
}

proof fn demands_rise(ancestry: Ancestry, demands: [Demand], order: [Id], last: Int) {
  require 0 <= last < demands.size
  require every demand in demands {
    ancestry.rank(order, demand.first) < ancestry.rank(order, demand.second)
  }

  require every at in 1..demands.size { demands[at - 1].second == demands[at].first }
  claim ancestry.rank(order, demands[0].first) < ancestry.rank(order, demands[last].second)

  if last > 0 { demands_rise(ancestry, demands, order, last - 1) }
}

proof fn no_merge_meets_a_clash(
  ancestry: Ancestry,
  clash: Clash,
  parents: List<Id>,
  orders: Map<Id, List<Id>>,
  order: [Id],
) {
  require ancestry.is_circle(clash, ancestry.same_tables(), parents, orders)
  claim not c3.is_merge(planned_lists(ancestry.nodes, orders, parents), order)

  if c3.is_merge(planned_lists(ancestry.nodes, orders, parents), order) {
    prove every parent in parents {
      c3.respects(order, planned_order(ancestry.nodes, orders, parent))
    }

    prove every demand in clash.demands {
      ancestry.rank(order, demand.first) < ancestry.rank(order, demand.second)
    } by {
      first = ancestry.id_of(demand.first) else -1
      second = ancestry.id_of(demand.second) else -1
      list = if demand.source is :order_of(name) {
        planned_order(ancestry.nodes, orders, ancestry.id_of(name) else -1)
      } else {
        parents
      }

      ranks_follow(order, list, first, second)
    }

    demands_rise(ancestry, clash.demands, order, clash.demands.size - 1)
  }
}

proof fn no_merge_meets_a_bad_list(
  ancestry: Ancestry,
  problem: Problem,
  names: [Str],
  order: [Id],
) {
  require ancestry.is_bad_list(problem, names), ancestry.knows_all(names)
  claim not c3.respects(order, ancestry.ids_of(names))
}

proof fn refusals_rule_out_adding(ancestry: Ancestry, name: Str, names: [Str]) {
  claim every problem: Problem {
    if ancestry.stops_adding(problem, name, names) { not ancestry.can_add(name, names) }
  } by {
    parents = ancestry.ids_of(names)
    prove planned_lists(ancestry.nodes, Map(), parents) == lists_to_merge(ancestry.nodes, parents)
    if ancestry.id_of(name) is none and ancestry.knows_all(names) {
      prove every order: List<Id> {
        not c3.is_merge(lists_to_merge(ancestry.nodes, parents), order)
      } by {
        if problem is :clash(clash) {
          no_merge_meets_a_clash(ancestry, clash, parents, Map(), order)
        } else {
          // No order can have a repeated parent before itself.
          no_merge_meets_a_bad_list(ancestry, problem, names, order)
        }
      }
    }
  }
}

proof fn parents_are_shorter(
  nodes: Map<Id, Node>,
  orders: Map<Id, List<Id>>,
  id: Id,
  new_parents: List<Id>,
  table: Id,
) {
  require is_plan(nodes, orders, id, new_parents), nodes.has(table)
  claim every parent in planned_parents(nodes, table, id, new_parents) {
    nodes.has(parent)
      and planned_order(nodes, orders, parent).size < planned_order(nodes, orders, table).size
  }
}

// Orders get shorter along a path of parents, so it can't come back to its start.
proof fn no_plan_has_a_cycle(
  ancestry: Ancestry,
  path: [Text],
  id: Id,
  new_parents: List<Id>,
  orders: Map<Id, List<Id>>,
  at: Int,
) {
  require ancestry.is_cycle(path, id, new_parents), 1 <= at < path.size
  require is_plan(ancestry.nodes, orders, id, new_parents)
  claim planned_order(ancestry.nodes, orders, ancestry.id_of(path[at]) else -1).size
    < planned_order(ancestry.nodes, orders, id).size

  if at > 1 {
    no_plan_has_a_cycle(ancestry, path, id, new_parents, orders, at - 1)
  }

  parents_are_shorter(ancestry.nodes, orders, id, new_parents, ancestry.id_of(path[at - 1]) else -1)
}

proof fn linearization_is_unique(id: Id, lists: [List<Id>], one: [Id], other: [Id]) {
  require is_linearization(id, lists, one), is_linearization(id, lists, other)
  claim one == other

  c3.merge_is_unique(lists, one[1..], other[1..])
}

// As far as a partial plan has got, any whole plan has the same orders.
proof fn plans_agree(
  nodes: Map<Id, Node>,
  partial: Map<Id, List<Id>>,
  whole: Map<Id, List<Id>>,
  id: Id,
  new_parents: List<Id>,
  pending: [Id],
  table: Id,
) {
  require is_partial_plan(nodes, partial, id, new_parents, pending)
  require is_plan(nodes, whole, id, new_parents), nodes.has(table), not pending.has(table)
  claim planned_order(nodes, partial, table) == planned_order(nodes, whole, table)
  decreases planned_order(nodes, whole, table).size

  parents = planned_parents(nodes, table, id, new_parents)

  // This is why the induction ends.
  parents_are_shorter(nodes, whole, id, new_parents, table)
  prove every parent in parents {
    planned_order(nodes, partial, parent) == planned_order(nodes, whole, parent)
  } by {
    plans_agree(nodes, partial, whole, id, new_parents, pending, parent)
  }

  linearization_is_unique(
    table,
    planned_lists(nodes, whole, parents),
    planned_order(nodes, partial, table),
    planned_order(nodes, whole, table),
  )
}

proof fn no_plan_has_a_clash(
  ancestry: Ancestry,
  clash: Clash,
  id: Id,
  new_parents: List<Id>,
  partial: Map<Id, List<Id>>,
  pending: [Id],
  whole: Map<Id, List<Id>>,
) {
  require ancestry.is_clash(clash, id, new_parents, partial, pending)
  claim not is_plan(ancestry.nodes, whole, id, new_parents)

  nodes = ancestry.nodes
  table = ancestry.id_of(clash.table) else -1
  parents = planned_parents(nodes, table, id, new_parents)
  if is_plan(nodes, whole, id, new_parents) {
    prove every parent in parents {
      planned_order(nodes, partial, parent) == planned_order(nodes, whole, parent)
    } by {
      plans_agree(nodes, partial, whole, id, new_parents, pending, parent)
    }

    prove identical(planned_lists(nodes, partial, parents), planned_lists(nodes, whole, parents))
    prove is_settled(nodes, whole, id, new_parents, table)
    order = planned_order(nodes, whole, table)
    no_merge_meets_a_clash(ancestry, clash, parents, partial, order[1..])
  }
}

proof fn refusal_rules_out_plan(
  ancestry: Ancestry,
  problem: Problem,
  id: Id,
  names: [Str],
  whole: Map<Id, List<Id>>,
) {
  require ancestry.holds(id),
    ancestry.knows_all(names),
    ancestry.stops_reparenting(problem, id, names)
  claim not is_plan(ancestry.nodes, whole, id, ancestry.ids_of(names))

  parents = ancestry.ids_of(names)
  if is_plan(ancestry.nodes, whole, id, parents) {
    match problem {
      :cycle(path) => no_plan_has_a_cycle(ancestry, path, id, parents, whole, path.size - 1)
      :clash(clash) => prove every partial: Map<Id, List<Id>> {
        every pending: List<Id> { not ancestry.is_clash(clash, id, parents, partial, pending) }
      } by {
        if ancestry.is_clash(clash, id, parents, partial, pending) {
          no_plan_has_a_clash(ancestry, clash, id, parents, partial, pending, whole)
        }
      }
      else => {
        order = planned_order(ancestry.nodes, whole, id)
        no_merge_meets_a_bad_list(ancestry, problem, names, order[1..])
      }
    }
  }
}

proof fn refusals_rule_out_reparenting(ancestry: Ancestry, id: Id, names: [Str]) {
  require ancestry.holds(id)
  claim every problem: Problem {
    if ancestry.stops_reparenting(problem, id, names) { not ancestry.can_reparent(id, names) }
  } by {
    if ancestry.knows_all(names) {
      prove every whole: Map<Id, List<Id>> {
        not is_plan(ancestry.nodes, whole, id, ancestry.ids_of(names))
      } by {
        refusal_rules_out_plan(ancestry, problem, id, names, whole)
      }
    }
  }
}

// When planning stops at a table, all that it inherits from has been planned.
proof fn plan_stops(
  ancestry: Ancestry,
  orders: Map<Id, List<Id>>,
  id: Id,
  new_parents: List<Id>,
  affected: [Id],
  at: Int,
) {
  require is_family(ancestry.nodes, id, affected), 0 <= at < affected.size
  require every parent in new_parents { not affected.has(parent) }
  require is_planned_up_to(ancestry.nodes, orders, id, new_parents, affected, at)
  claim is_partial_plan(ancestry.nodes, orders, id, new_parents, affected[at..])
  claim every parent in planned_parents(ancestry.nodes, affected[at], id, new_parents) {
    not affected[at..].has(parent)
  }
}

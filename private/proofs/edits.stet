// The lemmas which show that a true refusal leaves no way to make a single edit.
part of ancestry

spec fn Ancestry.rank(self, order: [Id], name: Str) -> Int { c3.rank(order, @id_of(name) else -1) }

proof fn ranks_follow(order: [Id], list: [Id], first: Id, second: Id) {
  require c3.respects(order, list), c3.has_before(list, first, second)
  claim c3.rank(order, first) < c3.rank(order, second)
}

proof fn no_merge_meets_a_clash(
  ancestry: Ancestry,
  clash: Clash,
  parents: List<Id>,
  orders: Map<Id, List<Id>>,
  order: [Id],
) {
  require ancestry.is_circle(clash, ancestry.same_tables(), parents, orders)
  claim not c3.is_merge(planned_lists(ancestry.nodes, orders, parents), order)

  if c3.is_merge(planned_lists(ancestry.nodes, orders, parents), order) {
    prove every parent in parents {
      c3.respects(order, planned_order(ancestry.nodes, orders, parent))
    }

    prove every demand in clash.demands {
      ancestry.rank(order, demand.first) < ancestry.rank(order, demand.second)
    } by {
      first = ancestry.id_of(demand.first) else -1
      second = ancestry.id_of(demand.second) else -1
      list = if demand.source is :order_of(name) {
        planned_order(ancestry.nodes, orders, ancestry.id_of(name) else -1)
      } else {
        parents
      }

      ranks_follow(order, list, first, second)
    }

    ranks = clash.demands.map(
      demand => (ancestry.rank(order, demand.first), ancestry.rank(order, demand.second))
    )
    c3.ranks_rise(ranks, clash.demands.size - 1)
  }
}

proof fn no_merge_meets_a_bad_list(
  ancestry: Ancestry,
  problem: Problem,
  names: [Str],
  order: [Id],
) {
  require ancestry.is_bad_list(problem, names), ancestry.knows_all(names)
  claim not c3.respects(order, ancestry.ids_of(names))
}

proof fn refusals_rule_out_adding(ancestry: Ancestry, name: Str, names: [Str]) {
  claim every problem: Problem {
    if ancestry.stops_adding(problem, name, names) { not ancestry.can_add(name, names) }
  } by {
    parents = ancestry.ids_of(names)
    if ancestry.id_of(name) is none and ancestry.knows_all(names) {
      prove every order: List<Id> {
        not c3.is_merge(lists_to_merge(ancestry.nodes, parents), order)
      } by {
        if problem is :clash(clash) {
          no_merge_meets_a_clash(ancestry, clash, parents, Map(), order)
        } else {
          // No order can have a repeated parent before itself.
          no_merge_meets_a_bad_list(ancestry, problem, names, order)
        }
      }
    }
  }
}

proof fn parents_are_shorter(
  ancestry: Ancestry,
  parents: Map<Id, List<Id>>,
  orders: Map<Id, List<Id>>,
  table: Id,
) {
  require ancestry.is_plan(ancestry.same_tables(), parents, orders), ancestry.holds(table)

  spec nodes = ancestry.nodes
  claim every parent in planned_parents(nodes, parents, table) {
    nodes.has(parent)
      and planned_order(nodes, orders, parent).size < planned_order(nodes, orders, table).size
  }
}

// Orders get shorter along a path of parents, so it can't come back to its start.
proof fn no_plan_has_a_cycle(
  ancestry: Ancestry,
  path: [Text],
  id: Id,
  parents: Map<Id, List<Id>>,
  orders: Map<Id, List<Id>>,
  at: Int,
) {
  require parents.has(id), is_single(parents, id, parents[id])
  require ancestry.is_cycle(path, id, parents[id]), 1 <= at < path.size
  require ancestry.is_plan(ancestry.same_tables(), parents, orders)
  claim planned_order(ancestry.nodes, orders, ancestry.id_of(path[at]) else -1).size
    < planned_order(ancestry.nodes, orders, id).size

  if at > 1 {
    no_plan_has_a_cycle(ancestry, path, id, parents, orders, at - 1)
  }

  parents_are_shorter(ancestry, parents, orders, ancestry.id_of(path[at - 1]) else -1)
}

proof fn linearization_is_unique(id: Id, lists: [List<Id>], one: [Id], other: [Id]) {
  require is_linearization(id, lists, one), is_linearization(id, lists, other)
  claim one == other

  c3.merge_is_unique(lists, one[1..], other[1..])
}

// As far as a partial plan has got, any whole plan has the same orders.
proof fn plans_agree(
  ancestry: Ancestry,
  parents: Map<Id, List<Id>>,
  partial: Map<Id, List<Id>>,
  pending: [Id],
  whole: Map<Id, List<Id>>,
  table: Id,
) {
  spec nodes = ancestry.nodes

  require ancestry.is_partial_plan(ancestry.same_tables(), parents, partial, pending)
  require ancestry.is_plan(ancestry.same_tables(), parents, whole)
  require nodes.has(table), not pending.has(table)

  claim planned_order(nodes, partial, table) == planned_order(nodes, whole, table)

  decreases planned_order(nodes, whole, table).size

  listed = planned_parents(nodes, parents, table)

  // This is why the induction ends.
  parents_are_shorter(ancestry, parents, whole, table)
  prove every parent in listed {
    planned_order(nodes, partial, parent) == planned_order(nodes, whole, parent)
  } by {
    plans_agree(ancestry, parents, partial, pending, whole, parent)
  }

  linearization_is_unique(
    table,
    planned_lists(nodes, whole, listed),
    planned_order(nodes, partial, table),
    planned_order(nodes, whole, table),
  )
}

proof fn no_plan_has_a_clash(
  ancestry: Ancestry,
  clash: Clash,
  parents: Map<Id, List<Id>>,
  partial: Map<Id, List<Id>>,
  pending: [Id],
  whole: Map<Id, List<Id>>,
) {
  require ancestry.is_stuck_at(clash, ancestry.same_tables(), parents, partial, pending)
  claim not ancestry.is_plan(ancestry.same_tables(), parents, whole)

  nodes = ancestry.nodes
  table = ancestry.id_of(clash.table) else -1
  listed = planned_parents(nodes, parents, table)
  if ancestry.is_plan(ancestry.same_tables(), parents, whole) {
    prove every parent in listed {
      planned_order(nodes, partial, parent) == planned_order(nodes, whole, parent)
    } by {
      plans_agree(ancestry, parents, partial, pending, whole, parent)
    }

    prove identical(planned_lists(nodes, partial, listed), planned_lists(nodes, whole, listed))
    order = planned_order(nodes, whole, table)
    no_merge_meets_a_clash(ancestry, clash, listed, partial, order[1..])
  }
}

proof fn clash_rules_out_plan(
  ancestry: Ancestry,
  clash: Clash,
  parents: Map<Id, List<Id>>,
  whole: Map<Id, List<Id>>,
) {
  require ancestry.is_plan(ancestry.same_tables(), parents, whole)
  claim not ancestry.is_clash(clash, ancestry.same_tables(), parents)

  prove every partial: Map<Id, List<Id>> {
    every pending: List<Id> {
      not ancestry.is_stuck_at(clash, ancestry.same_tables(), parents, partial, pending)
    }
  } by {
    no_plan_has_a_clash(ancestry, clash, parents, partial, pending, whole)
  }
}

// It doesn't matter which map stands for a single edit.
proof fn single_edits_plan_alike(
  ancestry: Ancestry,
  id: Id,
  new_parents: [Id],
  parents: Map<Id, List<Id>>,
  orders: Map<Id, List<Id>>,
) {
  require ancestry.is_plan_for(id, new_parents, orders), is_single(parents, id, new_parents)
  claim ancestry.is_plan(ancestry.same_tables(), parents, orders)
}

proof fn refusal_rules_out_plan(
  ancestry: Ancestry,
  problem: Problem,
  id: Id,
  names: [Str],
  whole: Map<Id, List<Id>>,
) {
  require ancestry.holds(id), ancestry.knows_all(names)
  require ancestry.stops_reparenting(problem, id, names)
  claim not ancestry.is_plan_for(id, ancestry.ids_of(names), whole)

  new_parents = ancestry.ids_of(names)
  if ancestry.is_plan_for(id, new_parents, whole) {
    prove every parents: Map<Id, List<Id>> {
      if is_single(parents, id, new_parents) {
        match problem {
          :cycle(path) => not ancestry.is_cycle(path, id, new_parents)
          :clash(clash) => not ancestry.is_clash(clash, ancestry.same_tables(), parents)
          else => true
        }
      }
    } by {
      single_edits_plan_alike(ancestry, id, new_parents, parents, whole)
      if problem is :clash(clash) { clash_rules_out_plan(ancestry, clash, parents, whole) }
      if problem is :cycle(path) {
        no_plan_has_a_cycle(ancestry, path, id, parents, whole, path.size - 1)
      }
    }

    order = planned_order(ancestry.nodes, whole, id)
    prove is_linearization(id, planned_lists(ancestry.nodes, whole, new_parents), order)
    no_merge_meets_a_bad_list(ancestry, problem, names, order[1..])
  }
}

proof fn refusals_rule_out_reparenting(ancestry: Ancestry, id: Id, names: [Str]) {
  require ancestry.holds(id)
  claim every problem: Problem {
    if ancestry.stops_reparenting(problem, id, names) { not ancestry.can_reparent(id, names) }
  } by {
    if ancestry.knows_all(names) {
      prove every whole: Map<Id, List<Id>> {
        not ancestry.is_plan_for(id, ancestry.ids_of(names), whole)
      } by {
        refusal_rules_out_plan(ancestry, problem, id, names, whole)
      }
    }
  }
}

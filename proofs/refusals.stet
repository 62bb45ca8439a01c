// The lemmas which show that a true refusal leaves no way to make the edit.
part of ancestry

spec fn Ancestry.rank(self, order: [Id], name: Str) -> Int { c3.rank(order, @id_of(name) else -1) }

proof fn ranks_follow(order: [Id], list: [Id], first: Id, second: Id) {
  require c3.respects(order, list), c3.has_before(list, first, second)
  claim c3.rank(order, first) < c3.rank(order, second)
}

proof fn demands_rise(ancestry: Ancestry, demands: [Demand], order: [Id], last: Int) {
  require 0 <= last < demands.size
  require every demand in demands {
    ancestry.rank(order, demand.first) < ancestry.rank(order, demand.second)
  }

  require every at in 1..demands.size { demands[at - 1].second == demands[at].first }
  claim ancestry.rank(order, demands[0].first) < ancestry.rank(order, demands[last].second)

  if last > 0 { demands_rise(ancestry, demands, order, last - 1) }
}

proof fn no_merge_meets_a_clash(
  ancestry: Ancestry,
  clash: Clash,
  parents: List<Id>,
  orders: Map<Id, List<Id>>,
  order: [Id],
) {
  require ancestry.is_circle(clash, parents, orders)
  claim not c3.is_merge(planned_lists(ancestry.nodes, orders, parents), order)

  if c3.is_merge(planned_lists(ancestry.nodes, orders, parents), order) {
    prove c3.respects(order, parents)
    prove every parent in parents {
      c3.respects(order, planned_order(ancestry.nodes, orders, parent))
    }

    prove every demand in clash.demands {
      ancestry.rank(order, demand.first) < ancestry.rank(order, demand.second)
    } by {
      first = ancestry.id_of(demand.first) else -1
      second = ancestry.id_of(demand.second) else -1
      list = if demand.source is :order_of(name) {
        planned_order(ancestry.nodes, orders, ancestry.id_of(name) else -1)
      } else {
        parents
      }

      ranks_follow(order, list, first, second)
    }

    demands_rise(ancestry, clash.demands, order, clash.demands.size - 1)
  }
}

proof fn no_merge_meets_a_bad_list(
  ancestry: Ancestry,
  problem: Problem,
  names: [Str],
  order: [Id],
) {
  require ancestry.is_bad_list(problem, names), ancestry.knows_all(names)
  claim not c3.respects(order, ancestry.ids_of(names))
}

proof fn refusals_rule_out_adding(ancestry: Ancestry, name: Str, names: [Str]) {
  claim every problem: Problem {
    if ancestry.stops_adding(problem, name, names) { not ancestry.can_add(name, names) }
  } by {
    parents = ancestry.ids_of(names)
    prove planned_lists(ancestry.nodes, Map(), parents) == lists_to_merge(ancestry.nodes, parents)
    if ancestry.id_of(name) is none and ancestry.knows_all(names) {
      prove every order: List<Id> {
        not c3.is_merge(lists_to_merge(ancestry.nodes, parents), order)
      } by {
        if problem is :clash(clash) {
          no_merge_meets_a_clash(ancestry, clash, parents, Map(), order)
        } else {
          no_merge_meets_a_bad_list(ancestry, problem, names, order)
        }
      }
    }
  }
}

// Works out the orders that a change would lead to, or the clash that stops it.
//
// A single edit (`plan`) and a batch (`revise`) both come here. They differ before and after:
// - Each finds cycles and lines up the tables in its own way. That decides which cycle or clash a
//   refusal names, so using one way for both would change answers.
// - `apply` overwrites orders in place, while `commit` rebuilds the tables with their names and
//   links, since a batch can add and remove some. That would slow a single edit down.
part of ancestry

// The tables that there will be after a change. The `stale` ones go, and those in `ids` and `names`
// are built. A table that's in both keeps its id, so two orders read the same just when their ids
// are the same. A single edit's roster is empty.
type Roster {
  stale: Set<Id> = Set(),
  ids: Map<Text, Id> = Map(),
  names: Map<Id, Text> = Map(),
  next_id: Id,
}

// Returns the new order of each table in `sorted`. A list in `parents` takes the place of a table's
// present one.
fn Ancestry.order_all(
  self,
  roster: Roster,
  parents: Map<Id, List<Id>>,
  sorted: [Id],
) -> Map<Id, List<Id>> fails Clash {
  proved require @fits(roster) and @is_lined_up(roster, parents, sorted)
  claim if succeeds { @is_plan(roster, parents, result) }
  claim if succeeds {
    every id: Id { result.has(id) == sorted.has(id) }
  }

  claim if fails clash { @is_clash(clash, roster, parents) }

  var orders = Map<Id, List<Id>>()
  proof plan_starts(self, roster, parents, orders, sorted)
  for at, table in sorted {
    invariant every id: Id { orders.has(id) == sorted[..at].has(id) }

    // Each order so far is right.
    invariant @is_partial_plan(roster, parents, orders, sorted[at..])

    // None holds a table that's to go, so a clash has a name for each table that it quotes.
    invariant every _, order in orders { @holds_all_after(roster, order) }

    listed = parents.get(table) else @nodes[table].parents
    proof next_is_ready(self, roster, parents, sorted, at)
    proof lists_are_held(self, roster, orders, listed)
    order = linearize(@nodes, orders, table, listed) catch deadlock {
      fail @explain(deadlock, roster, @final_name(roster, table), listed, proof_only(orders))
    }

    proof merge_is_held(self, roster, table, planned_lists(@nodes, orders, listed), order)
    spec before = orders
    orders[table] = order
    proof plan_grows(self, roster, parents, before, orders, sorted, at)
  }

  orders
}

// Merges the parents' orders, and then the list of parents. An order in `planned` takes the place
// of a parent's present one.
fn linearize(nodes: Map<Id, Node>, planned: Map<Id, List<Id>>, id: Id, parents: [Id]) -> List<Id>
    fails c3.Deadlock {
  proved require every parent in parents { planned.has(parent) or nodes.has(parent) }
  claim if succeeds {
    is_linearization(id, planned_lists(nodes, planned, parents), result)
  }

  claim if fails deadlock {
    c3.is_circle(planned_lists(nodes, planned, parents), deadlock.demands)
  }

  var lists = List<List<Id>>()
  lists.reserve(parents.size + 1)
  for at, parent in parents {
    invariant lists.size == at
      and every i, list in lists { list == planned_order(nodes, planned, parents[i]) }

    lists.push(planned.get(parent) else nodes[parent].order)
  }

  lists.push(parents)
  var order = c3.merge(lists)
  order.insert(0, id)
  order
}

// Puts names to a deadlock from `linearize`.
fn Ancestry.explain(
  self,
  deadlock: c3.Deadlock,
  roster: Roster,
  table: Str,
  parents: [Id],
  planned: ProofOnly<Map<Id, List<Id>>>,
) -> Clash {
  proved require @fits(roster) and @holds_lists(roster, planned_lists(@nodes, planned, parents))
  proved require c3.is_circle(planned_lists(@nodes, planned, parents), deadlock.demands)
  claim result.table == table and @is_circle(result, roster, parents, planned)

  // This is a loop, since an importer's release can't prove a `map` that calls `final_name`.
  var demands = List<Demand>()
  demands.reserve(deadlock.demands.size)
  for at, demand in deadlock.demands {
    // Each demand so far is made by the source that it names.
    invariant every named in demands { @is_made(named, table, roster, parents, planned) }
    invariant demands.size == at and every i, named in demands {
      named.first == @name_after(roster, deadlock.demands[i].first)
        and named.second == @name_after(roster, deadlock.demands[i].second)
    }

    named = Demand {
      first: @final_name(roster, demand.first),
      second: @final_name(roster, demand.second),
      source: if parents.get(demand.list) is some(parent) {
        :order_of(@final_name(roster, parent))
      } else {
        :parents_of(table)
      },
    }

    // Without this step, an importer's release may not find the proof.
    proof naming_keeps_demand(self, roster, parents, planned, table, demand, named)
    demands.push(named)
  }

  Clash { table, demands }
}

fn Ancestry.final_name(self, roster: Roster, id: Id) -> Str {
  proved require @fits(roster) and @holds_after(roster, id)
  claim result == @name_after(roster, id) and @id_after(roster, result) == id

  roster.names.get(id) else @nodes[id].name
}

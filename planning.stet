// Works out the orders that a change would lead to, or the clash that stops it. Single edits and
// batches both use it.
part of ancestry

// The tables that there will be after a change. The `stale` ones go, and those in `ids` and `names`
// are built. A table that's in both keeps its id, so two orders read the same just when their ids
// are the same. A single edit's roster is empty.
type Roster {
  stale: Set<Id> = Set(),
  ids: Map<Text, Id> = Map(),
  names: Map<Id, Text> = Map(),
  next_id: Id,
}

// Merges the parents' orders, and then the list of parents. An order in `planned` takes the place
// of a parent's present one.
fn linearize(nodes: Map<Id, Node>, planned: Map<Id, List<Id>>, id: Id, parents: [Id]) -> List<Id>
    fails c3.Deadlock {
  proved require every parent in parents { planned.has(parent) or nodes.has(parent) }
  claim if succeeds {
    is_linearization(id, planned_lists(nodes, planned, parents), result)
  }

  claim if fails deadlock {
    c3.is_circle(planned_lists(nodes, planned, parents), deadlock.demands)
  }

  var lists = parents.map(parent => planned.get(parent) else nodes[parent].order)
  lists.push(parents)
  prove lists == planned_lists(nodes, planned, parents)
  var order = c3.merge(lists)
  order.insert(0, id)
  order
}

// Puts names to a deadlock from `linearize`.
fn Ancestry.explain(
  self,
  deadlock: c3.Deadlock,
  roster: Roster,
  table: Str,
  parents: [Id],
  planned: ProofOnly<Map<Id, List<Id>>>,
) -> Clash {
  proved require @fits(roster) and @holds_lists(roster, planned_lists(@nodes, planned, parents))
  proved require c3.is_circle(planned_lists(@nodes, planned, parents), deadlock.demands)
  claim result.table == table and @is_circle(result, roster, parents, planned)

  demands = deadlock.demands.map(demand => Demand {
    first: @final_name(roster, demand.first),
    second: @final_name(roster, demand.second),
    source: if parents.get(demand.list) is some(parent) {
      :order_of(@final_name(roster, parent))
    } else {
      :parents_of(table)
    },
  })

  // Each demand is true by itself. Without this, an importer's release may not find the proof.
  prove every at, demand in demands { @is_made(demand, table, roster, parents, planned) } by {
    naming_keeps_demand(self, roster, parents, planned, table, deadlock.demands[at], demand)
  }

  Clash { table, demands }
}

fn Ancestry.final_name(self, roster: Roster, id: Id) -> Text {
  proved require @fits(roster) and @holds_after(roster, id)
  claim @id_after(roster, result) == id

  roster.names.get(id) else @nodes[id].name
}

// When an edit is possible, and what makes a refusal true. None of this is ever compiled.
part of ancestry

// The name is free, and some order of the ancestors respects the parents and all of their orders.
pub spec fn Ancestry.can_add(self, name: Str, parent_names: [Str]) -> Bool {
  @id_of(name) is none and @knows_all(parent_names) and any order: List<Id> {
    c3.is_merge(lists_to_merge(@nodes, @ids_of(parent_names)), order)
  }
}

pub spec fn Ancestry.stops_adding(self, problem: Problem, name: Str, parent_names: [Str]) -> Bool {
  match problem {
    :name_taken(taken) => taken == name and @id_of(name) is not none
    :clash(clash) => {
      clash.table == name and @is_circle(clash, @ids_of(parent_names), Map())
    }
    else => @is_bad_list(problem, parent_names)
  }
}

spec fn Ancestry.knows_all(self, names: [Str]) -> Bool {
  every name in names { @id_of(name) is not none }
}

// This only means something if it knows all the names.
spec fn Ancestry.ids_of(self, names: [Str]) -> [Id] { names.map(name => @id_of(name) else -1) }

spec fn Ancestry.is_bad_list(self, problem: Problem, names: [Str]) -> Bool {
  match problem {
    :unknown_table(name) => names.has(name) and @id_of(name) is none
    :repeated_parent(name) => any j in 0..names.size {
      any i in 0..j { names[i] == name and names[j] == name }
    }
    else => false
  }
}

// The demands lead back to where they start, and each is made by the source that it names. An order
// in `orders` takes the place of a parent's present one.
spec fn Ancestry.is_circle(self, clash: Clash, parents: [Id], orders: Map<Id, List<Id>>) -> Bool {
  demands = clash.demands
  demands.size > 0
    and (every demand in demands { @is_made(demand, clash.table, parents, orders) })
    and (every at in 1..demands.size { demands[at - 1].second == demands[at].first })
    and demands[demands.size - 1].second == demands[0].first
}

spec fn Ancestry.is_made(
  self,
  demand: Demand,
  table: Str,
  parents: [Id],
  orders: Map<Id, List<Id>>,
) -> Bool {
  first = @id_of(demand.first) else return false
  second = @id_of(demand.second) else return false
  match demand.source {
    :parents_of(name) => name == table and c3.has_before(parents, first, second)
    :order_of(name) => {
      @id_of(name) is some(parent)
        and parents.has(parent)
        and c3.has_before(planned_order(@nodes, orders, parent), first, second)
    }
  }
}

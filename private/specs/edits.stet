// When a single edit is possible, and what makes its refusal true.
part of ancestry

// A single edit is planned among the tables that there are now.
spec fn Ancestry.same_tables(self) -> Roster { Roster { next_id: @next_id } }

// The map gives new parents to just one table, as a single edit does. A claim can't fill a Map, so
// those below speak of any map that fits this.
spec fn is_single(parents: Map<Id, List<Id>>, id: Id, new_parents: [Id]) -> Bool {
  parents.has(id) and parents[id] == new_parents and every table, _ in parents { table == id }
}

// The name is free, and some order of the ancestors respects the parents and all of their orders.
pub spec fn Ancestry.can_add(self, name: Str, parent_names: [Str]) -> Bool {
  @id_of(name) is none and @knows_all(parent_names) and any order: List<Id> {
    c3.is_merge(lists_to_merge(@nodes, @ids_of(parent_names)), order)
  }
}

pub spec fn Ancestry.stops_adding(self, problem: Problem, name: Str, parent_names: [Str]) -> Bool {
  match problem {
    :name_taken(taken) => taken == name and @id_of(name) is not none
    :clash(clash) => {
      clash.table == name and @is_circle(clash, @same_tables(), @ids_of(parent_names), Map())
    }
    else => @is_bad_list(problem, parent_names)
  }
}

// With these parents for `id`, there's a way to give every table its C3 order.
pub spec fn Ancestry.can_reparent(self, id: Id, parent_names: [Str]) -> Bool {
  @knows_all(parent_names)
    and any orders: Map<Id, List<Id>> { @is_plan_for(id, @ids_of(parent_names), orders) }
}

spec fn Ancestry.is_plan_for(self, id: Id, new_parents: [Id], orders: Map<Id, List<Id>>) -> Bool {
  any parents: Map<Id, List<Id>> {
    is_single(parents, id, new_parents) and @is_plan(@same_tables(), parents, orders)
  }
}

pub spec fn Ancestry.stops_reparenting(
  self,
  problem: Problem,
  id: Id,
  parent_names: [Str],
) -> Bool {
  @is_bad_list(problem, parent_names)
    or (@knows_all(parent_names) and @stops_planning(problem, id, @ids_of(parent_names)))
}

pub spec fn Ancestry.can_remove(self, id: Id) -> Bool {
  every other: Id { not @parents_of(other).has(id) }
}

// The refusal lists all of the table's children, and nothing else.
pub spec fn Ancestry.stops_removing(self, problem: Problem, id: Id) -> Bool {
  problem is :has_children(names) and every name: Text {
    names.has(name) == (@id_of(name) is some(child) and @parents_of(child).has(id))
  }
}

spec fn Ancestry.stops_planning(self, problem: Problem, id: Id, new_parents: [Id]) -> Bool {
  match problem {
    :cycle(path) => @is_cycle(path, id, new_parents)
    :clash(clash) => any parents: Map<Id, List<Id>> {
      is_single(parents, id, new_parents) and @is_clash(clash, @same_tables(), parents)
    }
    else => false
  }
}

// The path leads from `id` back to it, and each table would have the next as a parent.
spec fn Ancestry.is_cycle(self, path: [Text], id: Id, new_parents: [Id]) -> Bool {
  path.size >= 2
    and @id_of(path[0]) == id
    and @id_of(path[path.size - 1]) == id
    and every at in 1..path.size {
      @id_of(path[at - 1]) is some(child)
        and @id_of(path[at]) is some(parent)
        and if child == id { new_parents.has(parent) } else { @parents_of(child).has(parent) }
    }
}

spec fn Ancestry.knows_all(self, names: [Str]) -> Bool {
  every name in names { @id_of(name) is not none }
}

// This only means something if it knows all the names.
spec fn Ancestry.ids_of(self, names: [Str]) -> [Id] { names.map(name => @id_of(name) else -1) }

spec fn Ancestry.is_bad_list(self, problem: Problem, names: [Str]) -> Bool {
  match problem {
    :unknown_table(name) => names.has(name) and @id_of(name) is none
    :repeated_parent(name) => is_repeated(names, name)
    else => false
  }
}

pub spec fn is_repeated(names: [Str], name: Str) -> Bool {
  any j in 0..names.size {
    any i in 0..j { names[i] == name and names[j] == name }
  }
}

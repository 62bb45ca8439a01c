// What a revision leads to, and what makes its refusal or its report true.
part of ancestry

// The final hierarchy has what's declared, and otherwise what's there now.

pub spec fn Ancestry.has_with(self, declared: Declared, table: Str) -> Bool {
  if declared.has(table) { declared[table] is not none } else { @id_of(table) is not none }
}

pub spec fn Ancestry.parents_with(self, declared: Declared, table: Str) -> [Text] {
  if declared.has(table) { declared[table] else [] } else { @parent_names_of(table) }
}

pub spec fn Ancestry.are_new(self, declared: Declared) -> Bool {
  every name, _ in declared { @id_of(name) is none }
}

// The problem is a fault in the final hierarchy.
pub spec fn Ancestry.stops_revising(self, problem: BatchProblem, declared: Declared) -> Bool {
  match problem {
    :bad_step(_) => false
    :missing_parent(missing) => {
      @parents_with(declared, missing.table).has(missing.parent)
        and not @has_with(declared, missing.parent)
    }
    :cycle(path) => @is_cycle_with(declared, path)
    :clash(clash) => any roster: Roster {
      any parents: Map<Id, List<Id>> {
        @fits(roster)
          and @describes(roster, parents, declared)
          and @is_clash(clash, roster, parents)
      }
    }
  }
}

spec fn Ancestry.is_cycle_with(self, declared: Declared, path: [Text]) -> Bool {
  path.size >= 2
    and path[0] == path[path.size - 1]
    and every at in 1..path.size { @parents_with(declared, path[at - 1]).has(path[at]) }
}

spec fn Ancestry.are_named_after(self, roster: Roster, ids: [Id], names: [Text]) -> Bool {
  ids.size == names.size and every at, name in names { @id_after(roster, name) == ids[at] }
}

// Each table that's built has parents, which will all exist.
spec fn Ancestry.are_linked(self, roster: Roster, parents: Map<Id, List<Id>>) -> Bool {
  (every id: Id { parents.has(id) == roster.names.has(id) })
    and every _, listed in parents { @holds_all_after(roster, listed) }
}

// The roster and the parents lead to the final hierarchy.
spec fn Ancestry.describes(
  self,
  roster: Roster,
  parents: Map<Id, List<Id>>,
  declared: Declared,
) -> Bool {
  @are_linked(roster, parents) and every table: Text {
    if @id_after(roster, table) is some(id) {
      @has_with(declared, table)
        and @are_named_after(
          roster,
          parents.get(id) else @parents_of(id),
          @parents_with(declared, table),
        )
    } else {
      not @has_with(declared, table)
    }
  }
}

pub spec fn Ancestry.reaches(self, revision: Revision, declared: Declared) -> Bool {
  @describes(revision.roster, revision.parents, declared)
}

pub spec fn Ancestry.can_commit(self, revision: Revision) -> Bool {
  @fits(revision.roster)
    and @are_linked(revision.roster, revision.parents)
    and @is_plan(revision.roster, revision.parents, revision.orders)
    and every id: Id { revision.orders.has(id) == revision.parents.has(id) }
}

pub spec fn Ancestry.is_revised(self, before: Ancestry, revision: Revision) -> Bool {
  (every name: Text { @id_of(name) == before.id_after(revision.roster, name) })
    and are_replaced(@nodes, before.nodes, revision.roster, revision.parents, revision.orders)
}

spec fn are_replaced(
  nodes: Map<Id, Node>,
  before: Map<Id, Node>,
  roster: Roster,
  parents: Map<Id, List<Id>>,
  orders: Map<Id, List<Id>>,
) -> Bool {
  every id: Id {
    if roster.names.has(id) {
      is_built(nodes, id, roster, parents, orders)
    } else if roster.stale.has(id) {
      not nodes.has(id)
    } else {
      identical(nodes.get(id), before.get(id))
    }
  }
}

spec fn is_built(
  nodes: Map<Id, Node>,
  id: Id,
  roster: Roster,
  parents: Map<Id, List<Id>>,
  orders: Map<Id, List<Id>>,
) -> Bool {
  nodes.has(id)
    and roster.names.has(id)
    and parents.has(id)
    and orders.has(id)
    and nodes[id].name == roster.names[id]
    and nodes[id].parents == parents[id]
    and nodes[id].order == orders[id]
}

pub spec fn Ancestry.is_report(
  self,
  report: Report,
  revision: Revision,
  touched: Set<Text>,
) -> Bool {
  every name: Text {
    report.added.has(name) == (@id_of(name) is none and revision.roster.ids.has(name))
      and report.removed.has(name) == (@id_of(name) is some(id) and revision.removes(id))
      and report.changed.has(name)
        == (@id_of(name) is some(id) and @is_changed(revision, touched, id))
  }
}

spec fn Ancestry.is_changed(self, revision: Revision, touched: Set<Text>, id: Id) -> Bool {
  @holds(id)
    and not revision.removes(id)
    and (planned_order(@nodes, revision.orders, id) != @order_of(id) or @holds_touched(id, touched))
}

pub spec fn Ancestry.holds_touched(self, id: Id, touched: Set<Text>) -> Bool {
  any table in @order_of(id) { touched.has(@name_of(table)) }
}

// A name and an id that are both still in use belong together just if they did before.
pub spec fn Ancestry.keeps_ids_of(self, before: Ancestry) -> Bool {
  every name, id in @ids {
    (before.id_of(name) is none and not before.holds(id)) or before.id_of(name) == id
  }
}

// Changes many tables at once. Only the hierarchy that they end in is judged.
part of ancestry

// The parents that some tables are to have, or none for a table that's to go.
pub type Declared = Map<Text, List<Text>?>

// A change to many tables. `parents` and `orders` are those of the tables that it builds.
pub type Revision { roster: Roster, parents: Map<Id, List<Id>>, orders: Map<Id, List<Id>> }

// Works out what would follow from these parents. It visits only the tables whose parents change,
// and their descendants.
pub fn Ancestry.revise(self, declared: Declared) -> Revision fails BatchProblem {
  claim if succeeds { @can_commit(result) and @reaches(result, declared) }
  claim if fails problem { @stops_revising(problem, declared) }
  claim if succeeds and @are_new(declared) { result.only_adds() }

  stale = @stale_tables(declared)
  wanted = @wanted_parents(declared, stale)
  roster = @enroll(stale, wanted)

  // A removed table's children are stale too, so this finds those that still list it.
  parents = @resolve(roster, wanted) catch missing { fail :missing_parent(missing) }
  proof parents_are_declared(self, roster, parents, wanted, declared)
  sorted = sorting.parents_first(parents) catch cycle {
    path = roster.names_of(cycle.path)
    proof cycle_is_declared(self, roster, parents, declared, cycle.path, path)
    fail :cycle(path)
  }

  proof sorted_is_lined_up(self, roster, parents, sorted)
  orders = @order_all(roster, parents, sorted) catch clash { fail :clash(clash) }
  Revision { roster, parents, orders }
}

// `touched` names the tables whose own entries may differ afterwards.
pub fn Ancestry.report(self, revision: Revision, touched: Set<Text>) -> Report {
  proved require @can_commit(revision)
  claim @is_report(result, revision, touched)

  Report {
    added: revision.roster.ids.keys().filter(name => not @has(name)).sorted(),
    removed: @sorted_names(revision.removed()),
    changed: @sorted_names(@changed_tables(revision, touched)),
  }
}

pub fn Ancestry.commit(edit self, take revision: Revision) {
  proved require @can_commit(revision)
  claim @is_revised(old self, old revision)

  spec planned = revision
  Revision { roster, parents, orders } = take revision
  relink(edit @children, @nodes, roster.stale, parents)
  replace_ids(edit @ids, @nodes, roster)
  replace_nodes(edit @nodes, roster, parents, orders)
  @next_id = roster.next_id
  proof following_keeps_order(old self, planned.roster, planned.parents, planned.orders, @nodes)
}

pub fn Revision.only_adds(self) -> Bool { @roster.stale.is_empty() }

pub fn Revision.removed(self) -> List<Id> {
  claim every id: Id { result.has(id) == @removes(id) }

  @roster.stale.keys().filter(id => @removes(id))
}

pub fn Revision.removes(self, id: Id) -> Bool {
  @roster.stale.has(id) and not @roster.names.has(id)
}

// Returns the tables that go or get other parents, and their descendants.
fn Ancestry.stale_tables(self, declared: Declared) -> Set<Id> {
  claim is_closed(@nodes, result) and @keeps_the_rest(result, declared)
  claim if @are_new(declared) { result.is_empty() }

  moved = declared.keys().filter(name => declared[name] != @parent_names(name))
  roots = @tables_named(moved)
  prove if @are_new(declared) { roots.is_empty() }
  prove every name, id in @ids { roots.has(id) or not moved.has(name) }
  @family(roots)
}

// Returns the tables that have to be built, with the names of their parents.
fn Ancestry.wanted_parents(self, declared: Declared, stale: Set<Id>) -> Map<Text, List<Text>> {
  proved require every id in stale { @holds(id) }
  claim @are_wanted(result, stale, declared)

  tables = @names(stale.keys()) + declared.keys().filter(name => not @has(name))
  prove every table: Text {
    tables.has(table) == if @id_of(table) is some(id) { stale.has(id) } else { declared.has(table) }
  }

  var wanted = Map<Text, List<Text>>()
  for at, table in tables {
    invariant every name: Text {
      wanted.has(name) == (tables[..at].has(name) and @has_with(declared, name))
    }

    invariant every name, listed in wanted { listed == @parents_with(declared, name) }

    parents = if declared.has(table) { declared[table] } else { @parent_names(table) }
    if parents is some(listed) { wanted[table] = listed }
  }

  wanted
}

// Gives an id to each table that's to be built.
fn Ancestry.enroll(self, take stale: Set<Id>, wanted: Map<Text, List<Text>>) -> Roster {
  claim identical(result.stale, old stale)
    and @is_numbered(result.ids, result.names, result.next_id)
  claim every name: Text { result.ids.has(name) == wanted.has(name) }

  var ids = Map<Text, Id>(), names = Map<Id, Text>(), next_id = @next_id
  for name, _ in wanted {
    invariant @is_numbered(ids, names, next_id)
    invariant every each: Text { ids.has(each) == (wanted.has(each) and not _rest.has(each)) }

    id = @ids.get(name) else next_id
    if id == next_id { next_id += 1 }
    ids[name] = id
    names[id] = name
  }

  Roster { stale, ids, names, next_id }
}

// Returns the ids of the parents that are wanted.
fn Ancestry.resolve(self, roster: Roster, wanted: Map<Text, List<Text>>) -> Map<Id, List<Id>>
    fails MissingParent {
  proved require @fits(roster) and every name: Text { roster.ids.has(name) == wanted.has(name) }
  claim if succeeds { @are_resolved(result, roster, wanted) }
  claim if fails missing {
    wanted.has(missing.table)
      and wanted[missing.table].has(missing.parent)
      and @id_after(roster, missing.parent) is none
  }

  var parents = Map<Id, List<Id>>()
  for table, listed in wanted {
    invariant every id: Id {
      parents.has(id) == (roster.names.has(id) and not _rest.has(roster.names[id]))
    }

    invariant every id, ids in parents { @are_named_after(roster, ids, wanted[roster.names[id]]) }

    parents[roster.ids[table]] =
      listed.map(parent => @final_id(roster, parent) else fail MissingParent { table, parent })
  }

  parents
}

fn Ancestry.changed_tables(self, revision: Revision, touched: Set<Text>) -> List<Id> {
  proved require @can_commit(revision)
  claim every id: Id { result.has(id) == @is_changed(revision, touched, id) }

  // If a table's order stays the same, it holds a touched table afterwards just if it does now.
  prove every name: Text { touched.keys().has(name) == touched.has(name) }
  roots = @tables_named(touched.keys())
  var changed = @family(roots)
  proof heirs_hold_touched(self, touched, roots, changed)
  stale = revision.roster.stale
  for id in stale {
    invariant every each: Id {
      changed.has(each)
        == (@holds_touched(each, touched)
          or (stale.has(each)
            and not _rest.has(each)
            and planned_order(@nodes, revision.orders, each) != @order_of(each)))
    }

    if revision.orders.get(id) is some(order) and order != @nodes[id].order { changed.add(id) }
  }

  prove every id: Id { changed.keys().has(id) == changed.has(id) }
  changed.keys().filter(id => not revision.removes(id))
}

fn relink(
  edit children: Map<Id, Set<Id>>,
  nodes: Map<Id, Node>,
  stale: Set<Id>,
  parents: Map<Id, List<Id>>,
) {
  proved require is_ordered(nodes) and is_linked(nodes, children) and is_closed(nodes, stale)
  proved require every id, listed in parents {
    (stale.has(id) or not nodes.has(id)) and every parent in listed {
      parents.has(parent) or (nodes.has(parent) and not stale.has(parent))
    }
  }

  claim every id: Id {
    children.has(id) == (parents.has(id) or (nodes.has(id) and not stale.has(id)))
  }

  claim every parent: Id {
    every child: Id {
      is_child(children, parent, child)
        == ((is_child(old children, parent, child) and not stale.has(child))
          or (parents.has(child) and parents[child].has(parent)))
    }
  }

  for id in stale {
    invariant every each: Id { children.has(each) == nodes.has(each) }
    invariant every parent: Id {
      every child: Id {
        is_child(children, parent, child)
          == (is_child(old children, parent, child) and (_rest.has(child) or not stale.has(child)))
      }
    }

    unlink(edit children, id, nodes[id].parents)
  }

  spec unlinked = children
  for id in stale {
    invariant every each: Id {
      children.has(each) == (nodes.has(each) and (_rest.has(each) or not stale.has(each)))
    }

    invariant every parent: Id {
      every child: Id {
        is_child(children, parent, child) == is_child(unlinked, parent, child)
      }
    }

    children.swap_remove(id)
  }

  for id, _ in parents {
    invariant every each: Id {
      children.has(each)
        == ((parents.has(each) and not _rest.has(each))
          or (nodes.has(each) and not stale.has(each)))
    }

    invariant every parent: Id {
      every child: Id {
        is_child(children, parent, child) == is_child(unlinked, parent, child)
      }
    }

    children[id] = Set()
  }

  for id, listed in parents {
    invariant every each: Id {
      children.has(each) == (parents.has(each) or (nodes.has(each) and not stale.has(each)))
    }

    invariant every parent: Id {
      every child: Id {
        is_child(children, parent, child)
          == (is_child(unlinked, parent, child)
            or (parents.has(child) and not _rest.has(child) and parents[child].has(parent)))
      }
    }

    link(edit children, id, listed)
  }
}

fn replace_ids(edit ids: Map<Text, Id>, nodes: Map<Id, Node>, roster: Roster) {
  proved require every id in roster.stale { nodes.has(id) and ids.get(nodes[id].name) == id }
  proved require every name, id in ids { nodes.has(id) and nodes[id].name == name }
  claim every name: Text { ids.get(name) == revised_id(old ids, roster, name) }

  for id in roster.stale {
    invariant every name: Text {
      ids.get(name)
        == if (old ids).get(name) is some(each) and roster.stale.has(each) and not _rest.has(each) {
          none
        } else {
          (old ids).get(name)
        }
    }

    ids.swap_remove(nodes[id].name)
  }

  spec kept = ids
  for name, id in roster.ids {
    invariant every each: Text {
      ids.get(each)
        == if roster.ids.has(each) and not _rest.has(each) {
          roster.ids.get(each)
        } else {
          kept.get(each)
        }
    }

    ids[name] = id
  }
}

// The orders are moved, since a deep hierarchy's take most of its memory.
fn replace_nodes(
  edit nodes: Map<Id, Node>,
  roster: Roster,
  parents: Map<Id, List<Id>>,
  take orders: Map<Id, List<Id>>,
) {
  proved require every id, _ in roster.names { parents.has(id) and orders.has(id) }
  claim never panics
  claim are_replaced(nodes, old nodes, roster, parents, old orders)

  for id in roster.stale {
    invariant every each: Id {
      if roster.stale.has(each) and not _rest.has(each) {
        not nodes.has(each)
      } else {
        identical(nodes.get(each), (old nodes).get(each))
      }
    }

    nodes.swap_remove(id)
  }

  spec kept = nodes
  for id, name in roster.names {
    invariant every each: Id {
      if roster.names.has(each) and not _rest.has(each) {
        is_built(nodes, each, roster, parents, old orders)
      } else {
        identical(nodes.get(each), kept.get(each))
          and identical(orders.get(each), (old orders).get(each))
      }
    }

    order = orders.swap_remove(id) else panic("each table that's built has an order")
    nodes[id] = Node { name, parents: parents[id], order }
  }
}

fn Roster.names_of(self, ids: [Id]) -> List<Text> {
  proved require every id in ids { @names.has(id) }
  claim result.size == ids.size and every at, id in ids { @names[id] == result[at] }

  ids.map(id => @names[id])
}

// Returns the id that a name will have, if it will have a table.
fn Ancestry.final_id(self, roster: Roster, name: Str) -> Id? {
  claim result == @id_after(roster, name)

  if roster.ids.get(name) is some(id) { return id }
  id = try @ids.get(name)
  if roster.stale.has(id) { none } else { id }
}

fn Ancestry.parent_names(self, table: Str) -> List<Text>? {
  claim (result is none) == (@id_of(table) is none)
  claim if result is some(names) { names == @parent_names_of(table) }

  @names(@parents(try @ids.get(table)))
}

// Returns the tables of these names. A name may have no table.
fn Ancestry.tables_named(self, names: [Text]) -> List<Id> {
  claim every id: Id { result.has(id) == (@holds(id) and names.has(@name_of(id))) }
  claim result.is_empty() or any name in names { @id_of(name) is not none }

  names.filter_map(name => @ids.get(name))
}

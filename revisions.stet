// Changes many tables at once. Only the hierarchy that they end in is judged.
part of ancestry

// The parents that some tables are to have, or none for a table that's to go.
pub type Declared = Map<Text, List<Text>?>

// What a batch does to the tables. Each list of names is sorted.
pub data Report {
  added: List<Text>,
  removed: List<Text>,
  // Those that exist both before and after, if their order reads differently, or holds a table that
  // a step added, set an entry in or unset one in. No other table's lookups change.
  changed: List<Text>,
}

// A change that's known to leave every table with an order.
pub type Revision { layout: Layout, orders: Map<Id, List<Id>> }

// The `stale` tables go, and those in `ids`, `names` and `parents` are built. A table that's in
// both keeps its id, so two orders read the same just when their ids are the same.
type Layout {
  stale: Set<Id>,
  ids: Map<Text, Id>,
  names: Map<Id, Text>,
  parents: Map<Id, List<Id>>,
  next_id: Id,
}

// Works out what would follow from these parents. It visits only the tables whose parents change,
// and their descendants.
pub fn Ancestry.revise(self, declared: Declared) -> Revision fails BatchProblem {
  layout = @lay_out(declared)
  sorted = sorting.parents_first(layout.parents) catch cycle {
    fail :cycle(cycle.path.map(id => layout.names[id]))
  }

  orders = @order_all(layout, sorted)
  Revision { layout, orders }
}

// `touched` names the tables whose own entries may differ afterwards.
pub fn Ancestry.report(self, revision: Revision, touched: Set<Text>) -> Report {
  layout = revision.layout

  // If a table's order stays the same, it holds a touched table afterwards just if it does now.
  var changed = descendants(@nodes, @children, @ids_among(touched.keys()))
  changed.add_all(layout.stale.filter(id => revision.orders.get(id) != @nodes[id].order))

  Report {
    added: layout.ids.keys().filter(name => not @has(name)).sorted(),
    removed: @names(revision.removed()).sorted(),
    changed: @names(changed.keys().filter(id => not layout.removes(id))).sorted(),
  }
}

pub fn Ancestry.commit(edit self, take revision: Revision) {
  Revision { layout, orders } = take revision
  relink(edit @children, @nodes, layout)
  replace_ids(edit @ids, @nodes, layout)
  replace_nodes(edit @nodes, layout, orders)
  @next_id = layout.next_id
}

pub fn Revision.only_adds(self) -> Bool { @layout.stale.is_empty() }

pub fn Revision.removed(self) -> List<Id> { @layout.stale.keys().filter(id => @layout.removes(id)) }

fn Layout.removes(self, id: Id) -> Bool { @stale.has(id) and not @names.has(id) }

// Finds the tables that have to be built, and the ids of their parents.
fn Ancestry.lay_out(self, declared: Declared) -> Layout fails BatchProblem {
  moved = declared.keys().filter(name => declared[name] != @parent_names(name))
  stale = descendants(@nodes, @children, @ids_among(moved))
  wanted = @wanted_parents(declared, moved + @names(stale.keys()))

  var ids = Map<Text, Id>(), names = Map<Id, Text>(), next_id = @next_id
  for name, _ in wanted {
    id = @ids.get(name) else next_id
    if id == next_id { next_id += 1 }
    ids[name] = id
    names[id] = name
  }

  // A removed table's children are stale too, so this finds those that still list it.
  var parents = Map<Id, List<Id>>()
  for table, listed in wanted {
    parents[ids[table]] = listed.map(parent => {
      @id_after(stale, ids, parent)
        else fail BatchProblem.missing_parent(MissingParent { table, parent })
    })
  }

  Layout { stale, ids, names, parents, next_id }
}

// Returns the parents that these tables are to have, and leaves out the tables that are to go.
fn Ancestry.wanted_parents(self, declared: Declared, tables: [Text]) -> Map<Text, List<Text>> {
  var wanted = Map<Text, List<Text>>()
  for table in tables {
    parents = if declared.has(table) { declared[table] } else { @parent_names(table) }
    if parents is some(listed) { wanted[table] = listed }
  }

  wanted
}

// `sorted` has the tables to be built, each after its parents.
fn Ancestry.order_all(self, layout: Layout, sorted: [Id]) -> Map<Id, List<Id>> fails BatchProblem {
  var orders = Map<Id, List<Id>>()
  for table in sorted {
    parents = layout.parents[table]
    orders[table] = linearize(@nodes, orders, table, parents) catch deadlock {
      fail :clash(name_clash(deadlock, layout.names[table], parents, id => @name_after(layout, id)))
    }
  }

  orders
}

fn relink(edit children: Map<Id, Set<Id>>, nodes: Map<Id, Node>, layout: Layout) {
  for id in layout.stale { unlink(edit children, id, nodes[id].parents) }
  for id in layout.stale { children.swap_remove(id) }
  for id, _ in layout.parents { children[id] = Set() }
  for id, parents in layout.parents { link(edit children, id, parents) }
}

fn replace_ids(edit ids: Map<Text, Id>, nodes: Map<Id, Node>, layout: Layout) {
  for id in layout.stale { ids.swap_remove(nodes[id].name) }
  for name, id in layout.ids { ids[name] = id }
}

// The orders are moved, since a deep hierarchy's take most of its memory.
fn replace_nodes(edit nodes: Map<Id, Node>, layout: Layout, take orders: Map<Id, List<Id>>) {
  for id in layout.stale { nodes.swap_remove(id) }
  for id, name in layout.names {
    order = orders.swap_remove(id) else panic("each table that's built has an order")
    nodes[id] = Node { name, parents: layout.parents[id], order }
  }
}

fn Ancestry.id_after(self, stale: Set<Id>, built: Map<Text, Id>, name: Str) -> Id? {
  if built.get(name) is some(id) { return id }
  id = try @ids.get(name)
  if stale.has(id) { none } else { id }
}

fn Ancestry.name_after(self, layout: Layout, id: Id) -> Text {
  layout.names.get(id) else @nodes[id].name
}

fn Ancestry.parent_names(self, table: Str) -> List<Text>? { @names(@parents(try @ids.get(table))) }

// Leaves out a name that no table has.
fn Ancestry.ids_among(self, names: [Text]) -> Set<Id> {
  Set.of(names.filter_map(name => @ids.get(name)))
}

// The tables' names, parents and C3 orders. It knows nothing of their entries.
import ./c3
import ./problems { Clash, Demand, Problem }

// Stands for a table. An id is never reused.
pub type Id = Int

// `order` has the table itself, and then its ancestors.
type Node { name: Text, parents: List<Id>, order: List<Id> }

// `children` is the reverse of the nodes' parents, so that an edit visits only what it affects.
pub type Ancestry {
  nodes: Map<Id, Node>,
  children: Map<Id, Set<Id>>,
  ids: Map<Text, Id>,
  next_id: Id,
}

pub fn Ancestry.new() -> Ancestry {
  Ancestry { nodes: Map(), children: Map(), ids: Map(), next_id: 0 }
}

pub fn Ancestry.has(self, name: Str) -> Bool { @ids.has(name) }

pub fn Ancestry.id(self, name: Str) -> Id fails Problem {
  @ids.get(name) else fail :unknown_table(name)
}

pub fn Ancestry.name(self, id: Id) -> Str { @nodes[id].name }

pub fn Ancestry.names(self, ids: [Id]) -> List<Text> { ids.map(id => @nodes[id].name) }

pub fn Ancestry.all_names(self) -> List<Text> { @ids.keys().sorted() }

pub fn Ancestry.parents(self, id: Id) -> [Id] { @nodes[id].parents }

pub fn Ancestry.order(self, id: Id) -> [Id] { @nodes[id].order }

pub fn Ancestry.add(edit self, name: Str, parent_names: [Str]) -> Id fails Problem {
  if @has(name) { fail :name_taken(name) }
  id = @next_id
  parents = @parent_ids(parent_names)
  order = linearize(id, parents, parents.map(parent => @nodes[parent].order)) catch deadlock {
    fail :clash(@explain(deadlock, name, parents))
  }

  @children[id] = Set()
  link(edit @children, id, parents)
  @nodes[id] = Node { name, parents, order }
  @ids[name] = id
  @next_id += 1
  id
}

pub fn Ancestry.set_parents(edit self, id: Id, parent_names: [Str]) fails Problem {
  parents = @parent_ids(parent_names)
  orders = @plan(id, parents)

  // Nothing can fail from here on.
  unlink(edit @children, id, @nodes[id].parents)
  link(edit @children, id, parents)
  @nodes[id].parents = parents
  for (table, order) in take orders.into_list() { @nodes[table].order = order }
}

pub fn Ancestry.check_parents(self, id: Id, parent_names: [Str]) fails Problem {
  _ = @plan(id, @parent_ids(parent_names))
}

pub fn Ancestry.remove(edit self, id: Id) fails Problem {
  if not @children[id].is_empty() { fail :has_children(@names(@children[id].keys()).sorted()) }
  unlink(edit @children, id, @nodes[id].parents)
  @children.swap_remove(id)
  @ids.swap_remove(@nodes[id].name)
  @nodes.swap_remove(id)
}

// Works out the orders that a table and its descendants would have if it had these parents.
fn Ancestry.plan(self, id: Id, new_parents: [Id]) -> Map<Id, List<Id>> fails Problem {
  if @heir_among(new_parents, id) is some(parent) { fail :cycle(@names([id] + @path(parent, id))) }

  // A table's order is longer than its parents' orders, so this puts the parents first.
  var affected = @family(id)
  affected.sort_by_int(table => @nodes[table].order.size)

  var orders = Map<Id, List<Id>>()
  for table in affected {
    parents = if table == id { new_parents } else { @parents(table) }
    inherited = parents.map(parent => orders.get(parent) else @nodes[parent].order)
    orders[table] = linearize(table, parents, inherited) catch deadlock {
      fail :clash(@explain(deadlock, @name(table), parents))
    }
  }

  orders
}

// Returns a table and all of its descendants.
fn Ancestry.family(self, id: Id) -> List<Id> {
  var found = Set.of([id]), at = 0
  while at < found.size {
    table = found.key_at(at)
    found.add_all(@children[table])
    at += 1
  }

  found.into_list()
}

// Returns the first of these tables that is `ancestor`, or inherits from it.
fn Ancestry.heir_among(self, tables: [Id], ancestor: Id) -> Id? {
  tables[try tables.find_where(table => @order(table).has(ancestor))]
}

// Returns a chain from a table up to an ancestor, in which each table is a child of the next.
fn Ancestry.path(self, start: Id, ancestor: Id) -> List<Id> {
  var path: List<Id> = [start], table = start
  while table != ancestor {
    table = @heir_among(@parents(table), ancestor) else panic("an ancestor comes from a parent")
    path.push(table)
  }

  path
}

fn Ancestry.parent_ids(self, names: [Str]) -> List<Id> fails Problem {
  var seen = Set<Id>()
  for name in names {
    if not seen.add(@id(name)) { fail :repeated_parent(name) }
  }

  seen.into_list()
}

// `inherited` has each parent's order. The list of parents is merged after those.
fn linearize(id: Id, parents: [Id], take inherited: List<List<Id>>) -> List<Id> fails c3.Deadlock {
  inherited.push(parents)
  var order = c3.merge(inherited)
  order.insert(0, id)
  order
}

// Puts names to a deadlock from `linearize`.
fn Ancestry.explain(self, deadlock: c3.Deadlock, table: Str, parents: [Id]) -> Clash {
  demands = deadlock.demands.map(demand => Demand {
    first: @name(demand.first),
    second: @name(demand.second),
    source: if parents.get(demand.list) is some(parent) {
      :order_of(@name(parent))
    } else {
      :parents_of(table)
    },
  })

  Clash { table, demands }
}

fn link(edit children: Map<Id, Set<Id>>, child: Id, parents: [Id]) {
  for parent in parents { children[parent].add(child) }
}

fn unlink(edit children: Map<Id, Set<Id>>, child: Id, parents: [Id]) {
  for parent in parents { children[parent].swap_remove(child) }
}

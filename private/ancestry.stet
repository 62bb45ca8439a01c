// The tables' names, parents and C3 orders. It knows nothing of their entries.

part planning, revisions
part specs/ancestry, specs/planning, specs/edits, specs/revisions
part proofs/ancestry, proofs/planning, proofs/edits, proofs/revisions

import ./c3
import ../problems { BatchProblem, Clash, Demand, MissingParent, Problem }
import ../results { Report }
import ./sorting

// Stands for a table. An id is never reused, except by a batch that removes a name and adds it
// again.
pub type Id = Int

// `order` has the table itself, and then its ancestors.
type Node { name: Text, parents: List<Id>, order: List<Id> }

// `children` is the reverse of the nodes' parents, so that an edit visits only what it affects.
pub type Ancestry {
  nodes: Map<Id, Node>,
  children: Map<Id, Set<Id>>,
  ids: Map<Text, Id>,
  next_id: Id,
}
  claim is_ordered(@nodes)
  claim is_linked(@nodes, @children)
  claim every name, id in @ids { @nodes.has(id) and @nodes[id].name == name }
  claim every id, node in @nodes { id < @next_id and @ids.get(node.name) == id }

pub fn Ancestry.new() -> Ancestry {
  Ancestry { nodes: Map(), children: Map(), ids: Map(), next_id: 0 }
}

pub fn Ancestry.has(self, name: Str) -> Bool { @ids.has(name) }

pub fn Ancestry.id(self, name: Str) -> Id fails Problem {
  @ids.get(name) else fail :unknown_table(name)
}

pub fn Ancestry.name(self, id: Id) -> Str {
  proved require @holds(id)

  @nodes[id].name
}

pub fn Ancestry.names(self, ids: [Id]) -> List<Text> {
  proved require @holds_all(ids)
  claim @are_names_of(result, ids)

  ids.map(id => @nodes[id].name)
}

pub fn Ancestry.sorted_names(self, ids: [Id]) -> List<Text> {
  proved require @holds_all(ids)
  claim every name: Text {
    result.has(name) == (@id_of(name) is some(id) and ids.has(id))
  }

  @names(ids).sorted()
}

pub fn Ancestry.all_names(self) -> List<Text> { @ids.keys().sorted() }

pub fn Ancestry.parents(self, id: Id) -> [Id] {
  proved require @holds(id)

  @nodes[id].parents
}

pub fn Ancestry.order(self, id: Id) -> [Id] {
  proved require @holds(id)
  claim result == @order_of(id) and not result.is_empty() and @holds_all(result)

  proof order_is_consistent(self, id)
  @nodes[id].order
}

// Returns the roots, and all that inherit from any of them.
pub fn Ancestry.family(self, roots: [Id]) -> Set<Id> {
  proved require @holds_all(roots)
  claim is_closed(@nodes, result) and result.is_empty() == roots.is_empty()
  claim every root in roots { result.has(root) }
  claim every table: Id { result.has(table) == inherits_from_any(@nodes, table, roots) }

  var found = Set<Id>.of(roots), at = 0
  proof roots_inherit(@nodes, roots)
  proof subset_is_no_larger(found, @nodes)
  while at < found.size {
    invariant 0 <= at <= found.size and every root in roots { found.has(root) }
    invariant every each in found { @holds(each) and inherits_from_any(@nodes, each, roots) }
    invariant every i in 0..at {
      every child in @children[found.key_at(i)] { found.has(child) }
    }

    invariant found.size <= @nodes.size and found.is_empty() == roots.is_empty()
    decreases @nodes.size - at

    table = found.key_at(at)
    proof children_inherit(@nodes, @children, roots, table)
    found.add_all(@children[table])
    proof subset_is_no_larger(found, @nodes)
    at += 1
  }

  proof children_make_it_closed(@nodes, @children, found)
  proof no_heir_is_missed(@nodes, roots, found)
  found
}

pub fn Ancestry.add(edit self, name: Str, parent_names: [Str]) -> Id fails Problem {
  claim if fails { identical(self, old self) }
  claim if fails problem { (old self).stops_adding(problem, name, parent_names) }
  claim if (old self).can_add(name, parent_names) { succeeds }
  claim if succeeds { not (old self).holds(result) and @id_of(name) == result }
  claim if succeeds { @are_named(@parents_of(result), parent_names) }
  claim if succeeds { @differs_only_at(old self, result, name) }

  proof refusals_rule_out_adding(self, name, parent_names)
  if @has(name) { fail :name_taken(name) }
  id = @next_id
  parents = @parent_ids(parent_names)
  order = linearize(@nodes, Map(), id, parents) catch deadlock {
    roster = Roster { next_id: @next_id }
    proof lists_are_held(self, roster, Map(), parents)
    fail :clash(@explain(deadlock, roster, name, parents, proof_only(Map())))
  }

  spec before = @nodes
  @children[id] = Set()
  link(edit @children, id, parents)
  @nodes[id] = Node { name, parents, order }
  proof adding_keeps_order(before, @nodes, id)
  @ids[name] = id
  @next_id += 1
  id
}

pub fn Ancestry.set_parents(edit self, id: Id, parent_names: [Str]) fails Problem {
  proved require @holds(id)
  claim if fails { identical(self, old self) }
  claim succeeds == (old self).can_reparent(id, parent_names)
  claim if fails problem { (old self).stops_reparenting(problem, id, parent_names) }
  claim if succeeds { @are_named(@parents_of(id), parent_names) }
  claim every other: Id {
    other == id or @parents_of(other) == (old self).parents_of(other)
  }

  claim every name: Text { @id_of(name) == (old self).id_of(name) }
  claim every other: Id {
    (old self).order_of(other).has(id) or @order_of(other) == (old self).order_of(other)
  }

  proof refusals_rule_out_reparenting(self, id, parent_names)
  parents = @parent_ids(parent_names)
  orders = @plan(id, parents)

  // Nothing can fail from here on.
  unlink(edit @children, id, @nodes[id].parents)
  link(edit @children, id, parents)
  spec new_parents = parents
  apply(edit @nodes, id, parents, orders)
  proof applying_keeps_order(old self, id, new_parents, orders, @nodes)
}

pub fn Ancestry.check_parents(self, id: Id, parent_names: [Str]) fails Problem {
  proved require @holds(id)
  claim succeeds == @can_reparent(id, parent_names)
  claim if fails problem { @stops_reparenting(problem, id, parent_names) }

  proof refusals_rule_out_reparenting(self, id, parent_names)
  _ = @plan(id, @parent_ids(parent_names))
}

pub fn Ancestry.remove(edit self, id: Id) fails Problem {
  proved require @holds(id)
  claim if fails { identical(self, old self) }
  claim succeeds == (old self).can_remove(id)
  claim if fails problem { (old self).stops_removing(problem, id) }
  claim if succeeds {
    not @holds(id) and @differs_only_at(old self, id, (old @nodes)[id].name)
  }

  if not @children[id].is_empty() {
    children = @children[id].keys()
    prove every child: Id { children.has(child) == is_child(@children, id, child) }
    fail :has_children(@sorted_names(children))
  }

  prove every child, node in @nodes {
    not is_child(@children, id, child) and not node.parents.has(id)
  }

  unlink(edit @children, id, @nodes[id].parents)
  @children.swap_remove(id)
  @ids.swap_remove(@nodes[id].name)
  spec before = @nodes
  @nodes.swap_remove(id)
  proof removing_keeps_order(before, @nodes, id)
}

// Works out the orders that a table and its descendants would have if it had these parents.
fn Ancestry.plan(self, id: Id, new_parents: [Id]) -> Map<Id, List<Id>> fails Problem {
  proved require @holds(id) and @holds_all(new_parents)
  claim if succeeds { @is_plan_for(id, new_parents, result) }
  claim if succeeds {
    every table, _ in result { @order_of(table).has(id) }
  }

  claim if fails problem { @stops_planning(problem, id, new_parents) }

  if @heir_among(new_parents, id) is some(parent) { fail :cycle(@names([id] + @path(parent, id))) }

  // With no cycle, the new parents keep their orders, so the table itself can be planned first.
  var parents = Map<Id, List<Id>>()
  parents[id] = new_parents
  family = @family([id])
  spec found = family
  affected = @shortest_order_first(family.into_list())
  proof descendants_are_family(@nodes, id, found, affected)
  proof family_is_lined_up(self, id, parents, affected)
  @order_all(Roster { next_id: @next_id }, parents, affected) catch clash { fail :clash(clash) }
}

// Sorts the tables so that each comes after its present parents.
fn Ancestry.shortest_order_first(self, take tables: List<Id>) -> List<Id> {
  spec given = old tables
  proved require @holds_all(given)
  claim has_parents_first(@nodes, result)
  claim every table: Id { result.has(table) == given.has(table) }

  // A table's order is longer than its parents' orders.
  tables.sort_by_int(table => @nodes[table].order.size)
  proof sorting_puts_parents_first(@nodes, tables)
  tables
}

// Returns the first of these tables that is `ancestor`, or inherits from it.
fn Ancestry.heir_among(self, tables: [Id], ancestor: Id) -> Id? {
  proved require @holds_all(tables)
  claim if result is some(heir) {
    tables.has(heir) and @order_of(heir).has(ancestor)
  } else {
    every table in tables { not @order_of(table).has(ancestor) }
  }

  tables[try tables.find_where(table => @order(table).has(ancestor))]
}

// Returns a chain from a table up to an ancestor, in which each table is a child of the next.
fn Ancestry.path(self, start: Id, ancestor: Id) -> List<Id> {
  proved require @holds(start) and @order_of(start).has(ancestor)
  claim never panics
  claim @holds_all(result)
  claim result.first() == start and result.last() == ancestor
  claim every at in 1..result.size {
    result[at - 1] != ancestor and @parents_of(result[at - 1]).has(result[at])
  }

  var path: List<Id> = [start], table = start
  while table != ancestor {
    invariant @holds_all(path) and @holds(table) and @order_of(table).has(ancestor)
    invariant path.first() == start and path.last() == table
    invariant every at in 1..path.size {
      path[at - 1] != ancestor and @parents_of(path[at - 1]).has(path[at])
    }

    decreases @order_of(table).size

    proof follows_parents(@nodes, table)
    proof comes_from_parents(@nodes, table)
    table = @heir_among(@parents(table), ancestor) else panic("an ancestor comes from a parent")
    path.push(table)
  }

  path
}

fn Ancestry.parent_ids(self, names: [Str]) -> List<Id> fails Problem {
  claim if succeeds {
    every parent in result { @nodes.has(parent) }
  }

  claim if succeeds { @are_named(result, names) and result == @ids_of(names) }
  claim if fails problem { @is_bad_list(problem, names) }

  var seen = Set<Id>()
  for at, name in names {
    invariant seen.size == at and every i in 0..at { @ids.get(names[i]) == seen.key_at(i) }

    if not seen.add(@id(name)) { fail :repeated_parent(name) }
  }

  seen.into_list()
}

fn apply(edit nodes: Map<Id, Node>, id: Id, take parents: List<Id>, orders: Map<Id, List<Id>>) {
  proved require nodes.has(id) and every table, _ in orders { nodes.has(table) }
  claim every table: Id { nodes.has(table) == (old nodes).has(table) }
  claim every table, node in nodes {
    node.name == (old nodes)[table].name
      and node.parents == (if table == id { old parents } else { (old nodes)[table].parents })
      and node.order == planned_order(old nodes, orders, table)
  }

  nodes[id].parents = parents
  for table, order in orders {
    invariant every each: Id { nodes.has(each) == (old nodes).has(each) }
    invariant every each, node in nodes {
      node.name == (old nodes)[each].name
        and node.parents == (if each == id { old parents } else { (old nodes)[each].parents })
        and node.order
          == if _rest.has(each) {
            (old nodes)[each].order
          } else {
            planned_order(old nodes, orders, each)
          }
    }

    nodes[table].order = order
  }
}

fn link(edit children: Map<Id, Set<Id>>, child: Id, parents: [Id]) {
  proved require every parent in parents { children.has(parent) }
  claim every table: Id { children.has(table) == (old children).has(table) }
  claim every table: Id {
    every other: Id {
      is_child(children, table, other)
        == (is_child(old children, table, other) or (other == child and parents.has(table)))
    }
  }

  for at, parent in parents {
    invariant every table: Id { children.has(table) == (old children).has(table) }
    invariant every table: Id {
      every other: Id {
        is_child(children, table, other)
          == (is_child(old children, table, other) or (other == child and parents[..at].has(table)))
      }
    }

    children[parent].add(child)
  }
}

fn unlink(edit children: Map<Id, Set<Id>>, child: Id, parents: [Id]) {
  proved require every parent in parents { children.has(parent) }
  claim every table: Id { children.has(table) == (old children).has(table) }
  claim every table: Id {
    every other: Id {
      is_child(children, table, other)
        == (is_child(old children, table, other) and not (other == child and parents.has(table)))
    }
  }

  for at, parent in parents {
    invariant every table: Id { children.has(table) == (old children).has(table) }
    invariant every table: Id {
      every other: Id {
        is_child(children, table, other)
          == (is_child(old children, table, other)
            and not (other == child and parents[..at].has(table)))
      }
    }

    children[parent].swap_remove(child)
  }
}

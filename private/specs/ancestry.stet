// The terms in which claims describe an Ancestry as it is, and what follows for each table's order.
part of ancestry

pub spec fn Ancestry.holds(self, id: Id) -> Bool { @nodes.has(id) }

pub spec fn Ancestry.holds_all(self, ids: [Id]) -> Bool {
  every id in ids { @holds(id) }
}

pub spec fn Ancestry.id_of(self, name: Str) -> Id? { @ids.get(name) }

pub spec fn Ancestry.order_of(self, id: Id) -> [Id] { order_in(@nodes, id) }

pub spec fn Ancestry.parents_of(self, id: Id) -> [Id] { @nodes.get(id)?.parents else [] }

pub spec fn Ancestry.name_of(self, id: Id) -> Text { @nodes.get(id)?.name else "" }

pub spec fn Ancestry.parent_names_of(self, table: Str) -> [Text] {
  if @id_of(table) is some(id) { @parents_of(id).map(parent => @name_of(parent)) } else { [] }
}

pub spec fn Ancestry.are_named(self, ids: [Id], names: [Str]) -> Bool {
  ids.size == names.size and every at, name in names { @id_of(name) == ids[at] }
}

pub spec fn Ancestry.are_names_of(self, names: [Text], ids: [Id]) -> Bool {
  names.size == ids.size and every at, name in names { @id_of(name) == ids[at] }
}

pub spec fn Ancestry.differs_only_at(self, before: Ancestry, id: Id, name: Str) -> Bool {
  (every other: Id {
    other == id or identical(@nodes.get(other), before.nodes.get(other))
  }) and every other: Text { other == name or @id_of(other) == before.id_of(other) }
}

// Every table's order is the C3 linearization of its parents as they are now.
spec fn is_ordered(nodes: Map<Id, Node>) -> Bool {
  every id, node in nodes {
    (every parent in node.parents { nodes.has(parent) })
      and is_linearization(id, lists_to_merge(nodes, node.parents), node.order)
  }
}

spec fn is_linearization(id: Id, lists: [List<Id>], order: [Id]) -> Bool {
  opaque

  order.size > 0
    and order[0] == id
    and c3.is_merge(lists, order[1..])
    and c3.prefers_earlier_lists(lists, order[1..])
    and every list in lists { list.size < order.size }
}

spec fn lists_to_merge(nodes: Map<Id, Node>, parents: List<Id>) -> [List<Id>] {
  parents.map(parent => order_in(nodes, parent)) + [parents]
}

spec fn order_in(nodes: Map<Id, Node>, id: Id) -> List<Id> { nodes.get(id)?.order else [] }

spec fn is_linked(nodes: Map<Id, Node>, children: Map<Id, Set<Id>>) -> Bool {
  (every id: Id { children.has(id) == nodes.has(id) }) and every parent: Id {
    every child: Id {
      is_child(children, parent, child) == (nodes.has(child) and nodes[child].parents.has(parent))
    }
  }
}

spec fn inherits_from_any(nodes: Map<Id, Node>, table: Id, roots: [Id]) -> Bool {
  any root in roots { order_in(nodes, table).has(root) }
}

// Whatever inherits from one of the tables is one of them.
spec fn is_closed(nodes: Map<Id, Node>, tables: Set<Id>) -> Bool {
  (every table in tables { nodes.has(table) }) and every table, node in nodes {
    every parent in node.parents { tables.has(table) or not tables.has(parent) }
  }
}

spec fn is_child(children: Map<Id, Set<Id>>, parent: Id, child: Id) -> Bool {
  children.has(parent) and children[parent].has(child)
}

// What users rely on, said without the merge. It holds for every table of every Ancestry.
pub proof fn order_is_consistent(ancestry: Ancestry, id: Id) {
  require ancestry.holds(id)

  spec order = ancestry.order_of(id)
  spec parents = ancestry.parents_of(id)

  // The table comes before its parents, which keep their declared order.
  claim order.first() == id and c3.has_no_repeats(order)
  claim not parents.has(id) and c3.respects(order, parents)

  // No parent's own order is reversed, and nothing but an ancestor gets in.
  claim every parent in parents { c3.respects(order, ancestry.order_of(parent)) }
  claim every table in order {
    ancestry.holds(table)
      and (table == id or any parent in parents { ancestry.order_of(parent).has(table) })
  }

  nodes = ancestry.nodes
  lists = lists_to_merge(nodes, nodes[id].parents)
  prove is_linearization(id, lists, order)
  comes_from_parents(nodes, id)
  ancestors_are_shorter(nodes, id)
  prove every list in lists { c3.respects(order, list) } by { respects_after_first(order, list) }
}

pub proof fn root_stands_alone(ancestry: Ancestry, id: Id) {
  require ancestry.holds(id)
  claim if ancestry.parents_of(id).is_empty() { ancestry.order_of(id) == [id] }

  // Anything else in its order would have to come from a parent.
  order_is_consistent(ancestry, id)
}

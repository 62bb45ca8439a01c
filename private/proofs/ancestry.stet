// The terms and lemmas that edits to an Ancestry are proved with.
part of ancestry

spec fn is_family(nodes: Map<Id, Node>, id: Id, family: [Id]) -> Bool {
  family.has(id)
    and (every table in family { nodes.has(table) and nodes[table].order.has(id) })
    and (every table, node in nodes {
      every parent in node.parents {
        if family.has(parent) { family.has(table) }
      }
    })
    and has_parents_first(nodes, family)
}

spec fn has_parents_first(nodes: Map<Id, Node>, tables: [Id]) -> Bool {
  every j in 0..tables.size {
    every i in 0..=j {
      nodes.has(tables[i]) and not nodes[tables[i]].parents.has(tables[j])
    }
  }
}

proof fn follows_parents(nodes: Map<Id, Node>, id: Id) {
  require is_ordered(nodes), nodes.has(id)

  spec order = nodes[id].order
  claim order.size > 0 and order[0] == id
  claim every parent in nodes[id].parents {
    nodes.has(parent)
      and nodes[parent].order.size < order.size
      and every table in nodes[parent].order { order.has(table) }
  }
}

proof fn roots_inherit(nodes: Map<Id, Node>, roots: [Id]) {
  require is_ordered(nodes), every root in roots { nodes.has(root) }
  claim every root in roots { inherits_from_any(nodes, root, roots) }
}

proof fn children_inherit(nodes: Map<Id, Node>, children: Map<Id, Set<Id>>, roots: [Id], id: Id) {
  require is_ordered(nodes),
    is_linked(nodes, children),
    nodes.has(id),
    inherits_from_any(nodes, id, roots)
  claim every child in children[id] {
    nodes.has(child) and inherits_from_any(nodes, child, roots)
  } by {
    follows_parents(nodes, child)
  }
}

proof fn children_make_it_closed(
  nodes: Map<Id, Node>,
  children: Map<Id, Set<Id>>,
  tables: Set<Id>,
) {
  require is_linked(nodes, children), every table in tables { nodes.has(table) }
  require every table in tables {
    every child in children[table] { tables.has(child) }
  }

  claim is_closed(nodes, tables)
}

proof fn heirs_are_included(nodes: Map<Id, Node>, tables: Set<Id>, id: Id) {
  require is_ordered(nodes), is_closed(nodes, tables), nodes.has(id)
  claim tables.has(id) or every table in nodes[id].order { not tables.has(table) }
  decreases nodes[id].order.size

  comes_from_parents(nodes, id)
  prove every parent in nodes[id].parents {
    tables.has(parent) or every table in nodes[parent].order { not tables.has(table) }
  } by {
    heirs_are_included(nodes, tables, parent)
  }
}

proof fn no_heir_is_missed(nodes: Map<Id, Node>, roots: [Id], tables: Set<Id>) {
  require is_ordered(nodes), is_closed(nodes, tables), every root in roots { tables.has(root) }
  claim every table: Id {
    tables.has(table) or not inherits_from_any(nodes, table, roots)
  } by {
    if nodes.has(table) { heirs_are_included(nodes, tables, table) }
  }
}

proof fn descendants_are_family(nodes: Map<Id, Node>, id: Id, found: Set<Id>, family: [Id]) {
  require found.has(id), is_closed(nodes, found), has_parents_first(nodes, family)
  require every table in found { nodes[table].order.has(id) }
  require every table: Id { family.has(table) == found.has(table) }
  claim is_family(nodes, id, family)
}

proof fn sorting_puts_parents_first(nodes: Map<Id, Node>, tables: [Id]) {
  require is_ordered(nodes), every table in tables { nodes.has(table) }
  require every j in 0..tables.size {
    every i in 0..j { nodes[tables[i]].order.size <= nodes[tables[j]].order.size }
  }

  claim has_parents_first(nodes, tables)
}

proof fn adding_keeps_order(before: Map<Id, Node>, after: Map<Id, Node>, id: Id) {
  require is_ordered(before), not before.has(id), after.has(id)
  require every other: Id {
    other == id or identical(after.get(other), before.get(other))
  }

  require every parent in after[id].parents { before.has(parent) }
  require is_linearization(id, planned_lists(before, Map(), after[id].parents), after[id].order)
  claim is_ordered(after)

  prove every _, node in before {
    identical(lists_to_merge(before, node.parents), lists_to_merge(after, node.parents))
  }
}

proof fn removing_keeps_order(before: Map<Id, Node>, after: Map<Id, Node>, id: Id) {
  require is_ordered(before), not after.has(id)
  require every other: Id {
    other == id or identical(after.get(other), before.get(other))
  }

  require every _, node in before { not node.parents.has(id) }
  claim is_ordered(after)

  prove every _, node in before {
    identical(lists_to_merge(before, node.parents), lists_to_merge(after, node.parents))
  }
}

proof fn applying_keeps_order(
  before: Ancestry,
  id: Id,
  new_parents: [Id],
  orders: Map<Id, List<Id>>,
  after: Map<Id, Node>,
) {
  require before.is_plan_for(id, new_parents, orders)
  require every table: Id { after.has(table) == before.holds(table) }
  require every table, node in after {
    node.parents == (if table == id { new_parents } else { before.parents_of(table) })
      and node.order == planned_order(before.nodes, orders, table)
  }

  claim is_ordered(after)

  prove every parents: Map<Id, List<Id>> {
    if is_single(parents, id, new_parents)
        and before.is_plan(before.same_tables(), parents, orders) {
      is_ordered(after)
    }
  } by {
    following_keeps_order(before, before.same_tables(), parents, orders, after)
  }
}

proof fn family_is_lined_up(ancestry: Ancestry, id: Id, parents: Map<Id, List<Id>>, family: [Id]) {
  require is_family(ancestry.nodes, id, family),
    parents.has(id),
    is_single(parents, id, parents[id])
  require every parent in parents[id] {
    ancestry.holds(parent) and not ancestry.order_of(parent).has(id)
  }

  claim ancestry.is_lined_up(ancestry.same_tables(), parents, family)
}

proof fn comes_from_parents(nodes: Map<Id, Node>, id: Id) {
  require is_ordered(nodes), nodes.has(id)
  claim every at in 1..nodes[id].order.size {
    any parent in nodes[id].parents { order_in(nodes, parent).has(nodes[id].order[at]) }
  }

  order = nodes[id].order
  lists = lists_to_merge(nodes, nodes[id].parents)
  prove every parent in nodes[id].parents { order_in(nodes, parent).has(parent) }

  prove every at in 1..order.size {
    order[1..][at - 1] == order[at] and c3.is_listed(lists, order[at])
  }
}

// This is why no table is its own ancestor.
proof fn ancestors_are_shorter(nodes: Map<Id, Node>, id: Id) {
  require is_ordered(nodes), nodes.has(id)
  claim every table in nodes[id].order {
    nodes.has(table) and nodes[table].order.size <= nodes[id].order.size
  }

  claim every at in 1..nodes[id].order.size {
    order_in(nodes, nodes[id].order[at]).size < nodes[id].order.size
  }

  decreases nodes[id].order.size

  follows_parents(nodes, id)
  prove every parent in nodes[id].parents {
    every table in nodes[parent].order {
      nodes.has(table) and nodes[table].order.size < nodes[id].order.size
    }
  } by {
    ancestors_are_shorter(nodes, parent)
  }
}

proof fn respects_after_first(order: [Id], list: [Id]) {
  require order.size > 0, not order[1..].has(order[0]), c3.respects(order[1..], list)
  claim c3.respects(order, list)
}

proof fn subset_is_no_larger(tables: Set<Id>, nodes: Map<Id, Node>) {
  require every table in tables { nodes.has(table) }
  claim tables.size <= nodes.size

  pigeonhole(tables.keys(), table => table, nodes.keys())
}

// The terms in which a Hierarchy's claims speak of its tables, their parents and their orders.
part of lineage

spec fn Hierarchy.order_of(self, table: Str) -> [Id] {
  if @ancestry.id_of(table) is some(id) { @ancestry.order_of(id) } else { [] }
}

spec fn Hierarchy.parents_of(self, table: Str) -> [Id] {
  if @ancestry.id_of(table) is some(id) { @ancestry.parents_of(id) } else { [] }
}

spec fn Hierarchy.ancestors_of(self, table: Id) -> [Id] {
  order = @ancestry.order_of(table)
  order[min(1, order.size)..]
}

internal spec fn Hierarchy.has_parents(self, table: Str, parents: [Str]) -> Bool {
  @ancestry.id_of(table) is some(id) and @ancestry.are_named(@ancestry.parents_of(id), parents)
}

// `other` is the table or one of its ancestors.
spec fn Hierarchy.has_in_order(self, table: Str, other: Str) -> Bool {
  @ancestry.id_of(other) is some(id) and @order_of(table).has(id)
}

// The name stands for the same table as before, or still for none, with the same parents and order.
spec fn Hierarchy.keeps_table(self, before: Hierarchy<K, V>, table: Str) -> Bool {
  @ancestry.id_of(table) == before.ancestry.id_of(table)
    and @parents_of(table) == before.parents_of(table)
    and @order_of(table) == before.order_of(table)
}

// There are the same tables as before. Only this one's parents may differ, and only its order and
// those of its descendants.
spec fn Hierarchy.moves_only(self, before: Hierarchy<K, V>, table: Str) -> Bool {
  every other: Text {
    @ancestry.id_of(other) == before.ancestry.id_of(other)
      and (other == table or @parents_of(other) == before.parents_of(other))
      and (before.has_in_order(other, table) or @order_of(other) == before.order_of(other))
  }
}

spec fn Hierarchy.can_reparent(self, table: Str, parents: [Str]) -> Bool {
  @ancestry.id_of(table) is some(id) and @ancestry.can_reparent(id, parents)
}

spec fn Hierarchy.stops_reparenting(self, problem: Problem, table: Str, parents: [Str]) -> Bool {
  id = @ancestry.id_of(table) else return problem is :unknown_table(name) and name == table
  @ancestry.stops_reparenting(problem, id, parents)
}

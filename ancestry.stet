// The tables' names, parents and C3 orders. It knows nothing of their entries.
import ./c3
import ./problems { Clash, Demand, Problem }

// Stands for a table. An id is never reused.
pub type Id = Int

// `order` has the table itself, and then its ancestors.
type Node { name: Text, parents: List<Id>, order: List<Id> }

pub type Ancestry { nodes: Map<Id, Node>, ids: Map<Text, Id>, next_id: Id }

pub fn Ancestry.new() -> Ancestry { Ancestry { nodes: Map(), ids: Map(), next_id: 0 } }

pub fn Ancestry.has(self, name: Str) -> Bool { @ids.has(name) }

pub fn Ancestry.id(self, name: Str) -> Id fails Problem {
  @ids.get(name) else fail :unknown_table(name)
}

pub fn Ancestry.name(self, id: Id) -> Str { @nodes[id].name }

pub fn Ancestry.names(self, ids: [Id]) -> List<Text> { ids.map(id => @nodes[id].name) }

pub fn Ancestry.all_names(self) -> List<Text> { @ids.keys().sorted() }

pub fn Ancestry.parents(self, id: Id) -> [Id] { @nodes[id].parents }

pub fn Ancestry.order(self, id: Id) -> [Id] { @nodes[id].order }

pub fn Ancestry.add(edit self, name: Str, parent_names: [Str]) -> Id fails Problem {
  if @has(name) { fail :name_taken(name) }
  id = @next_id
  parents = @parent_ids(parent_names)
  order = linearize(id, parents, parents.map(parent => @nodes[parent].order)) catch deadlock {
    fail :clash(@explain(deadlock, name, parents))
  }

  @nodes[id] = Node { name, parents, order }
  @ids[name] = id
  @next_id += 1
  id
}

fn Ancestry.parent_ids(self, names: [Str]) -> List<Id> fails Problem {
  var seen = Set<Id>()
  for name in names {
    if not seen.add(@id(name)) { fail :repeated_parent(name) }
  }

  seen.into_list()
}

// `inherited` has each parent's order. The list of parents is merged after those.
fn linearize(id: Id, parents: [Id], take inherited: List<List<Id>>) -> List<Id> fails c3.Deadlock {
  inherited.push(parents)
  var order = c3.merge(inherited)
  order.insert(0, id)
  order
}

// Puts names to a deadlock from `linearize`.
fn Ancestry.explain(self, deadlock: c3.Deadlock, table: Str, parents: [Id]) -> Clash {
  demands = deadlock.demands.map(demand => Demand {
    first: @name(demand.first),
    second: @name(demand.second),
    source: if parents.get(demand.list) is some(parent) {
      :order_of(@name(parent))
    } else {
      :parents_of(table)
    },
  })

  Clash { table, demands }
}

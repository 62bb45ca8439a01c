// A model of the package that's written from SPEC.md and the tickets. It keeps only what was
// declared, and works everything else out afresh for each question. It must share no code with the
// package, or one slip could change both.
import lineage { Problem, Report }

pub const table_count = 8
pub const key_count = 3

pub type Name = Int where 0 <= it < table_count
pub type KeyNumber = Int where 0 <= it < key_count

pub type Step =
  | add(Name, List<Name>)
  | reparent(Name, List<Name>)
  | remove(Name)
  | set(Name, KeyNumber, Int)
  | unset(Name, KeyNumber)

pub fn Step.table(self) -> Text {
  match self {
    :add(name, _) | :reparent(name, _) | :remove(name) => "t{name}"
    :set(name, _, _) | :unset(name, _) => "t{name}"
  }
}

pub fn table_names(numbers: [Name]) -> List<Text> { numbers.map(n => "t{n}") }

pub data Model { parents: Map<Text, List<Text>> = Map(), values: Map<(Text, Int), Int> = Map() }

// Returns the order of each table that has a consistent one. There must be no cycle.
pub fn Model.orders(self) -> Map<Text, List<Text>> {
  var orders = Map<Text, List<Text>>()
  loop {
    known = orders.size
    for table, parents in @parents {
      if orders.has(table) or not parents.all(parent => orders.has(parent)) { continue }
      var lists = parents.map(parent => orders[parent])
      lists.push(parents)
      orders[table] = linearize(table, lists) else continue
    }

    if orders.size == known { return orders }
  }
}

fn linearize(table: Str, take lists: List<List<Text>>) -> List<Text>? {
  var order: List<Text> = [table]
  loop {
    lists.retain(list => not list.is_empty())
    if lists.is_empty() { return order }
    at = try lists.find_where(list => lists.all(other => not other[1..].has(list[0])))
    next = lists[at][0]
    order.push(next)
    for edit list in lists { list.retain(name => name != next) }
  }
}

pub fn Model.parents_first(self) -> List<Text> {
  orders = @orders()
  orders.keys().sorted_by(table => orders[table].size)
}

fn Model.reaches(self, table: Str, ancestor: Str) -> Bool {
  var reached = Set<Text>.of([table]), at = 0
  while at < reached.size {
    reached.extend(@parents[reached.key_at(at)])
    at += 1
  }

  reached.has(ancestor)
}

pub fn Model.definitions(self, order: [Text], key: Int) -> List<(Text, Int)> {
  order.filter_map(table => (table, try @values.get((table, key))))
}

// Returns the kind of refusal that giving a table these parents should meet.
pub fn Model.objection(self, table: Str, parents: [Text]) -> Str? {
  for at, parent in parents {
    if not @parents.has(parent) { return "unknown" }
    if parents[..at].has(parent) { return "repeated" }
  }

  if parents.any(parent => @reaches(parent, table)) { return "cycle" }
  proposed = @with_parents(table, parents)
  if proposed.orders().size < proposed.parents.size { "clash" } else { none }
}

// Returns the first kind of fault that the hierarchy has.
pub fn Model.fault(self) -> Str? {
  if @parents.any((_, parents) => parents.any(parent => not @parents.has(parent))) {
    return "missing"
  }

  if @parents.any((table, parents) => parents.any(parent => @reaches(parent, table))) {
    return "cycle"
  }

  if @orders().size < @parents.size { "clash" } else { none }
}

pub fn Model.with_parents(take self, table: Str, parents: [Text]) -> Model {
  @parents[table] = parents
  self
}

pub fn Model.remove(edit self, table: Str) {
  @parents.swap_remove(table)
  @values.retain((place, _) => place.0 != table)
}

// Sets a key, or unsets it if the value is none.
pub fn Model.write(edit self, table: Str, key: Int, value: Int?) {
  if value is some(n) { @values[(table, key)] = n } else { @values.swap_remove((table, key)) }
}

// Takes a batch's step, in which parents are only names. If it's bad, it only returns the reason.
pub fn Model.take_step(edit self, step: Step) -> Problem? {
  table = step.table()
  if step is :add(_, _) and @parents.has(table) { return :name_taken(table) }
  if step is not :add(_, _) and not @parents.has(table) { return :unknown_table(table) }
  match step {
    :add(_, parents) | :reparent(_, parents) => {
      for at, parent in parents {
        if parents[..at].has(parent) { return :repeated_parent("t{parent}") }
      }

      @parents[table] = table_names(parents)
    }
    :remove(_) => @remove(table)
    :set(_, key, value) => @write(table, key, value)
    :unset(_, key) => @write(table, key, none)
  }

  none
}

// Detaches a table that has parents, and returns the tables to redraw.
pub fn Model.detach(edit self, table: Str) -> List<Text> {
  order = @orders()[table]
  for key in 0..key_count {
    if @definitions(order, key).first() is some(found) { @values[(table, key)] = found.1 }
  }

  @parents[table] = []
  @parents.keys().filter(other => @reaches(other, table)).sorted()
}

pub fn expected_report(before: Model, after: Model, steps: [Step]) -> Report {
  touched = steps.filter(step => step is :add(_, _) | :set(_, _, _) | :unset(_, _))
  old_orders = before.orders()
  new_orders = after.orders()
  changed = new_orders.filter((table, order) => {
    old_orders.has(table)
      and (order != old_orders[table] or touched.any(step => order.has(step.table())))
  })

  Report {
    added: new_orders.keys().filter(table => not old_orders.has(table)).sorted(),
    removed: old_orders.keys().filter(table => not new_orders.has(table)).sorted(),
    changed: changed.keys().sorted(),
  }
}

// Compares the package with a model that's written from SPEC.md. The model keeps only what was
// declared, and works everything else out afresh for each question.
import lineage { Clash, Definition, Hierarchy, Problem }
import random

type Model { parents: Map<Text, List<Text>> = Map(), values: Map<(Text, Int), Int> = Map() }

// Returns none if the table has no consistent order. There must be no cycle.
fn Model.order(self, table: Str) -> List<Text>? {
  var lists = List<List<Text>>(), order: List<Text> = [table]
  for parent in @parents[table] { lists.push(try @order(parent)) }
  lists.push(@parents[table])
  loop {
    lists.retain(list => not list.is_empty())
    if lists.is_empty() { return order }
    at = try lists.find_where(list => lists.all(other => not other[1..].has(list[0])))
    next = lists[at][0]
    order.push(next)
    for edit list in lists { list.retain(name => name != next) }
  }
}

fn Model.reaches(self, table: Str, ancestor: Str) -> Bool {
  table == ancestor or @parents[table].any(parent => @reaches(parent, ancestor))
}

fn Model.definitions(self, order: [Text], key: Int) -> List<(Text, Int)> {
  order.filter_map(table => (table, try @values.get((table, key))))
}

// Returns the kind of refusal that giving a table these parents should meet.
fn Model.objection(self, table: Str, parents: [Text]) -> Str? {
  for at, parent in parents {
    if not @parents.has(parent) { return "unknown" }
    if parents[..at].has(parent) { return "repeated" }
  }

  if parents.any(parent => @reaches(parent, table)) { return "cycle" }
  proposed = @with_parents(table, parents)
  if proposed.parents.any((name, _) => proposed.order(name) is none) { "clash" } else { none }
}

fn Model.with_parents(take self, table: Str, parents: [Text]) -> Model {
  @parents[table] = parents
  self
}

table kind(problem: Problem) -> Str {
  :unknown_table(_)   => "unknown"
  :name_taken(_)      => "taken"
  :repeated_parent(_) => "repeated"
  :cycle(_)           => "cycle"
  :clash(_)           => "clash"
  :has_children(_)    => "children"
  :not_in_order(_)    => "outside"
}

// Each demand has to be one that the proposed hierarchy makes, and together they form a circle.
fn check_clash(proposed: Model, clash: Clash) {
  expect proposed.order(clash.table) is none and clash.demands.size >= 2
  for at, demand in clash.demands {
    list = match demand.source {
      :parents_of(table) => {
        expect table == clash.table
        proposed.parents[table]
      }
      :order_of(parent) => {
        expect proposed.parents[clash.table].has(parent)
        proposed.order(parent) else panic("a clash quotes an order that doesn't exist")
      }
    }

    expect list.find(demand.first) is some(first) and list[first + 1..].has(demand.second)
    expect demand.second == clash.demands[(at + 1) % clash.demands.size].first
  }
}

fn check_reason(proposed: Model, table: Str, problem: Problem) {
  if problem is :clash(clash) { check_clash(proposed, clash) }
  if problem is :cycle(path) {
    expect path.size >= 2 and path[0] == table and path[path.size - 1] == table
    for at in 1..path.size { expect proposed.parents[path[at - 1]].has(path[at]) }
  }
}

const table_count = 8
const key_count = 3

type Name = Int where 0 <= it < table_count
type KeyNumber = Int where 0 <= it < key_count

type Step =
  | add(Name, List<Name>)
  | reparent(Name, List<Name>)
  | remove(Name)
  | set(Name, KeyNumber, Int)
  | unset(Name, KeyNumber)

type Pair { tables: Hierarchy<Int, Int> = Hierarchy.new(), model: Model = Model {} }

fn outcome(change: fn() fails Problem) -> Problem? {
  change() catch problem { return problem }
  none
}

// Takes the step in both, and returns the refusal if there was one.
fn Pair.apply(edit self, step: Step) -> Problem? {
  match step {
    :add(name, parents) => @declare("t{name}", parents.map(parent => "t{parent}"), is_new: true)
    :reparent(name, parents) => {
      @declare("t{name}", parents.map(parent => "t{parent}"), is_new: false)
    }
    :remove(name) => @remove("t{name}")
    :set(name, key, value) => @write("t{name}", key, value)
    :unset(name, key) => @write("t{name}", key, none)
  }
}

// Sets a key, or unsets it if the value is none.
fn Pair.write(edit self, table: Str, key: Int, value: Int?) -> Problem? {
  earlier = (if value is some(n) {
    @tables.set(table, key, n)
  } else {
    @tables.unset(table, key)
  }) catch problem {
    expect problem == :unknown_table(table) and not @model.parents.has(table)
    return problem
  }

  expect @model.parents.has(table) and earlier == @model.values.swap_remove((table, key))
  if value is some(n) { @model.values[(table, key)] = n }
  none
}

fn Pair.declare(edit self, table: Str, parents: [Text], is_new: Bool) -> Problem? {
  expected: Str? = if @model.parents.has(table) == is_new {
    if is_new { "taken" } else { "unknown" }
  } else {
    @model.objection(table, parents)
  }

  checked = outcome(() => @tables.check_parents(table, parents))
  refusal = outcome(() => {
    if is_new { @tables.add_table(table, parents) } else { @tables.set_parents(table, parents) }
  })

  expect refusal.map(problem => kind(problem)) == expected
  expect is_new or checked == refusal
  proposed = @model.with_parents(table, parents)
  if refusal is some(problem) { check_reason(proposed, table, problem) } else { @model = proposed }
  refusal
}

fn Pair.remove(edit self, table: Str) -> Problem? {
  children = @model.parents.filter((_, parents) => parents.has(table)).keys().sorted()
  refusal = outcome(() => @tables.remove_table(table))
  if not @model.parents.has(table) {
    expect refusal == :unknown_table(table)
  } else if not children.is_empty() {
    expect refusal == :has_children(children)
  } else {
    expect refusal is none
    @model.parents.swap_remove(table)
    @model.values.retain((place, _) => place.0 != table)
  }

  refusal
}

fn owned(found: Definition<Int>) -> (Text, Int) { (found.table, found.value) }

// Asks every question. That also leaves each lookup remembered, for the next step to spoil.
fn Pair.compare(edit self) {
  expect @tables.tables() == @model.parents.keys().sorted()
  for table, parents in @model.parents {
    order = @model.order(table) else panic("{table} was left without an order")
    expect @tables.order(table) == order and @tables.parents(table) == parents

    var keys = List<Int>(), own_keys = List<Int>(), overrides = Map<Int, List<(Text, Int)>>()
    for key in 0..key_count {
      all = @model.definitions(order, key)
      expect @tables.find(table, key).map(found => owned(found)) == all.first()
      expect @tables.get(table, key) == all.first().map(found => found.1)
      for at, after in order {
        next = @tables.find_next(table, key, after).map(found => owned(found))
        expect next == @model.definitions(order[at + 1..], key).first()
      }

      if not all.is_empty() { keys.push(key) }
      if @model.values.has((table, key)) {
        own_keys.push(key)
        if all.size > 1 { overrides[key] = all }
      }
    }

    expect @tables.keys(table).sorted() == keys and @tables.own_keys(table).sorted() == own_keys
    listed = @tables.overrides(table)
    expect listed.size == overrides.size
    for entry in listed {
      expect overrides[entry.key][0].1 == entry.value
      expect overrides[entry.key][1..] == entry.hidden.map(found => owned(found))
    }
  }
}

test "it agrees with the model after every step" (steps: List<Step>) {
  var pair = Pair {}
  for name in 0..4 { _ = pair.apply(:add(name, [])) }
  for step in steps {
    _ = pair.apply(step)
    pair.compare()
  }
}

fn random_step(edit rng: random.Rng) -> Step {
  name = rng.below(table_count)

  // Most parents have lower numbers, so that the hierarchy grows deep before it meets a cycle.
  limit = if name == 0 or rng.below(5) == 0 { table_count } else { name }
  var parents = List<Name>()
  for _ in 0..rng.below(4) { parents.push(rng.below(limit)) }

  match rng.below(10) {
    0 => :add(name, parents)
    1 => :remove(name)
    2 | 3 => :set(name, rng.below(key_count), rng.below(1000))
    4 => :unset(name, rng.below(key_count))
    else => :reparent(name, parents)
  }
}

// Generated lists of steps are too short to build the tangles in which descendants clash.
test "it agrees with the model on a long walk, which meets every refusal" {
  set_time_limit(120s)
  var rng = random.new(1), pair = Pair {}, met = Set<Text>()
  for _ in 0..4000 {
    step = random_step(edit rng)
    if pair.apply(step) is some(problem) {
      met.add(kind(problem))
      if problem is :clash(clash) and step is :reparent(name, _) and clash.table != "t{name}" {
        met.add("descendant")
      }
    }

    pair.compare()
  }

  expect met
    == Set<Text>.of(["unknown", "taken", "repeated", "cycle", "clash", "descendant", "children"])
}

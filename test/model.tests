// Compares the package with a model that's written from SPEC.md and the tickets. The model keeps
// only what was declared, and works everything else out afresh for each question.
import lineage { BadStep, Batch, BatchProblem, Clash, Definition, Hierarchy, Problem, Report }
import random
import ./helpers { problem_of }

type Model { parents: Map<Text, List<Text>> = Map(), values: Map<(Text, Int), Int> = Map() }

// Returns the order of each table that has a consistent one. There must be no cycle.
fn Model.orders(self) -> Map<Text, List<Text>> {
  var orders = Map<Text, List<Text>>()
  loop {
    known = orders.size
    for table, parents in @parents {
      if orders.has(table) or not parents.all(parent => orders.has(parent)) { continue }
      var lists = parents.map(parent => orders[parent])
      lists.push(parents)
      orders[table] = linearize(table, lists) else continue
    }

    if orders.size == known { return orders }
  }
}

fn linearize(table: Str, take lists: List<List<Text>>) -> List<Text>? {
  var order: List<Text> = [table]
  loop {
    lists.retain(list => not list.is_empty())
    if lists.is_empty() { return order }
    at = try lists.find_where(list => lists.all(other => not other[1..].has(list[0])))
    next = lists[at][0]
    order.push(next)
    for edit list in lists { list.retain(name => name != next) }
  }
}

fn Model.reaches(self, table: Str, ancestor: Str) -> Bool {
  var reached = Set<Text>.of([table]), at = 0
  while at < reached.size {
    reached.extend(@parents[reached.key_at(at)])
    at += 1
  }

  reached.has(ancestor)
}

fn Model.definitions(self, order: [Text], key: Int) -> List<(Text, Int)> {
  order.filter_map(table => (table, try @values.get((table, key))))
}

// Returns the kind of refusal that giving a table these parents should meet.
fn Model.objection(self, table: Str, parents: [Text]) -> Str? {
  for at, parent in parents {
    if not @parents.has(parent) { return "unknown" }
    if parents[..at].has(parent) { return "repeated" }
  }

  if parents.any(parent => @reaches(parent, table)) { return "cycle" }
  proposed = @with_parents(table, parents)
  if proposed.orders().size < proposed.parents.size { "clash" } else { none }
}

fn Model.with_parents(take self, table: Str, parents: [Text]) -> Model {
  @parents[table] = parents
  self
}

table kind(problem: Problem) -> Str {
  :unknown_table(_)   => "unknown"
  :name_taken(_)      => "taken"
  :repeated_parent(_) => "repeated"
  :cycle(_)           => "cycle"
  :clash(_)           => "clash"
  :has_children(_)    => "children"
  :not_in_order(_)    => "outside"
}

// Each demand has to be one that the proposed hierarchy makes, and together they form a circle.
fn check_clash(proposed: Model, clash: Clash) {
  orders = proposed.orders()
  expect not orders.has(clash.table) and clash.demands.size >= 2
  for at, demand in clash.demands {
    list = match demand.source {
      :parents_of(table) => {
        expect table == clash.table
        proposed.parents[table]
      }
      :order_of(parent) => {
        expect proposed.parents[clash.table].has(parent)
        orders.get(parent) else panic("a clash quotes an order that doesn't exist")
      }
    }

    expect list.find(demand.first) is some(first) and list[first + 1..].has(demand.second)
    expect demand.second == clash.demands[(at + 1) % clash.demands.size].first
  }
}

fn check_reason(proposed: Model, table: Str, problem: Problem) {
  if problem is :clash(clash) { check_clash(proposed, clash) }
  if problem is :cycle(path) {
    expect path.size >= 2 and path[0] == table and path[path.size - 1] == table
    for at in 1..path.size { expect proposed.parents[path[at - 1]].has(path[at]) }
  }
}

const table_count = 8
const key_count = 3
const large_table_count = 40

type Name = Int where 0 <= it < table_count
type KeyNumber = Int where 0 <= it < key_count

type Step =
  | add(Name, List<Name>)
  | reparent(Name, List<Name>)
  | remove(Name)
  | set(Name, KeyNumber, Int)
  | unset(Name, KeyNumber)

type Pair { tables: Hierarchy<Int, Int> = Hierarchy.new(), model: Model = Model {} }

// Takes the step in both, and returns the refusal if there was one.
fn Pair.apply(edit self, step: Step) -> Problem? {
  match step {
    :add(name, parents) => @declare("t{name}", parents.map(parent => "t{parent}"), is_new: true)
    :reparent(name, parents) => {
      @declare("t{name}", parents.map(parent => "t{parent}"), is_new: false)
    }
    :remove(name) => @remove("t{name}")
    :set(name, key, value) => @write("t{name}", key, value)
    :unset(name, key) => @write("t{name}", key, none)
  }
}

// Sets a key, or unsets it if the value is none.
fn Pair.write(edit self, table: Str, key: Int, value: Int?) -> Problem? {
  earlier = (if value is some(n) {
    @tables.set(table, key, n)
  } else {
    @tables.unset(table, key)
  }) catch problem {
    expect problem == :unknown_table(table) and not @model.parents.has(table)
    return problem
  }

  expect @model.parents.has(table) and earlier == @model.values.swap_remove((table, key))
  if value is some(n) { @model.values[(table, key)] = n }
  none
}

fn Pair.declare(edit self, table: Str, parents: [Text], is_new: Bool) -> Problem? {
  expected: Str? = if @model.parents.has(table) == is_new {
    if is_new { "taken" } else { "unknown" }
  } else {
    @model.objection(table, parents)
  }

  checked = problem_of(() => @tables.check_parents(table, parents))
  refusal = problem_of(() => {
    if is_new { @tables.add_table(table, parents) } else { @tables.set_parents(table, parents) }
  })

  expect refusal.map(problem => kind(problem)) == expected
  expect is_new or checked == refusal
  proposed = @model.with_parents(table, parents)
  if refusal is some(problem) { check_reason(proposed, table, problem) } else { @model = proposed }
  refusal
}

fn Pair.remove(edit self, table: Str) -> Problem? {
  children = @model.parents.filter((_, parents) => parents.has(table)).keys().sorted()
  refusal = problem_of(() => @tables.remove_table(table))
  if not @model.parents.has(table) {
    expect refusal == :unknown_table(table)
  } else if not children.is_empty() {
    expect refusal == :has_children(children)
  } else {
    expect refusal is none
    @model.parents.swap_remove(table)
    @model.values.retain((place, _) => place.0 != table)
  }

  refusal
}

fn owned(found: Definition<Int>) -> (Text, Int) { (found.table, found.value) }

// Asks every question. That also leaves each lookup remembered, for the next step to spoil.
fn Pair.compare(edit self) {
  expect @tables.tables() == @model.parents.keys().sorted()
  orders = @model.orders()
  var found_count = 0
  for table, parents in @model.parents {
    order = orders.get(table) else panic("{table} was left without an order")
    expect @tables.order(table) == order and @tables.parents(table) == parents

    var keys = List<Int>(), own_keys = List<Int>(), overrides = Map<Int, List<(Text, Int)>>()
    for key in 0..key_count {
      all = @model.definitions(order, key)
      expect @tables.find(table, key).map(found => owned(found)) == all.first()
      expect @tables.get(table, key) == all.first().map(found => found.1)
      for at, after in order {
        next = @tables.find_next(table, key, after).map(found => owned(found))
        expect next == @model.definitions(order[at + 1..], key).first()
      }

      if not all.is_empty() { keys.push(key) }
      if @model.values.has((table, key)) {
        own_keys.push(key)
        if all.size > 1 { overrides[key] = all }
      }
    }

    expect @tables.keys(table).sorted() == keys and @tables.own_keys(table).sorted() == own_keys
    found_count += keys.size

    // The keys of nearer tables come first.
    distances = @tables.keys(table).map(key => {
      order.find_where(owner => @model.values.has((owner, key))) else panic("nothing defines it")
    })

    expect distances.is_sorted()
    listed = @tables.overrides(table)
    expect listed.size == overrides.size
    for entry in listed {
      expect overrides[entry.key][0].1 == entry.value
      expect overrides[entry.key][1..] == entry.hidden.map(found => owned(found))
    }
  }

  expect @tables.remembered_count() == found_count
}

test "it agrees with the model after every step" (steps: List<Step>) {
  var pair = Pair {}
  for name in 0..4 { _ = pair.apply(:add(name, [])) }
  for step in steps {
    _ = pair.apply(step)
    pair.compare()
  }
}

fn random_step(edit rng: random.Rng) -> Step {
  name = rng.below(table_count)

  // Most parents have lower numbers, so that the hierarchy grows deep before it meets a cycle.
  limit = if name == 0 or rng.below(5) == 0 { table_count } else { name }
  var parents = List<Name>()
  for _ in 0..rng.below(4) { parents.push(rng.below(limit)) }

  match rng.below(10) {
    0 => :add(name, parents)
    1 => :remove(name)
    2 | 3 => :set(name, rng.below(key_count), rng.below(1000))
    4 => :unset(name, rng.below(key_count))
    else => :reparent(name, parents)
  }
}

// Generated lists of steps are too short to build the tangles in which descendants clash.
test "it agrees with the model on a long walk, which meets every refusal" {
  set_time_limit(120s)
  var rng = random.new(1), pair = Pair {}, met = Set<Text>()
  for _ in 0..4000 {
    step = random_step(edit rng)
    if pair.apply(step) is some(problem) {
      met.add(kind(problem))
      if problem is :clash(clash) and step is :reparent(name, _) and clash.table != "t{name}" {
        met.add("descendant")
      }
    }

    pair.compare()
  }

  expect met
    == Set<Text>.of(["unknown", "taken", "repeated", "cycle", "clash", "descendant", "children"])
}

// Returns up to 16 different tables below this one. Highest first is a consistent order, so those
// that are shuffled are the ones that tend to clash.
fn many_parents(edit rng: random.Rng, table: Int) -> List<Text> {
  var numbers = List.filled_by(table, n => n)
  rng.shuffle(edit numbers)
  numbers.truncate(rng.below(17))
  if rng.below(4) > 0 { numbers.sort_by_int(n => -n) }
  numbers.map(n => "t{n}")
}

test "it agrees with the model on a large hierarchy, whose tables have many parents" {
  set_time_limit(120s)
  var rng = random.new(1), pair = Pair {}, widest_added = 0, widest_changed = 0, met = Set<Text>()
  for n in 0..large_table_count {
    loop {
      parents = many_parents(edit rng, n)
      if pair.declare("t{n}", parents, is_new: true) is none {
        widest_added = max(widest_added, parents.size)
        break
      }
    }
  }

  for _ in 0..200 {
    n = rng.below(large_table_count)
    parents = many_parents(edit rng, if rng.below(8) == 0 { large_table_count } else { n })
    if pair.declare("t{n}", parents, is_new: false) is some(problem) {
      met.add(kind(problem))
      if problem is :clash(clash) and clash.table != "t{n}" { met.add("descendant") }
    } else {
      widest_changed = max(widest_changed, parents.size)
    }

    value = if rng.below(3) == 0 { none } else { some(rng.below(1000)) }
    _ = pair.write("t{rng.below(large_table_count)}", rng.below(key_count), value)
    pair.compare()
  }

  // The walk is only worth its time if wide edits get through, and others are refused.
  expect widest_added >= 10 and widest_changed >= 10
  expect met == Set<Text>.of(["cycle", "clash", "descendant"])
}

// Returns all of the tables, tangled by whichever random edits were accepted.
fn random_pair(edit rng: random.Rng) -> Pair {
  var pair = Pair {}, names = List.filled_by(table_count, n => n)
  rng.shuffle(edit names)
  for name in names { _ = pair.apply(:add(name, [])) }
  for _ in 0..30 {
    rng.shuffle(edit names)
    parents: List<Text> = names[1..=rng.below(3) + 1].map(n => "t{n}")
    _ = pair.declare("t{names[0]}", parents, is_new: false)
  }

  pair
}

fn Model.parents_first(self) -> List<Text> {
  orders = @orders()
  orders.keys().sorted_by(table => orders[table].size)
}

test "any hierarchy can become any other, if it's cleared upward and relinked downward" (
  seed: u64,
) {
  var rng = random.new(seed), pair = random_pair(edit rng)
  goal = random_pair(edit rng).model
  for table in pair.model.parents_first().reversed() {
    expect pair.declare(table, [], is_new: false) is none
  }

  for table in goal.parents_first() {
    expect pair.declare(table, goal.parents[table], is_new: false) is none
  }

  expect pair.model.parents == goal.parents
  pair.compare()
}

fn table_names(numbers: [Name]) -> List<Text> { numbers.map(n => "t{n}") }

fn Step.table(self) -> Text {
  match self {
    :add(name, _) | :reparent(name, _) | :remove(name) => "t{name}"
    :set(name, _, _) | :unset(name, _) => "t{name}"
  }
}

fn batch_of(steps: [Step]) -> Batch<Int, Int> {
  var edits = Batch<Int, Int>.new()
  for step in steps {
    match step {
      :add(_, parents) => edits.add_table(step.table(), table_names(parents))
      :reparent(_, parents) => edits.set_parents(step.table(), table_names(parents))
      :remove(_) => edits.remove_table(step.table())
      :set(_, key, value) => edits.set(step.table(), key, value)
      :unset(_, key) => edits.unset(step.table(), key)
    }
  }

  edits
}

// Takes a batch's step, in which parents are only names. If it's bad, it only returns the reason.
fn Model.take_step(edit self, step: Step) -> Problem? {
  table = step.table()
  if step is :add(_, _) and @parents.has(table) { return :name_taken(table) }
  if step is not :add(_, _) and not @parents.has(table) { return :unknown_table(table) }
  match step {
    :add(_, parents) | :reparent(_, parents) => {
      for at, parent in parents {
        if parents[..at].has(parent) { return :repeated_parent("t{parent}") }
      }

      @parents[table] = table_names(parents)
    }
    :remove(_) => {
      @parents.swap_remove(table)
      @values.retain((place, _) => place.0 != table)
    }
    :set(_, key, value) => @values[(table, key)] = value
    :unset(_, key) => @values.swap_remove((table, key))
  }

  none
}

// Returns the first kind of fault that the hierarchy has.
fn Model.fault(self) -> Str? {
  if @parents.any((_, parents) => parents.any(parent => not @parents.has(parent))) {
    return "missing"
  }

  if @parents.any((table, parents) => parents.any(parent => @reaches(parent, table))) {
    return "cycle"
  }

  if @orders().size < @parents.size { "clash" } else { none }
}

fn check_fault(goal: Model, problem: BatchProblem) {
  match problem {
    :bad_step(_) => panic("no step is bad")
    :missing_parent(missing) => {
      expect goal.fault() == "missing" and not goal.parents.has(missing.parent)
      expect goal.parents[missing.table].has(missing.parent)
    }
    :cycle(path) => {
      expect goal.fault() == "cycle"
      check_reason(goal, path[0], :cycle(path))
    }
    :clash(clash) => {
      expect goal.fault() == "clash"
      check_clash(goal, clash)
    }
  }
}

fn expected_report(before: Model, after: Model, steps: [Step]) -> Report {
  touched = steps.filter(step => step is :add(_, _) | :set(_, _, _) | :unset(_, _))
  old_orders = before.orders()
  new_orders = after.orders()
  changed = new_orders.filter((table, order) => {
    old_orders.has(table)
      and (order != old_orders[table] or touched.any(step => order.has(step.table())))
  })

  Report {
    added: new_orders.keys().filter(table => not old_orders.has(table)).sorted(),
    removed: old_orders.keys().filter(table => not new_orders.has(table)).sorted(),
    changed: changed.keys().sorted(),
  }
}

// Counts the lookups that are remembered now, and that NOTES.md says the steps leave remembered.
fn Pair.lookups_kept(self, steps: [Step]) -> Int {
  var model = copy @model, forgotten = Set<Int>()
  for step in steps {
    match step {
      :remove(_) => return 0
      :set(_, key, _) => if not model.values.has((step.table(), key)) { forgotten.add(key) }
      :unset(_, key) => if model.values.has((step.table(), key)) { forgotten.add(key) }
      :add(_, _) | :reparent(_, _) => {}
    }

    _ = model.take_step(step)
  }

  if @model.parents.any((table, parents) => model.parents[table] != parents) { return 0 }
  @tables.tables().sum(table => @tables.keys(table).count(key => not forgotten.has(key)))
}

type Verdict = accepted(Report) | refused(BatchProblem)

fn verdict(judge: fn() -> Report fails BatchProblem) -> Verdict {
  :accepted(judge() catch problem { return :refused(problem) })
}

// Checks and applies a batch in both, and returns the kind of outcome. Every lookup is remembered
// beforehand, as long as `compare` was the last call.
fn Pair.apply_batch(edit self, steps: [Step]) -> Text {
  before = copy self
  checked = verdict(() => @tables.check_batch(batch_of(steps)))
  applied = verdict(() => @tables.apply_batch(batch_of(steps)))
  expect applied == checked
  if applied is :refused(_) { expect @tables == before.tables }

  var goal = copy @model
  for at, step in steps {
    if goal.take_step(step) is some(problem) {
      expect applied == :refused(:bad_step(BadStep { position: at + 1, problem }))
      return kind(problem)
    }
  }

  match applied {
    :refused(problem) => check_fault(goal, problem)
    :accepted(report) => {
      expect goal.fault() is none and report == expected_report(@model, goal, steps)
      expect @tables.remembered_count() >= before.lookups_kept(steps)
      for table in @tables.tables() {
        // Only a step that names it can change the answers of a table with no parents.
        stands_alone = goal.parents[table].is_empty() and steps.all(step => step.table() != table)
        if not stands_alone and (report.added + report.changed).has(table) { continue }
        for key in 0..key_count {
          expect @tables.find(table, key).map(found => owned(found))
            == before.tables.find(table, key).map(found => owned(found))
        }
      }

      @model = copy goal
    }
  }

  @compare()
  goal.fault() else "accepted"
}

test "it agrees with the model after every batch" (seed: u64, batches: List<List<Step>>) {
  var rng = random.new(seed), pair = random_pair(edit rng)
  pair.compare()
  for steps in batches { _ = pair.apply_batch(steps) }
}

// Most bad steps are left out, or few batches would get as far as their final hierarchy.
fn random_steps(edit rng: random.Rng, take model: Model) -> List<Step> {
  var steps = List<Step>()
  for _ in 0..rng.below(12) {
    step = random_step(edit rng)
    if model.take_step(step) is not none and rng.below(20) > 0 { continue }
    steps.push(step)
    if step is :remove(name) and rng.below(2) == 0 {
      steps.push(:add(name, []))
      _ = model.take_step(:add(name, []))
    }
  }

  steps
}

test "it agrees with the model on a long walk of batches and single edits" {
  set_time_limit(120s)
  var rng = random.new(1), pair = Pair {}, met = Map<Text, Int>()
  for _ in 0..3000 {
    met.increment(pair.apply_batch(random_steps(edit rng, pair.model)))
    _ = pair.apply(random_step(edit rng))
    pair.compare()
  }

  for outcome in ["accepted", "unknown", "taken", "repeated", "missing", "cycle", "clash"] {
    expect met[outcome] >= 10
  }
}

test "one batch can turn any hierarchy into any other, whatever order its tables come in" (
  seed: u64,
) {
  var rng = random.new(seed), pair = random_pair(edit rng), steps = List<Step>()
  goal = random_pair(edit rng).model
  var names = List<Name>.filled_by(table_count, n => n)
  rng.shuffle(edit names)
  for name in names {
    parents = goal.parents["t{name}"].map(
      parent => names.first_where(n => "t{n}" == parent) else panic("it's a table")
    )
    if rng.below(2) == 0 {
      steps.push(:reparent(name, parents))
    } else {
      steps.extend([:remove(name), :add(name, parents)])
    }
  }

  pair.compare()
  expect pair.apply_batch(steps) == "accepted" and pair.model.parents == goal.parents
}

// Detaches a table that has parents, and returns the tables to redraw.
fn Model.detach(edit self, table: Str) -> List<Text> {
  order = @orders()[table]
  for key in 0..key_count {
    if @definitions(order, key).first() is some(found) { @values[(table, key)] = found.1 }
  }

  @parents[table] = []
  @parents.keys().filter(other => @reaches(other, table)).sorted()
}

// Detaches a table in both, and returns the kind of outcome.
fn Pair.detach(edit self, table: Str) -> Text {
  before = copy @tables
  redraw = @tables.detach(table) catch problem {
    expect @tables == before
    if @model.parents.has(table) {
      expect @model.objection(table, []) == kind(problem)
      check_reason(@model.with_parents(table, []), table, problem)
    } else {
      expect problem == :unknown_table(table)
    }

    return kind(problem)
  }

  if @model.parents[table].is_empty() {
    expect redraw == [] and @tables == before
    return "unchanged"
  }

  expect redraw == @model.detach(table) and @tables.remembered_count() == 0
  @compare()
  "accepted"
}

test "it agrees with the model on a long walk of detaches, batches and single edits" {
  set_time_limit(120s)
  var rng = random.new(1), pair = Pair {}, met = Map<Text, Int>()
  for _ in 0..3000 {
    _ = pair.apply_batch(random_steps(edit rng, pair.model))
    for _ in 0..4 { _ = pair.apply(random_step(edit rng)) }
    pair.compare()
    met.increment(pair.detach("t{rng.below(table_count)}"))
  }

  for outcome in ["accepted", "unchanged", "unknown"] { expect met[outcome] >= 100 }
}

// A detach seldom clashes among as few tables as that walk has.
test "it agrees with the model on detaching each table of a large hierarchy" {
  set_time_limit(120s)
  var rng = random.new(1), met = Map<Text, Int>()
  for _ in 0..5 {
    var pair = Pair {}
    for n in 0..large_table_count {
      while not pair.tables.has_table("t{n}") {
        _ = pair.declare("t{n}", many_parents(edit rng, n).first_items(3), is_new: true)
      }

      _ = pair.write("t{n}", rng.below(key_count), n)
    }

    pair.compare()
    for n in 0..large_table_count {
      var trial = copy pair
      met.increment(trial.detach("t{n}"))
    }
  }

  for outcome in ["accepted", "clash"] { expect met[outcome] >= 10 }
}

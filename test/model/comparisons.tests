// Makes each call on both the package and the model, and expects the same of both.
import lineage { BadStep, Batch, BatchProblem, Clash, Definition, Hierarchy, Problem, Report }
import ../helpers { problem_of }
import ./model { Model, Step, expected_report, key_count, table_names }

pub data Pair { tables: Hierarchy<Int, Int> = Hierarchy.new(), model: Model = Model {} }

// Takes the step in both, and returns the refusal if there was one.
pub fn Pair.apply(edit self, step: Step) -> Problem? {
  table = step.table()
  match step {
    :add(_, parents) => @declare(table, table_names(parents), is_new: true)
    :reparent(_, parents) => @declare(table, table_names(parents), is_new: false)
    :remove(_) => @remove(table)
    :set(_, key, value) => @write(table, key, value)
    :unset(_, key) => @write(table, key, none)
  }
}

pub fn Pair.declare(edit self, table: Str, parents: [Text], is_new: Bool) -> Problem? {
  expected: Str? = if @model.parents.has(table) == is_new {
    if is_new { "taken" } else { "unknown" }
  } else {
    @model.objection(table, parents)
  }

  checked = problem_of(() => @tables.check_parents(table, parents))
  refusal = problem_of(() => {
    if is_new { @tables.add_table(table, parents) } else { @tables.set_parents(table, parents) }
  })

  expect refusal.map(problem => kind(problem)) == expected
  expect is_new or checked == refusal
  proposed = @model.with_parents(table, parents)
  if refusal is some(problem) { check_reason(proposed, table, problem) } else { @model = proposed }
  refusal
}

fn Pair.remove(edit self, table: Str) -> Problem? {
  children = @model.parents.filter((_, parents) => parents.has(table)).keys().sorted()
  refusal = problem_of(() => @tables.remove_table(table))
  if not @model.parents.has(table) {
    expect refusal == :unknown_table(table)
  } else if not children.is_empty() {
    expect refusal == :has_children(children)
  } else {
    expect refusal is none
    @model.remove(table)
  }

  refusal
}

// Sets a key, or unsets it if the value is none.
pub fn Pair.write(edit self, table: Str, key: Int, value: Int?) -> Problem? {
  earlier = (if value is some(n) {
    @tables.set(table, key, n)
  } else {
    @tables.unset(table, key)
  }) catch problem {
    expect problem == :unknown_table(table) and not @model.parents.has(table)
    return problem
  }

  expect @model.parents.has(table) and earlier == @model.values.get((table, key))
  @model.write(table, key, value)
  none
}

// Detaches a table in both, and returns the kind of outcome.
pub fn Pair.detach(edit self, table: Str) -> Text {
  before = copy @tables
  redraw = @tables.detach(table) catch problem {
    expect @tables == before
    if @model.parents.has(table) {
      expect @model.objection(table, []) == kind(problem)
      check_reason(@model.with_parents(table, []), table, problem)
    } else {
      expect problem == :unknown_table(table)
    }

    return kind(problem)
  }

  if @model.parents[table].is_empty() {
    expect redraw == [] and @tables == before
    return "unchanged"
  }

  expect redraw == @model.detach(table) and @tables.remembered_count() == 0
  @compare()
  "accepted"
}

// Checks and applies a batch in both, and returns the kind of outcome. Every lookup is remembered
// beforehand, as long as `compare` was the last call.
pub fn Pair.apply_batch(edit self, steps: [Step]) -> Text {
  before = copy self
  checked = verdict(() => @tables.check_batch(batch_of(steps)))
  applied = verdict(() => @tables.apply_batch(batch_of(steps)))
  expect applied == checked
  if applied is :refused(_) { expect @tables == before.tables }

  var goal = copy @model
  for at, step in steps {
    if goal.take_step(step) is some(problem) {
      expect applied == :refused(:bad_step(BadStep { position: at + 1, problem }))
      return kind(problem)
    }
  }

  match applied {
    :refused(problem) => check_fault(goal, problem)
    :accepted(report) => {
      expect goal.fault() is none and report == expected_report(@model, goal, steps)
      expect @tables.remembered_count() >= before.lookups_kept(steps)
      for table in @tables.tables() {
        // Only a step that names it can change the answers of a table with no parents.
        stands_alone = goal.parents[table].is_empty() and steps.all(step => step.table() != table)
        if not stands_alone and (report.added + report.changed).has(table) { continue }
        for key in 0..key_count {
          expect @tables.find(table, key).map(found => owned(found))
            == before.tables.find(table, key).map(found => owned(found))
        }
      }

      @model = copy goal
    }
  }

  @compare()
  goal.fault() else "accepted"
}

fn batch_of(steps: [Step]) -> Batch<Int, Int> {
  var edits = Batch<Int, Int>.new()
  for step in steps {
    match step {
      :add(_, parents) => edits.add_table(step.table(), table_names(parents))
      :reparent(_, parents) => edits.set_parents(step.table(), table_names(parents))
      :remove(_) => edits.remove_table(step.table())
      :set(_, key, value) => edits.set(step.table(), key, value)
      :unset(_, key) => edits.unset(step.table(), key)
    }
  }

  edits
}

type Verdict = accepted(Report) | refused(BatchProblem)

fn verdict(judge: fn() -> Report fails BatchProblem) -> Verdict {
  :accepted(judge() catch problem { return :refused(problem) })
}

// Counts the lookups that are remembered now, and that NOTES.md says the steps leave remembered.
fn Pair.lookups_kept(self, steps: [Step]) -> Int {
  var model = copy @model, forgotten = Set<Int>()
  for step in steps {
    match step {
      :remove(_) => return 0
      :set(_, key, _) => if not model.values.has((step.table(), key)) { forgotten.add(key) }
      :unset(_, key) => if model.values.has((step.table(), key)) { forgotten.add(key) }
      :add(_, _) | :reparent(_, _) => {}
    }

    _ = model.take_step(step)
  }

  if @model.parents.any((table, parents) => model.parents[table] != parents) { return 0 }
  @tables.tables().sum(table => @tables.keys(table).count(key => not forgotten.has(key)))
}

// Asks every question. That also leaves each lookup remembered, for the next step to spoil.
pub fn Pair.compare(edit self) {
  expect @tables.tables() == @model.parents.keys().sorted()
  orders = @model.orders()
  var found_count = 0
  for table, parents in @model.parents {
    order = orders.get(table) else panic("{table} was left without an order")
    expect @tables.order(table) == order and @tables.parents(table) == parents

    var keys = List<Int>(), own_keys = List<Int>(), overrides = Map<Int, List<(Text, Int)>>()
    for key in 0..key_count {
      all = @model.definitions(order, key)
      expect @tables.find(table, key).map(found => owned(found)) == all.first()
      expect @tables.get(table, key) == all.first().map(found => found.1)
      for at, after in order {
        next = @tables.find_next(table, key, after).map(found => owned(found))
        expect next == @model.definitions(order[at + 1..], key).first()
      }

      if not all.is_empty() { keys.push(key) }
      if @model.values.has((table, key)) {
        own_keys.push(key)
        if all.size > 1 { overrides[key] = all }
      }
    }

    expect @tables.keys(table).sorted() == keys and @tables.own_keys(table).sorted() == own_keys
    found_count += keys.size

    // The keys of nearer tables come first.
    distances = @tables.keys(table).map(key => {
      order.find_where(owner => @model.values.has((owner, key))) else panic("nothing defines it")
    })

    expect distances.is_sorted()
    listed = @tables.overrides(table)
    expect listed.size == overrides.size
    for entry in listed {
      expect overrides[entry.key][0].1 == entry.value
      expect overrides[entry.key][1..] == entry.hidden.map(found => owned(found))
    }
  }

  expect @tables.remembered_count() == found_count
}

fn owned(found: Definition<Int>) -> (Text, Int) { (found.table, found.value) }

pub table kind(problem: Problem) -> Str {
  :unknown_table(_)   => "unknown"
  :name_taken(_)      => "taken"
  :repeated_parent(_) => "repeated"
  :cycle(_)           => "cycle"
  :clash(_)           => "clash"
  :has_children(_)    => "children"
  :not_in_order(_)    => "outside"
}

fn check_reason(proposed: Model, table: Str, problem: Problem) {
  if problem is :clash(clash) { check_clash(proposed, clash) }
  if problem is :cycle(path) {
    expect path.size >= 2 and path[0] == table and path[path.size - 1] == table
    for at in 1..path.size { expect proposed.parents[path[at - 1]].has(path[at]) }
  }
}

fn check_fault(goal: Model, problem: BatchProblem) {
  match problem {
    :bad_step(_) => panic("no step is bad")
    :missing_parent(missing) => {
      expect goal.fault() == "missing" and not goal.parents.has(missing.parent)
      expect goal.parents[missing.table].has(missing.parent)
    }
    :cycle(path) => {
      expect goal.fault() == "cycle"
      check_reason(goal, path[0], :cycle(path))
    }
    :clash(clash) => {
      expect goal.fault() == "clash"
      check_clash(goal, clash)
    }
  }
}

// Each demand has to be one that the proposed hierarchy makes, and together they form a circle.
fn check_clash(proposed: Model, clash: Clash) {
  orders = proposed.orders()
  expect not orders.has(clash.table) and clash.demands.size >= 2
  for at, demand in clash.demands {
    list = match demand.source {
      :parents_of(table) => {
        expect table == clash.table
        proposed.parents[table]
      }
      :order_of(parent) => {
        expect proposed.parents[clash.table].has(parent)
        orders.get(parent) else panic("a clash quotes an order that doesn't exist")
      }
    }

    expect list.find(demand.first) is some(first) and list[first + 1..].has(demand.second)
    expect demand.second == clash.demands[(at + 1) % clash.demands.size].first
  }
}

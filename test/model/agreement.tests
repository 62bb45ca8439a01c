// Tests that the package agrees with the model.
import random
import ./comparisons { Pair, kind }
import ./generators { many_parents, random_pair, random_step, random_steps }
import ./model { Name, Step, key_count, table_count }

const large_table_count = 40

test "it agrees with the model after every step" (steps: List<Step>) {
  var pair = Pair {}
  for name in 0..4 { _ = pair.apply(:add(name, [])) }
  for step in steps {
    _ = pair.apply(step)
    pair.compare()
  }
}

// Generated lists of steps are too short to build the tangles in which descendants clash.
test "it agrees with the model on a long walk, which meets every refusal" {
  set_time_limit(120s)
  var rng = random.new(1), pair = Pair {}, met = Set<Text>()
  for _ in 0..4000 {
    step = random_step(edit rng)
    if pair.apply(step) is some(problem) {
      met.add(kind(problem))
      if problem is :clash(clash) and step is :reparent(name, _) and clash.table != "t{name}" {
        met.add("descendant")
      }
    }

    pair.compare()
  }

  expect met
    == Set<Text>.of(["unknown", "taken", "repeated", "cycle", "clash", "descendant", "children"])
}

test "it agrees with the model on a large hierarchy, whose tables have many parents" {
  set_time_limit(120s)
  var rng = random.new(1), pair = Pair {}, widest_added = 0, widest_changed = 0, met = Set<Text>()
  for n in 0..large_table_count {
    loop {
      parents = many_parents(edit rng, n)
      if pair.declare("t{n}", parents, is_new: true) is none {
        widest_added = max(widest_added, parents.size)
        break
      }
    }
  }

  for _ in 0..200 {
    n = rng.below(large_table_count)
    parents = many_parents(edit rng, if rng.below(8) == 0 { large_table_count } else { n })
    if pair.declare("t{n}", parents, is_new: false) is some(problem) {
      met.add(kind(problem))
      if problem is :clash(clash) and clash.table != "t{n}" { met.add("descendant") }
    } else {
      widest_changed = max(widest_changed, parents.size)
    }

    value = if rng.below(3) == 0 { none } else { some(rng.below(1000)) }
    _ = pair.write("t{rng.below(large_table_count)}", rng.below(key_count), value)
    pair.compare()
  }

  // The walk is only worth its time if wide edits get through, and others are refused.
  expect widest_added >= 10 and widest_changed >= 10
  expect met == Set<Text>.of(["cycle", "clash", "descendant"])
}

test "any hierarchy can become any other, if it's cleared upward and relinked downward" (
  seed: u64,
) {
  var rng = random.new(seed), pair = random_pair(edit rng)
  goal = random_pair(edit rng).model
  for table in pair.model.parents_first().reversed() {
    expect pair.declare(table, [], is_new: false) is none
  }

  for table in goal.parents_first() {
    expect pair.declare(table, goal.parents[table], is_new: false) is none
  }

  expect pair.model.parents == goal.parents
  pair.compare()
}

test "it agrees with the model after every batch" (seed: u64, batches: List<List<Step>>) {
  var rng = random.new(seed), pair = random_pair(edit rng)
  pair.compare()
  for steps in batches { _ = pair.apply_batch(steps) }
}

test "it agrees with the model on a long walk of batches and single edits" {
  set_time_limit(120s)
  var rng = random.new(1), pair = Pair {}, met = Map<Text, Int>()
  for _ in 0..3000 {
    met.increment(pair.apply_batch(random_steps(edit rng, pair.model)))
    _ = pair.apply(random_step(edit rng))
    pair.compare()
  }

  for outcome in ["accepted", "unknown", "taken", "repeated", "missing", "cycle", "clash"] {
    expect met[outcome] >= 10
  }
}

test "one batch can turn any hierarchy into any other, whatever order its tables come in" (
  seed: u64,
) {
  var rng = random.new(seed), pair = random_pair(edit rng), steps = List<Step>()
  goal = random_pair(edit rng).model
  var names = List<Name>.filled_by(table_count, n => n)
  rng.shuffle(edit names)
  for name in names {
    parents = goal.parents["t{name}"].map(
      parent => names.first_where(n => "t{n}" == parent) else panic("it's a table")
    )
    if rng.below(2) == 0 {
      steps.push(:reparent(name, parents))
    } else {
      steps.extend([:remove(name), :add(name, parents)])
    }
  }

  pair.compare()
  expect pair.apply_batch(steps) == "accepted" and pair.model.parents == goal.parents
}

test "it agrees with the model on a long walk of detaches, batches and single edits" {
  set_time_limit(120s)
  var rng = random.new(1), pair = Pair {}, met = Map<Text, Int>()
  for _ in 0..3000 {
    _ = pair.apply_batch(random_steps(edit rng, pair.model))
    for _ in 0..4 { _ = pair.apply(random_step(edit rng)) }
    pair.compare()
    met.increment(pair.detach("t{rng.below(table_count)}"))
  }

  for outcome in ["accepted", "unchanged", "unknown"] { expect met[outcome] >= 100 }
}

// A detach seldom clashes among as few tables as that walk has.
test "it agrees with the model on detaching each table of a large hierarchy" {
  set_time_limit(120s)
  var rng = random.new(1), met = Map<Text, Int>()
  for _ in 0..5 {
    var pair = Pair {}
    for n in 0..large_table_count {
      while not pair.tables.has_table("t{n}") {
        _ = pair.declare("t{n}", many_parents(edit rng, n).first_items(3), is_new: true)
      }

      _ = pair.write("t{n}", rng.below(key_count), n)
    }

    pair.compare()
    for n in 0..large_table_count {
      var trial = copy pair
      met.increment(trial.detach("t{n}"))
    }
  }

  for outcome in ["accepted", "clash"] { expect met[outcome] >= 10 }
}

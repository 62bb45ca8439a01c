// Random steps and hierarchies, shaped to reach what generated parameters seldom do.
import random
import ./comparisons { Pair }
import ./model { Model, Name, Step, key_count, table_count }

pub fn random_step(edit rng: random.Rng) -> Step {
  name = rng.below(table_count)

  // Most parents have lower numbers, so that the hierarchy grows deep before it meets a cycle.
  limit = if name == 0 or rng.below(5) == 0 { table_count } else { name }
  var parents = List<Name>()
  for _ in 0..rng.below(4) { parents.push(rng.below(limit)) }

  match rng.below(10) {
    0 => :add(name, parents)
    1 => :remove(name)
    2 | 3 => :set(name, rng.below(key_count), rng.below(1000))
    4 => :unset(name, rng.below(key_count))
    else => :reparent(name, parents)
  }
}

// Most bad steps are left out, or few batches would get as far as their final hierarchy.
pub fn random_steps(edit rng: random.Rng, take model: Model) -> List<Step> {
  var steps = List<Step>()
  for _ in 0..rng.below(12) {
    step = random_step(edit rng)
    if model.take_step(step) is not none and rng.below(20) > 0 { continue }
    steps.push(step)
    if step is :remove(name) and rng.below(2) == 0 {
      steps.push(:add(name, []))
      _ = model.take_step(:add(name, []))
    }
  }

  steps
}

// Returns up to 16 different tables below this one. Highest first is a consistent order, so those
// that are shuffled are the ones that tend to clash.
pub fn many_parents(edit rng: random.Rng, table: Int) -> List<Text> {
  var numbers = List.filled_by(table, n => n)
  rng.shuffle(edit numbers)
  numbers.truncate(rng.below(17))
  if rng.below(4) > 0 { numbers.sort_by_int(n => -n) }
  numbers.map(n => "t{n}")
}

// Returns all of the tables, tangled by whichever random edits were accepted.
pub fn random_pair(edit rng: random.Rng) -> Pair {
  var pair = Pair {}, names = List.filled_by(table_count, n => n)
  rng.shuffle(edit names)
  for name in names { _ = pair.apply(:add(name, [])) }
  for _ in 0..30 {
    rng.shuffle(edit names)
    parents: List<Text> = names[1..=rng.below(3) + 1].map(n => "t{n}")
    _ = pair.declare("t{names[0]}", parents, is_new: false)
  }

  pair
}

// The public types that say why a call was refused, as data and in words.

// A library for another language can't export a type from a private module, even by a pub alias.
pub module

pub type Problem =
  | unknown_table(Text)
  | name_taken(Text)
  | repeated_parent(Text)
  // A table would inherit from itself. The list begins and ends with it, and each table in the list
  // would have the next as a parent.
  | cycle(List<Text>)
  | clash(Clash)
  // The table can't be removed while it's a parent of these, which are sorted.
  | has_children(List<Text>)
  | not_in_order(NotInOrder)

// `table` would have no consistent order. The demands form a circle: each one's `second` is the
// next one's `first`, and the last leads back to the start.
pub data Clash { table: Text, demands: List<Demand> }

// `first` has to come somewhere before `second`.
pub data Demand { first: Text, second: Text, source: Source }

// A demand comes from the parents that a table declares, or from the order of one of those parents.
pub type Source = parents_of(Text) | order_of(Text)

// A next lookup was to start after a table that `table` doesn't inherit from.
pub data NotInOrder { table: Text, after: Text }

// Why a batch was refused. It's apart from Problem, which callers may match case by case.
pub type BatchProblem =
  | bad_step(BadStep)
  // The rest describe the final hierarchy. A cycle's path reads as it does in a Problem.
  | missing_parent(MissingParent)
  | cycle(List<Text>)
  | clash(Clash)

// `position` counts from 1. `problem` is `:name_taken`, `:unknown_table` or `:repeated_parent`.
pub data BadStep { position: Int, problem: Problem }

pub data MissingParent { table: Text, parent: Text }

Problem is Shown {
  fn text(self) -> Text {
    match self {
      :unknown_table(name) => "there's no table named {name}"
      :name_taken(name) => "there's already a table named {name}"
      :repeated_parent(name) => "{name} is listed as a parent more than once"
      :cycle(path) => "a table would inherit from itself: {path.join(" -> ")}"
      :clash(clash) => "{clash}"
      :has_children(names) => "the table is still a parent of {names.join(", ")}"
      :not_in_order(asked) => "{asked.table} doesn't inherit from {asked.after}"
    }
  }
}

BatchProblem is Shown {
  fn text(self) -> Text {
    match self {
      :bad_step(bad) => "step {bad.position}: {bad.problem}"
      :missing_parent(missing) => "{missing.table} lists {missing.parent}, which doesn't exist"
      :cycle(path) => "{Problem.cycle(path)}"
      :clash(clash) => "{clash}"
    }
  }
}

Clash is Shown {
  fn text(self) -> Text {
    "{@table} would have no consistent order: {@demands.map(demand => "{demand}").join(", and ")}"
  }
}

Demand is Shown {
  fn text(self) -> Text {
    match @source {
      :parents_of(table) => "{table} lists {@first} before {@second}"
      :order_of(table) => "{table}'s order has {@first} before {@second}"
    }
  }
}

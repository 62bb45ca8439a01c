// The terms in which a Hierarchy's claims say what a batch does, reports or is refused for.
part of lineage

// The problem is the batch's first bad step. Or no step is bad, and it's a fault in the hierarchy
// that they lead to.
spec fn Hierarchy.stops_batch(self, problem: BatchProblem, edits: Batch<K, V>) -> Bool {
  if problem is :bad_step(bad) { return edits.is_first_bad_step(@ancestry, bad) }
  count = edits.all_steps().size
  edits.starts_well(@ancestry, count) and any declared: Declared {
    edits.leads_to(@ancestry, count, declared) and @ancestry.stops_revising(problem, declared)
  }
}

// No step was bad, and the tables and their parents are those that the steps lead to.
spec fn Hierarchy.has_tables_of(self, before: Hierarchy<K, V>, edits: Batch<K, V>) -> Bool {
  count = edits.all_steps().size
  edits.starts_well(before.ancestry, count) and every table: Text {
    @has_table(table) == edits.has_after(before.ancestry, count, table)
      and if @has_table(table) {
        @ancestry.parent_names_of(table) == edits.parents_after(before.ancestry, count, table)
      }
  }
}

spec fn Hierarchy.has_entries_of(self, before: Hierarchy<K, V>, edits: Batch<K, V>) -> Bool {
  @has_entries_after(before, edits, edits.all_steps().size)
}

spec fn Hierarchy.has_entries_after(
  self,
  before: Hierarchy<K, V>,
  edits: Batch<K, V>,
  count: Int,
) -> Bool {
  every table: Text {
    every key: K {
      if @has_table(table) {
        identical(
          @own_entry(table, key),
          edits.entry_after(before.own_entry(table, key), count, table, key),
        )
      }
    }
  }
}

// Orders are compared by their ids, which stand for the same names as before.
spec fn Hierarchy.is_report(
  self,
  report: Report,
  before: Hierarchy<K, V>,
  edits: Batch<K, V>,
) -> Bool {
  @ancestry.keeps_ids_of(before.ancestry) and every table: Text {
    report.added.has(table) == (@has_table(table) and not before.has_table(table))
      and report.removed.has(table) == (before.has_table(table) and not @has_table(table))
      and report.changed.has(table)
        == (before.has_table(table)
          and @has_table(table)
          and (@order_of(table) != before.order_of(table) or any id in @order_of(table) {
            edits.touches(edits.all_steps().size, @ancestry.name_of(id))
          }))
  }
}

// None of the steps would forget this key's lookups if it were taken singly.
spec fn Hierarchy.spares(self, edits: Batch<K, V>, key: K) -> Bool {
  every step in edits.all_steps() { @step_spares(step, key) }
}

spec fn Hierarchy.step_spares(self, step: Step<K, V>, key: K) -> Bool {
  match step {
    :add_table(_, _) => true
    :set_parents(_, _) | :remove_table(_) => false
    :set(table, edited, _) => edited != key or @own_entry(table, key) is not none
    :unset(table, edited) => edited != key or @own_entry(table, key) is none
  }
}

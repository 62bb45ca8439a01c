// The lemmas about a whole Hierarchy.
part of lineage

// A batch's report leaves out no table whose lookups change.
proof fn unlisted_tables_are_unchanged<K: Key + Copy + Owned, V: Owned>(
  before: Hierarchy<K, V>,
  after: Hierarchy<K, V>,
  edits: Batch<K, V>,
  report: Report,
) {
  require after.has_tables_of(before, edits), after.has_entries_of(before, edits)
  require after.is_report(report, before, edits)
  claim every table: Text {
    report.added.has(table)
      or report.removed.has(table)
      or report.changed.has(table)
      or after.answers_as(before, table)
  } by {
    count = edits.all_steps().size
    if not report.changed.has(table)
        and before.ancestry.id_of(table) is some(start)
        and after.ancestry.id_of(table) is some(end) {
      ancestry.order_is_consistent(before.ancestry, start)
      ancestry.order_is_consistent(after.ancestry, end)
      prove every id in after.order_of(table) {
        after.ancestry.name_of(id) == before.ancestry.name_of(id) and every key: K {
          identical(after.entries.value_of(id, key), before.entries.value_of(id, key))
        }
      } by {
        name = after.ancestry.name_of(id)
        prove after.ancestry.id_of(name) == id and before.ancestry.id_of(name) == id
        prove every key: K {
          identical(after.own_entry(name, key), before.own_entry(name, key))
        } by {
          batch.untouched_entries_stay(
            edits,
            before.ancestry,
            count,
            name,
            key,
            before.own_entry(name, key),
          )
        }
      }
    }
  }
}

internal proof fn root_stands_alone<K: Key + Copy + Owned, V: Owned>(
  tables: Hierarchy<K, V>,
  table: Str,
) {
  claim if tables.has_parents(table, []) {
    tables.ancestry.id_of(table) is some(id) and tables.order_of(table) == [id]
  }

  if tables.ancestry.id_of(table) is some(id) { ancestry.root_stands_alone(tables.ancestry, id) }
}

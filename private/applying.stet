// Carries out a batch that has passed its check. Nothing here can fail.
part of lineage

fn Hierarchy.replace_tables(edit self, take revision: Revision) {
  proved require @ancestry.can_commit(revision)
  claim @ancestry.is_revised(old @ancestry, old revision)
  claim if (old revision).only_adds() { identical(@memo, old @memo) }
  claim every table: Text {
    every key: K {
      if @has_table(table) {
        identical(@own_entry(table, key), (old self).own_entry(table, key))
      }
    }
  }

  if not revision.only_adds() { @memo = Memo.new() }
  @entries.remove_tables(revision.removed())
  @ancestry.commit(revision)
  proof ancestry.revision_keeps_tables(old @ancestry, @ancestry, old revision)
  prove if (old revision).only_adds() {
    every id: Id {
      every key: K { @entries.defines(id, key) == (old @entries).defines(id, key) }
    }
  }
}

// Does to the entries what a batch's steps do, once its tables are in place.
fn Hierarchy.edit_all_entries(edit self, take edits: Batch<K, V>) {
  spec given = old edits
  claim identical(@ancestry, old @ancestry) and @has_entries_of(old self, given)
  claim every key: K {
    if (old self).spares(given, key) { @memo.agrees_on(old @memo, key) }
  }

  for at, step in take batch.into_steps(edits) {
    invariant identical(@ancestry, old @ancestry) and @has_entries_after(old self, given, at)
    invariant every key: K {
      if (old self).spares(given, key) {
        @memo.agrees_on(old @memo, key) and every table: Text {
          (@own_entry(table, key) is none) == ((old self).own_entry(table, key) is none)
        }
      }
    }

    @edit_entries(step)
  }
}

fn Hierarchy.edit_entries(edit self, take step: Step<K, V>) {
  claim identical(@ancestry, old @ancestry)
  claim every table: Text {
    every key: K {
      if @has_table(table) {
        identical(
          @own_entry(table, key),
          (old step).entry_after((old self).own_entry(table, key), table, key),
        )
      }
    }
  }

  claim every key: K {
    if (old self).step_spares(old step, key) { @memo.agrees_on(old @memo, key) }
  }

  // If the table isn't there, the batch removes it, with all that was set in it.
  id = @ancestry.id(step.table()) catch _ { return }
  match take step {
    :set(_, key, value) => _ = define(edit @entries, edit @memo, id, key, value)
    :unset(_, key) => _ = undefine(edit @entries, edit @memo, id, key)

    // A later step adds the table again, with the same id.
    :remove_table(_) => {
      @entries.remove_table(id)
      @memo = Memo.new()
    }
    :add_table(_, _) | :set_parents(_, _) => {}
  }
}

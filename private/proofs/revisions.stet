// The terms and lemmas that revisions are proved with.
part of ancestry

// A table that isn't stale stays, with the parents that it has.
spec fn Ancestry.keeps_the_rest(self, stale: Set<Id>, declared: Declared) -> Bool {
  every name, id in @ids {
    stale.has(id)
      or (@has_with(declared, name) and @parents_with(declared, name) == @parent_names_of(name))
  }
}

spec fn Ancestry.are_wanted(
  self,
  wanted: Map<Text, List<Text>>,
  stale: Set<Id>,
  declared: Declared,
) -> Bool {
  (every name, listed in wanted { listed == @parents_with(declared, name) }) and every name: Text {
    wanted.has(name)
      == (@has_with(declared, name) and not (@id_of(name) is some(id) and not stale.has(id)))
  }
}

spec fn Ancestry.are_resolved(
  self,
  parents: Map<Id, List<Id>>,
  roster: Roster,
  wanted: Map<Text, List<Text>>,
) -> Bool {
  (every id: Id { parents.has(id) == roster.names.has(id) }) and every id, name in roster.names {
    wanted.has(name) and @are_named_after(roster, parents[id], wanted[name])
  }
}

proof fn parents_are_declared(
  ancestry: Ancestry,
  roster: Roster,
  parents: Map<Id, List<Id>>,
  wanted: Map<Text, List<Text>>,
  declared: Declared,
) {
  require ancestry.fits(roster), ancestry.keeps_the_rest(roster.stale, declared)
  require every name, listed in wanted { listed == ancestry.parents_with(declared, name) }
  require every name: Text {
    (ancestry.id_after(roster, name) is not none) == ancestry.has_with(declared, name)
  }

  require ancestry.are_resolved(parents, roster, wanted)
  claim ancestry.describes(roster, parents, declared)

  prove every name: Text {
    if ancestry.id_after(roster, name) is some(id) { ancestry.holds_after(roster, id) }
  }

  prove ancestry.are_linked(roster, parents)
  prove every name, id in ancestry.ids {
    roster.stale.has(id)
      or ancestry.are_named_after(roster, ancestry.parents_of(id), ancestry.parent_names_of(name))
  }
}

proof fn cycle_is_declared(
  ancestry: Ancestry,
  roster: Roster,
  parents: Map<Id, List<Id>>,
  declared: Declared,
  ids: [Id],
  path: [Text],
) {
  require ancestry.fits(roster),
    ancestry.describes(roster, parents, declared),
    sorting.is_cycle(parents, ids)
  require path.size == ids.size, every at, id in ids { roster.names.get(id) == path[at] }
  claim ancestry.is_cycle_with(declared, path)

  prove every at in 1..path.size {
    ancestry.parents_with(declared, path[at - 1]).has(path[at])
  } by {
    link_is_declared(ancestry, roster, parents, declared, ids[at - 1], ids[at])
  }
}

proof fn link_is_declared(
  ancestry: Ancestry,
  roster: Roster,
  parents: Map<Id, List<Id>>,
  declared: Declared,
  child: Id,
  parent: Id,
) {
  require ancestry.fits(roster), ancestry.describes(roster, parents, declared)
  require parents.has(child), parents.has(parent), parents[child].has(parent)
  claim ancestry.parents_with(declared, roster.names[child]).has(roster.names[parent])

  names = ancestry.parents_with(declared, roster.names[child])
  prove ancestry.are_named_after(roster, parents[child], names)
}

proof fn sorted_is_lined_up(
  ancestry: Ancestry,
  roster: Roster,
  parents: Map<Id, List<Id>>,
  sorted: [Id],
) {
  require ancestry.fits(roster), ancestry.are_linked(roster, parents)
  require sorting.is_sorted(parents, sorted), every id: Id { sorted.has(id) == parents.has(id) }
  claim ancestry.is_lined_up(roster, parents, sorted)
}

proof fn heirs_hold_touched(ancestry: Ancestry, touched: Set<Text>, roots: [Id], heirs: Set<Id>) {
  require every id: Id {
    roots.has(id) == (ancestry.holds(id) and touched.has(ancestry.name_of(id)))
  }

  require every id: Id {
    heirs.has(id) == inherits_from_any(ancestry.nodes, id, roots)
  }

  claim every id: Id { heirs.has(id) == ancestry.holds_touched(id, touched) } by {
    if ancestry.holds(id) { ancestors_are_shorter(ancestry.nodes, id) }
  }
}

pub proof fn revision_is_faithful(
  before: Ancestry,
  after: Ancestry,
  revision: Revision,
  declared: Declared,
) {
  require before.can_commit(revision),
    before.reaches(revision, declared),
    after.is_revised(before, revision)
  claim after.keeps_ids_of(before)
  claim every table: Text {
    (after.id_of(table) is not none) == before.has_with(declared, table)
  }

  claim every table, _ in after.ids {
    after.parent_names_of(table) == before.parents_with(declared, table)
  } by {
    prove before.are_named_after(
      revision.roster,
      after.parents_of(after.ids[table]),
      before.parents_with(declared, table),
    )
  }
}

pub proof fn revision_keeps_tables(before: Ancestry, after: Ancestry, revision: Revision) {
  require before.can_commit(revision), after.is_revised(before, revision)
  claim after.keeps_ids_of(before)
  claim every id: Id {
    revision.removes(id) == (before.holds(id) and not after.holds(id))
  }

  claim every id, _ in before.nodes {
    if revision.only_adds() {
      after.holds(id) and after.order_of(id) == before.order_of(id)
    }
  }
}

pub proof fn report_is_faithful(
  before: Ancestry,
  after: Ancestry,
  revision: Revision,
  touched: Set<Text>,
  report: Report,
) {
  require before.can_commit(revision),
    after.is_revised(before, revision),
    before.is_report(report, revision, touched)
  claim every table: Text {
    report.added.has(table) == (after.id_of(table) is not none and before.id_of(table) is none)
      and report.removed.has(table)
        == (after.id_of(table) is none and before.id_of(table) is not none)
  }

  claim every table: Text {
    report.changed.has(table)
      == (before.id_of(table) is some(id)
        and after.id_of(table) == id
        and (after.order_of(id) != before.order_of(id) or after.holds_touched(id, touched)))
  } by {
    if before.id_of(table) is some(id) and after.id_of(table) == id {
      prove after.order_of(id) == planned_order(before.nodes, revision.orders, id)
      if after.order_of(id) == before.order_of(id) {
        ancestors_are_shorter(before.nodes, id)
        ancestors_are_shorter(after.nodes, id)
        prove every each in after.order_of(id) { after.name_of(each) == before.name_of(each) }
        prove after.holds_touched(id, touched) == before.holds_touched(id, touched)
      }
    }
  }
}

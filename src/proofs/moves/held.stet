// Shows that a held child stays held, and that sending back what's stored isn't taken for a move.
part of moves

// Whether each of these rows that's named is placed where it's anchored.
spec fn body_keeps_anchored(held_or_above: Set<RowId>, submission: Submission) -> Bool {
  opaque
  every entry in submission.entries {
    if entry.identity is :stored(key) and held_or_above.has(RowId { table: entry.table, key }) {
      is_anchored_at(entry.placement)
    }
  }
}

proof fn stored_state_keeps_anchored(
  submission: Submission,
  rows: [Row],
  family: Family,
  held_or_above: Set<RowId>,
) {
  require is_family_of(family, unedited(submission, rows))
  require are_held_or_above(held_or_above, submission, rows, family)
  require every id, _ in submission.paths { family.has(id) }
  claim if rules.has_stored_columns(submission, rows) {
    body_keeps_anchored(held_or_above, submission)
  }

  if rules.has_stored_columns(submission, rows) {
    prove every at, entry in submission.entries {
      if is_anchored(unedited(submission, rows), row_of(entry)) { is_anchored_at(entry.placement) }
    } by {
      unmoved_entry_is_anchored(submission, rows, family, at, entry)
    }
  }
}

// If nothing moves, an entry's parents in the body are its stored owners.
proof fn unmoved_entry_is_anchored(
  submission: Submission,
  rows: [Row],
  family: Family,
  at: Size,
  entry: Entry,
) {
  spec before = unedited(submission, rows)

  require is_family_of(family, before), is_entry_at(submission, at, entry)
  require every each in submission.entries { rules.is_at_most_renumbered(submission, rows, each) }
  require every id, _ in submission.paths { family.has(id) }

  claim if is_anchored(before, row_of(entry)) { is_anchored_at(entry.placement) }

  decreases at

  if entry.placement is some(place) and entry.identity is :stored(key) {
    id = RowId { table: entry.table, key }
    parent_at = parent_of(submission, at)
    parent = submission.entries[parent_at]
    unmoved_entry_is_anchored(submission, rows, family, parent_at, parent)
    prove family.owners.has(id)
    if family.owners.get(id) is some(owner) {
      unmoved_child_has_its_owner(submission, rows, family, entry, parent, id, owner)
      is_anchored_by_owner(before, family, id, owner)
    }
  }
}

spec fn is_entry_at(submission: Submission, at: Int, entry: Entry) -> Bool {
  submission.entries.get(at) is some(found) and identical(found, entry)
}

proof fn unmoved_child_has_its_owner(
  submission: Submission,
  rows: [Row],
  family: Family,
  entry: Entry,
  parent: Entry,
  id: RowId,
  owner: Owner,
) {
  require family.matches(submission.schema, rows), family.root == submission.root
  require is_among(submission.entries, entry), entry.is_for(id), family.owners.get(id) == owner
  require rules.is_at_most_renumbered(submission, rows, entry),
    is_child_of(submission, entry, parent)
  claim entry.placement?.list.relation == owner.relation
    and row_of(parent) == stored_row(owner.parent)

  unchanged_child_stays(submission, rows, entry, id, owner)
  column = owner.relation.parent_column
  prove parent.table == owner.parent.table
  prove not entry.own_cells.has(column)
  prove entry.cell(column) == parent.identity.cell()
  prove not rules.is_change(submission, rows, entry, column, parent.identity.cell())
  prove rules.holds(submission.schema, rows, id, column, parent.identity.cell())
  if parent.identity is :stored(key) {
    prove is_owned_by(submission.schema, rows, id, Owner {
      parent: RowId { table: parent.table, key },
      relation: owner.relation,
    })
  }
}

spec fn is_child_of(submission: Submission, entry: Entry, parent: Entry) -> Bool {
  entry.placement is some(place)
    and submission.schema.owns(parent.table, place.list.relation)
    and parent.is_parent_of(place.list, submission.root)
}

// Where the parent of an entry is, or -1 if it has none.
spec fn parent_of(submission: Submission, at: Int) -> Int {
  opaque

  claim if submission.entries.get(at) is some(entry) and entry.placement is not none {
    0 <= result < at and is_child_of(submission, entry, submission.entries[result])
  }

  entry = submission.entries.get(at) else return -1
  submission.entries[..at].find_where(parent => is_child_of(submission, entry, parent)) else -1
}

spec fn edited(submission: Submission, rows: [Row], writes: [Write]) -> Outcome {
  Outcome { schema: submission.schema, rows, root: submission.root, writes }
}

// Whether the writes save and remove just what they should.
spec fn are_faithful(submission: Submission, rows: [Row], writes: [Write]) -> Bool {
  rules.only_saves_what_is_asked(submission, rows, writes)
    and rules.saves_all_that_is_asked(submission, rows, writes)
    and rules.only_removes_by_policy(submission, rows, writes)
    and rules.honors_policies(submission, rows, writes)
}

proof fn entry_is_under_parent(
  submission: Submission,
  rows: [Row],
  writes: [Write],
  entry: Entry,
  parent: Entry,
) {
  require are_faithful(submission, rows, writes)
  require is_among(submission.entries, entry), is_child_of(submission, entry, parent)
  claim entry.placement is some(place)
    and is_under(
      edited(submission, rows, writes),
      row_of(entry),
      row_of(parent),
      place.list.relation,
    )

  if entry.placement is some(place) {
    column = place.list.relation.parent_column
    prove place.list.relation.table == entry.table
    prove not entry.own_cells.has(column)
    prove entry.cell(column) == parent.identity.cell()
    prove rules.version_of(submission.schema, entry.table) != column
    cell_is_saved(submission, rows, writes, entry, column, parent.identity.cell())
    prove if entry.identity is :stored(key) {
      not deletes(writes, RowId { table: entry.table, key })
    }
  }
}

// A named row ends up below its parents in the body.
proof fn entry_is_anchored(
  submission: Submission,
  rows: [Row],
  writes: [Write],
  at: Size,
  entry: Entry,
) {
  spec after = edited(submission, rows, writes)

  require are_faithful(submission, rows, writes), submission.root is not none
  require is_entry_at(submission, at, entry), is_anchored_at(entry.placement)
  require entry.placement is not none or entry.identity is :stored(_)

  claim is_anchored(after, row_of(entry))

  decreases at

  if entry.placement is some(place) {
    parent_at = parent_of(submission, at)
    parent = submission.entries[parent_at]
    entry_is_anchored(submission, rows, writes, parent_at, parent)
    entry_is_under_parent(submission, rows, writes, entry, parent)
    child_is_anchored(after, row_of(entry), row_of(parent), place.list.relation)
  } else {
    root_is_anchored(after)
  }
}

// Its owner can't be deleted, since that would delete the row or be refused.
proof fn unnamed_child_stays(
  submission: Submission,
  rows: [Row],
  family: Family,
  writes: [Write],
  id: RowId,
  owner: Owner,
) {
  require are_faithful(submission, rows, writes), family.matches(submission.schema, rows)
  require family.owners.get(id) == owner, not submission.paths.has(id)
  require owner.relation.omitted != :detach,
    owner.relation.protects_children() or not deletes(writes, id)
  claim is_under(
    edited(submission, rows, writes),
    stored_row(id),
    stored_row(owner.parent),
    owner.relation,
  )
  claim not deletes(writes, owner.parent)

  column = owner.relation.parent_column
  prove is_owned_by(submission.schema, rows, id, owner)
  prove not deletes(writes, id)
  prove every write in writes { not rules.sets(write, id, column) }
}

// Whether these are the held children and the rows above them, and the body keeps them anchored.
spec fn body_keeps_held(
  held_or_above: Set<RowId>,
  submission: Submission,
  rows: [Row],
  family: Family,
) -> Bool {
  is_family_of(family, unedited(submission, rows))
    and are_held_or_above(held_or_above, submission, rows, family)
    and body_keeps_anchored(held_or_above, submission)
}

// Such a row keeps its stored owners as far as the nearest named row, and the body says the rest.
proof fn row_stays_anchored(
  submission: Submission,
  rows: [Row],
  family: Family,
  held_or_above: Set<RowId>,
  writes: [Write],
  id: RowId,
  levels: Int,
) {
  spec after = edited(submission, rows, writes)

  require are_faithful(submission, rows, writes),
    body_keeps_held(held_or_above, submission, rows, family)
  require held_or_above.has(id), not deletes(writes, id), submission.root is not none
  require rules.is_anchored_within(unedited(submission, rows), stored_row(id), levels)

  claim is_anchored(after, stored_row(id))

  anchor_is_owner(unedited(submission, rows), family, id, levels)
  if id == submission.root {
    root_is_anchored(after)  // Every chain ends here.
  } else if submission.entries.find_where(entry => entry.is_for(id)) is some(at) {
    entry_is_anchored(submission, rows, writes, at, submission.entries[at])
  } else if family.owners.get(id) is some(owner) {
    unnamed_child_stays(submission, rows, family, writes, id, owner)
    row_stays_anchored(submission, rows, family, held_or_above, writes, owner.parent, levels - 1)
    child_is_anchored(after, stored_row(id), stored_row(owner.parent), owner.relation)
  }
}

proof fn child_stays_held(
  submission: Submission,
  rows: [Row],
  family: Family,
  held_or_above: Set<RowId>,
  writes: [Write],
  id: RowId,
  owner: Owner,
) {
  spec before = unedited(submission, rows)
  spec after = edited(submission, rows, writes)

  require are_faithful(submission, rows, writes),
    body_keeps_held(held_or_above, submission, rows, family)
  require body_keeps_protected(submission, family), submission.root is not none
  require family.owners.get(id) == owner, owner.relation.protects_children()
  require is_anchored(before, stored_row(owner.parent))

  claim rules.is_held(after, id)

  is_anchored_by_owner(before, family, id, owner)
  prove held_or_above.has(id)
  if submission.entries.find_where(entry => entry.is_for(id)) is some(at) {
    prove submission.entries[at].placement is some(place)
      and place.list.relation.protects_children()
    parent_at = parent_of(submission, at)
    entry_is_anchored(submission, rows, writes, parent_at, submission.entries[parent_at])
    entry_is_under_parent(
      submission,
      rows,
      writes,
      submission.entries[at],
      submission.entries[parent_at],
    )
  } else {
    unnamed_child_stays(submission, rows, family, writes, id, owner)
    prove every levels: Levels {
      if rules.is_anchored_within(before, stored_row(owner.parent), levels.count) {
        is_anchored(after, stored_row(owner.parent))
      }
    } by {
      row_stays_anchored(
        submission, rows, family, held_or_above, writes, owner.parent, levels.count,
      )
    }
  }
}

// All that `check` finds out, for the proofs about the writes.
pub spec fn are_allowed(submission: Submission, rows: [Row], family: Family) -> Bool {
  opaque
  body_keeps_protected(submission, family)
    and any held_or_above: Set<RowId> { body_keeps_held(held_or_above, submission, rows, family) }
}

pub proof fn children_stay_held(
  submission: Submission,
  rows: [Row],
  family: Family,
  writes: [Write],
) {
  spec before = unedited(submission, rows)

  require are_faithful(submission, rows, writes), are_allowed(submission, rows, family)

  claim rules.keeps_children_held(submission.schema, rows, submission.root, writes)

  prove every held_or_above: Set<RowId> {
    every id: RowId {
      if body_keeps_held(held_or_above, submission, rows, family) and rules.is_held(before, id) {
        rules.is_held(edited(submission, rows, writes), id)
      }
    }
  } by {
    is_held_by_owner(before, family, id)
    if family.owners.get(id) is some(owner) {
      child_stays_held(submission, rows, family, held_or_above, writes, id, owner)
    }
  }
}

// The invariants and lemmas for the proofs about which rows are anchored before an edit.
part of moves

spec fn unedited(submission: Submission, rows: [Row]) -> Outcome {
  Outcome { schema: submission.schema, rows, root: submission.root, writes: [] }
}

spec fn is_family_of(family: Family, before: Outcome) -> Bool {
  before.writes.is_empty()
    and family.root == before.root
    and family.matches(before.schema, before.rows)
}

spec fn are_held_or_above(
  found: Set<RowId>,
  submission: Submission,
  rows: [Row],
  family: Family,
) -> Bool {
  opaque
  (every id in found { is_anchored(unedited(submission, rows), stored_row(id)) })
    and every id, owner in family.owners { account_for(found, submission, rows, id, owner) }
}

// Whether they include the row if it's held, and its owner if it goes along with that.
spec fn account_for(
  found: Set<RowId>,
  submission: Submission,
  rows: [Row],
  id: RowId,
  owner: Owner,
) -> Bool {
  (if owner.relation.protects_children()
      and is_anchored(unedited(submission, rows), stored_row(id)) {
    found.has(id)
  }) and if found.has(id) and not submission.paths.has(id) { found.has(owner.parent) }
}

proof fn anchored_within(outcome: Outcome, row: AnyRow, levels: Levels) {
  require is_anchored_within(outcome, row, levels.count)
  claim is_anchored(outcome, row)
}

proof fn root_is_anchored(outcome: Outcome) {
  claim if outcome.root is some(root) { is_anchored(outcome, stored_row(root)) }
}

proof fn child_is_anchored(outcome: Outcome, row: AnyRow, parent: AnyRow, relation: OwnedRelation) {
  require is_under(outcome, row, parent, relation), relation.omitted != :detach
  require is_anchored(outcome, parent)
  claim is_anchored(outcome, row)

  prove every levels: Levels {
    if is_anchored_within(outcome, parent, levels.count) { is_anchored(outcome, row) }
  } by {
    anchored_within(outcome, row, Levels { count: max(levels.count, 0) + 1 })
  }
}

// Before any write, a row is only under its stored owner.
proof fn is_under_owner(before: Outcome, id: RowId, parent: AnyRow, relation: OwnedRelation) {
  require before.writes.is_empty()
  claim is_under(before, stored_row(id), parent, relation)
    == (parent.identity is :stored(key) and is_owned_by(before.schema, before.rows, id, Owner {
      parent: RowId { table: parent.table, key },
      relation,
    }))
}

proof fn is_anchored_by_owner(before: Outcome, family: Family, id: RowId, owner: Owner) {
  require is_family_of(family, before), family.owners.get(id) == owner
  claim is_anchored(before, stored_row(id))
    == (owner.relation.omitted != :detach and is_anchored(before, stored_row(owner.parent)))

  is_under_owner(before, id, stored_row(owner.parent), owner.relation)
  if owner.relation.omitted != :detach and is_anchored(before, stored_row(owner.parent)) {
    child_is_anchored(before, stored_row(id), stored_row(owner.parent), owner.relation)
  } else {
    prove every levels: Levels { not is_anchored_within(before, stored_row(id), levels.count) } by {
      anchor_is_owner(before, family, id, levels.count)
      if is_anchored_within(before, stored_row(owner.parent), levels.count - 1) {
        anchored_within(before, stored_row(owner.parent), Levels { count: levels.count - 1 })
      }
    }
  }
}

// A chain that leads to the root goes through the family.
proof fn anchor_is_owner(before: Outcome, family: Family, id: RowId, levels: Int) {
  require is_family_of(family, before)
  claim if is_anchored_within(before, stored_row(id), levels) and id != before.root {
    levels > 0
      and family.owners.get(id) is some(owner)
      and owner.relation.omitted != :detach
      and is_anchored_within(before, stored_row(owner.parent), levels - 1)
  }

  if levels > 0 {
    prove every parent: AnyRow {
      every relation: OwnedRelation {
        if is_under(before, stored_row(id), parent, relation)
            and is_anchored_within(before, parent, levels - 1) {
          family.owners.get(id) is some(owner)
            and owner.relation == relation
            and stored_row(owner.parent) == parent
        }
      }
    } by {
      is_under_owner(before, id, parent, relation)
      if parent.identity is :stored(key) {
        anchor_is_owner(before, family, RowId { table: parent.table, key }, levels - 1)
      }
    }
  }
}

proof fn is_held_by_owner(before: Outcome, family: Family, id: RowId) {
  require is_family_of(family, before), rules.is_held(before, id)
  claim family.owners.get(id) is some(owner)
    and owner.relation.protects_children()
    and is_anchored(before, stored_row(owner.parent))
  claim before.root is not none

  prove every parent: AnyRow {
    every relation: OwnedRelation {
      if is_under(before, stored_row(id), parent, relation) and is_anchored(before, parent) {
        family.owners.get(id) is some(owner)
          and owner.relation == relation
          and stored_row(owner.parent) == parent
      }
    }
  } by {
    is_under_owner(before, id, parent, relation)
    if parent.identity is :stored(key) {
      above = RowId { table: parent.table, key }
      prove every levels: Levels {
        if is_anchored_within(before, parent, levels.count) { family.has(above) }
      } by {
        anchor_is_owner(before, family, above, levels.count)
      }
    }
  }
}

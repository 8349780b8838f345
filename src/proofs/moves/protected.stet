// Shows that a protected child stays protected.
part of moves

// Whether each protected child that's named is placed where it's protected.
spec fn body_keeps_protected(submission: Submission, family: Family) -> Bool {
  opaque
  every entry in submission.entries {
    if entry.identity is :stored(key)
        and family.owners.get(RowId { table: entry.table, key }) is some(owner)
        and owner.relation.protects_children() {
      entry.placement is some(place) and place.list.relation.protects_children()
    }
  }
}

proof fn stored_state_keeps_protected(submission: Submission, rows: [Row], family: Family) {
  require family.matches(submission.schema, rows), family.root == submission.root
  claim if rules.has_stored_columns(submission, rows) { body_keeps_protected(submission, family) }

  prove every child, owner in family.owners {
    every entry in submission.entries {
      if entry.is_for(child) and rules.is_at_most_renumbered(submission, rows, entry) {
        entry.placement is some(place) and place.list.relation == owner.relation
      }
    }
  } by {
    unchanged_child_stays(submission, rows, entry, child, owner)
  }
}

proof fn unchanged_child_stays(
  submission: Submission,
  rows: [Row],
  entry: Entry,
  child: RowId,
  owner: Owner,
) {
  require is_among(submission.entries, entry), entry.is_for(child), child != submission.root
  require is_owned_by(submission.schema, rows, child, owner),
    rules.is_at_most_renumbered(submission, rows, entry)
  claim entry.placement is some(place) and place.list.relation == owner.relation

  column = owner.relation.parent_column
  prove not rules.is_change(submission, rows, entry, column, :value(:null))
  prove not entry.own_cells.has(column)
}

pub proof fn children_stay_protected(
  submission: Submission,
  rows: [Row],
  family: Family,
  planned: [Write],
) {
  require family.matches(submission.schema, rows), family.root == submission.root
  require are_allowed(submission, rows, family)
  require every write in planned {
    if write.stored_row() is some(id) {
      family.owners.has(id)
        or id == family.root and write is :update(_) and submission.paths.has(id)
    }
  }

  require rules.only_saves_what_is_asked(submission, rows, planned),
    rules.only_removes_by_policy(submission, rows, planned)
  claim rules.keeps_children_protected(submission.schema, rows, planned)

  prove every write in planned {
    every entry in submission.entries {
      every owner: Owner {
        if write is :update(row)
            and rules.is_save_of(submission, rows, entry, write)
            and is_owned_by(
              submission.schema,
              rows,
              RowId { table: row.table, key: row.key },
              owner,
            )
            and owner.relation.protects_children() {
          rules.leaves_protected(submission.schema, row.table, row.cells)
        }
      }
    }
  } by {
    if write is :update(row) {
      save_leaves_protected(submission, rows, family, entry, row, owner)
    }
  }
}

proof fn save_leaves_protected(
  submission: Submission,
  rows: [Row],
  family: Family,
  entry: Entry,
  row: Update,
  owner: Owner,
) {
  spec id = RowId { table: row.table, key: row.key }

  require family.matches(submission.schema, rows), family.root == submission.root
  require body_keeps_protected(submission, family), family.has(id)
  require is_among(submission.entries, entry),
    rules.is_save_of(submission, rows, entry, :update(row))
  require is_owned_by(submission.schema, rows, id, owner), owner.relation.protects_children()

  claim rules.leaves_protected(submission.schema, row.table, row.cells)

  schema = submission.schema
  prove entry.is_for(id)
  prove every column, cell in row.cells {
    column == rules.version_of(schema, row.table)
      or rules.is_change(submission, rows, entry, column, cell)
  }

  prove every column, _ in entry.own_cells { not rules.is_parent_column(schema, row.table, column) }
  if entry.placement is some(place) {
    (old_column, new_column) = (owner.relation.parent_column, place.list.relation.parent_column)
    prove family.owners.get(id) == owner
    prove rules.is_protecting_column(schema, row.table, old_column)
    prove rules.is_protecting_column(schema, row.table, new_column)
    prove every column, _ in row.cells {
      if rules.is_parent_column(schema, row.table, column) {
        column == old_column or column == new_column
      }
    }

    // If the row pointed at its new parent already, it would have had two owners.
    prove every parent in submission.entries {
      if place.list.parent is :stored(key)
          and schema.owns(parent.table, place.list.relation)
          and rules.holds(schema, rows, id, new_column, place.list.parent.cell()) {
        is_owned_by(schema, rows, id, Owner {
          parent: RowId { table: parent.table, key },
          relation: place.list.relation,
        })
      }
    }

    prove old_column == new_column
      or rules.is_change(submission, rows, entry, new_column, place.list.parent.cell())
  } else {
    prove id == submission.root
  }
}

// What keeps a child from being removed or taken out of its parent, by this edit or a later one.
// The move rules use three words, and the root is the submitted parent:
// - A child is *protected* if it's under `:refuse` or `:keep`.
// - A row is *anchored* if it's the root, or its owners lead there with no `:detach` on the way.
// - A child is *held* if it's both protected and anchored.
part of rules

// Whether each protected child is still protected after every write.
pub spec fn keeps_children_protected(schema: Schema, rows: [Row], writes: [Write]) -> Bool {
  opaque
  every write in writes {
    every owner: Owner {
      if write.stored_row() is some(id)
          and is_owned_by(schema, rows, id, owner)
          and owner.relation.omitted is :refuse | :keep {
        write is :update(row) and leaves_protected(schema, row.table, row.cells)
      }
    }
  }
}

// Whether the only parent columns in the cells are under `:refuse` or `:keep`, and one is only
// cleared if another is set.
pub spec fn leaves_protected(schema: Schema, table: Text, cells: Map<Text, Cell>) -> Bool {
  opaque
  every column, _ in cells {
    if is_parent_column(schema, table, column) {
      is_protecting_column(schema, table, column) and any other, cell in cells {
        is_protecting_column(schema, table, other) and cell != :value(:null)
      }
    }
  }
}

pub spec fn is_protecting_column(schema: Schema, table: Text, column: Text) -> Bool {
  any _, parent in schema.tables {
    any relation in parent.owns {
      relation.table == table
        and relation.parent_column == column
        and relation.omitted is :refuse | :keep
    }
  }
}

// Whether each child that's held before the writes is held after them.
pub spec fn keeps_children_held(
  schema: Schema,
  rows: [Row],
  root: RowId?,
  writes: [Write],
) -> Bool {
  opaque
  every id: RowId {
    if is_held(Outcome { schema, rows, root, writes: [] }, id) {
      is_held(Outcome { schema, rows, root, writes }, id)
    }
  }
}

// The rows as they are once the writes have run.
pub spec data Outcome { schema: Schema, rows: List<Row>, root: RowId?, writes: List<Write> }

pub spec fn is_held(outcome: Outcome, id: RowId) -> Bool {
  opaque
  any parent: AnyRow {
    any relation: OwnedRelation {
      is_under(outcome, stored_row(id), parent, relation)
        and relation.omitted is :refuse | :keep
        and is_anchored(outcome, parent)
    }
  }
}

pub spec fn is_anchored(outcome: Outcome, row: AnyRow) -> Bool {
  opaque
  any levels: Levels { is_anchored_within(outcome, row, levels.count) }
}

pub spec fn is_anchored_within(outcome: Outcome, row: AnyRow, levels: Int) -> Bool {
  outcome.root is some(root) and row == stored_row(root)
    or levels > 0 and any parent: AnyRow {
      any relation: OwnedRelation {
        is_under(outcome, row, parent, relation)
          and relation.omitted != :detach
          and is_anchored_within(outcome, parent, levels - 1)
      }
    }
}

// Whether the row isn't deleted, and points at the parent through this relation.
pub spec fn is_under(
  outcome: Outcome,
  row: AnyRow,
  parent: AnyRow,
  relation: OwnedRelation,
) -> Bool {
  opaque
  outcome.schema.owns(parent.table, relation)
    and relation.table == row.table
    and ends_with(
      outcome.schema,
      outcome.rows,
      outcome.writes,
      row,
      relation.parent_column,
      parent.identity.cell(),
    )
    and if row.identity is :stored(key) {
      not deletes(outcome.writes, RowId { table: row.table, key })
    }
}

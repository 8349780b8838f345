// Which inserts and updates the submitted rows need, and what a row holds once they've run.
part of rules

// Whether the stored row has this cell already.
pub spec fn holds(schema: Schema, rows: [Row], id: RowId, column: Text, cell: Cell) -> Bool {
  any row in rows { has_id(schema, row, id) and cell == :value(row.get(column)) }
}

// Whether the row is stored under an owner through this column. The root stays with its owner.
pub spec fn hangs_by(submission: Submission, rows: [Row], id: RowId, column: Text) -> Bool {
  id != submission.root and any owner: Owner {
    is_owned_by(submission.schema, rows, id, owner) and owner.relation.parent_column == column
  }
}

// Whether the cell was submitted and differs, or else takes the row out of its old relation.
pub spec fn is_change(
  submission: Submission,
  rows: [Row],
  entry: Entry,
  column: Text,
  cell: Cell,
) -> Bool {
  :stored(key) = entry.identity else return false
  id = RowId { table: entry.table, key }
  if entry.cell(column) is some(submitted) {
    cell == submitted and not holds(submission.schema, rows, id, column, cell)
  } else {
    cell == :value(:null) and hangs_by(submission, rows, id, column)
  }
}

pub spec fn is_unchanged(submission: Submission, rows: [Row], entry: Entry) -> Bool {
  opaque
  entry.identity is :stored(_) and every column: Text {
    every cell: Cell { not is_change(submission, rows, entry, column, cell) }
  }
}

// Whether the write inserts the entry with just its cells, or updates it with just its changes.
// A new row's version is 1, and rules/versions.stet says what a stored one's is.
pub spec fn is_save_of(submission: Submission, rows: [Row], entry: Entry, write: Write) -> Bool {
  opaque
  match write {
    :insert(row) => row.table == entry.table
      and entry.identity == :new(row.placeholder)
      and every column: Text {
        row.cells.get(column)
          == if column == version_of(submission.schema, row.table) {
            Cell.value(:int(1))
          } else {
            entry.cell(column)
          }
      }
    :update(row) => entry.is_for(RowId { table: row.table, key: row.key })
      and not row.cells.is_empty()
      and not only_sets_version(submission.schema, write)
      and every column: Text {
        every cell: Cell {
          (row.cells.get(column) == cell and column != version_of(submission.schema, row.table))
            == is_change(submission, rows, entry, column, cell)
        }
      }
    :link(_) | :unlink(_) | :delete(_) => false
  }
}

pub spec fn only_saves_what_is_asked(submission: Submission, rows: [Row], writes: [Write]) -> Bool {
  opaque
  every write in writes {
    if write is :insert(_) or write.stored_row() is some(id) and submission.paths.has(id) {
      only_sets_version(submission.schema, write)
        or any entry in submission.entries { is_save_of(submission, rows, entry, write) }
    }
  }
}

pub spec fn saves_all_that_is_asked(submission: Submission, rows: [Row], writes: [Write]) -> Bool {
  opaque
  every entry in submission.entries {
    is_unchanged(submission, rows, entry)
      or any write in writes { is_save_of(submission, rows, entry, write) }
  }
}

pub spec fn holds_all(
  schema: Schema,
  rows: [Row],
  table: Text,
  identity: Identity,
  values: Map<Text, Value>,
) -> Bool {
  identity is :stored(key) and every column, value in values {
    holds(schema, rows, RowId { table, key }, column, :value(value))
  }
}

// Whether no row is new or has moved, each column that was sent has its stored value, and each list
// that has a position column is in the order that it loads in.
pub spec fn has_stored_columns(submission: Submission, rows: [Row]) -> Bool {
  opaque
  every entry in submission.entries {
    is_at_most_renumbered(submission, rows, entry)
      and holds_all(submission.schema, rows, entry.table, entry.identity, entry.echoes)
      and loads_after_previous(submission.schema, rows, entry)
  }
}

// A row that's stored or new.
pub data AnyRow { table: Text, identity: Identity }

pub spec fn row_of(entry: Entry) -> AnyRow {
  AnyRow { table: entry.table, identity: entry.identity }
}

pub spec fn stored_row(id: RowId) -> AnyRow {
  AnyRow { table: id.table, identity: :stored(id.key) }
}

// Whether the row's column holds this value after the writes, whichever order they're run in.
pub spec fn ends_with(
  schema: Schema,
  rows: [Row],
  writes: [Write],
  target: AnyRow,
  column: Text,
  cell: Cell,
) -> Bool {
  opaque
  match target.identity {
    :new(placeholder) => any write in writes {
      write is :insert(row)
        and row.placeholder == placeholder
        and row.table == target.table
        and row.cells.get(column) == cell
    }
    :stored(key) => {
      id = RowId { table: target.table, key }
      (holds(schema, rows, id, column, cell) or any write in writes { sets(write, id, column) })
        and every write in writes {
          if sets(write, id, column) { write is :update(row) and row.cells.get(column) == cell }
        }
    }
  }
}

pub spec fn sets(write: Write, id: RowId, column: Text) -> Bool {
  write is :update(row) and write.stored_row() == id and row.cells.has(column)
}

// Shows that a plan's cells are safe, from where each of a submission's cells came from.
part of rules

pub proof fn saved_cells_are_safe(submission: Submission, rows: [Row], writes: [Write]) {
  require only_saves_what_is_asked(submission, rows, writes),
    only_removes_by_policy(submission, rows, writes)
  require has_targets(submission, rows, writes)
  claim has_safe_cells(submission.schema, rows, submission.root, writes)

  schema = submission.schema
  prove every entry in submission.entries {
    every column: Text {
      every cell: Cell {
        if entry.cell(column) == cell
            and (entry.identity is :new(_) or is_change(submission, rows, entry, column, cell)) {
          is_safe_cell(schema, rows, submission.root, writes, entry.table, column, cell)
        }
      }
    }
  } by {
    submitted_cell_is_safe(submission, rows, writes, entry, column, cell)
  }

  prove every table: Text {
    every cell: Cell {
      if version_of(schema, table) is some(column) {
        is_safe_cell(schema, rows, submission.root, writes, table, column, cell)
      }
    }
  }

  prove every id: RowId {
    every owner: Owner {
      if is_owned_by(schema, rows, id, owner) {
        is_safe_cell(
          schema,
          rows,
          submission.root,
          writes,
          id.table,
          owner.relation.parent_column,
          :value(:null),
        )
      }
    }
  }
}

// Whether each row that a cell could point at is the parent's, was passed in, or is inserted.
pub spec fn has_targets(submission: Submission, rows: [Row], writes: [Write]) -> Bool {
  saves_all_that_is_asked(submission, rows, writes)
    and only_adds_passed_records(submission, rows)
    and every id, _ in submission.paths { belongs_to(submission.schema, rows, id, submission.root) }
}

proof fn submitted_cell_is_safe(
  submission: Submission,
  rows: [Row],
  writes: [Write],
  entry: Entry,
  column: Text,
  cell: Cell,
) {
  require has_targets(submission, rows, writes)
  require is_among(submission.entries, entry), entry.cell(column) == cell
  require entry.identity is :new(_) or is_change(submission, rows, entry, column, cell)
  claim is_safe_cell(submission.schema, rows, submission.root, writes, entry.table, column, cell)

  prove every each in submission.entries {
    if each.identity is :new(_) { is_null_or_new(writes, each.table, each.identity.cell()) }
  }

  is_safe =
    is_safe_cell(submission.schema, rows, submission.root, writes, entry.table, column, cell)
  prove if submission.schema.has_column(entry.table, column) { is_safe }
  prove if not entry.own_cells.has(column) { is_safe }

  prove every list in entry.shared_lists {
    if list.sets(column, cell) and cell.key() is some(key) {
      adds(submission.schema, rows, entry, list, :stored(key))
    }
  }

  prove every list in entry.shared_lists {
    if list.sets(column, cell) { is_safe }
  }
}

// Shows that an edit is only taken for the stored state if it is.
part of positions

spec fn is_renumbering(schema: Schema, write: Write) -> Bool {
  opaque
  write is :update(row)
    and every column, _ in row.cells { rules.is_position_column(schema, row.table, column) }
}

proof fn saves_show_renumbering(submission: Submission, rows: [Row], saved: [Write]) {
  require saves.are_before_versions(submission, rows, saved)
  claim (every write in saved { is_renumbering(submission.schema, write) })
    == every entry in submission.entries { rules.is_at_most_renumbered(submission, rows, entry) }

  prove every write in saved {
    every entry in submission.entries {
      if rules.is_save_of(submission, rows, entry, write) {
        is_renumbering(submission.schema, write)
          == rules.is_at_most_renumbered(submission, rows, entry)
      }
    }
  } by {
    save_shows_renumbering(submission, rows, entry, write)
  }
}

proof fn save_shows_renumbering(submission: Submission, rows: [Row], entry: Entry, write: Write) {
  spec schema = submission.schema

  require is_among(submission.entries, entry), rules.is_save_of(submission, rows, entry, write)
  require has_no_version(schema, write)

  claim is_renumbering(schema, write) == rules.is_at_most_renumbered(submission, rows, entry)

  if write is :update(row) {
    prove every column, cell in row.cells {
      rules.is_position_column(schema, entry.table, column)
        == (column == rules.position_column_of(entry))
    } by {
      only_its_list_numbers(submission, rows, entry, column, cell)
    }
  }
}

// Nothing but the list that a row is submitted in can change a position of it.
proof fn only_its_list_numbers(
  submission: Submission,
  rows: [Row],
  entry: Entry,
  column: Text,
  cell: Cell,
) {
  require is_among(submission.entries, entry),
    rules.is_change(submission, rows, entry, column, cell)
  claim rules.is_position_column(submission.schema, entry.table, column)
    == (column == rules.position_column_of(entry))

  if rules.is_position_column(submission.schema, entry.table, column) {
    prove not entry.own_cells.has(column)
    prove not rules.is_parent_column(submission.schema, entry.table, column)
  }
}

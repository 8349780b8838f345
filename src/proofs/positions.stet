// Shows that an edit is only taken for the stored state if it is, and that a list loads in the
// order that it was sent in, whether or not it's numbered.
part of positions

spec fn is_renumbering(schema: Schema, write: Write) -> Bool {
  opaque
  write is :update(row)
    and every column, _ in row.cells { rules.is_position_column(schema, row.table, column) }
}

proof fn saves_show_renumbering(submission: Submission, rows: [Row], saved: [Write]) {
  require saves.are_before_versions(submission, rows, saved)
  claim (every write in saved { is_renumbering(submission.schema, write) })
    == every entry in submission.entries { rules.is_at_most_renumbered(submission, rows, entry) }

  prove every write in saved {
    every entry in submission.entries {
      if rules.is_save_of(submission, rows, entry, write) {
        is_renumbering(submission.schema, write)
          == rules.is_at_most_renumbered(submission, rows, entry)
      }
    }
  } by {
    save_shows_renumbering(submission, rows, entry, write)
  }
}

proof fn save_shows_renumbering(submission: Submission, rows: [Row], entry: Entry, write: Write) {
  spec schema = submission.schema

  require is_among(submission.entries, entry), rules.is_save_of(submission, rows, entry, write)
  require has_no_version(schema, write)

  claim is_renumbering(schema, write) == rules.is_at_most_renumbered(submission, rows, entry)

  if write is :update(row) {
    prove every column, cell in row.cells {
      rules.is_position_column(schema, entry.table, column)
        == (column == rules.position_column_of(entry))
    } by {
      only_its_list_numbers(submission, rows, entry, column, cell)
    }
  }
}

// Nothing but the list that a row is submitted in can change a position of it.
proof fn only_its_list_numbers(
  submission: Submission,
  rows: [Row],
  entry: Entry,
  column: Text,
  cell: Cell,
) {
  require is_among(submission.entries, entry),
    rules.is_change(submission, rows, entry, column, cell)
  claim rules.is_position_column(submission.schema, entry.table, column)
    == (column == rules.position_column_of(entry))

  if rules.is_position_column(submission.schema, entry.table, column) {
    prove not entry.own_cells.has(column)
    prove not rules.is_parent_column(submission.schema, entry.table, column)
  }
}

pub proof fn omitted_children_leave(submission: Submission, rows: [Row], writes: [Write]) {
  require rules.honors_policies(submission, rows, writes)
  claim rules.leaves_none_unplaced(submission, rows, writes)
}

pub proof fn lists_are_numbered(submission: Submission, rows: [Row], writes: [Write]) {
  require rules.only_saves_what_is_asked(submission, rows, writes),
    rules.saves_all_that_is_asked(submission, rows, writes)
  claim rules.loads_as_submitted(submission, rows, writes)

  prove every entry in submission.entries {
    if rules.position_column_of(entry) is some(column)
        and entry.placement?.position is some(position) {
      rules.ends_with(
        submission.schema,
        rows,
        writes,
        row_of(entry),
        column,
        :value(:int(position.number)),
      )
    }
  } by {
    if rules.position_column_of(entry) is some(column)
        and entry.placement?.position is some(position) {
      child_is_numbered(submission, rows, writes, entry, column, position)
    }
  }
}

proof fn child_is_numbered(
  submission: Submission,
  rows: [Row],
  writes: [Write],
  entry: Entry,
  column: Text,
  position: Position,
) {
  spec cell = Cell.value(:int(position.number))

  require rules.only_saves_what_is_asked(submission, rows, writes),
    rules.saves_all_that_is_asked(submission, rows, writes)
  require is_among(submission.entries, entry)
  require rules.position_column_of(entry) == column, entry.placement?.position == position

  claim rules.ends_with(submission.schema, rows, writes, row_of(entry), column, cell)

  prove not entry.own_cells.has(column)
  prove entry.cell(column) == cell
  prove rules.version_of(submission.schema, entry.table) != column
  cell_is_saved(submission, rows, writes, entry, column, cell)
}

// Shows that a list loads in the order that it was sent in, whether or not it's numbered.
part of plan

// An edit that only renumbers needs no other writes, so the other rules hold of an empty plan.
proof fn nothing_else_is_due(
  submission: Submission,
  rows: [Row],
  family: Family,
  removed: Removals,
  linked: Links,
) {
  require are_empty(removed, [], linked), family.matches(submission.schema, rows)
  require removed.are_right(submission, family), linked.are_right(submission, rows, removed.deleted)
  require every id, _ in submission.paths {
    family.has(id) and belongs_to(submission.schema, rows, id, submission.root)
  }

  claim rules.honors_policies(submission, rows, [])
  claim rules.unlinks_all_that_is_due(submission, rows, [])
  claim rules.links_all_that_is_asked(submission, rows, [])
  claim have_right_versions(submission, rows, [])

  links.follow_the_rules(submission, rows, removed.deleted, linked, [])
}

proof fn omitted_children_leave(submission: Submission, rows: [Row], writes: [Write]) {
  require rules.honors_policies(submission, rows, writes)
  claim rules.leaves_none_unplaced(submission, rows, writes)
}

proof fn lists_are_numbered(submission: Submission, rows: [Row], writes: [Write]) {
  require rules.only_saves_what_is_asked(submission, rows, writes),
    rules.saves_all_that_is_asked(submission, rows, writes)
  claim rules.loads_as_submitted(submission, rows, writes)

  prove every entry in submission.entries {
    if rules.position_column_of(entry) is some(column) and entry.position is some(position) {
      rules.ends_with(
        submission.schema,
        rows,
        writes,
        row_of(entry),
        column,
        :value(:int(position.number)),
      )
    }
  } by {
    if rules.position_column_of(entry) is some(column) and entry.position is some(position) {
      child_is_numbered(submission, rows, writes, entry, column, position)
    }
  }
}

proof fn child_is_numbered(
  submission: Submission,
  rows: [Row],
  writes: [Write],
  entry: Entry,
  column: Text,
  position: Position,
) {
  spec cell = Cell.value(:int(position.number))

  require rules.only_saves_what_is_asked(submission, rows, writes),
    rules.saves_all_that_is_asked(submission, rows, writes)
  require is_among(submission.entries, entry)
  require rules.position_column_of(entry) == column, entry.position == position

  claim rules.ends_with(submission.schema, rows, writes, row_of(entry), column, cell)

  prove not entry.own_cells.has(column)
  prove entry.cell(column) == cell
  prove rules.version_of(submission.schema, entry.table) != column
  cell_is_saved(submission, rows, writes, entry, column, cell)
}

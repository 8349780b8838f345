// What holds of the inserts and updates.
part of saves

// Whether each write is the insert or update of an entry. Some entries may have none.
pub spec fn each_saves_an_entry(submission: Submission, rows: [Row], writes: [Write]) -> Bool {
  every write in writes {
    any entry in submission.entries { rules.is_save_of(submission, rows, entry, write) }
  }
}

// Whether each write inserts a row, updates one that's named, or only raises a version.
pub spec fn have_no_removals_or_links(submission: Submission, writes: [Write]) -> Bool {
  every write in writes {
    write is :insert(_)
      or write is :update(_) and write.stored_row() is some(id) and submission.paths.has(id)
      or rules.only_sets_version(submission.schema, write)
  }
}

// Whether they're all of the entries' saves and no other writes, with no stored version raised yet.
pub spec fn are_before_versions(submission: Submission, rows: [Row], writes: [Write]) -> Bool {
  rules.saves_all_that_is_asked(submission, rows, writes) and every write in writes {
    has_no_version(submission.schema, write)
      and any entry in submission.entries { rules.is_save_of(submission, rows, entry, write) }
  }
}

pub spec fn has_no_version(schema: Schema, write: Write) -> Bool {
  if write is :update(row) and rules.version_of(schema, row.table) is some(column) {
    not row.cells.has(column)
  }
}

// All that a plan needs of its inserts and updates. It still holds once their versions are raised.
pub spec fn are_right(submission: Submission, rows: [Row], family: Family, saved: [Write]) -> Bool {
  (every write in saved {
    rules.only_sets_version(submission.schema, write)
      or any entry in submission.entries { rules.is_save_of(submission, rows, entry, write) }
  })
    and (every write in saved {
      write.uses_key_column(submission.schema)
        and if write.stored_row() is some(id) { family.has(id) }
    })
    and rules.saves_all_that_is_asked(submission, rows, saved)
    and have_no_removals_or_links(submission, saved)
    and has_keys_in_time(saved)
    and insert_count(saved) == count_new(submission.entries)
}

// Whether the indexes were made for this submission, from the same rows, and it mentions no others.
pub spec fn are_for(submission: Submission, stored: Stored, family: Family) -> Bool {
  identical(stored.schema, submission.schema)
    and family.root == submission.root
    and family.matches(submission.schema, stored.rows)
    and every id, _ in submission.paths { family.has(id) }
}

// A client's cells never include the version, and nor does a move's.
proof fn version_is_not_submitted(submission: Submission, rows: [Row], entry: Entry) {
  require is_among(submission.entries, entry)
  claim if rules.version_of(submission.schema, entry.table) is some(column) {
    every cell: Cell { not rules.is_change(submission, rows, entry, column, cell) }
  }

  prove if rules.version_of(submission.schema, entry.table) is some(column) {
    entry.cell(column) is none
  }
}

pub proof fn cell_is_saved(
  submission: Submission,
  rows: [Row],
  writes: [Write],
  entry: Entry,
  column: Text,
  cell: Cell,
) {
  require rules.only_saves_what_is_asked(submission, rows, writes),
    rules.saves_all_that_is_asked(submission, rows, writes)
  require is_among(submission.entries, entry), entry.cell(column) == cell
  require rules.version_of(submission.schema, entry.table) != column
  claim rules.ends_with(submission.schema, rows, writes, row_of(entry), column, cell)

  if entry.identity is :stored(key) {
    id = RowId { table: entry.table, key }
    prove every write in writes {
      if rules.sets(write, id, column) { rules.is_save_of(submission, rows, entry, write) }
    }

    prove rules.holds(submission.schema, rows, id, column, cell)
      or rules.is_change(submission, rows, entry, column, cell)
  }
}

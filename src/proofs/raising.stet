// What each step of raising versions does.
part of versions

// Whether it's the same write, apart from the next version if it's an update.
pub spec fn is_raised(schema: Schema, rows: [Row], was: Write, now: Write) -> Bool {
  opaque
  :update(before) = was else return identical(now, was)
  now is :update(after)
    and after.table == before.table
    and after.key_column == before.key_column
    and after.key == before.key
    and rules.sets_next_version(schema, rows, after)
    and every column: Text {
      column == rules.version_of(schema, after.table)
        or after.cells.get(column) == before.cells.get(column)
    }
}

pub spec fn are_raised(schema: Schema, rows: [Row], was: [Write], now: [Write]) -> Bool {
  now.size == was.size and every at in 0..was.size { is_raised(schema, rows, was[at], now[at]) }
}

// Whether they raise just the versions of the changed rows that have no other write.
pub spec fn raise_the_rest(schema: Schema, rows: [Row], changes: Changes, writes: [Write]) -> Bool {
  (every write in writes { raises_unwritten(schema, rows, changes, write) })
    and every id in changes.rows { needs_no_more(schema, changes, writes, id) }
}

spec fn raises_unwritten(schema: Schema, rows: [Row], changes: Changes, write: Write) -> Bool {
  write is :update(row)
    and rules.only_sets_version(schema, write)
    and rules.sets_next_version(schema, rows, row)
    and write.uses_key_column(schema)
    and write.stored_row() is some(id)
    and changes.rows.has(id)
    and not changes.written.has(id)
}

spec fn needs_no_more(schema: Schema, changes: Changes, writes: [Write], id: RowId) -> Bool {
  rules.version_of(schema, id.table) is none or changes.written.has(id) or updates(writes, id)
}

pub spec fn has_versions_for(submission: Submission, changes: Changes) -> Bool {
  every entry in submission.entries {
    if entry.identity is :stored(key)
        and rules.version_of(submission.schema, entry.table) is not none
        and changes.rows.has(RowId { table: entry.table, key }) {
      entry.version is not none
    }
  }
}

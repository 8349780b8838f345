// Checks the versions that a client sent, and raises those of the rows that its edit changes.
import ./changes { Changes }
import ./family { Family }
import ./refusals { Refused }
import ./schema { Schema }
import ./stored { Stored }
import ./submission { Entry, Submission }
import ./values { BadRows, RowId }
import ./writes { Update, Write }

// Only the parent's rows count, so that a failure shows nothing about anyone else's.
pub fn check_stored(submission: Submission, stored: Stored, family: Family) fails BadRows {
  for name, table in submission.schema.tables {
    column = table.version_column else continue
    for id, row in stored.records {
      if id.table == name and not row.get(column).is_whole_number() and family.has(id) {
        fail :no_version(id)
      }
    }
  }
}

pub fn check_parent(submission: Submission, stored: Stored) fails Refused {
  root = submission.root else return
  parent = submission.entries.first_where(entry => entry.is_for(root))
    else panic("the parent has an entry")
  check_not_stale(parent, submission, stored)
}

// This has to follow the check of ownership, or a client could guess a stranger's version.
pub fn check_all(submission: Submission, stored: Stored) fails Refused {
  for entry in submission.entries { check_not_stale(entry, submission, stored) }
}

fn check_not_stale(entry: Entry, submission: Submission, stored: Stored) fails Refused {
  sent = entry.version else return
  :stored(key) = entry.identity else return
  column = submission.schema.version_column(entry.table) else return
  if sent != stored.records[RowId { table: entry.table, key }].get(column) {
    fail entry.path.with_field(column).refusal(:stale)
  }
}

// A row that the body doesn't name has nowhere to send its version.
pub fn check_none_missing(submission: Submission, changes: Changes) fails Refused {
  for entry in submission.entries {
    :stored(key) = entry.identity else continue
    column = submission.schema.version_column(entry.table) else continue
    if entry.version is none and changes.rows.has(RowId { table: entry.table, key }) {
      fail entry.path.with_field(column).refusal(:needs_version)
    }
  }
}

// Adds the next version to each update of a row that has one.
pub fn raise(edit writes: List<Write>, schema: Schema, stored: Stored) fails BadRows {
  for edit write in writes {
    if edit write is :update(row) { raise_row(edit row, schema, stored) }
  }
}

// Returns an update for each changed row that has a version, and no other write.
pub fn raise_unwritten(changes: Changes, schema: Schema, stored: Stored) -> List<Write>
    fails BadRows {
  var writes = List<Write>()
  for id in changes.rows {
    table = schema.tables[id.table]
    if table.version_column is none or changes.written.has(id) { continue }

    var row = Update { table: id.table, key_column: table.key_column, key: id.key, cells: Map() }
    raise_row(edit row, schema, stored)
    writes.push(:update(row))
  }

  writes
}

fn raise_row(edit row: Update, schema: Schema, stored: Stored) fails BadRows {
  column = schema.version_column(row.table) else return
  id = RowId { table: row.table, key: row.key }
  match stored.records[id].get(column) {
    :int(version) if version < Int.max_value() => row.cells[column] = :value(:int(version + 1))
    else => fail :version_too_large(id)
  }
}

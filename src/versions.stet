// Checks the versions that a client sent, and raises those of the rows that its edit changes.
part proofs/raising

import ./changes { Changes }
import ./family { Family }
import ./refusals { Refused }
import ./rules
import ./schema { Schema }
import ./stored { Stored }
import ./submission { Entry, Submission }
import ./values { BadRows, Row, RowId }
import ./writes { Update, Write, updates }

// Only the parent's rows count, so that a failure shows nothing about anyone else's.
pub fn check_stored(submission: Submission, stored: Stored, family: Family) fails BadRows {
  for name, table in submission.schema.tables {
    column = table.version_column else continue
    for id, row in stored.records {
      if id.table == name and not row.get(column).is_whole_number() and family.has(id) {
        fail :no_version(id)
      }
    }
  }
}

pub fn check_parent(submission: Submission, stored: Stored) fails Refused {
  proved require identical(stored.schema, submission.schema)
  claim if rules.has_current_versions(submission, stored.rows) { succeeds }
  claim if succeeds and submission.root is some(id) { submission.paths.has(id) }

  root = submission.root else return
  parent = submission.entries.first_where(
    entry => entry.table == root.table and entry.identity == :stored(root.key)
  ) else panic("the parent has an entry")
  check_not_stale(parent, submission, stored)
}

// This has to follow the check of ownership, or a client could guess a stranger's version.
pub fn check_all(submission: Submission, stored: Stored) fails Refused {
  proved require identical(stored.schema, submission.schema)
  claim succeeds == rules.has_current_versions(submission, stored.rows)

  for entry in submission.entries { check_not_stale(entry, submission, stored) }
}

fn check_not_stale(entry: Entry, submission: Submission, stored: Stored) fails Refused {
  proved require identical(stored.schema, submission.schema)
  claim succeeds == rules.is_current(submission.schema, stored.rows, entry)

  sent = entry.version else return
  :stored(key) = entry.identity else return
  column = submission.schema.version_column(entry.table) else return
  if sent != stored.records[RowId { table: entry.table, key }].get(column) {
    fail entry.path.with_field(column).refusal(:stale)
  }
}

// A row that the body doesn't name has nowhere to send its version.
pub fn check_none_missing(submission: Submission, changes: Changes) fails Refused {
  claim succeeds == has_versions_for(submission, changes)

  for entry in submission.entries {
    :stored(key) = entry.identity else continue
    column = submission.schema.version_column(entry.table) else continue
    if entry.version is none and changes.rows.has(RowId { table: entry.table, key }) {
      fail entry.path.with_field(column).refusal(:needs_version)
    }
  }
}

// Adds the next version to each update of a row that has one.
pub fn raise(edit writes: List<Write>, schema: Schema, stored: Stored) fails BadRows {
  proved require identical(stored.schema, schema)
  claim if succeeds { are_raised(schema, stored.rows, old writes, writes) }
  claim if (old writes).is_empty() { succeeds }

  for at, edit write in writes {
    invariant every later in at..writes.size { identical(writes[later], (old writes)[later]) }

    if edit write is :update(row) { raise_row(edit row, schema, stored) }
  }
}

// Returns an update for each changed row that has a version, and no other write.
pub fn raise_unwritten(changes: Changes, schema: Schema, stored: Stored) -> List<Write>
    fails BadRows {
  proved require identical(stored.schema, schema)
  claim if succeeds { raise_the_rest(schema, stored.rows, changes, result) }
  claim if changes.rows.is_empty() { succeeds and result.is_empty() }

  var writes = List<Write>()
  for id in changes.rows {
    invariant every write in writes { raises_unwritten(schema, stored.rows, changes, write) }
    invariant every done in changes.rows {
      _rest.has(done) or needs_no_more(schema, changes, writes, done)
    }

    table = schema.tables[id.table]
    if table.version_column is none or changes.written.has(id) { continue }

    var row = Update { table: id.table, key_column: table.key_column, key: id.key, cells: Map() }
    raise_row(edit row, schema, stored)
    writes.push(:update(row))
  }

  writes
}

fn raise_row(edit row: Update, schema: Schema, stored: Stored) fails BadRows {
  proved require identical(stored.schema, schema)
  claim if succeeds {
    is_raised(schema, stored.rows, :update(old row), :update(row))
  }

  column = schema.version_column(row.table) else return
  id = RowId { table: row.table, key: row.key }
  match stored.records[id].get(column) {
    :int(version) if version < Int.max_value() => row.cells[column] = :value(:int(version + 1))
    else => fail :version_too_large(id)
  }
}

// Checks the versions that a client sent against the stored ones.
import ./family { Family }
import ./refusals { Refused }
import ./stored { Stored }
import ./submission { Entry, Submission }
import ./values { BadRows, RowId }

// Only the parent's rows count, so that a failure shows nothing about anyone else's.
pub fn check_stored(submission: Submission, stored: Stored, family: Family) fails BadRows {
  for name, table in submission.schema.tables {
    column = table.version_column else continue
    for id, row in stored.records {
      if id.table == name and not row.get(column).is_whole_number() and family.has(id) {
        fail :no_version(id)
      }
    }
  }
}

pub fn check_parent(submission: Submission, stored: Stored) fails Refused {
  root = submission.root else return
  parent = submission.entries.first_where(entry => entry.is_for(root))
    else panic("the parent has an entry")
  check_not_stale(parent, submission, stored)
}

// This has to follow the check of ownership, or a client could guess a stranger's version.
pub fn check_all(submission: Submission, stored: Stored) fails Refused {
  for entry in submission.entries { check_not_stale(entry, submission, stored) }
}

fn check_not_stale(entry: Entry, submission: Submission, stored: Stored) fails Refused {
  sent = entry.version else return
  :stored(key) = entry.identity else return
  column = submission.schema.version_column(entry.table) else return
  if sent != stored.records[RowId { table: entry.table, key }].get(column) {
    fail entry.path.with_field(column).refusal(:stale)
  }
}

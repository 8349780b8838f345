// Recognizes an edit that only sends back what's stored, though its positions aren't 1, 2, 3.
part proofs/positions

import ./rules { is_among, row_of }
import ./saves { cell_is_saved, has_no_version }
import ./schema { Column, Schema }
import ./stored { Stored }
import ./submission { Entry, Position, Submission }
import ./values { Row, RowId }
import ./writes { Cell, Write }

// Whether there are saves, and all that they do is give new numbers to the order that's stored.
pub fn only_renumber(saved: [Write], submission: Submission, stored: Stored) -> Bool {
  spec rows = stored.rows

  proved require identical(stored.schema, submission.schema),
    saves.are_before_versions(submission, rows, saved)
  claim result == (not saved.is_empty() and rules.has_stored_columns(submission, rows))

  proof saves_show_renumbering(submission, rows, saved)
  not saved.is_empty()
    and only_set_positions(submission.schema, saved)
    and submission.entries.all(entry => is_sent_as_loaded(entry, stored))
}

fn only_set_positions(schema: Schema, writes: [Write]) -> Bool {
  claim result == every write in writes { is_renumbering(schema, write) }

  positions = schema.position_columns()
  writes.all(
    write => write is :update(row) and row.cells.all((name, _) => {
      positions.any(each => each.table == row.table and each.name == name)
    })
  )
}

fn is_sent_as_loaded(entry: Entry, stored: Stored) -> Bool {
  claim result
    == (rules.holds_all(stored.schema, stored.rows, entry.table, entry.identity, entry.echoes)
      and rules.loads_after_previous(stored.schema, stored.rows, entry))

  :stored(key) = entry.identity else return false
  row = stored.records[RowId { table: entry.table, key }]

  // A client that sends a new position expects it to be saved.
  if entry.echoes.any((column, value) => value != row.get(column)) { return false }

  column = entry.placement?.list.relation.position_column else return true
  previous_key = entry.placement?.position?.previous_key else return true
  previous = stored.records[RowId { table: entry.table, key: previous_key }]
  if previous.get(column) == row.get(column) {
    previous_key.value().sorts_before(key.value())
  } else {
    previous.get(column).sorts_before(row.get(column))
  }
}

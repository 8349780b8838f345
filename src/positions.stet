// Recognizes an edit that only sends back what's stored, though its positions aren't 1, 2, 3.
import ./schema { Schema }
import ./stored { Stored }
import ./submission { Entry, Submission }
import ./values { RowId }
import ./writes { Write }

// Whether there are saves, and all that they do is give new numbers to the order that's stored.
pub fn only_renumber(saved: [Write], submission: Submission, stored: Stored) -> Bool {
  not saved.is_empty()
    and saved.all(write => only_sets_positions(submission.schema, write))
    and submission.entries.all(entry => is_sent_as_loaded(entry, stored))
}

fn only_sets_positions(schema: Schema, write: Write) -> Bool {
  write is :update(row)
    and row.cells.all((column, _) => schema.is_position_column(row.table, column))
}

fn is_sent_as_loaded(entry: Entry, stored: Stored) -> Bool {
  :stored(key) = entry.identity else return false
  row = stored.records[RowId { table: entry.table, key }]

  // A client that sends a new position expects it to be saved.
  if entry.echoes.any((column, value) => value != row.get(column)) { return false }

  column = entry.placement?.relation.position_column else return true
  previous_key = entry.position?.previous_key else return true
  previous = stored.records[RowId { table: entry.table, key: previous_key }]
  if previous.get(column) == row.get(column) {
    previous_key.value().sorts_before(key.value())
  } else {
    previous.get(column).sorts_before(row.get(column))
  }
}

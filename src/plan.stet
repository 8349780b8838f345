// Compares a submission with the stored rows, and puts the writes in order.
import ./refusals { Refused, field_path }
import ./stored { Stored }
import ./submission { Entry, Submission }
import ./values { BadRows, Row, RowId }
import ./writes { Insert, Update, Write }

pub fn plan(submission: Submission, rows: [Row]) -> List<Write> fails Refused | BadRows {
  stored = Stored(submission.schema, rows)
  saves(submission, stored)
}

// Returns the inserts and updates. A row comes after any that it points at.
fn saves(submission: Submission, stored: Stored) -> List<Write> {
  var planned = List<Write>()
  for entry in submission.entries {
    key_column = submission.schema.tables[entry.table].key_column
    if save(entry, key_column, stored) is some(write) { planned.push(write) }
  }

  planned
}

fn save(entry: Entry, key_column: Str, stored: Stored) -> Write? {
  table = entry.table
  match entry.identity {
    :new(placeholder) => {
      check_echoes(entry, none)
      :insert(Insert { table, key_column, placeholder, cells: entry.cells })
    }
    :stored(key) => {
      row = stored.records.get(RowId { table, key })
        else fail Refused { path: entry.path, reason: :not_found }
      check_echoes(entry, row)
      cells = entry.cells.filter((column, cell) => cell != :value(row.get(column)))
      if cells.is_empty() { none } else { :update(Update { table, key_column, key, cells }) }
    }
  }
}

fn check_echoes(entry: Entry, row: Row?) {
  for column, value in entry.echoes {
    if value != (row?.get(column) else :null) {
      fail Refused { path: field_path(entry.path, column), reason: :read_only }
    }
  }
}

// Indexes the rows that a caller passed in.
import ./schema { Schema }
import ./values { BadRows, Key, Row, RowId }

pub type Stored { pub readonly records: Map<RowId, Row> }

pub fn Stored.new(schema: Schema, rows: [Row]) -> Stored fails BadRows {
  var records = Map<RowId, Row>()
  for row in rows {
    // Skipping a misspelled table would make its rows look as if they weren't stored.
    table = schema.tables.get(row.table) else fail :unknown_table(row.table)
    id = RowId { table: row.table, key: key_in(row, table.key_column) }

    // A query with a join may well return a row twice.
    if records.get(id) is some(earlier) and earlier != row { fail :conflicting_rows(id) }
    records[id] = row
  }

  Stored { records }
}

fn key_in(row: Row, column: Str) -> Key fails BadRows {
  row.get(column).key() else fail :no_key(row.table, column)
}

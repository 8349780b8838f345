// Indexes the rows that a caller passed in.
import ./schema { Schema, Via }
import ./values { BadRows, Key, Row, RowId }

pub type Stored {
  pub readonly records: Map<RowId, Row>,
  // The keys of shared records, by the join table and the parent's key.
  links: Map<(Text, Key), Set<Key>>,
}

pub fn Stored.new(schema: Schema, rows: [Row]) -> Stored fails BadRows {
  joins = schema.tables.values().flat_map(table => table.joins())
  var records = Map<RowId, Row>(), links = Map<(Text, Key), Set<Key>>()
  for row in rows {
    if schema.tables.get(row.table) is some(table) {
      id = RowId { table: row.table, key: row.key_in(table.key_column) }

      // A query with a join may well return a row twice.
      if records.get(id) is some(earlier) and earlier != row { fail :conflicting_rows(id) }
      records[id] = row
    } else {
      // Skipping a misspelled table would make its rows look as if they weren't stored.
      join = joins.first_where(each => each.table == row.table) else fail :unknown_table(row.table)
      edit keys = links.get_or_insert((row.table, row.key_in(join.parent_column)), Set())
      keys.add(row.key_in(join.shared_column))
    }
  }

  Stored { records, links }
}

// Returns the keys of the shared records that a stored row points at.
pub fn Stored.linked_keys(self, parent: RowId, via: Via) -> Set<Key> {
  match via {
    :column(column) => if @records[parent].get(column).key() is some(key) {
      Set.of([key])
    } else {
      Set()
    }
    :join(join) => @links.get((join.table, parent.key)) else Set()
  }
}

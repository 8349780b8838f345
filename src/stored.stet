// Indexes the rows that a caller passed in.
part proofs/stored

import ./rules { agree, are_consistent, has_id, has_its_keys, have_sound_pointers, is_linked }
import ./schema { Join, Schema, SharedRelation }
import ./values { BadRows, Key, Row, RowId }

pub type Stored {
  pub readonly records: Map<RowId, Row>,
  // The keys of shared records, by the join table and the parent's key.
  links: Map<(Text, Key), Set<Key>>,
  // What the indexes were made from.
  pub readonly schema: ProofOnly<Schema>,
  pub readonly rows: ProofOnly<List<Row>>,
}
  claim indexes_records(@records, @schema, @rows)
  claim indexes_links(@links, @schema, @rows)

pub fn Stored.new(schema: Schema, rows: [Row]) -> Stored fails BadRows {
  claim if succeeds {
    identical(result.schema, schema) and identical(result.rows, rows)
  }

  claim if succeeds { are_consistent(schema, rows) }
  claim if succeeds { have_sound_pointers(schema, rows) }
  claim if are_consistent(schema, rows)
      and have_sound_pointers(schema, rows)
      and rows.all(row => has_its_keys(schema, row)) {
    succeeds
  }

  check_pointers(schema, rows)
  joins = schema.joins()
  var records = Map<RowId, Row>(), links = Map<(Text, Key), Set<Key>>()
  for at, row in rows {
    invariant indexes_records(records, schema, rows[..at])
    invariant indexes_links(links, schema, rows[..at])

    if schema.tables.get(row.table) is some(table) {
      id = RowId { table: row.table, key: row.key_in(table.key_column) }

      // A query with a join may well return a row twice.
      if records.get(id) is some(earlier) and earlier != row { fail :conflicting_rows(id) }
      records[id] = row
    } else {
      // Skipping a misspelled table would make its rows look as if they weren't stored.
      join = joins.first_where(each => each.table == row.table) else fail :unknown_table(row.table)
      edit keys = links.get_or_insert((row.table, row.key_in(join.parent_column)), Set())
      keys.add(row.key_in(join.shared_column))
    }
  }

  Stored { records, links, schema: proof_only(schema), rows: proof_only(rows) }
}

// Taking anything but a key for null would hide a child or a link from its policy.
fn check_pointers(schema: Schema, rows: [Row]) fails BadRows {
  claim succeeds == have_sound_pointers(schema, rows)

  for name, table in schema.tables {
    columns = schema.pointer_columns(table)
    for row in rows {
      if row.table != name { continue }
      column = columns.first_where(each => not row.has_key_or_null(each)) else continue
      fail :no_key(name, column)
    }
  }
}

// Returns the keys of the shared records that a stored row points at.
pub fn Stored.linked_keys(self, parent: RowId, relation: SharedRelation) -> Set<Key> {
  proved require @schema.shares(parent.table, relation)
  claim every key: Key {
    result.has(key) == is_linked(@schema, @rows, parent, relation.via, key)
  }

  match relation.via {
    :column(column) => if @records[parent].get(column).key() is some(key) {
      Set.of([key])
    } else {
      Set()
    }
    :join(join) => @links.get((join.table, parent.key)) else Set()
  }
}

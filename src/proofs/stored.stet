// What ties the indexes to the rows that they were made from.
part of stored

spec fn indexes_records(records: Map<RowId, Row>, schema: Schema, rows: [Row]) -> Bool {
  (every id, record in records {
    record.table == id.table and any row in rows { has_id(schema, row, id) }
  })
    and every row in rows {
      every id: RowId {
        if has_id(schema, row, id) { records.get(id) is some(record) and agree(record, row) }
      }
    }
}

spec fn indexes_links(links: Map<(Text, Key), Set<Key>>, schema: Schema, rows: [Row]) -> Bool {
  every join: Join {
    every parent: RowId {
      every key: Key {
        if rules.is_declared_join(schema, join) {
          (links.get((join.table, parent.key)) is some(keys) and keys.has(key))
            == is_linked(schema, rows, parent, :join(join), key)
        }
      }
    }
  }
}

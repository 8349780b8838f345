// What must never end up in a column, whatever a client submits.
part of rules

pub spec fn has_safe_cells(schema: Schema, rows: [Row], root: RowId?, writes: [Write]) -> Bool {
  opaque
  every write in writes {
    match write {
      :insert(row) => every column, cell in row.cells {
        is_safe_cell(schema, rows, root, writes, row.table, column, cell)
      }
      :update(row) => every column, cell in row.cells {
        is_safe_cell(schema, rows, root, writes, row.table, column, cell)
      }
      :link(_) | :unlink(_) | :delete(_) => true
    }
  }
}

pub spec fn is_safe_cell(
  schema: Schema,
  rows: [Row],
  root: RowId?,
  writes: [Write],
  name: Text,
  column: Text,
  cell: Cell,
) -> Bool {
  opaque
  table = schema.tables.get(name) else return false
  is_clients_column = table.columns.has(column) and not table.read_only.has(column)

  // A parent column only points at a row of this parent, or at one that the plan inserts.
  has_safe_owner = every _, parent in schema.tables {
    every relation in parent.owns {
      if relation.table == name and relation.parent_column == column {
        is_null_or_new(writes, parent.name, cell)
          or cell.key() is some(key)
            and belongs_to(schema, rows, RowId { table: parent.name, key }, root)
      }
    }
  }

  // A shared record has to be one that the caller passed in, or that the plan inserts.
  has_safe_record = every relation in table.shares {
    if relation.via == :column(column) {
      is_null_or_new(writes, relation.table, cell)
        or cell.key() is some(key) and is_stored(schema, rows, RowId { table: relation.table, key })
    }
  }

  column != table.key_column
    and (is_clients_column
      or column == table.version_column
      or is_position_column(schema, name, column)
      or is_set_by_relation(schema, table, column))
    and has_safe_owner
    and has_safe_record
}

pub spec fn is_set_by_relation(schema: Schema, table: Table, column: Text) -> Bool {
  (any relation in table.shares { relation.via == :column(column) })
    or is_parent_column(schema, table.name, column)
}

pub spec fn is_parent_column(schema: Schema, table: Text, column: Text) -> Bool {
  any _, parent in schema.tables {
    any relation in parent.owns { relation.table == table and relation.parent_column == column }
  }
}

pub spec fn is_null_or_new(writes: [Write], table: Text, cell: Cell) -> Bool {
  cell == :value(:null) or any write in writes {
    write is :insert(row) and row.table == table and cell == :placeholder(row.placeholder)
  }
}

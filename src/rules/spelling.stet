// What it means for rows to spell their columns as the schema does.
// - These rules and the code both use `bare_name`, which is only tested.
part of rules

pub spec fn are_spelled_as_named(schema: Schema, rows: [Row]) -> Bool {
  opaque
  every row in rows { is_spelled_as_named(schema, row) }
}

// Whether it has no value in a lookalike of a column that it has none in.
pub spec fn is_spelled_as_named(schema: Schema, row: Row) -> Bool {
  every column: Text {
    every other: Text {
      if row.get(column) == :null and row.get(other) != :null {
        not is_lookalike(schema, row.table, column, other)
      }
    }
  }
}

pub spec fn is_lookalike(schema: Schema, table: Text, column: Text, other: Text) -> Bool {
  is_named(schema, table, column)
    and not is_named(schema, table, other)
    and bare_name(column) == bare_name(other)
}

// Whether the schema names this column, in a table of records or a join table.
pub spec fn is_named(schema: Schema, name: Text, column: Text) -> Bool {
  table = schema.tables.get(name) else return is_join_column(schema, name, column)
  is_column_of(schema, table, column)
}

pub spec fn is_column_of(schema: Schema, table: Table, column: Text) -> Bool {
  opaque
  column == table.key_column
    or column == table.version_column
    or table.columns.has(column)
    or table.read_only.has(column)
    or is_position_column(schema, table.name, column)
    or is_set_by_relation(schema, table, column)
}

pub spec fn is_join_column(schema: Schema, name: Text, column: Text) -> Bool {
  opaque
  any _, table in schema.tables {
    any relation in table.shares {
      relation.via is :join(join)
        and join.table == name
        and (column == join.parent_column or column == join.shared_column)
    }
  }
}

// Works out which columns a table has. A new kind of column goes here, and in `rules.is_column_of`,
// which the proofs check these against.
part of schema

internal data Column { table: Text, name: Text }

// Returns every column that the schema names, in a table of records or a join table.
internal fn Schema.columns_of(self, name: Text) -> List<Text> {
  claim every column: Text { result.has(column) == rules.is_named(self, name, column) }

  table = @tables.get(name) else return @join_columns(name)
  @record_columns(table)
}

fn Schema.record_columns(self, table: Table) -> List<Text> {
  claim every column: Text {
    result.has(column) == rules.is_column_of(self, table, column)
  }

  sent = table.value_columns()
  prove every column: Text {
    sent.has(column)
      == (table.columns.has(column)
        or table.read_only.has(column)
        or column == table.version_column)
  }

  positions: List<Text> =
    @position_columns().filter_map(each => if each.table == table.name { each.name } else { none })
  prove every name: Text {
    positions.has(name) == @position_columns().has(Column { table: table.name, name })
  }

  [table.key_column] + sent + @pointer_columns(table) + positions
}

// The columns that a client may send, apart from the key.
internal fn Table.value_columns(self) -> List<Text> {
  if @version_column is some(version) {
    @columns + @read_only + [version]
  } else {
    @columns + @read_only
  }
}

internal fn Schema.version_column(self, table: Str) -> read Text? {
  (try @tables.get(table)).version_column
}

// Returns the columns of a table that point at an owner or at a shared record.
internal fn Schema.pointer_columns(self, table: Table) -> List<Text> {
  claim every column: Text {
    result.has(column) == rules.is_set_by_relation(self, table, column)
  }

  var to_owners = List<Text>()
  for _, parent in @tables {
    to_owners += parent.owns.filter_map(each => if each.table == table.name {
      each.parent_column
    } else {
      none
    })
  }

  prove every column: Text {
    to_owners.has(column) == rules.is_parent_column(self, table.name, column)
  }

  to_shared: List<Text> =
    table.shares.filter_map(each => if each.via is :column(name) { name } else { none })
  to_owners + to_shared
}

// Returns those of all tables, so that a caller with many writes only has to ask once.
internal fn Schema.position_columns(self) -> List<Column> {
  claim every column: Column {
    result.has(column) == rules.is_position_column(self, column.table, column.name)
  }

  var columns = List<Column>()
  for _, parent in @tables {
    columns += parent.owns.filter_map(each => if each.position_column is some(name) {
      Column { table: each.table, name }
    } else {
      none
    })
  }

  columns
}

fn Schema.join_columns(self, table: Text) -> List<Text> {
  claim every column: Text {
    result.has(column) == rules.is_join_column(self, table, column)
  }

  joins = @joins().filter(join => join.table == table)
  joins.map(join => join.parent_column) + joins.map(join => join.shared_column)
}

internal fn Schema.joins(self) -> List<Join> {
  claim every join: Join { result.has(join) == rules.is_declared_join(self, join) }

  @tables.values().flat_map(table => table.joins())
}

pub fn Table.joins(self) -> List<Join> {
  @shares.filter_map(relation => if relation.via is :join(join) { join } else { none })
}

// Whether the column is set by a row's own fields, and not by where it's nested.
internal fn Table.has_own_column(self, column: Text) -> Bool {
  column == @key_column or @columns.has(column) or @shares.any(each => each.via == :column(column))
}

// Whether one of its relations has this parent column, in a table of children or a join table.
internal fn Table.is_parent_through(self, table: Text, column: Text) -> Bool {
  @owns.any(relation => relation.table == table and relation.parent_column == column)
    or @shares.any(
      each => each.via is :join(join) and join.table == table and join.parent_column == column
    )
}

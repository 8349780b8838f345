// The writes that a plan is made of.
import ./schema { Schema }
import ./values { Key, RowId, Value }

pub type Write = insert(Insert) | update(Update) | link(Link) | unlink(Link) | delete(Delete)

// Stands for the key that storage gives to a new row. A plan's inserts are numbered in order,
// from 0.
pub type Placeholder = Size

pub type Cell = value(Value) | placeholder(Placeholder)

// A column that isn't in `cells` gets storage's default.
pub data Insert { table: Text, key_column: Text, placeholder: Placeholder, cells: Map<Text, Cell> }

// `cells` has only the columns that change. Moving or detaching a child updates its parent column.
pub data Update { table: Text, key_column: Text, key: Key, cells: Map<Text, Cell> }

// A row of a join table, as its two columns. A link inserts it, and an unlink deletes it.
pub data Link { table: Text, cells: Map<Text, Cell> }

pub data Delete { table: Text, key_column: Text, key: Key }

// The row that a write updates or deletes.
pub spec fn Write.stored_row(self) -> RowId? {
  match self {
    :update(row) => RowId { table: row.table, key: row.key }
    :delete(row) => RowId { table: row.table, key: row.key }
    :insert(_) | :link(_) | :unlink(_) => none
  }
}

// Whether a write of a record names its table's own key column.
pub spec fn Write.uses_key_column(self, schema: Schema) -> Bool {
  match self {
    :update(row) => schema.tables.get(row.table)?.key_column == row.key_column
    :delete(row) => schema.tables.get(row.table)?.key_column == row.key_column
    :insert(row) => schema.tables.get(row.table)?.key_column == row.key_column
    :link(_) | :unlink(_) => true
  }
}

pub spec fn deletes(writes: [Write], id: RowId) -> Bool {
  any write in writes { write is :delete(_) and write.stored_row() == id }
}

pub spec fn updates(writes: [Write], id: RowId) -> Bool {
  any write in writes { write is :update(_) and write.stored_row() == id }
}

// Whether the inserts are numbered in order, and each placeholder is that of an earlier insert.
pub spec fn has_keys_in_time(writes: [Write]) -> Bool {
  every at, write in writes { write.can_follow(insert_count(writes[..at])) }
}

pub spec fn insert_count(writes: [Write]) -> Int { writes.count(write => write is :insert(_)) }

pub spec fn Write.can_follow(self, inserts: Int) -> Bool {
  match self {
    :insert(row) => row.placeholder == inserts and can_resolve(row.cells, inserts)
    :update(row) => can_resolve(row.cells, inserts)
    :link(row) | :unlink(row) => can_resolve(row.cells, inserts)
    :delete(_) => true
  }
}

pub spec fn can_resolve(cells: Map<Text, Cell>, inserts: Int) -> Bool {
  every _, cell in cells { cell.is_known_after(inserts) }
}

pub spec fn Cell.key(self) -> Key? {
  if self is :value(value) { value.key() } else { none }
}

pub spec fn Cell.is_known_after(self, inserts: Int) -> Bool {
  if self is :placeholder(number) { number < inserts } else { true }
}

// Replaces each placeholder with its key. `new_keys` has the key of each insert so far, in order.
pub fn resolve(cells: Map<Text, Cell>, new_keys: [Key]) -> Map<Text, Value> {
  claim every column: Text { result.has(column) == cells.has(column) }
  claim every column, cell in cells {
    result.get(column) == match cell {
      :value(value) => value
      :placeholder(number) => new_keys.get(number)?.value()
    }
  }

  var resolved = Map<Text, Value>()
  for column, cell in cells {
    resolved[column] = match cell {
      :value(value) => value
      :placeholder(number) =>
        (new_keys.get(number) else panic("an earlier insert's key is missing")).value()
    }
  }

  resolved
}

pub Cell is Shown {
  fn text(self) -> Text {
    match self {
      :value(value) => "{value}"
      :placeholder(number) => "${number}"
    }
  }
}

pub Write is Shown {
  fn text(self) -> Text {
    match self {
      :insert(row) => "insert {row.table} ${row.placeholder} {describe(row.cells)}"
      :update(row) => "update {row.table} {row.key} {describe(row.cells)}"
      :link(row) => "link {row.table} {describe(row.cells)}"
      :unlink(row) => "unlink {row.table} {describe(row.cells)}"
      :delete(row) => "delete {row.table} {row.key}"
    }
  }
}

fn describe(cells: Map<Text, Cell>) -> Text {
  "({cells.map((column, cell) => "{column}={cell}").join(", ")})"
}

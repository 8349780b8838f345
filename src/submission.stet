// Reads a nested value into a flat list of the rows that it mentions. Nothing here knows what's
// stored, so no key has been checked yet.
import json

import ./item { Item }
import ./refusals { Refused }
import ./schema { OwnedRelation, Schema, Table }
import ./values { Key, RowId, Value }
import ./writes { Cell, Placeholder }

pub type Submission {
  internal readonly schema: Schema,
  // This is none if the parent is new.
  internal readonly root: RowId?,
  // Each entry comes after those that its cells point at.
  internal readonly entries: List<Entry> = [],
  // Where the root and each stored child are mentioned.
  internal readonly paths: Map<RowId, Text> = Map(),
  // The path of each owned relation that was submitted for a stored row, by that row and the field.
  internal readonly owned_lists: Map<(RowId, Text), Text> = Map(),
  new_row_count: Size = 0,
}

pub type Identity = stored(Key) | new(Placeholder)

// One submitted row.
pub data Entry {
  path: Text,
  table: Text,
  identity: Identity,
  // What the row should hold afterward. A column that's left out stays as it is.
  cells: Map<Text, Cell>,
  // What the client sent for columns that it can't change.
  echoes: Map<Text, Value>,
}

pub fn Identity.cell(self) -> Cell {
  match self {
    :stored(key) => :value(key.value())
    :new(placeholder) => :placeholder(placeholder)
  }
}

// Reads an edit of the stored parent that has this key. The key is the one that the caller has
// authorized, so the body can't choose another.
pub fn Submission.for_stored(schema: Schema, key: Key, body: json.Node) -> Submission
    fails Refused {
  read_root(schema, key, body)
}

// Reads a parent that isn't stored yet.
pub fn Submission.for_new(schema: Schema, body: json.Node) -> Submission fails Refused {
  read_root(schema, none, body)
}

fn read_root(schema: Schema, key: Key?, body: json.Node) -> Submission {
  table = schema.tables[schema.root]
  item = Item { node: body, path: "" }
  if item.own_key(table) is some(submitted) and submitted != key {
    fail Refused { path: table.key_column, reason: :read_only }
  }

  var submission = Submission {
    schema,
    root: key.map(each => RowId { table: table.name, key: each }),
  }

  submission.add_row(schema, table, item, key, Map())
  submission
}

// Adds a row and all that's nested in it. `placement` has the cell that points at its parent.
fn Submission.add_row(
  edit self,
  schema: Schema,
  table: Table,
  item: Item,
  key: Key?,
  placement: Map<Text, Cell>,
) fails Refused {
  item.check_fields(table.fields())
  var cells = copy placement
  for column, value in item.values(table.columns) { cells[column] = :value(value) }

  id = key.map(each => RowId { table: table.name, key: each })
  if id is some(stored) { @mention(stored, item.path) }

  identity = @identify(key)
  echoes = item.values(table.read_only)
  @entries.push(Entry { path: item.path, table: table.name, identity, cells, echoes })

  for relation in table.owns {
    list = item.field(relation.field) else continue
    if id is some(parent) { @owned_lists[(parent, relation.field)] = list.path }
    @add_children(schema, identity, relation, list)
  }
}

fn Submission.add_children(
  edit self,
  schema: Schema,
  parent: Identity,
  relation: OwnedRelation,
  list: Item,
) fails Refused {
  table = schema.tables[relation.table]
  placement: Map<Text, Cell> = Map.of_pairs([(relation.parent_column, parent.cell())])
  for child in list.items(relation.is_single) {
    @add_row(schema, table, child, child.own_key(table), placement)
  }
}

// A row can only be in one place, and two mentions could disagree about its columns.
fn Submission.mention(edit self, id: RowId, path: Str) {
  if @paths.has(id) { fail Refused { path, reason: :repeated } }
  @paths[id] = path
}

fn Submission.identify(edit self, key: Key?) -> Identity {
  if key is some(stored) { return :stored(stored) }
  @new_row_count += 1
  :new(@new_row_count - 1)
}

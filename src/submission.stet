// Reads a nested value into a flat list of the rows that it mentions. Nothing here knows what's
// stored, so no key has been checked yet.
import json

import ./refusals { Refused, field_path }
import ./schema { Schema, Table }
import ./values { Key, Value }
import ./writes { Cell, Placeholder }

pub type Submission {
  internal readonly schema: Schema,
  // Each entry comes after those that its cells point at.
  internal readonly entries: List<Entry> = [],
  new_row_count: Size = 0,
}

pub type Identity = stored(Key) | new(Placeholder)

// One submitted row.
pub data Entry {
  path: Text,
  table: Text,
  identity: Identity,
  // What the row should hold afterward. A column that's left out stays as it is.
  cells: Map<Text, Cell>,
  // What the client sent for columns that it can't change.
  echoes: Map<Text, Value>,
}

// Reads an edit of the stored parent that has this key. The key is the one that the caller has
// authorized, so the body can't choose another.
pub fn Submission.for_stored(schema: Schema, key: Key, body: json.Node) -> Submission
    fails Refused {
  read_root(schema, key, body)
}

// Reads a parent that isn't stored yet.
pub fn Submission.for_new(schema: Schema, body: json.Node) -> Submission fails Refused {
  read_root(schema, none, body)
}

fn read_root(schema: Schema, key: Key?, body: json.Node) -> Submission {
  table = schema.tables[schema.root]
  if read_own_key(table, body, "") is some(submitted) and submitted != key {
    fail Refused { path: table.key_column, reason: :read_only }
  }

  var submission = Submission { schema }
  submission.add_row(table, key, body, "")
  submission
}

fn Submission.add_row(edit self, table: Table, key: Key?, node: json.Node, path: Str) {
  members = node.as_object() else fail Refused { path, reason: :not_an_object }
  known_fields = table.fields()
  var cells = Map<Text, Cell>(), echoes = Map<Text, Value>()
  for member in members {
    if table.columns.has(member.name) {
      cells[member.name] = :value(values.from_json(member.value))
    } else if table.read_only.has(member.name) {
      echoes[member.name] = values.from_json(member.value)
    } else if not known_fields.has(member.name) {
      // Skipping it would tell the client that a misspelled field had been saved.
      fail Refused { path: field_path(path, member.name), reason: :unknown_field }
    }
  }

  identity = @identify(key)
  @entries.push(Entry { path, table: table.name, identity, cells, echoes })
}

fn Submission.identify(edit self, key: Key?) -> Identity {
  if key is some(stored) { return :stored(stored) }
  @new_row_count += 1
  :new(@new_row_count - 1)
}

// A row is new if its key is missing or null.
fn read_own_key(table: Table, row: json.Node, path: Str) -> Key? {
  node = try row.get(table.key_column)
  if node.value() is :null { return none }
  read_key(node, field_path(path, table.key_column))
}

fn read_key(node: json.Node, path: Str) -> Key {
  values.from_json(node).key() else fail Refused { path, reason: :not_a_key }
}

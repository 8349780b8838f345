// Reads a nested value into a flat list of the rows that it mentions. Nothing here knows what's
// stored, so no key has been checked yet.
import json

import ./item { Item }
import ./refusals { Refused }
import ./schema { OwnedRelation, Schema, SharedRelation, Table }
import ./values { Key, RowId, Value }
import ./writes { Cell, Placeholder }

pub type Submission {
  internal readonly schema: Schema,
  // This is none if the parent is new.
  internal readonly root: RowId?,
  // Each entry comes after those that its cells point at.
  internal readonly entries: List<Entry> = [],
  // Where the root and each stored child are mentioned.
  internal readonly paths: Map<RowId, Text> = Map(),
  // The path of each owned relation that was submitted for a stored row, by that row and the field.
  internal readonly owned_lists: Map<(RowId, Text), Text> = Map(),
  internal readonly shared_lists: List<SharedList> = [],
  new_row_count: Size = 0,
}
  claim every entry in @entries {
    if entry.identity is :stored(key) { @paths.has(RowId { table: entry.table, key }) }
  }

pub type Identity = stored(Key) | new(Placeholder)

// A submitted row that may be written, which is any but a stored shared record.
pub data Entry {
  path: Text,
  table: Text,
  identity: Identity,
  // What the row should hold afterward. A column that's left out stays as it is.
  cells: Map<Text, Cell>,
  // What the client sent for columns that it can't change.
  echoes: Map<Text, Value>,
}

// What was submitted for one row's shared relation.
pub data SharedList {
  path: Text,
  parent_table: Text,
  parent: Identity,
  relation: SharedRelation,
  mentions: List<SharedMention>,
}

// `echoes` has the columns that were sent with a stored record, none of which may change.
pub data SharedMention { path: Text, identity: Identity, echoes: Map<Text, Value> = Map() }

pub fn SharedList.identities(self) -> Set<Identity> {
  Set.of(@mentions.map(mention => mention.identity))
}

pub fn Identity.cell(self) -> Cell {
  match self {
    :stored(key) => :value(key.value())
    :new(placeholder) => :placeholder(placeholder)
  }
}

// Reads an edit of the stored parent that has this key. The key is the one that the caller has
// authorized, so the body can't choose another.
pub fn Submission.for_stored(schema: Schema, key: Key, body: json.Node) -> Submission
    fails Refused {
  read_root(schema, key, body)
}

// Reads a parent that isn't stored yet.
pub fn Submission.for_new(schema: Schema, body: json.Node) -> Submission fails Refused {
  read_root(schema, none, body)
}

// Returns the keys that are mentioned for a shared table, so that the caller can load just those.
pub fn Submission.shared_keys(self, table: Str) -> List<Key> {
  require @schema.tables.has(table)

  var keys = Set<Key>()
  for list in @shared_lists {
    for mention in list.mentions {
      if list.relation.table == table and mention.identity is :stored(key) { keys.add(key) }
    }
  }

  keys.keys()
}

fn read_root(schema: Schema, key: Key?, body: json.Node) -> Submission {
  table = schema.tables[schema.root]
  item = Item { node: body, path: "" }
  if item.own_key(table) is some(submitted) and submitted != key {
    fail Refused { path: table.key_column, reason: :read_only }
  }

  var submission = Submission {
    schema,
    root: key.map(each => RowId { table: table.name, key: each }),
  }

  _ = submission.add_row(schema, table, item, key, Map())
  submission
}

// Adds a row and all that's nested in it. `placement` has the cell that points at its parent.
fn Submission.add_row(
  edit self,
  schema: Schema,
  table: Table,
  item: Item,
  key: Key?,
  placement: Map<Text, Cell>,
) -> Identity fails Refused {
  item.check_fields(table.fields())
  var cells = copy placement
  for column, value in item.values(table.columns) { cells[column] = :value(value) }

  // These are read first, since a new shared record has to be inserted before a row can point at
  // it.
  var shared_fields = List<(SharedRelation, Text, List<SharedMention>)>()
  for relation in table.shares {
    list = item.field(relation.field) else continue

    // allow(may-not-terminate): each call goes deeper into the JSON, whose parser limits its depth.
    mentions = @read_shared(schema, relation, list)
    if relation.via is :column(column) {
      cells[column] = mentions.first()?.identity.cell() else :value(:null)
    }

    shared_fields.push((relation, list.path, mentions))
  }

  identity = @identify(key)
  echoes = item.values(table.read_only)
  @add_entry(Entry { path: item.path, table: table.name, identity, cells, echoes })
  for (relation, path, mentions) in take shared_fields {
    @shared_lists.push(SharedList {
      path,
      parent_table: table.name,
      parent: identity,
      relation,
      mentions,
    })
  }

  for relation in table.owns {
    list = item.field(relation.field) else continue
    if key is some(stored) {
      @owned_lists[(RowId { table: table.name, key: stored }, relation.field)] = list.path
    }

    @add_children(schema, identity, relation, list)
  }

  identity
}

fn Submission.add_children(
  edit self,
  schema: Schema,
  parent: Identity,
  relation: OwnedRelation,
  list: Item,
) fails Refused {
  table = schema.tables[relation.table]
  placement: Map<Text, Cell> = Map.of_pairs([(relation.parent_column, parent.cell())])
  for child in list.items(relation.is_single) {
    _ = @add_row(schema, table, child, child.own_key(table), placement)
  }
}

// A shared record is submitted as its key, or as an object. Its own relations aren't part of the
// edit.
fn Submission.read_shared(
  edit self,
  schema: Schema,
  relation: SharedRelation,
  list: Item,
) -> List<SharedMention> fails Refused {
  table = Table { ..schema.tables[relation.table], owns: [], shares: [] }
  columns = table.columns + table.read_only
  var mentions = List<SharedMention>()
  for item in list.items(is_single: relation.via is :column(_)) {
    path = item.path
    if item.node.as_object() is none {
      mentions.push(SharedMention { path, identity: :stored(item.key()) })
    } else if item.own_key(table) is some(key) {
      item.check_fields(table.fields())
      echoes = item.values(columns)
      mentions.push(SharedMention { path, identity: :stored(key), echoes })
    } else if relation.can_create {
      mentions.push(SharedMention { path, identity: @add_row(schema, table, item, none, Map()) })
    } else {
      fail Refused { path, reason: :cant_create }
    }
  }

  mentions
}

fn Submission.add_entry(edit self, take entry: Entry) {
  if entry.identity is :stored(key) {
    // A row can only be in one place, and two mentions could disagree about its columns.
    id = RowId { table: entry.table, key }
    if @paths.has(id) { fail Refused { path: entry.path, reason: :repeated } }
    @paths[id] = entry.path
  }

  @entries.push(entry)
}

fn Submission.identify(edit self, key: Key?) -> Identity {
  if key is some(stored) { return :stored(stored) }
  @new_row_count += 1
  :new(@new_row_count - 1)
}

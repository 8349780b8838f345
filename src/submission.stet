// Reads a nested value into a flat list of the rows that it mentions. Nothing here knows what's
// stored, so no key has been checked yet.
part proofs/submission

import json

import ./family { Owner }
import ./item { Item }
import ./refusals { Refused }
import ./rules { Source, is_among }
import ./schema { OwnedRelation, Schema, SharedRelation, Table }
import ./values { Key, RowId, Value }
import ./writes { Cell, Placeholder, can_resolve }

pub type Submission {
  internal readonly schema: Schema,
  // This is none if the parent is new.
  internal readonly root: RowId?,
  // Each entry comes after those that its cells point at.
  internal readonly entries: List<Entry> = [],
  // Where the root and each stored child are mentioned.
  internal readonly paths: Map<RowId, Text> = Map(),
  // The path of each owned relation that was submitted for a stored row, by that row and the field.
  internal readonly owned_lists: Map<(RowId, Text), Text> = Map(),
  new_row_count: Size = 0,
}
  claim every entry in @entries {
    if entry.identity is :stored(key) { @paths.has(RowId { table: entry.table, key }) }
  }
  claim every list, _ in @owned_lists { @paths.has(list.0) }
  claim every entry in @entries { use_join_tables(entry.shared_lists, @schema) }
  claim every entry in @entries { entry.has_declared_lists(@schema) }
  claim every entry in @entries { entry.has_known_cells(@entries, @schema) }
  claim every entry in @entries { rules.matches_its_object(@schema, entry) }
  claim @new_row_count == count_new(@entries)
  claim every at, entry in @entries { entry.can_follow(count_new(@entries[..at])) }
  claim every entry in @entries { entry.identity.cell().is_known_after(@new_row_count) }
  claim every entry in @entries {
    every list in entry.shared_lists { are_known_after(list.mentions, @new_row_count) }
  }

pub type Identity = stored(Key) | new(Placeholder)

// A submitted row that may be written, which is any but a stored shared record.
pub data Entry {
  path: Text,
  table: Text,
  identity: Identity,
  // What the row should hold afterward. A column that's left out stays as it is.
  cells: Map<Text, Cell>,
  // What the client sent for columns that it can't change.
  echoes: Map<Text, Value>,
  shared_lists: List<SharedList>,
  source: ProofOnly<Source>,
}

// What was submitted for one row's shared relation.
pub data SharedList { path: Text, relation: SharedRelation, mentions: List<SharedMention> }

// `echoes` has the columns that were sent with a stored record, none of which may change.
pub data SharedMention { path: Text, identity: Identity, echoes: Map<Text, Value> = Map() }

pub spec fn Entry.is_for(self, id: RowId) -> Bool {
  @table == id.table and @identity == :stored(id.key)
}

pub spec fn SharedList.names(self, record: Identity) -> Bool {
  any mention in @mentions { mention.identity == record }
}

pub fn SharedList.identities(self) -> Set<Identity> {
  claim every record: Identity { result.has(record) == @names(record) }

  Set.of(@mentions.map(mention => mention.identity))
}

pub spec fn Identity.key(self) -> Key? {
  if self is :stored(key) { key } else { none }
}

pub fn Identity.cell(self) -> Cell {
  match self {
    :stored(key) => :value(key.value())
    :new(placeholder) => :placeholder(placeholder)
  }
}

// Reads an edit of the stored parent that has this key. The key is the one that the caller has
// authorized, so the body can't choose another.
pub fn Submission.for_stored(schema: Schema, key: Key, body: json.Node) -> Submission
    fails Refused {
  claim if succeeds {
    identical(result.schema, schema) and result.root == RowId { table: schema.root, key }
  }

  read_root(schema, key, body)
}

// Reads a parent that isn't stored yet.
pub fn Submission.for_new(schema: Schema, body: json.Node) -> Submission fails Refused {
  claim if succeeds { identical(result.schema, schema) and result.root is none }

  read_root(schema, none, body)
}

// Returns the keys that are mentioned for a shared table, so that the caller can load just those.
pub fn Submission.shared_keys(self, table: Str) -> List<Key> {
  require @schema.tables.has(table)

  var keys = Set<Key>()
  for entry in @entries {
    for list in entry.shared_lists {
      for mention in list.mentions {
        if list.relation.table == table and mention.identity is :stored(key) { keys.add(key) }
      }
    }
  }

  keys.keys()
}

// Whether the list that this owner keeps its children in was submitted.
internal spec fn Submission.has_list_of(self, owner: Owner) -> Bool {
  @owned_lists.has((owner.parent, owner.relation.field))
}

fn read_root(schema: Schema, key: Key?, body: json.Node) -> Submission {
  table = schema.tables[schema.root]
  item = Item { node: body, path: "" }
  if item.own_key(table) is some(submitted) and submitted != key {
    fail Refused { path: table.key_column, reason: :read_only }
  }

  var submission = Submission {
    schema,
    root: key.map(each => RowId { table: schema.root, key: each }),
  }

  _ = submission.add_row(table, item, key, Map())
  submission
}

// Adds a row and all that's nested in it. `placement` has the cell that points at its parent.
fn Submission.add_row(
  edit self,
  table: Table,
  item: Item,
  key: Key?,
  placement: Map<Text, Cell>,
) -> Identity fails Refused {
  proved require table.has_safe_relations(@schema.tables), can_resolve(placement, @new_row_count)
  proved require is_declared(@schema, table),
    are_known_cells(@entries, @schema, table.name, placement, [])
  proved require every column, _ in placement { not table.has_own_column(column) }
  claim @extends(old self)

  claim if succeeds { has_entry(@entries, table.name, result) }

  item.check_fields(table.fields())

  // These come first, since a new shared record is inserted before the row that points at it.
  // allow(may-not-terminate): each call goes deeper into the JSON, whose parser limits its depth.
  shared_lists = @read_shared_lists(table, item)
  cells = cells_of(table, item, placement, shared_lists)
  identity: Identity = if key is some(stored) { :stored(stored) } else { :new(@new_row_count) }
  echoes = item.values(table.read_only)
  spec source = Source { node: item.node, table }
  @add_entry(Entry {
    path: item.path,
    table: table.name,
    identity,
    cells,
    echoes,
    shared_lists,
    source: proof_only(source),
  })

  @add_owned_lists(table, item, identity)
  identity
}

fn cells_of(
  table: Table,
  item: Item,
  placement: Map<Text, Cell>,
  lists: [SharedList],
) -> Map<Text, Cell> {
  proved require table.has_distinct_columns(),
    every list in lists { table.shares.has(list.relation) }
  proved require every column, _ in placement { not table.has_own_column(column) }
  claim every column, cell in placement { result.get(column) == cell }
  claim every column in table.columns { result.get(column) == rules.cell_in(item.node, column) }
  claim rules.has_cells_of(result, lists)
  claim every column, cell in result {
    placement.get(column) == cell
      or table.columns.has(column) and cell is :value(_)
      or any list in lists { list.sets(column, cell) }
  }

  var cells = copy placement
  submitted = item.values(table.columns)
  for column, value in submitted {
    invariant every name: Text {
      cells.get(name)
        == if submitted.has(name) and not _rest.has(name) {
          rules.cell_in(item.node, name)
        } else {
          placement.get(name)
        }
    }

    cells[column] = :value(value)
  }

  for list in lists {
    if list.relation.via is :column(column) {
      cells[column] = list.mentions.first()?.identity.cell() else :value(:null)
    }
  }

  cells
}

fn Submission.add_owned_lists(edit self, table: Table, item: Item, parent: Identity) fails Refused {
  proved require is_declared(@schema, table), has_entry(@entries, table.name, parent)
  claim @extends(old self)

  for relation in table.owns {
    invariant @extends(old self)

    list = item.field(relation.field) else continue
    if parent is :stored(key) {
      @owned_lists[(RowId { table: table.name, key }, relation.field)] = list.path
    }

    @add_children(parent, relation, list)
  }
}

fn Submission.add_children(edit self, parent: Identity, relation: OwnedRelation, list: Item)
    fails Refused {
  proved require parent.cell().is_known_after(@new_row_count)
  proved require points_at_parent(
    @entries,
    @schema,
    relation.table,
    relation.parent_column,
    parent.cell(),
  )
  claim @extends(old self)

  table = @schema.tables[relation.table]
  placement: Map<Text, Cell> = Map.of_pairs([(relation.parent_column, parent.cell())])
  for child in list.items(relation.is_single) {
    _ = @add_row(table, child, child.own_key(table), placement)
  }
}

fn Submission.read_shared_lists(edit self, table: Table, item: Item) -> List<SharedList>
    fails Refused {
  claim @extends(old self)
  claim if succeeds {
    every list in result {
      table.shares.has(list.relation) and have_entries(list.mentions, list.relation.table, @entries)
    }
  }

  claim if succeeds { rules.are_lists_in(@schema, result, item.node, table.shares) }

  var lists = List<SharedList>()
  for at, relation in table.shares {
    invariant rules.are_lists_in(@schema, lists, item.node, table.shares[..at])
    invariant @extends(old self)
    invariant every list in lists {
      table.shares.has(list.relation) and have_entries(list.mentions, list.relation.table, @entries)
    }

    lists.push(@read_shared(relation, item.field(relation.field) else continue))
  }

  lists
}

// A shared record is submitted as its key, or as an object. Its own relations aren't part of the
// edit.
fn Submission.read_shared(edit self, relation: SharedRelation, list: Item) -> SharedList
    fails Refused {
  claim @extends(old self)
  claim if succeeds {
    result.relation == relation and rules.matches_field(@schema, result, list.node)
  }

  claim if succeeds { have_entries(result.mentions, relation.table, @entries) }

  table = Table { ..@schema.tables[relation.table], owns: [], shares: [] }
  columns = table.columns + table.read_only
  var mentions = List<SharedMention>()
  items = list.items(is_single: relation.via is :column(_))
  for at, item in items {
    invariant @extends(old self) and have_entries(mentions, relation.table, @entries)
    invariant mentions.size == at and every done, mention in mentions {
      mention.identity.key() == rules.shared_key_in(items[done].node, table)
    }

    path = item.path
    if item.node.as_object() is none {
      mentions.push(SharedMention { path, identity: :stored(item.key()) })
    } else if item.own_key(table) is some(key) {
      item.check_fields(table.fields())
      echoes = item.values(columns)
      mentions.push(SharedMention { path, identity: :stored(key), echoes })
    } else if relation.can_create {
      mentions.push(SharedMention { path, identity: @add_row(table, item, none, Map()) })
    } else {
      fail Refused { path, reason: :cant_create }
    }
  }

  SharedList { path: list.path, relation, mentions }
}

fn Submission.add_entry(edit self, take entry: Entry) {
  proved require use_join_tables(entry.shared_lists, @schema), entry.can_follow(@new_row_count)
  proved require entry.has_declared_lists(@schema), entry.has_known_cells(@entries, @schema)
  proved require rules.matches_its_object(@schema, entry)
  proved require every list in entry.shared_lists { are_known_after(list.mentions, @new_row_count) }

  if entry.identity is :stored(key) {
    // A row can only be in one place, and two mentions could disagree about its columns.
    id = RowId { table: entry.table, key }
    if @paths.has(id) { fail Refused { path: entry.path, reason: :repeated } }
    @paths[id] = entry.path
  } else {
    @new_row_count += 1
  }

  @entries.push(entry)
}

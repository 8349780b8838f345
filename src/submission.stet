// A nested value, as a flat list of the rows that it mentions. Nothing here knows what's stored, so
// no key has been checked yet. reader.stet makes one from JSON.
part reader, proofs/reader, proofs/submission

import json

import ./family { Owner }
import ./item { Item }
import ./refusals { BodyPath, Refused }
import ./rules { Source, is_among }
import ./schema { OwnedRelation, Schema, SharedRelation, Table }
import ./values { Key, RowId, Value }
import ./writes { Cell, Placeholder, can_resolve }

pub type Submission {
  internal readonly schema: Schema,
  // This is none if the parent is new.
  internal readonly root: RowId?,
  // Each entry comes after those that its cells point at.
  internal readonly entries: List<Entry> = [],
  // Where the root and each stored child are mentioned.
  internal readonly paths: Map<RowId, BodyPath> = Map(),
  // The path of each owned relation that was submitted for a stored row, by that row and the field.
  internal readonly owned_lists: Map<(RowId, Text), BodyPath> = Map(),
  new_row_count: Size = 0,
}
  claim every entry in @entries {
    if entry.identity is :stored(key) { @paths.has(RowId { table: entry.table, key }) }
  }
  claim have_distinct_keys(@entries)
  claim every id, _ in @paths {
    any entry in @entries { entry.is_for(id) }
  }
  claim every list, _ in @owned_lists {
    any entry in @entries {
      entry.is_for(list.0) and entry.source.node.get(list.1) is not none
    }
  }
  claim every list, _ in @owned_lists { @paths.has(list.0) }
  claim every entry in @entries { use_join_tables(entry.shared_lists, @schema) }
  claim every entry in @entries { entry.has_declared_lists(@schema) }
  claim every entry in @entries { entry.has_known_cells(@entries, @schema) }
  claim every entry in @entries {
    if @root is some(id) and entry.is_for(id) { entry.placement is none }
  }
  claim have_parents_first(@entries, @schema, @root)
  claim @new_row_count == count_new(@entries)
  claim every at, entry in @entries { entry.can_follow(count_new(@entries[..at])) }
  claim every entry in @entries { entry.identity.cell().is_known_after(@new_row_count) }
  claim every entry in @entries {
    every list in entry.shared_lists { are_known_after(list.mentions, @new_row_count) }
  }

pub type Identity = stored(Key) | new(Placeholder)

// A submitted row that may be written, which is any but a stored shared record.
pub data Entry {
  path: BodyPath,
  table: Text,
  identity: Identity,
  // This is none for the root and for a shared record.
  placement: Placement?,
  // The cells that its own fields set.
  own_cells: Map<Text, Cell>,
  // What the client sent for columns that it can't change.
  echoes: Map<Text, Value>,
  // The version that the client's form was made from, if it sent one.
  version: Value?,
  shared_lists: List<SharedList>,
  source: ProofOnly<Source>,
}

// Where a child was submitted.
pub data Placement {
  // Siblings share it, since a client may send a parent's key of any length.
  list: Frozen<OwnedList>,
  // This is none unless the list has a position column. As a pointer, it keeps other entries small.
  position: Frozen<Position>?,
}

// One row's owned relation, as it was submitted.
pub data OwnedList {
  parent: Identity,
  relation: OwnedRelation,
  // Whether the body puts its children where they're anchored, as rules/moves.stet defines that.
  is_anchored: Bool,
}

// Whether the body puts a row that's placed here where it's anchored. The root always is.
pub fn is_anchored_at(placement: Placement?) -> Bool { placement?.list.is_anchored else true }

// Where a child was submitted in its list. The first one's number is 1.
pub data Position {
  number: Int,
  // The key of the child before it. This is none if there's no such child, or if it's new.
  previous_key: Key?,
}

// What was submitted for one row's shared relation.
pub data SharedList { path: BodyPath, relation: SharedRelation, mentions: List<SharedMention> }

// `echoes` has the columns that were sent with a stored record, none of which may change.
pub data SharedMention {
  path: BodyPath,
  identity: Identity,
  echoes: Map<Text, Value>,
  node: ProofOnly<json.Node>,
}

// What the column should hold afterward, or none if it's left as it is.
pub spec fn Entry.cell(self, column: Text) -> Cell? {
  if @own_cells.get(column) is some(cell) { return cell }
  place = try @placement
  if place.list.relation.position_column == column and place.position is some(position) {
    return :value(:int(position.number))
  }

  if place.list.relation.parent_column == column { place.list.parent.cell() } else { none }
}

pub fn Entry.cells(self) -> Map<Text, Cell> {
  claim every column: Text { result.get(column) == @cell(column) }

  var cells = Map<Text, Cell>()
  if @placement is some(place) {
    cells[place.list.relation.parent_column] = place.list.parent.cell()
    if place.position is some(position) and place.list.relation.position_column is some(column) {
      cells[column] = :value(:int(position.number))
    }
  }

  for column, cell in @own_cells { cells[column] = cell }
  cells
}

pub spec fn Entry.is_for(self, id: RowId) -> Bool {
  @table == id.table and @identity == :stored(id.key)
}

pub spec fn SharedList.names(self, record: Identity) -> Bool {
  any mention in @mentions { mention.identity == record }
}

pub fn SharedList.identities(self) -> Set<Identity> {
  claim every record: Identity { result.has(record) == @names(record) }

  Set.of(@mentions.map(mention => mention.identity))
}

pub spec fn Identity.key(self) -> Key? {
  if self is :stored(key) { key } else { none }
}

pub fn Identity.cell(self) -> Cell {
  match self {
    :stored(key) => :value(key.value())
    :new(placeholder) => :placeholder(placeholder)
  }
}

// Returns the keys that are mentioned for a shared table, so that the caller can load just those.
pub fn Submission.shared_keys(self, table: Str) -> List<Key> {
  require @schema.tables.has(table)

  var keys = Set<Key>()
  for entry in @entries {
    for list in entry.shared_lists {
      for mention in list.mentions {
        if list.relation.table == table and mention.identity is :stored(key) { keys.add(key) }
      }
    }
  }

  keys.keys()
}

// Whether the list that this owner keeps its children in was submitted.
internal spec fn Submission.has_list_of(self, owner: Owner) -> Bool {
  @owned_lists.has((owner.parent, owner.relation.field))
}

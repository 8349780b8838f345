// A strict storage for any schema, which checks each write as a database would.
import json
import nested {
  Join, Key, OwnedPolicy, OwnedRelation, Row, RowId, Schema, SharedRelation, Value, Write,
}

// A record has no entry for a column that's null.
pub data Storage { records: Map<RowId, Map<Text, Value>> = Map(), links: Set<JoinRow> = Set() }
pub data JoinRow { join: Join, parent: Key, record: Key }
pub data LoadedRow { table: Text, values: Map<Text, Value> }
pub data Place { parent: RowId, relation: OwnedRelation }

pub fn Storage.get(self, id: RowId, column: Str) -> Value {
  @records.get(id)?.get(column) else :null
}

pub fn Storage.set(edit self, id: RowId, column: Str, value: Value) {
  if value == :null { @records[id].swap_remove(column) } else { @records[id][column] = value }
}

pub fn Storage.ids_in(self, table: Str) -> List<RowId> {
  @records.keys().filter(id => id.table == table)
}

pub fn Storage.children(self, place: Place) -> List<RowId> {
  @ids_in(place.relation.table)
    .filter(id => @get(id, place.relation.parent_column) == place.parent.key.value())
}

// The children as a handler loads them, which is by position and then by key.
pub fn Storage.loaded(self, place: Place) -> List<RowId> {
  column = place.relation.position_column else return @children(place)
  @children(place).sorted_by(id => (sort_key(@get(id, column)), sort_key(id.key.value())))
}

fn sort_key(value: Value) -> (Int, F64, Text) {
  match value {
    :int(_) | :decimal(_) => (0, "{value}".to_float() else panic("a world's numbers are small"), "")
    :text(text) => (1, 0.0, text)
    :null => (2, 0.0, "")
    :bool(_) | :json(_) => panic("a world has no such position")
  }
}

pub fn Storage.descendants(self, schema: Schema, parent: RowId) -> List<RowId> {
  schema.tables[parent.table].owns
    .flat_map(relation => @children(Place { parent, relation }))
    .flat_map(child => [child] + @descendants(schema, child))
}

// Where a row is stored, or none if it has no owner or isn't stored.
fn Storage.place_of(self, schema: Schema, id: RowId) -> Place? {
  for table, parent in schema.tables {
    for relation in parent.owns {
      if relation.table == id.table and @get(id, relation.parent_column).key() is some(key) {
        return Place { parent: RowId { table, key }, relation }
      }
    }
  }

  none
}

pub fn Storage.policy_of(self, schema: Schema, id: RowId) -> OwnedPolicy? {
  @place_of(schema, id)?.relation.omitted
}

// The row and those between it and the root, nearest first, or none if it isn't below the root.
pub fn Storage.chain(self, schema: Schema, id: RowId, root: RowId) -> List<RowId>? {
  if id == root { return [] }
  place = try @place_of(schema, id)
  [id] + try @chain(schema, place.parent, root)
}

pub fn Storage.is_held(self, schema: Schema, id: RowId, root: RowId) -> Bool {
  policies =
    (@chain(schema, id, root) else return false).filter_map(each => @policy_of(schema, each))
  policies.first() is some(:refuse | :keep) and not policies.has(:detach)
}

pub fn Storage.move(edit self, schema: Schema, id: RowId, place: Place) {
  for relation in schema.tables.values().flat_map(table => table.owns) {
    if relation.table == id.table { @set(id, relation.parent_column, :null) }
  }

  @set(id, place.relation.parent_column, place.parent.key.value())
}

pub fn Storage.linked(self, parent: RowId, relation: SharedRelation) -> List<Key> {
  match relation.via {
    :column(column) => if @get(parent, column).key() is some(key) { [key] } else { [] }
    :join(join) => @links.keys()
      .filter(row => row.join == join and row.parent == parent.key)
      .map(row => row.record)
  }
}

pub fn Storage.set_linked(edit self, parent: RowId, relation: SharedRelation, keys: [Key]) {
  match relation.via {
    :column(column) => @set(parent, column, keys.first()?.value() else :null)
    :join(join) => {
      @links.retain(row => row.join != join or row.parent != parent.key)
      for record in keys { @links.add(JoinRow { join, parent: parent.key, record }) }
    }
  }
}

pub fn Storage.rows(self, schema: Schema) -> List<Row> {
  @loaded_rows(schema).map(loaded => loaded.row())
}

pub fn Storage.loaded_rows(self, schema: Schema) -> List<LoadedRow> {
  var rows = List<LoadedRow>()
  for id, values in @records {
    var loaded = LoadedRow { table: id.table, values }
    loaded.values[schema.tables[id.table].key_column] = id.key.value()
    rows.push(loaded)
  }

  for link in @links {
    values = Map.of_pairs([
      (link.join.parent_column, link.parent.value()),
      (link.join.shared_column, link.record.value()),
    ])

    rows.push(LoadedRow { table: link.join.table, values })
  }

  rows
}

pub fn LoadedRow.row(self) -> Row {
  var object = json.object()
  for column, value in @values { object = object.raw(column, "{value}") }
  Row(@table, json.parse(object.finish()).root().tree())
}

// Runs the writes, and expects each cell to change something, no row to be written twice, and
// nothing ever to point at a row that isn't there. A new row gets the key in its `wanted_key`
// column, so that a model can tell what it will be.
pub fn Storage.run(edit self, schema: Schema, writes: [Write]) {
  var new_keys = List<Key>(), updated = Set<RowId>()
  for write in writes {
    match write {
      :insert(insert) => {
        values = nested.resolve(insert.cells, new_keys)
        id = RowId { table: insert.table, key: as_key(values["wanted_key"]) }
        expect insert.key_column == schema.tables[id.table].key_column
        expect insert.placeholder == new_keys.size and not @records.has(id)
        new_keys.push(id.key)
        @records[id] = values.filter((_, value) => value != :null)
      }
      :update(update) => {
        id = RowId { table: update.table, key: update.key }
        expect update.key_column == schema.tables[id.table].key_column
        expect not update.cells.is_empty()
        expect not updated.has(id)
        updated.add(id)
        for column, value in nested.resolve(update.cells, new_keys) {
          expect @get(id, column) != value
          @set(id, column, value)
        }
      }
      :link(link) | :unlink(link) => {
        row = join_row(schema, link.table, nested.resolve(link.cells, new_keys))
        is_changed = if write is :link(_) { @links.add(row) } else { @links.swap_remove(row) }
        expect is_changed
      }
      :delete(delete) => {
        id = RowId { table: delete.table, key: delete.key }
        expect not updated.has(id)
        deleted = @records.swap_remove(id)
        expect deleted is not none and delete.key_column == schema.tables[delete.table].key_column
      }
    }

    @check_foreign_keys(schema)
  }
}

fn Storage.check_foreign_keys(self, schema: Schema) {
  for name, table in schema.tables {
    for relation in table.owns { @check_column(relation.table, relation.parent_column, name) }

    for relation in table.shares {
      match relation.via {
        :column(column) => @check_column(name, column, relation.table)
        :join(join) => for link in @links {
          if link.join != join { continue }
          expect @records.has(RowId { table: name, key: link.parent })
          expect @records.has(RowId { table: relation.table, key: link.record })
        }
      }
    }
  }
}

fn Storage.check_column(self, table: Str, column: Str, target: Str) {
  for id, values in @records {
    if id.table == table and values.get(column) is some(value) {
      expect @records.has(RowId { table: target, key: as_key(value) })
    }
  }
}

fn join_row(schema: Schema, table: Str, values: Map<Text, Value>) -> JoinRow {
  joins = schema.tables.values().flat_map(each => each.joins())
  join = joins.first_where(each => each.table == table) else panic("a link is in a join table")
  expect values.size == 2
  JoinRow {
    join,
    parent: as_key(values[join.parent_column]),
    record: as_key(values[join.shared_column]),
  }
}

fn as_key(value: Value) -> Key { value.key() else panic("the column holds a key") }

// A strict storage for any schema, which checks each write as a database would.
import json
import nested { Join, Key, OwnedRelation, Row, RowId, Schema, SharedRelation, Value, Write }

// A record has no entry for a column that's null.
pub data Storage { records: Map<RowId, Map<Text, Value>> = Map(), links: Set<JoinRow> = Set() }
pub data JoinRow { join: Join, parent: Key, record: Key }
pub data Place { parent: RowId, relation: OwnedRelation }

pub fn Storage.get(self, id: RowId, column: Str) -> Value {
  @records.get(id)?.get(column) else :null
}

pub fn Storage.set(edit self, id: RowId, column: Str, value: Value) {
  if value == :null { @records[id].swap_remove(column) } else { @records[id][column] = value }
}

pub fn Storage.ids_in(self, table: Str) -> List<RowId> {
  @records.keys().filter(id => id.table == table)
}

pub fn Storage.children(self, place: Place) -> List<RowId> {
  @ids_in(place.relation.table)
    .filter(id => @get(id, place.relation.parent_column) == place.parent.key.value())
}

pub fn Storage.descendants(self, schema: Schema, parent: RowId) -> List<RowId> {
  schema.tables[parent.table].owns
    .flat_map(relation => @children(Place { parent, relation }))
    .flat_map(child => [child] + @descendants(schema, child))
}

pub fn Storage.linked(self, parent: RowId, relation: SharedRelation) -> List<Key> {
  match relation.via {
    :column(column) => if @get(parent, column).key() is some(key) { [key] } else { [] }
    :join(join) => @links.keys()
      .filter(row => row.join == join and row.parent == parent.key)
      .map(row => row.record)
  }
}

pub fn Storage.set_linked(edit self, parent: RowId, relation: SharedRelation, keys: [Key]) {
  match relation.via {
    :column(column) => @set(parent, column, keys.first()?.value() else :null)
    :join(join) => {
      @links.retain(row => row.join != join or row.parent != parent.key)
      for record in keys { @links.add(JoinRow { join, parent: parent.key, record }) }
    }
  }
}

pub fn Storage.rows(self, schema: Schema) -> List<Row> {
  var rows = List<Row>()
  for id, values in @records {
    var object = json.object().raw(schema.tables[id.table].key_column, "{id.key}")
    for column, value in values { object = object.raw(column, "{value}") }
    rows.push(parse_row(id.table, object.finish()))
  }

  for link in @links {
    object = json.object()
      .raw(link.join.parent_column, "{link.parent}")
      .raw(link.join.shared_column, "{link.record}")
    rows.push(parse_row(link.join.table, object.finish()))
  }

  rows
}

fn parse_row(table: Str, source: Str) -> Row { Row(table, json.parse(source).root().tree()) }

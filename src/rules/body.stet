// What it means for a submission to say the same as its JSON body.
// - These rules and the reader both use `from_json` and `is_whole_number`, which are only tested.
part of rules

// The object that an entry was read from, and the table that it was read as. For a new shared
// record, that table has no relations.
pub data Source { node: json.Node, table: Table }

pub spec fn value_in(object: json.Node, column: Text) -> Value? {
  from_json(try object.get(column))
}

pub spec fn cell_in(object: json.Node, column: Text) -> Cell? {
  Cell.value(try value_in(object, column))
}

pub spec fn key_in(object: json.Node, table: Table) -> Key? {
  (try value_in(object, table.key_column)).key()
}

pub spec fn version_in(object: json.Node, table: Table) -> Value? {
  sent = try value_in(object, try table.version_column)
  if sent.is_whole_number() { sent } else { none }
}

// The rows in a relation's field, or none if a list was needed and it isn't one.
pub spec fn rows_in(field: json.Node, is_single: Bool) -> List<json.Node>? {
  if not is_single { return (try field.as_list()).list() }
  if field.value() is :null { [] } else { [field] }
}

pub spec fn are_values_in(values: Map<Text, Value>, object: json.Node, columns: [Text]) -> Bool {
  every column: Text {
    values.get(column) == if columns.has(column) { value_in(object, column) } else { none }
  }
}

// Whether the entry has just the columns, the version and the shared lists that its object has.
pub spec fn matches_its_object(schema: Schema, entry: Entry) -> Bool {
  opaque
  object = entry.source.node
  table = entry.source.table
  entry.table == table.name
    and is_declared(schema, table)
    and (every column in table.columns { entry.cell(column) == cell_in(object, column) })
    and are_values_in(entry.echoes, object, table.read_only)
    and entry.version == version_in(object, table)
    and are_lists_in(schema, entry.shared_lists, object, table.shares)
    and has_cells_of(entry.own_cells, entry.shared_lists)
}

pub spec fn has_cells_of(cells: Map<Text, Cell>, lists: [SharedList]) -> Bool {
  every list in lists {
    if list.relation.via is :column(column) {
      cells.get(column) is some(cell) and any each in lists { each.sets(column, cell) }
    }
  }
}

pub spec fn are_lists_in(
  schema: Schema,
  lists: [SharedList],
  object: json.Node,
  relations: [SharedRelation],
) -> Bool {
  (every list in lists {
    relations.has(list.relation)
      and object.get(list.relation.field) is some(field)
      and matches_field(schema, list, field)
  })
    and every relation in relations {
      object.get(relation.field) is none or any list in lists { list.relation == relation }
    }
}

// Whether the list has the keys that the field has, in order.
pub spec fn matches_field(schema: Schema, list: SharedList, field: json.Node) -> Bool {
  opaque
  table = schema.tables.get(list.relation.table) else return false
  nodes = rows_in(field, list.relation.via is :column(_)) else return false
  list.mentions.size == nodes.size and every at, mention in list.mentions {
    is_mention_in(mention, nodes[at], table, list.relation)
  }
}

pub spec fn is_mention_in(
  mention: SharedMention,
  node: json.Node,
  table: Table,
  relation: SharedRelation,
) -> Bool {
  key = if node.as_object() is none { from_json(node).key() } else { key_in(node, table) }
  echoed = if node.as_object() is none or key is none {
    []
  } else if table.version_column is some(version) {
    table.columns + table.read_only + [version]
  } else {
    table.columns + table.read_only
  }

  identical(mention.node, node)
    and mention.identity.key() == key
    and (key is not none or relation.can_create)
    and are_values_in(mention.echoes, node, echoed)
}

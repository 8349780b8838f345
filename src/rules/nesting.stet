// What it means for a submission to have just the rows and the lists that are nested in its body.
part of rules

// Whether the root is read from the body, each child of an entry has an entry, and there are no
// others.
pub spec fn is_read_from(submission: Submission, body: json.Node) -> Bool {
  (any entry in submission.entries { is_root(submission, entry, body) })
    and every entry in submission.entries {
      matches_its_object(submission.schema, entry)
        and has_children_of(submission, entry.source, entry.identity)
        and (is_root(submission, entry, body) or is_nested(submission, entry))
    }
}

spec fn is_root(submission: Submission, entry: Entry, body: json.Node) -> Bool {
  identical(entry.source.node, body)
    and submission.schema.tables.get(submission.schema.root) == entry.source.table
    and entry.identity.key() == submission.root?.key
    and has_no_other_parent(entry, none)
}

pub spec fn is_nested(submission: Submission, entry: Entry) -> Bool {
  opaque
  any parent in submission.entries {
    is_child_in(submission.schema, entry, parent.source, parent.identity)
      or any list in parent.shared_lists { creates(list.mentions, list.relation.table, entry) }
  }
}

pub spec fn is_child_in(schema: Schema, entry: Entry, source: Source, parent: Identity) -> Bool {
  any relation in source.table.owns {
    source.node.get(relation.field) is some(field)
      and is_listed_in(schema, entry, field, parent, relation)
  }
}

pub spec fn is_listed_in(
  schema: Schema,
  entry: Entry,
  field: json.Node,
  parent: Identity,
  relation: OwnedRelation,
) -> Bool {
  opaque
  rows_in(field, relation.is_single) is some(nodes)
    and any at in 0..nodes.size { is_child(schema, entry, nodes, at, parent, relation) }
}

// Whether the entry is read from this one of a list's objects, has its key and its position, and
// points at the parent.
pub spec fn is_child(
  schema: Schema,
  entry: Entry,
  nodes: [json.Node],
  at: Int,
  parent: Identity,
  relation: OwnedRelation,
) -> Bool {
  opaque
  nodes.get(at) is some(node)
    and identical(entry.source.node, node)
    and schema.tables.get(relation.table) == entry.source.table
    and entry.identity.key() == key_in(node, entry.source.table)
    and entry.cell(relation.parent_column) == parent.cell()
    and has_position_of(entry, nodes, at, relation)
    and has_no_other_parent(entry, relation)
}

spec fn has_position_of(
  entry: Entry,
  nodes: [json.Node],
  at: Int,
  relation: OwnedRelation,
) -> Bool {
  position_column_of(entry) == relation.position_column
    and if relation.position_column is some(column) {
      entry.placement?.position is some(position)
        and position.number == at + 1
        and position.previous_key == key_before(nodes, at, entry.source.table)
        and entry.cell(column) == :value(:int(position.number))
    }
}

pub spec fn key_before(nodes: [json.Node], at: Int, table: Table) -> Key? {
  key_in(try nodes.get(at - 1), table)
}

// Whether its only cells are its own, and those that this relation sets.
pub spec fn has_no_other_parent(entry: Entry, relation: OwnedRelation?) -> Bool {
  every column: Text {
    entry.cell(column) is none
      or column == relation?.parent_column
      or column == relation?.position_column
      or entry.source.table.has_own_column(column)
  }
}

pub spec fn creates(mentions: [SharedMention], table: Text, entry: Entry) -> Bool {
  any mention in mentions { is_new_record(entry, table, mention) }
}

pub spec fn is_new_record(entry: Entry, table: Text, mention: SharedMention) -> Bool {
  mention.identity is :new(_)
    and entry.identity == mention.identity
    and entry.table == table
    and identical(entry.source.node, mention.node)
}

// Whether each owned relation that the object has counts as submitted, with all of its rows.
pub spec fn has_children_of(submission: Submission, source: Source, parent: Identity) -> Bool {
  every relation in source.table.owns { has_children_in(submission, source, parent, relation) }
}

pub spec fn has_children_in(
  submission: Submission,
  source: Source,
  parent: Identity,
  relation: OwnedRelation,
) -> Bool {
  opaque
  field = source.node.get(relation.field) else return true
  has_rows_of(submission, field, parent, relation)
    and if parent is :stored(key) {
      submission.owned_lists.has((RowId { table: source.table.name, key }, relation.field))
    }
}

pub spec fn has_rows_of(
  submission: Submission,
  field: json.Node,
  parent: Identity,
  relation: OwnedRelation,
) -> Bool {
  rows_in(field, relation.is_single) is some(nodes) and every at in 0..nodes.size {
    any entry in submission.entries {
      is_child(submission.schema, entry, nodes, at, parent, relation)
    }
  }
}

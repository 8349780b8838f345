// What a client submits, as a tree that a model can read without parsing JSON.
import json
import nested { Key, RowId, Schema, Submission, Value, Write }
import random { Rng }

import ./storage { Place, Storage }
import ./worlds { World, one_in }

// A column or a relation that's left out has no entry. A single relation has at most one draft.
pub data Draft {
  id: RowId,
  form: Form = :stored,
  values: Map<Text, Value> = Map(),
  relations: Map<Text, List<Draft>> = Map(),
}

// A new row's key isn't sent as its key, but in its `wanted_key` column.
pub type Form = stored | new | key_only

// Plans the edit, with the stored rows in a random order.
pub fn Draft.plan(self, world: World, edit rng: Rng) -> List<Write> {
  var rows = world.passed_in().rows(world.schema)
  rng.shuffle(edit rows)
  nested.plan(@submission(world.schema), rows)
}

pub fn Draft.submission(self, schema: Schema) -> Submission {
  body = json.parse(@to_json(schema))
  if @form == :new {
    Submission.for_new(schema, body.root())
  } else {
    Submission.for_stored(schema, @id.key, body.root())
  }
}

pub fn Draft.to_json(self, schema: Schema) -> Text {
  if @form == :key_only { return "{@id.key}" }

  table = schema.tables[@id.table]
  var object = json.object()
  if @form == :stored { object = object.raw(table.key_column, "{@id.key}") }
  for column, value in @values { object = object.raw(column, "{value}") }

  for field, drafts in @relations {
    items = drafts.map(draft => draft.to_json(schema))
    is_single = table.owns.any(each => each.field == field and each.is_single)
      or table.shares.any(each => each.field == field and each.via is :column(_))
    object = if is_single {
      object.raw(field, items.first() else "null")
    } else {
      object.raw_list(field, items)
    }
  }

  object.finish()
}

// Whether each list that it sends, and that has a position column, would load in the same order.
pub fn Draft.has_order_of(self, schema: Schema, storage: Storage) -> Bool {
  schema.tables[@id.table].owns.all(relation => {
    children = @relations.get(relation.field) else return true
    loaded = storage.loaded(Place { parent: @id, relation })
    (relation.position_column is none or loaded == children.map(child => child.id))
      and children.all(child => child.has_order_of(schema, storage))
  })
}

// Nests what's stored under a row, and leaves some fields out. A list with no position column is in
// a random order.
pub fn as_stored(world: World, id: RowId, edit rng: Rng) -> Draft {
  table = world.schema.tables[id.table]
  var draft = stored_columns(world, id, edit rng)
  for relation in table.owns {
    children = world.stored.loaded(Place { parent: id, relation })
    draft.relations[relation.field] = children.map(child => as_stored(world, child, edit rng))
  }

  for relation in table.shares {
    draft.relations[relation.field] = world.stored.linked(id, relation)
      .map(key => shared_as_stored(world, RowId { table: relation.table, key }, edit rng))
  }

  draft.relations.retain((_, _) => not one_in(edit rng, 5))
  for field, edit drafts in draft.relations {
    is_ordered = table.owns.any(each => each.field == field and each.position_column is not none)
    if not is_ordered { rng.shuffle(edit drafts) }
  }

  draft
}

pub fn shared_as_stored(world: World, id: RowId, edit rng: Rng) -> Draft {
  if one_in(edit rng, 2) {
    Draft { id, form: :key_only }
  } else {
    stored_columns(world, id, edit rng)
  }
}

fn stored_columns(world: World, id: RowId, edit rng: Rng) -> Draft {
  table = world.schema.tables[id.table]
  var columns = table.columns + table.read_only
  if table.version_column is some(column) { columns.push(column) }
  columns.retain(_ => not one_in(edit rng, 5))
  Draft { id, values: Map.of(columns, column => (column, world.stored.get(id, column))) }
}

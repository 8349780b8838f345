// Makes random edits of a world's root.
import nested { Key, OwnedRelation, RowId, SharedRelation, Value }
import random { Rng }

import ./drafts { Draft, as_stored, shared_as_stored }
import ./worlds { World, one_in, pick, sample_values, stored_keys }

// Rearranges the root's rows and adds new ones. Now and then it sends something that it shouldn't.
pub type Editor { world: World, unused: List<RowId>, last_new_key: Int }

// Its new rows get the keys after `last_new_key`.
pub fn Editor.new(world: World, edit rng: Rng, last_new_key: Int = 100) -> Editor {
  var unused = world.stored.descendants(world.schema, world.root)
  rng.shuffle(edit unused)
  Editor { world, unused, last_new_key }
}

pub fn Editor.root(edit self, edit rng: Rng) -> Draft {
  if not one_in(edit rng, 6) {
    return @edited(edit rng, Draft { id: @world.root }, depth: 0)
  }

  @unused.truncate(if one_in(edit rng, 4) { 1 } else { 0 })
  draft = @new_row(edit rng, @world.root.table)
  @edited(edit rng, draft, depth: 0)
}

// A large edit changes nearly every row, which would hide a version that goes up for no reason.
pub fn Editor.small_or_large_edit(edit self, edit rng: Rng) -> Draft {
  if one_in(edit rng, 2) { return @root(edit rng) }

  var draft = as_stored(@world, @world.root, edit rng)
  @change_one_field(edit rng, edit draft)
  draft
}

fn Editor.change_one_field(edit self, edit rng: Rng, edit draft: Draft) {
  table = copy @world.schema.tables[draft.id.table]
  if not one_in(edit rng, 4) and rng.choice(table.owns) is some(relation) {
    edit children = draft.relations.get_or_insert(relation.field, [])
    if relation.position_column is not none and children.size > 1 and one_in(edit rng, 2) {
      children.swap(0, rng.below(children.size))
    } else if not children.is_empty() and not one_in(edit rng, 4) {
      @change_one_field(edit rng, edit children[0])
    } else if not children.is_empty() and (relation.is_single or one_in(edit rng, 2)) {
      _ = children.pop()
    } else {
      var child = @child(edit rng, relation)
      @fill_version(edit rng, edit child)
      children.push(child)
    }
  } else if not one_in(edit rng, 3) and rng.choice(table.shares) is some(relation) {
    draft.relations[relation.field] =
      List.filled_by(rng.below(2), _ => @shared_record(edit rng, draft.id, relation))
  } else {
    draft.values["note"] = pick(edit rng, sample_values)
  }
}

fn Editor.edited(edit self, edit rng: Rng, take draft: Draft, depth: Int) -> Draft {
  table = copy @world.schema.tables[draft.id.table]
  @fill_columns(edit rng, edit draft)
  for relation in table.shares {
    if one_in(edit rng, 2) { continue }
    count = rng.below(if relation.via is :column(_) { 2 } else { 4 })
    draft.relations[relation.field] =
      List.filled_by(count, _ => @shared_record(edit rng, draft.id, relation))
  }

  for relation in table.owns {
    if rng.below(4) <= depth { continue }
    count = rng.below(if relation.is_single { 2 } else { 4 - depth })
    draft.relations[relation.field] = List.filled_by(count, _ => {
      child = @child(edit rng, relation)
      @edited(edit rng, child, depth + 1)
    })
  }

  draft
}

fn Editor.fill_columns(self, edit rng: Rng, edit draft: Draft) {
  for column in ["size", "note"] {
    if one_in(edit rng, 2) { draft.values[column] = pick(edit rng, sample_values) }
  }

  for column in @world.schema.tables[draft.id.table].read_only {
    draft.values[column] = match rng.below(60) {
      0 => pick(edit rng, stored_keys).value()
      1..=4 if column != "created" => Value.null
      5..=30 => @world.stored.get(draft.id, column)
      else => continue
    }
  }

  @fill_version(edit rng, edit draft)
}

fn Editor.fill_version(self, edit rng: Rng, edit draft: Draft) {
  column = @world.schema.tables[draft.id.table].version_column else return
  draft.values[column] = match rng.below(30) {
    0 => return
    1 => pick(edit rng, sample_values)
    2 => :int(rng.below(4))
    else => @world.stored.get(draft.id, column)
  }
}

fn Editor.child(edit self, edit rng: Rng, relation: OwnedRelation) -> Draft {
  table = relation.table
  if one_in(edit rng, 30) {
    return Draft { id: RowId { table, key: pick(edit rng, stored_keys) } }
  }

  if not one_in(edit rng, 4) and @unused.find_where(id => id.table == table) is some(at) {
    return Draft { id: @unused.remove(at) }
  }

  @new_row(edit rng, table)
}

fn Editor.shared_record(
  edit self,
  edit rng: Rng,
  parent: RowId,
  relation: SharedRelation,
) -> Draft {
  table = relation.table
  if one_in(edit rng, if relation.can_create { 4 } else { 60 }) {
    var draft = @new_row(edit rng, table)
    @fill_columns(edit rng, edit draft)
    return draft
  }

  linked = @world.stored.linked(parent, relation).map(key => RowId { table, key })
  if one_in(edit rng, 2) and rng.choice(linked) is some(id) and @world.withheld.has(id) {
    var draft = Draft { id }
    @fill_columns(edit rng, edit draft)
    return draft
  }

  if not one_in(edit rng, 20) and rng.choice(@world.stored.ids_in(table)) is some(id) {
    return shared_as_stored(@world, id, edit rng)
  }

  var guess = Draft { id: RowId { table, key: pick(edit rng, stored_keys) } }
  @fill_columns(edit rng, edit guess)
  guess
}

fn Editor.new_row(edit self, edit rng: Rng, table: Str) -> Draft {
  @last_new_key += 1
  key: Key = if one_in(edit rng, 2) { :int(@last_new_key) } else { :text("{@last_new_key}") }
  Draft {
    id: RowId { table, key },
    form: :new,
    values: Map.of_pairs([("wanted_key", key.value())]),
  }
}

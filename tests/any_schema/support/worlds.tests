// Random schemas, and random rows for them. Names and keys are few and are reused from one table
// to the next, so that code which confuses two of them is caught.
import nested {
  Join, Key, OwnedPolicy, OwnedRelation, Row, RowId, Schema, SharedPolicy, SharedRelation, Table,
  Value,
}
import random { Rng }

import ./storage { Place, Storage }

pub data World {
  schema: Schema,
  stored: Storage,
  // The parent that's being edited.
  root: RowId,
  // The shared records that are stored, but that the caller doesn't pass in.
  withheld: List<RowId> = [],
}

pub const stored_keys: List<Key> = [:int(1), :int(2), :int(0), :text("1"), :text("")]

pub const sample_values: List<Value> = [
  :null,
  :bool(false),
  :int(1),
  :decimal("1.5"),
  :text("1"),
  :json(`{"a":[1]}`),
]

const positions: List<Value> = [:null, :int(1), :int(2), :int(3), :int(10), :decimal("1.5")]

const table_names: List<Text> = ["orders", "lines", "options", "tags", "users"]

pub fn pick<T: Copy>(edit rng: Rng, choices: [T]) -> T { choices[rng.below(choices.size)] }

pub fn one_in(edit rng: Rng, count: Int) -> Bool { rng.below(count) == 0 }

pub fn World.new(edit rng: Rng) -> World {
  schema = random_schema(edit rng)
  root = RowId { table: schema.root, key: pick(edit rng, stored_keys) }
  var others = table_names
    .flat_map(table => stored_keys.map(key => RowId { table, key }))
    .filter(id => id != root and not one_in(edit rng, 5))
  rng.shuffle(edit others)

  // A row's owner is an earlier one, so the root comes near the start, and may have an owner too.
  others.insert(rng.below(3), root)
  var world = World { schema, stored: Storage {}, root }
  for id in others { world.add_record(edit rng, id) }
  for id in others { world.add_links(edit rng, id) }

  shared = schema.tables.values().flat_map(table => table.shares).map(relation => relation.table)
  percent = pick(edit rng, [0, 0, 0, 0, 0, 10, 50, 100])
  world.withheld =
    others.filter(id => id != root and shared.has(id.table) and rng.below(100) < percent)
  world
}

// Most of its tables have a version column.
pub fn World.with_versions(edit rng: Rng) -> World {
  var world = World(edit rng)
  var tables = world.schema.tables.values()
  for edit table in tables {
    if one_in(edit rng, 4) { continue }
    column = if one_in(edit rng, 2) { "revision" } else { "edition" }
    table.version_column = column
    for id in world.stored.ids_in(table.name) { world.stored.set(id, column, :int(rng.below(4))) }
  }

  world.schema = Schema(world.schema.root, tables)
  world
}

// Most of its lists are under :keep or :detach, so that moves between those are common.
pub fn World.with_strict_policies(edit rng: Rng) -> World {
  var world = World(edit rng)
  var tables = world.schema.tables.values()
  for edit table in tables {
    for edit relation in table.owns {
      if relation.is_single { continue }
      relation.omitted =
        pick(edit rng, [OwnedPolicy.keep, :keep, :refuse, :detach, :detach, :delete])
    }
  }

  world.schema = Schema(world.schema.root, tables)
  world
}

// Gives most of its lists a position column, whose values may have gaps, ties and nulls.
pub fn World.add_positions(edit self, edit rng: Rng) {
  var tables = @schema.tables.values()
  for edit table in tables {
    if not one_in(edit rng, 3) { table.read_only.push("rank") }
    for edit relation in table.owns {
      if relation.is_single or relation.omitted == :keep or one_in(edit rng, 4) { continue }
      relation.position_column = if one_in(edit rng, 3) { "slot" } else { "rank" }
    }
  }

  @schema = Schema(@schema.root, tables)
  for id in @stored.records.keys() {
    for column in ["rank", "slot"] { @stored.set(id, column, pick(edit rng, positions)) }
  }
}

pub fn World.passed_in(self) -> Storage {
  Storage { ..@stored, records: @stored.records.filter((id, _) => not @withheld.has(id)) }
}

fn World.add_record(edit self, edit rng: Rng, id: RowId) {
  var places = List<Place>()
  for parent in @stored.records.keys() {
    for relation in @schema.tables[parent.table].owns {
      place = Place { parent, relation }
      if relation.table != id.table { continue }
      if relation.is_single and not @stored.children(place).is_empty() { continue }
      places += List.filled(if parent == @root { 4 } else { 1 }, place)
    }
  }

  @stored.records[id] = Map()
  for column in ["size", "note", "created", "undeclared"] {
    @stored.set(id, column, pick(edit rng, sample_values))
  }

  if not one_in(edit rng, 10) and rng.choice(places) is some(place) {
    @stored.set(id, place.relation.parent_column, place.parent.key.value())
  }
}

fn World.add_links(edit self, edit rng: Rng, id: RowId) {
  for relation in @schema.tables[id.table].shares {
    records = @stored.ids_in(relation.table).filter(_ => one_in(edit rng, 4))
    @stored.set_linked(id, relation, records.map(record => record.key))
  }
}

// The root's table may be owned or shared, but not both.
fn random_schema(edit rng: Rng) -> Schema {
  var owned: List<Text> = ["lines", "lines", "options"], shared: List<Text> = ["tags", "users"]
  if one_in(edit rng, 2) { owned.push("orders") } else { shared.push("orders") }

  var tables = table_names.map(name => random_table(edit rng, name, owned, shared))
  for relation in tables.flat_map(table => table.owns) {
    for edit table in tables {
      if table.name == relation.table and not one_in(edit rng, 4) {
        table.read_only.push(relation.parent_column)
      }
    }
  }

  Schema("orders", tables)
}

fn random_table(edit rng: Rng, name: Str, owned: [Text], shared: [Text]) -> Table {
  var table = Table {
    name,
    key_column: if one_in(edit rng, 2) { "id" } else { "code" },
    columns: ["size", "note", "wanted_key"],
    read_only: ["created"],
  }

  for field in ["parts", "extras"] {
    is_skipped = if name is "tags" | "users" {
      not one_in(edit rng, 8)
    } else {
      one_in(edit rng, 5)
    }

    if not is_skipped { table.owns.push(random_owned(edit rng, name, field, owned)) }
  }

  for field in ["labels", "contacts"] {
    if one_in(edit rng, 3) { continue }
    relation = random_shared(edit rng, name, field, shared)
    if relation.via is :column(column) and one_in(edit rng, 2) { table.read_only.push(column) }
    table.shares.push(relation)
  }

  table
}

// The strict policies are rarer, or most edits would be refused.
fn random_owned(edit rng: Rng, parent: Str, field: Str, tables: [Text]) -> OwnedRelation {
  omitted: OwnedPolicy = match rng.below(12) {
    0 => :refuse
    1 => :keep
    2..=4 => :detach
    else => :delete
  }

  OwnedRelation {
    field,
    table: pick(edit rng, tables),
    parent_column: "{field}_of_{parent}",
    omitted,
    is_single: omitted != :keep and one_in(edit rng, 4),
  }
}

fn random_shared(edit rng: Rng, parent: Str, field: Str, tables: [Text]) -> SharedRelation {
  omitted = pick(edit rng, [SharedPolicy.unlink, :unlink, :unlink, :unlink, :keep, :refuse])
  join = Join { table: "{parent}_{field}", parent_column: "parent_id", shared_column: "shared_id" }
  SharedRelation {
    field,
    table: pick(edit rng, tables),
    via: if omitted == :keep or one_in(edit rng, 2) { :join(join) } else { :column("{field}_id") },
    omitted,
    can_create: one_in(edit rng, 2),
  }
}

// Spells one column of one row in another way, in random schemas.
import nested { BadRows, Schema }
import random { Rng }

import ./support/drafts
import ./support/worlds { World, pick }

test "a respelled column fails if the schema has any use for it, and is otherwise ignored" {
  set_time_limit(120s)
  var failed = Set<Text>(), ignored = Set<Text>()
  for seed in 0..u64(2000) {
    var rng = random.new(seed)
    var world = World.with_versions(edit rng)
    world.add_positions(edit rng)
    submission = drafts.as_stored(world, world.root, edit rng).submission(world.schema)

    var loaded = world.passed_in().loaded_rows(world.schema)
    at = rng.below(loaded.size)
    table = copy loaded[at].table
    (column, value) = pick(edit rng, loaded[at].values.map((name, its_value) => (name, its_value)))
    other = respelled(column, edit rng)
    if other == column { continue }
    loaded[at].values.swap_remove(column)
    loaded[at].values[other] = value

    writes = nested.plan(submission, loaded.map(each => each.row())) catch BadRows(bad) {
      expect is_used(world.schema, table, column)
      expect "{bad}" == "a row of {table} has {other} in place of {column}"
      failed.add(column)
      continue
    }

    expect not is_used(world.schema, table, column) and writes.is_empty()
    ignored.add(column)
  }

  // Each kind of column has to come up.
  expect failed.has_all(Set.of(["id", "note", "created", "revision", "rank", "slot"]))
  expect failed.has_all(Set.of(["parts_of_orders", "labels_id", "parent_id", "shared_id"]))
  expect ignored == Set.of(["undeclared", "rank", "slot"])
}

// A world gives every record these three columns, whether or not its schema has them.
fn is_used(schema: Schema, table: Text, column: Text) -> Bool {
  if column is not "undeclared" | "rank" | "slot" { return true }
  relations = schema.tables.values().flat_map(parent => parent.owns)
  schema.tables[table].read_only.has(column)
    or relations.any(relation => relation.table == table and relation.position_column == column)
}

fn respelled(column: Str, edit rng: Rng) -> Text {
  var other = ""
  for letter in column.replace("_", "").chars {
    other.add(pick(edit rng, ["", "", "", "", "_", "-"]))
    other.add(pick(edit rng, ["{letter}", "{letter}".upper_ascii()]))
  }

  other
}

// Edits that are large enough to time out or overflow the stack, if the work weren't linear.
import json { Json }
import nested { Join, OwnedRelation, Refused, Row, Schema, SharedRelation, Submission, Table }

import ./support/helpers { nest, parse_rows, plan_stored }
import ./support/shop { menu_schema }

data Item is Json { id: Int, item_id: Int }

const item_count = 50_000

test "a wide list is replaced" {
  rows = parse_rows(`{"items": [{"id": 1}]}`)
    + List.filled_by(item_count, at => Row("items", Item { id: at + 2, item_id: 1 }))
  body = json.object().raw_list("items", List.filled(item_count, `{}`)).finish()
  expect plan_stored(menu_schema("items"), rows, body).size == 2 * item_count
}

test "a wide list of links is replaced" {
  join = Join { table: "related", parent_column: "item_id", shared_column: "id" }
  related = SharedRelation {
    field: "related",
    table: "items",
    via: :join(join),
    omitted: :unlink,
    can_create: true,
  }

  rows = parse_rows(`{"items": [{"id": 1}]}`)
    + List.filled_by(item_count, at => Row("related", Item { id: at + 2, item_id: 1 }))
  body = json.object().raw_list("related", List.filled(item_count, `{}`)).finish()
  schema = Schema("items", [Table { name: "items", shares: [related] }])
  expect plan_stored(schema, rows, body).size == 3 * item_count
}

test "a deep chain is deleted from its far end" {
  rows = List.filled_by(item_count, at => Row("items", Item { id: at + 1, item_id: at }))
  writes = plan_stored(menu_schema("items"), rows, `{"items": []}`)
  expect writes == List.filled_by(item_count - 1, at => "delete items {item_count - at}")
}

test "a submission can be as deep as the JSON parser allows" {
  source = nest(`{"items": [?]}`, 5000, "")
  body = json.parse_with(source, json.Options { max_depth: 10_000 })
  expect nested.plan(Submission.for_new(menu_schema(), body.root()), []).size == 5000
}

data PlacedItem is Json { id: Int, item_id: Int, position: Int }

test "a wide list with gaps in its positions is sent back, and is reversed" {
  var table = copy menu_schema().tables["items"]
  table.owns[0].position_column = "position"
  schema = Schema("items", [table])
  rows = parse_rows(`{"items": [{"id": 1}]}`)
    + List.filled_by(item_count, at => Row("items", PlacedItem {
      id: at + 2,
      item_id: 1,
      position: 2 * at,
    }))

  items = List.filled_by(item_count, at => json.object().put("id", at + 2).finish())
  expect plan_stored(schema, rows, json.object().raw_list("items", items).finish()) == []

  writes = plan_stored(schema, rows, json.object().raw_list("items", items.reversed()).finish())
  expect writes.size == item_count and writes[0] == "update items {item_count + 1} (position=1)"
}

data VersionedItem is Json { id: Int, item_id: Int, version: Int }

test "a move from the far end of a deep chain raises each version on it" {
  table = Table { ..menu_schema().tables["items"], version_column: "version" }
  rows = List.filled_by(item_count, at => Row("items", VersionedItem {
    id: at + 1,
    item_id: at,
    version: 1,
  }))

  last = json.object().put("id", item_count).put("version", 1).finish()
  body =
    json.object().put("version", 1).raw_list("items", [`{"id": 2, "version": 1}`, last]).finish()
  expect plan_stored(Schema("items", [table]), rows, body).size == item_count
}

test "a held child at the far end of a deep chain keeps the chain from moving under :detach" {
  var table = copy menu_schema().tables["items"]
  items = copy table.owns[0]
  table.owns.push(OwnedRelation {
    ..items,
    field: "spare",
    parent_column: "spare_of",
    omitted: :detach,
  })

  table.owns.push(OwnedRelation {
    ..items,
    field: "sold",
    parent_column: "sold_of",
    omitted: :refuse,
  })

  rows = List.filled_by(item_count, at => Row("items", Item { id: at + 1, item_id: at }))
    + [Row("items", Map.of_pairs([("id", item_count + 1), ("sold_of", item_count)]))]
  expect plan_stored(Schema("items", [table]), rows, `{"spare": [{"id": 2}]}`) fails Refused {
    path: "spare[0]",
    reason: :cant_remove,
  }
}

// Versions, which keep a stale form from undoing someone else's work.
import json
import nested {
  BadRows, BadSchema, Join, OwnedRelation, Refused, Row, RowId, Schema, SharedRelation, Submission,
  Table,
}

import ./helpers { parse_rows, plan_new, plan_stored }

// An order owns two lists of lines and shares tags, and a line owns options.
fn schema(root: Str = "orders", versioned: [Text] = ["orders", "lines", "tags"]) -> Schema {
  lines = OwnedRelation {
    field: "lines",
    table: "lines",
    parent_column: "order_id",
    omitted: :delete,
  }

  saved = OwnedRelation { ..lines, field: "saved", parent_column: "saved_in", omitted: :detach }
  options = OwnedRelation { ..lines, field: "options", table: "options", parent_column: "line_id" }
  tags = SharedRelation {
    field: "tags",
    table: "tags",
    via: :join(Join { table: "order_tags", parent_column: "order_id", shared_column: "tag_id" }),
    omitted: :unlink,
    can_create: true,
  }

  var tables: List<Table> = [
    Table { name: "orders", columns: ["note"], owns: [lines, saved], shares: [tags] },
    Table { name: "lines", columns: ["quantity"], owns: [options] },
    Table { name: "options", columns: ["name"] },
    Table { name: "tags", columns: ["name"] },
  ]

  for edit table in tables {
    if versioned.has(table.name) { table.version_column = "version" }
  }

  Schema(root, tables)
}

// The parameters are the versions of those rows. Order 2 and line 20 are someone else's.
fn stored(order_1: Str = "3", line_11: Str = "5", line_20: Str = "7") -> List<Row> {
  parse_rows(fill(`{"orders": [{"id": 1, "version": ?, "note": "a"}]}`, order_1))
    + parse_rows(`{"lines": [{"id": 10, "version": 1, "order_id": 1, "quantity": 1}]}`)
    + parse_rows(
      fill(`{"lines": [{"id": 11, "version": ?, "order_id": 1, "quantity": 1}]}`, line_11)
    )
    + parse_rows(`{"lines": [{"id": 12, "version": 2, "saved_in": 1, "quantity": 1}]}`)
    + parse_rows(`{"options": [{"id": 100, "line_id": 10, "name": "oat"}]}`)
    + parse_rows(`{"orders": [{"id": 2, "version": 1}], "tags": [{"id": 1, "version": 9}]}`)
    + parse_rows(
      fill(`{"lines": [{"id": 20, "version": ?, "order_id": 2, "quantity": 1}]}`, line_20)
    )
}

fn save(body: Str, rows: [Row] = stored()) -> List<Text> { plan_stored(schema(), rows, body) }

// Puts a value in place of each `?`.
fn fill(body: Str, value: Str) -> Text { body.replace("?", value) }

test "a new row starts at version 1, whatever is sent for it" {
  inserts: List<Text> = [
    "insert orders $0 (version=1)",
    "insert lines $1 (order_id=$0, quantity=2, version=1)",
  ]
  expect plan_new(schema(), stored(), `{"version": 8, "lines": [{"quantity": 2}]}`) == inserts

  body = `{"version": ?, "lines": [{"quantity": 2, "version": ?}]}`
  expect plan_new(schema(), [], fill(body, each("0", "8", "null", `"x"`, "[1]"))) == inserts
}

test "what's stored can be sent back with its versions or without" {
  expect save(`{}`) == []
  lines = `[{"id": 10, "version": 1}, {"id": 11, "quantity": 1}]`
  expect save(fill(`{"version": 3, "note": "a", "lines": ?}`, lines)) == []
}

test "a shared record's version is treated like its other columns" {
  // Tag 2 is linked, but isn't passed in.
  rows = stored()
    + parse_rows(`{"order_tags": [{"order_id": 1, "tag_id": 1}, {"order_id": 1, "tag_id": 2}]}`)
  expect save(`{"tags": [{"id": 1}, 2]}`, rows) == []
  expect save(`{"tags": [{"id": 1, "version": 9}, {"id": 2, "version": 4}]}`, rows) == []

  body = fill(`{"tags": [{"id": 1, "version": ?}, 2]}`, each("8", "null"))
  expect save(body, rows) fails Refused { path: "tags[0].version", reason: :read_only }
}

// Versions, which keep a stale form from undoing someone else's work.
import json
import nested {
  BadRows, BadSchema, Join, OwnedRelation, Refused, Row, RowId, Schema, SharedRelation, Submission,
  Table,
}

import ./support/helpers { fill, parse_rows, plan_new, plan_stored, refusal }

// An order owns two lists of lines and shares tags, and a line owns options.
fn schema(root: Str = "orders", versioned: [Text] = ["orders", "lines", "tags"]) -> Schema {
  lines = OwnedRelation {
    field: "lines",
    table: "lines",
    parent_column: "order_id",
    omitted: :delete,
  }

  saved = OwnedRelation { ..lines, field: "saved", parent_column: "saved_in", omitted: :detach }
  options = OwnedRelation { ..lines, field: "options", table: "options", parent_column: "line_id" }
  tags = SharedRelation {
    field: "tags",
    table: "tags",
    via: :join(Join { table: "order_tags", parent_column: "order_id", shared_column: "tag_id" }),
    omitted: :unlink,
    can_create: true,
  }

  var tables: List<Table> = [
    Table { name: "orders", columns: ["note"], owns: [lines, saved], shares: [tags] },
    Table { name: "lines", columns: ["quantity"], owns: [options] },
    Table { name: "options", columns: ["name"] },
    Table { name: "tags", columns: ["name"] },
  ]

  for edit table in tables {
    if versioned.has(table.name) { table.version_column = "version" }
  }

  Schema(root, tables)
}

// The parameters are the versions of those rows. Order 2 and line 20 are someone else's.
fn stored(order_1: Str = "3", line_11: Str = "5", line_20: Str = "7") -> List<Row> {
  parse_rows(fill(`{"orders": [{"id": 1, "version": ?, "note": "a"}]}`, [order_1]))
    + parse_rows(`{"lines": [{"id": 10, "version": 1, "order_id": 1, "quantity": 1}]}`)
    + parse_rows(fill(`{"lines": [{"id": 11, "version": ?, "order_id": 1, "quantity": 1}]}`, [
      line_11,
    ]))
    + parse_rows(`{"lines": [{"id": 12, "version": 2, "saved_in": 1, "quantity": 1}]}`)
    + parse_rows(`{"options": [{"id": 100, "line_id": 10, "name": "oat"}]}`)
    + parse_rows(`{"orders": [{"id": 2, "version": 1}], "tags": [{"id": 1, "version": 9}]}`)
    + parse_rows(fill(`{"lines": [{"id": 20, "version": ?, "order_id": 2, "quantity": 1}]}`, [
      line_20,
    ]))
}

fn save(body: Str, rows: [Row] = stored()) -> List<Text> { plan_stored(schema(), rows, body) }

test "a new row starts at version 1, whatever is sent for it" {
  inserts: List<Text> = [
    "insert orders $0 (version=1)",
    "insert lines $1 (order_id=$0, quantity=2, version=1)",
  ]
  expect plan_new(schema(), stored(), `{"version": 8, "lines": [{"quantity": 2}]}`) == inserts

  version = each("0", "8", "null", `"x"`, "[1]")
  body = fill(`{"version": ?, "lines": [{"quantity": 2, "version": ?}]}`, [version, version])
  expect plan_new(schema(), [], body) == inserts
}

test "what's stored can be sent back with its versions or without" {
  expect save(`{}`) == []
  lines = `[{"id": 10, "version": 1}, {"id": 11, "quantity": 1}]`
  expect save(fill(`{"version": 3, "note": "a", "lines": ?}`, [lines])) == []
}

test "a shared record's version is treated like its other columns" {
  // Tag 2 is linked, but isn't passed in.
  rows = stored()
    + parse_rows(`{"order_tags": [{"order_id": 1, "tag_id": 1}, {"order_id": 1, "tag_id": 2}]}`)
  expect save(`{"tags": [{"id": 1}, 2]}`, rows) == []
  expect save(`{"tags": [{"id": 1, "version": 9}, {"id": 2, "version": 4}]}`, rows) == []

  body = fill(`{"tags": [{"id": 1, "version": ?}, 2]}`, [each("8", "null")])
  expect save(body, rows) fails Refused { path: "tags[0].version", reason: :read_only }
}

test "a whole number that isn't the stored version is stale, even if nothing would change" {
  body = each(`{"version": 2}`, `{"version": 4, "note": "b"}`, `{"version": 1e30}`)
  expect refusal(() => save(body)) == "version is out of date"
  expect refusal(() => save(`{"lines": [{"id": 11, "version": 4}]}`))
    == "lines[0].version is out of date"
  expect save(`{"version": 3.0}`) == []
}

test "a stale parent comes after a malformed body or a missing parent, and before not_owned" {
  expect refusal(() => save(`{"version": 2, "lines": 1}`)) == "lines must be a list"
  expect refusal(() => save(`{"version": 2}`, [])) == "the submitted record wasn't found"
  expect refusal(() => save(`{"version": 2, "lines": [{"id": 10}, {"id": 99}]}`))
    == "version is out of date"
  expect refusal(() => save(`{"version": 2, "tags": [{}], "lines": [{"id": 99}]}`))
    == "version is out of date"
}

test "a stale child comes after not_owned, and before other refusals and later children" {
  expect refusal(
    () => save(`{"version": 3, "lines": [{"id": 11, "version": 4}, {"id": 20, "version": 6}]}`)
  ) == "lines[1] doesn't belong to this record"
  expect refusal(
    () => save(`{"tags": [99], "lines": [{"id": 11, "version": 4}, {"id": 10, "version": 4}]}`)
  ) == "lines[0].version is out of date"
}

test "the version of someone else's row makes no difference" {
  rows = stored(line_20: each("6", "7", "null"))
  expect refusal(() => save(`{"lines": [{"id": 20, "version": 7}]}`, rows))
    == "lines[0] doesn't belong to this record"
  expect save(`{}`, rows) == []
}

test "the rows are bad if one of the parent's has a version that isn't a whole number" {
  version = each("null", `"5"`, "5.5")
  body = each(`{}`, `{"version": 2}`, `{"version": 3, "lines": []}`)
  expect save(body, stored(line_11: version)) fails BadRows.no_version(RowId {
    table: "lines",
    key: :int(11),
  })

  expect save(body, stored(order_1: version)) fails BadRows.no_version(RowId {
    table: "orders",
    key: :int(1),
  })
}

test "a version goes up in the same update as its row's other cells" {
  expect save(`{"version": 3, "note": "b"}`) == [`update orders 1 (note="b", version=4)`]
}

test "a version goes up once, however much changes below its row" {
  line = `{"id": 10, "version": 1, "options": [{"id": 100, "name": "soy"}]}`
  expect save(fill(`{"version": 3, "lines": [?, {"id": 11}]}`, [line])) == [
    `update options 100 (name="soy")`,
    "update lines 10 (version=2)",
    "update orders 1 (version=4)",
  ]

  expect save(`{"version": 3, "saved": [{"id": 12, "version": 2, "options": [{}, {}]}]}`) == [
    "insert options $0 (line_id=12)",
    "insert options $1 (line_id=12)",
    "update lines 12 (version=3)",
    "update orders 1 (version=4)",
  ]
}

test "a change passes through a table that has no version" {
  body = `{"version": 3, "lines": [{"id": 10, "options": []}, {"id": 11}]}`
  expect plan_stored(schema(versioned: ["orders"]), stored(), body)
    == ["delete options 100", "update orders 1 (version=4)"]
}

test "a detached row's version goes up, and a deleted row isn't updated" {
  expect save(`{"version": 3, "lines": [{"id": 11}], "saved": []}`) == [
    "delete options 100",
    "update lines 12 (saved_in=null, version=3)",
    "delete lines 10",
    "update orders 1 (version=4)",
  ]
}

test "a move changes the new owners and the old ones, even if they aren't named" {
  expect save(`{"version": 3, "saved": [{"id": 12, "version": 2, "options": [{"id": 100}]}]}`) == [
    "update options 100 (line_id=12)",
    "update lines 12 (version=3)",
    "update lines 10 (version=2)",
    "update orders 1 (version=4)",
  ]
}

test "an old owner that's deleted isn't updated" {
  expect save(`{"version": 3, "lines": [{"id": 11, "version": 5, "options": [{"id": 100}]}]}`) == [
    "update options 100 (line_id=11)",
    "update lines 11 (version=6)",
    "update orders 1 (version=4)",
    "delete lines 10",
  ]
}

test "a move doesn't change the children that go along with it" {
  rows = parse_rows(`{"orders": [{"id": 1}], "lines": [{"id": 10, "order_id": 1, "version": 1}]}`)
    + parse_rows(`{"options": [{"id": 100, "line_id": 10, "version": 1}]}`)
  expect plan_stored(
    schema(versioned: ["lines", "options"]),
    rows,
    `{"saved": [{"id": 10, "version": 1}]}`,
  ) == ["update lines 10 (saved_in=1, order_id=null, version=2)"]
}

test "a link changes its row, and not the shared record" {
  expect save(`{"version": 3, "tags": [1, {"name": "new"}]}`) == [
    `insert tags $0 (name="new", version=1)`,
    "update orders 1 (version=4)",
    "link order_tags (order_id=1, tag_id=1)",
    "link order_tags (order_id=1, tag_id=$0)",
  ]

  rows = stored() + parse_rows(`{"order_tags": [{"order_id": 1, "tag_id": 1}]}`)
  expect save(`{"version": 3, "tags": []}`, rows)
    == ["unlink order_tags (order_id=1, tag_id=1)", "update orders 1 (version=4)"]
}

test "nothing above the submitted parent is written or checked" {
  body = json.parse(`{"version": 1, "quantity": 2}`)
  submission = Submission.for_stored(schema("lines"), :int(10), body.root())
  writes = nested.plan(submission, stored(order_1: each("3", "null")))
  expect writes.map(write => "{write}") == ["update lines 10 (quantity=2, version=2)"]
}

test "the rows are bad if a version has to go up and is too large to" {
  version = each("9223372036854775807", "9223372036854775808", "1e30")
  rows = stored(line_11: version)
  expect save(fill(`{"lines": [{"id": 10}, {"id": 11, "version": ?}]}`, [version]), rows) == []
  expect save(`{"version": 3, "lines": [{"id": 10}]}`, rows)
    == ["delete lines 11", "update orders 1 (version=4)"]

  line =
    each(`{"id": 11, "version": ?, "quantity": 2}`, `{"id": 11, "version": ?, "options": [{}]}`)
  body = fill(`{"version": 3, "lines": [?]}`, [fill(line, [version])])
  expect save(body, rows) fails BadRows.version_too_large(RowId { table: "lines", key: :int(11) })
}

test "any other version goes up by one" {
  version = each(Int.min_value(), -1, 0, Int.max_value() - 1)
  expect save(fill(`{"version": ?, "note": null}`, ["{version}"]), stored(order_1: "{version}"))
    == ["update orders 1 (note=null, version={version + 1})"]
}

test "a named row that changes needs its version" {
  body = each(`{"lines": []}`, `{"tags": [1]}`, `{"saved": [{"id": 12}, {}]}`)
  expect refusal(() => save(body)) == "version must be sent, as a whole number"
  expect refusal(() => save(`{"version": 3, "lines": [{"id": 10, "options": []}, {"id": 11}]}`))
    == "lines[0].version must be sent, as a whole number"
}

test "an old owner that's named needs its version, even if its list is left out" {
  lines = `[{"id": 11, "version": 5, "options": [{"id": 100}]}, {"id": 10}]`
  expect refusal(() => save(fill(`{"version": 3, "lines": ?}`, [lines])))
    == "lines[1].version must be sent, as a whole number"
}

test "anything but a whole number counts as left out" {
  version = each(`"3"`, "null", "3.5", "true", "[3]")
  expect save(fill(`{"version": ?}`, [version])) == []
  expect refusal(() => save(fill(`{"version": ?, "note": "b"}`, [version])))
    == "version must be sent, as a whole number"
}

test "a missing version comes last, and a row comes before those in it or after it" {
  expect refusal(() => save(`{"note": "b", "tags": [99]}`)) == "tags[0] wasn't found"
  expect refusal(() => save(`{"note": "b", "lines": [{"id": 11, "version": 4}]}`))
    == "lines[0].version is out of date"

  lines = `[{"id": 11, "quantity": 2}, {"id": 10, "quantity": 2}]`
  expect refusal(() => save(fill(`{"lines": ?}`, [lines])))
    == "version must be sent, as a whole number"
  expect refusal(() => save(fill(`{"version": 3, "lines": ?}`, [lines])))
    == "lines[0].version must be sent, as a whole number"
}

test "a schema is bad if a client could set the version" {
  var tables = copy schema().tables
  tables["orders"].columns.push("version")
  expect Schema("orders", tables.values()) fails BadSchema.repeated_name("orders", "version")
}

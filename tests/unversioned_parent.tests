// An order that has no version, though its lines do. It has a single address too.
import nested { BadRows, Join, OwnedRelation, Row, Schema, SharedRelation, Table }

import ./support/helpers { fill, parse_rows, plan_stored }

fn schema() -> Schema {
  owned = OwnedRelation {
    field: "lines",
    table: "lines",
    parent_column: "order_id",
    omitted: :delete,
  }

  lines = OwnedRelation { ..owned, position_column: "position" }
  address = OwnedRelation { ..owned, field: "address", table: "addresses", is_single: true }
  tags = SharedRelation {
    field: "tags",
    table: "tags",
    via: :join(Join { table: "line_tags", parent_column: "line_id", shared_column: "tag_id" }),
    omitted: :unlink,
    can_create: true,
  }

  Schema("orders", [
    Table { name: "orders", owns: [lines, address] },
    Table { name: "addresses", columns: ["street", "city"] },
    Table { name: "lines", version_column: "version", shares: [tags] },
    Table { name: "tags", columns: ["name"] },
  ])
}

// Each parameter is JSON.
fn line(key: Str, position: Str, version: Str = "1") -> Row {
  rows = `{"lines": [{"id": ?, "order_id": 1, "position": ?, "version": ?}]}`
  parse_rows(fill(rows, [key, position, version]))[0]
}

fn save(body: Str, other_rows: [Row] = [line("10", "1"), line("11", "2")]) -> List<Text> {
  rows = parse_rows(`{"orders": [{"id": 1}]}`)
    + parse_rows(`{"addresses": [{"id": 5, "order_id": 1, "street": "a", "city": "Oslo"}]}`)
  plan_stored(schema(), rows + other_rows, body)
}

test "a single child that's sent without its key replaces the stored one" {
  expect save(`{"address": {"street": "b"}}`)
    == ["delete addresses 5", `insert addresses $0 (order_id=1, street="b")`]
  expect save(`{"address": {"id": 5, "street": "b"}}`) == [`update addresses 5 (street="b")`]
}

test "a position with no order only gets its list numbered if it's next to a different one" {
  body = `{"lines": [{"id": 10, "version": 1}, {"id": 11, "version": 1}]}`
  expect save(body, [line("10", "true"), line("11", "true")]) == []
  expect save(body, [line("10", "false"), line("11", "true")])
    == ["update lines 10 (position=1, version=2)", "update lines 11 (position=2, version=2)"]
  expect save(`{"lines": [{"id": 10}]}`, [line("10", "true")]) == []
}

test "text keys break a tie by their bytes" {
  lines = [line(`"B"`, "0"), line(`"a"`, "0")]
  expect save(`{"lines": [{"id": "B"}, {"id": "a"}]}`, lines) == []
  expect save(`{"lines": [{"id": "a", "version": 1}, {"id": "B", "version": 1}]}`, lines)
    == [`update lines "a" (position=1, version=2)`, `update lines "B" (position=2, version=2)`]
}

test "a child's own version doesn't stop it from being deleted" {
  expect save(`{"lines": [{"id": 10}]}`, [line("10", "1"), line("11", "2", version: "7")])
    == ["delete lines 11"]
}

test "two new shared records that are alike are both inserted" {
  tagged = `{"id": ?, "version": 1, "tags": [{"name": "x"}]}`
  expect save(fill(`{"lines": [?, ?]}`, [fill(tagged, ["10"]), fill(tagged, ["11"])])) == [
    `insert tags $0 (name="x")`,
    `insert tags $1 (name="x")`,
    "update lines 10 (version=2)",
    "update lines 11 (version=2)",
    "link line_tags (line_id=10, tag_id=$0)",
    "link line_tags (line_id=11, tag_id=$1)",
  ]
}

test "a join row fails if it only has a value in a lookalike of a column" {
  rows =
    parse_rows(`{"line_tags": [{"line_id": 10, "tagId": 3}]}`) + [line("10", "1"), line("11", "2")]
  expect save(`{}`, rows) fails BadRows.misspelled_column("line_tags", "tag_id", "tagId")
  expect "{BadRows.misspelled_column("line_tags", "tag_id", "tagId")}"
    == "a row of line_tags has tagId in place of tag_id"
}

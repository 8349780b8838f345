// Positions, which save the order of a list.
import json
import nested { BadSchema, OwnedRelation, Refused, Row, Schema, Table }

import ./support/helpers { fill, parse_rows, plan_new, plan_stored, refusal }

const lines = OwnedRelation {
  field: "lines",
  table: "lines",
  parent_column: "order_id",
  omitted: :delete,
  position_column: "position",
}

// An order owns three lists of lines, of which `spare` has no position column. A line owns options.
fn schema(first_list: OwnedRelation = lines, line_version: Text? = none) -> Schema {
  saved = OwnedRelation { ..lines, field: "saved", parent_column: "saved_in", omitted: :detach }
  spare = OwnedRelation {
    ..lines,
    field: "spare",
    parent_column: "spare_in",
    position_column: none,
  }

  options = OwnedRelation {
    field: "options",
    table: "options",
    parent_column: "line_id",
    omitted: :delete,
    position_column: "rank",
  }

  Schema("orders", [
    Table { name: "orders", version_column: "version", owns: [first_list, saved, spare] },
    Table {
      name: "lines",
      columns: ["quantity"],
      read_only: ["position"],
      version_column: line_version,
      owns: [options],
    },
    Table { name: "options", columns: ["name"] },
  ])
}

// The parameter has the positions of lines 10, 11 and 12, as JSON.
fn stored(positions: [Text] = ["1", "2", "3"]) -> List<Row> {
  parse_rows(`{"orders": [{"id": 1, "version": 3}]}`)
    + List.filled_by(3, at => line_row("{10 + at}", "order_id", positions[at]))
    + [line_row("13", "saved_in", "1")]
    + parse_rows(`{"options": [{"id": 100, "line_id": 10, "rank": 1}]}`)
    + parse_rows(`{"options": [{"id": 101, "line_id": 10, "rank": 2}]}`)
}

fn line_row(key: Str, parent_column: Str, position: Str) -> Row {
  rows = `{"lines": [{"id": ?, "?": 1, "position": ?, "quantity": 1, "version": 1}]}`
  parse_rows(fill(rows, [key, parent_column, position]))[0]
}

fn save(body: Str, rows: [Row] = stored()) -> List<Text> { plan_stored(schema(), rows, body) }

const order_update = "update orders 1 (version=4)"

test "a new order of a list writes the positions that differ, and needs the parent's version" {
  expect save(`{"version": 3, "lines": [{"id": 12}, {"id": 11}, {"id": 10}]}`)
    == ["update lines 12 (position=1)", "update lines 10 (position=3)", order_update]
  expect refusal(() => save(`{"lines": [{"id": 12}, {"id": 11}, {"id": 10}]}`))
    == "version must be sent, as a whole number"
}

test "a position is written in its child's insert or update" {
  list = `[{"id": 10}, {"quantity": 5}, {"id": 11, "quantity": 2}, {"id": 12}]`
  expect save(fill(`{"version": 3, "lines": ?}`, [list])) == [
    "insert lines $0 (order_id=1, position=2, quantity=5)",
    "update lines 11 (position=3, quantity=2)",
    "update lines 12 (position=4)",
    order_update,
  ]
}

test "each list that's sent is numbered, and a detached child keeps its position" {
  list = `[{"id": 10, "options": [{"id": 101}, {"id": 100}]}, {"id": 12}]`
  expect save(fill(`{"version": 3, "lines": ?, "saved": []}`, [list])) == [
    "update lines 13 (saved_in=null)",
    "delete lines 11",
    "update options 101 (rank=1)",
    "update options 100 (rank=2)",
    "update lines 12 (position=2)",
    order_update,
  ]
}

test "an insert or a delete only renumbers the children after it" {
  expect save(`{"version": 3, "lines": [{"id": 10}, {"id": 11}, {}, {"id": 12}]}`)
    == ["insert lines $0 (order_id=1, position=3)", "update lines 12 (position=4)", order_update]
  expect save(`{"version": 3, "lines": [{"id": 10}, {"id": 12}]}`)
    == ["delete lines 11", "update lines 12 (position=2)", order_update]
}

test "a child that moves in is numbered, and the list that it leaves isn't if it's left out" {
  expect save(`{"version": 3, "saved": [{"id": 13}, {"id": 10}]}`)
    == ["update lines 10 (saved_in=1, position=2, order_id=null)", order_update]
  expect save(`{"version": 3, "saved": [{"id": 10}, {"id": 13}]}`)
    == ["update lines 10 (saved_in=1, order_id=null)", "update lines 13 (position=2)", order_update]
}

test "a child that moves to a list with no position column keeps its position" {
  expect save(`{"version": 3, "spare": [{"id": 12}]}`)
    == ["update lines 12 (spare_in=1, order_id=null)", order_update]
}

test "a new parent's lists are numbered" {
  body = `{"lines": [{"options": [{"name": "a"}, {"name": "b"}]}, {"quantity": 2}]}`
  expect plan_new(schema(), stored(), body) == [
    "insert orders $0 (version=1)",
    "insert lines $1 (order_id=$0, position=1)",
    `insert options $2 (line_id=$1, rank=1, name="a")`,
    `insert options $3 (line_id=$1, rank=2, name="b")`,
    "insert lines $4 (order_id=$0, position=2, quantity=2)",
  ]
}

test "a read-only position may be sent with its old value or its new one" {
  list = `[{"id": 11, "position": 2}, {"id": 10, "position": 2}, {"id": 12}]`
  expect save(fill(`{"version": 3, "lines": ?}`, [list]))
    == ["update lines 11 (position=1)", "update lines 10 (position=2)", order_update]

  body = each(`{"lines": [{"position": null}]}`, `{"lines": [{"position": 1}]}`)
  expect plan_new(schema(), [], body)[1] == "insert lines $1 (order_id=$0, position=1)"
}

test "a client can't set a position" {
  expect refusal(
    () => save(`{"version": 3, "lines": [{"id": 11, "position": 3}, {"id": 10}, {"id": 12}]}`)
  ) == "lines[0].position can't be changed"
  expect refusal(() => save(`{"version": 3, "spare": [{"id": 12, "position": 1}]}`))
    == "spare[0].position can't be changed"
  expect refusal(
    () => save(`{"version": 3, "lines": [{"id": 10, "options": [{"id": 101, "rank": 1}]}]}`)
  ) == "lines[0].options[0].rank isn't a known field"
}

test "for versions, a position is a column like any other" {
  versioned = schema(line_version: "version")
  body = `{"version": 3, "lines": [{"id": 10}, {"id": 12, "version": 1}, ?]}`
  expect plan_stored(versioned, stored(), fill(body, [`{"id": 11, "version": 1}`])) == [
    "update lines 12 (position=2, version=2)",
    "update lines 11 (position=3, version=2)",
    order_update,
  ]

  expect refusal(() => plan_stored(versioned, stored(), fill(body, [`{"id": 11}`])))
    == "lines[2].version must be sent, as a whole number"
}

test "the schema is bad if the position column has another use" {
  name = each("id", "quantity", "saved_in", "options")
  list = OwnedRelation { ..lines, position_column: name }
  expect schema(list) fails BadSchema.repeated_name("lines", name)
}

test "the schema is bad if a single relation or a :keep list has a position column" {
  list = each(OwnedRelation { ..lines, is_single: true }, OwnedRelation { ..lines, omitted: :keep })
  expect schema(list) fails BadSchema.cant_have_position("orders", "lines")
}

test "the submitted parent keeps its own position" {
  items = OwnedRelation { ..lines, field: "items", table: "items", parent_column: "item_id" }
  menu = Schema("items", [Table { name: "items", owns: [items] }])
  rows = parse_rows(`{"items": [{"id": 0}, {"id": 1, "item_id": 0, "position": 7}]}`)
  expect plan_stored(menu, rows, `{"items": [{}]}`) == ["insert items $0 (item_id=1, position=1)"]
}

// In each of these, lines 10, 11 and 12 load in that order, with gaps or ties in their positions.
const untidy_positions: List<List<Text>> = [
  ["2", "3", "4"],
  ["-1", "0", "10"],
  ["1", "1", "1"],
  ["1", "1.5", "2"],
  ["null", "null", "null"],
  ["1", "2", "null"],
  [`"a"`, `"b"`, `"b"`],
]

const lines_as_loaded = `[{"id": 10}, {"id": 11}, {"id": 12}]`

test "sending back what's stored writes nothing, whatever its positions are" {
  positions = untidy_positions[each(0..untidy_positions.size)]
  version = each("", `"version": 3, `)
  body = fill(`{?"lines": ?, "saved": [{"id": 13}]}`, [version, lines_as_loaded])
  expect plan_stored(schema(line_version: each(none, "version")), stored(positions), body) == []

  echoed = fill(`{"id": 12, "quantity": 1, "position": ?}`, [positions[2]])
  expect save(fill(`{"lines": [{"id": 10}, {"id": 11}, ?]}`, [echoed]), stored(positions)) == []
}

test "any other order is saved, whatever the stored positions are" {
  positions = untidy_positions[each(0..untidy_positions.size)]
  keys = each([10, 12, 11], [11, 10, 12], [11, 12, 10], [12, 10, 11], [12, 11, 10])
  var expected = List<Text>()
  for at, key in keys {
    if positions[key - 10] != "{at + 1}" { expected.push("update lines {key} (position={at + 1})") }
  }

  list = keys.map(key => json.object().put("id", key).finish())
  body = json.object().put("version", 3).raw_list("lines", list).finish()
  expect save(body, stored(positions)) == expected + [order_update]
}

test "a list loads by its positions before its keys" {
  rows = stored(["30", "20", "10"])
  expect save(`{"lines": [{"id": 12}, {"id": 11}, {"id": 10}]}`, rows) == []
  expect save(fill(`{"version": 3, "lines": ?}`, [lines_as_loaded]), rows).size == 4
}

test "an edit that changes anything else numbers each list that it sends" {
  change = each(
    `"saved": []`,
    `"spare": [{}]`,
    `"spare": [{"id": 13}]`,
    `"saved": [{"id": 13, "quantity": 2}]`,
  )
  body = fill(`{"version": 3, "lines": ?, ?}`, [lines_as_loaded, change])
  writes = save(body, stored(["1", "2", "4"]))
  expect writes.size == 3 and writes.has("update lines 12 (position=3)")

  list = `[{"id": 10, "options": [{"id": 101}, {"id": 100}]}, {"id": 11}, {"id": 12}]`
  expect save(fill(`{"version": 3, "lines": ?}`, [list]), stored(["1", "2", "4"])) == [
    "update options 101 (rank=1)",
    "update options 100 (rank=2)",
    "update lines 12 (position=3)",
    order_update,
  ]
}

test "a new position that's sent is saved, even if the order stays" {
  body = `{"version": 3, "lines": [{"id": 10}, {"id": 11}, {"id": 12, "position": 3}]}`
  expect save(body, stored(["1", "2", "4"])) == ["update lines 12 (position=3)", order_update]
}

test "a stale version is refused, even if the edit would only renumber" {
  body = fill(`{"version": 2, "lines": ?}`, [lines_as_loaded])
  expect save(body, stored(["1", "2", "4"])) fails Refused { path: "version", reason: :stale }
}

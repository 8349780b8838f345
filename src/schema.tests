const lines = OwnedRelation {
  field: "lines",
  table: "lines",
  parent_column: "order_id",
  omitted: :delete,
}

const label = SharedRelation {
  field: "label",
  table: "tags",
  via: :column("label_id"),
  omitted: :unlink,
}

const orders = Table { name: "orders", columns: ["note"], owns: [lines], shares: [label] }

fn schema_with(root: Table, line_columns: [Text] = []) -> Schema {
  Schema("orders", [root, Table { name: "lines", columns: line_columns }, Table { name: "tags" }])
}

fn tags_via(table: Str) -> SharedRelation {
  join = Join { table, parent_column: "order_id", shared_column: "tag_id" }
  SharedRelation { ..label, field: "tags", via: :join(join) }
}

test "a table's fields are its key, its columns and its relations" {
  schema = schema_with(Table { ..orders, shares: [label, tags_via("order_tags")] })
  expect schema.tables["orders"].fields() == ["id", "note", "lines", "label", "tags"]
}

test "every table is declared, and only once" {
  expect Schema("orders", []) fails :unknown_table("orders")
  expect Schema("orders", [orders]) fails :unknown_table("lines")
  expect Schema("orders", [orders, Table { name: "lines" }]) fails :unknown_table("tags")
  expect Schema("orders", [orders, orders]) fails :repeated_table("orders")
}

test "a client can't be allowed to set a key, or a column that a relation sets" {
  expect schema_with(orders, ["order_id"]) fails :repeated_name("lines", "order_id")
  expect schema_with(orders, ["id"]) fails :repeated_name("lines", "id")
  expect schema_with(Table { ..orders, columns: ["label_id"] }) fails :repeated_name(
    "orders",
    "label_id",
  )
}

test "a field or a parent column has one meaning" {
  expect schema_with(Table { ..orders, read_only: ["lines"] }) fails :repeated_name(
    "orders",
    "lines",
  )
  gifts = OwnedRelation { ..lines, field: "gifts" }
  expect schema_with(Table { ..orders, owns: [lines, gifts] }) fails :repeated_name(
    "lines",
    "order_id",
  )
}

test "no schema can lead to deleting a shared record" {
  owned_tags = OwnedRelation { ..lines, table: "tags" }
  expect schema_with(Table { ..orders, owns: [owned_tags] }) fails :owned_and_shared("tags")
  expect schema_with(Table { ..orders, shares: [tags_via("tags")] }) fails :repeated_table("tags")
}

test "a relation with room for one row can't keep the row that's replaced" {
  line = OwnedRelation { ..lines, is_single: true, omitted: :keep }
  expect schema_with(Table { ..orders, owns: [line] }) fails :single_cant_keep("orders", "lines")
  kept_label = SharedRelation { ..label, omitted: :keep }
  expect schema_with(Table { ..orders, shares: [kept_label] }) fails :single_cant_keep(
    "orders",
    "label",
  )
}

test "a join table needs a column for each side" {
  join = Join { table: "order_tags", parent_column: "id", shared_column: "id" }
  tags = SharedRelation { ..label, via: :join(join) }
  expect schema_with(Table { ..orders, shares: [tags] }) fails :repeated_name("order_tags", "id")
}

test "a join table serves one relation, of one table" {
  tags = tags_via("order_tags")
  twice = Table { ..orders, shares: [tags, SharedRelation { ..tags, field: "flags" }] }
  expect schema_with(twice) fails :repeated_table("order_tags")

  tagged: List<Table> = [
    Table { name: "orders", shares: [tags] },
    Table { name: "tags", shares: [tags] },
  ]
  expect Schema("orders", tagged) fails :repeated_table("order_tags")
}

test "two tables can't own children through the same column" {
  owners: List<Table> = [
    Table { name: "orders", owns: [lines] },
    Table { name: "lines", owns: [lines] },
  ]
  expect Schema("orders", owners) fails :repeated_name("lines", "order_id")
}

test "a column that points at a shared record does nothing else" {
  column = each("id", "label_id")
  other = SharedRelation { ..label, field: "other", via: :column(column) }
  expect schema_with(Table { ..orders, shares: [label, other] }) fails :repeated_name("orders", _)

  line = Table { name: "lines", shares: [SharedRelation { ..label, via: :column("order_id") }] }
  expect Schema("orders", [orders, line, Table { name: "tags" }]) fails :repeated_name(
    "lines",
    "order_id",
  )
}

test "a relation can't be declared twice" {
  expect schema_with(Table { ..orders, owns: [lines, lines] }) fails :repeated_name(
    "orders",
    "lines",
  )
  tags = tags_via("order_tags")
  expect schema_with(Table { ..orders, shares: [tags, tags] }) fails :repeated_name(
    "orders",
    "tags",
  )
}

test "a version column does nothing else" {
  versioned = Table { ..orders, read_only: ["total"], version_column: "version" }
  expect schema_with(versioned).tables["orders"].fields().has("version")

  name = each("id", "note", "total", "lines", "label", "label_id")
  expect schema_with(Table { ..versioned, version_column: name }) fails :repeated_name("orders", _)
}

test "a version column can share a name with a column of another table, but not of its own" {
  line = Table { name: "lines", version_column: "order_id" }
  expect Schema("orders", [orders, line, Table { name: "tags" }]) fails :repeated_name(
    "lines",
    "order_id",
  )

  order = Table { ..orders, version_column: "order_id", shares: [tags_via("order_tags")] }
  expect schema_with(order).version_column("orders") == "order_id"
}

// An order has two lists of lines. A line has a version, owns options, and shares tags in two ways.
fn schema_listing(list: OwnedRelation) -> Schema {
  saved = OwnedRelation {
    ..lines,
    field: "saved",
    parent_column: "saved_in",
    position_column: "rank",
  }

  options = OwnedRelation { ..lines, field: "options", table: "options", parent_column: "line_id" }
  Schema("orders", [
    Table { name: "orders", columns: ["note"], owns: [list, saved] },
    Table {
      name: "lines",
      columns: ["quantity"],
      read_only: ["place"],
      version_column: "version",
      owns: [options],
      shares: [label, tags_via("line_tags")],
    },
    Table { name: "options" },
    Table { name: "tags" },
  ])
}

test "a position column does nothing else in the children's table" {
  name = each(
    "id",
    "version",
    "quantity",
    "order_id",
    "saved_in",
    "options",
    "label",
    "label_id",
    "tags",
  )
  list = OwnedRelation { ..lines, position_column: name }
  expect schema_listing(list) fails BadSchema.repeated_name("lines", name)
}

test "a position column may be read-only, another list's, or named like another table's column" {
  name = each("position", "place", "rank", "note", "lines", "line_id", "tag_id")
  schema = schema_listing(OwnedRelation { ..lines, position_column: name })
  expect schema.tables["orders"].owns[0].position_column == name
}

test "a single relation or a :keep list has no position column" {
  list = OwnedRelation { ..lines, position_column: "position" }
  bad = each(OwnedRelation { ..list, is_single: true }, OwnedRelation { ..list, omitted: :keep })
  expect schema_listing(bad) fails :cant_have_position("orders", "lines")
  _ = schema_listing(OwnedRelation { ..list, omitted: each(:detach, :refuse) })
}

test "a bad schema's message names what's wrong" {
  expect "{BadSchema.unknown_table("lines")}" == "the table lines isn't declared"
  expect "{BadSchema.repeated_name("lines", "id")}" == "lines.id is used for two things"
  expect "{BadSchema.cant_have_position("orders", "lines")}"
    == "orders.lines holds one row or keeps those it omits, so it can't have a position column"
}

// The schemas and rows that several files of tests use.
import nested { Join, OwnedPolicy, OwnedRelation, Row, Schema, SharedRelation, Table }

import ./helpers { parse_rows }

// An order owns lines, and a line owns options and at most one gift wrap.
pub fn schema(
  lines: OwnedPolicy = :delete,
  options: OwnedPolicy = :delete,
  wrap: OwnedPolicy = :delete,
) -> Schema {
  Schema("orders", [
    Table {
      name: "orders",
      owns: [
        OwnedRelation { field: "lines", table: "lines", parent_column: "order_id", omitted: lines },
      ],
    },
    Table {
      name: "lines",
      columns: ["count"],
      read_only: ["price"],
      owns: [
        OwnedRelation {
          field: "options",
          table: "options",
          parent_column: "line_id",
          omitted: options,
        },
        OwnedRelation {
          field: "wrap",
          table: "wraps",
          parent_column: "line_id",
          omitted: wrap,
          is_single: true,
        },
      ],
    },
    Table { name: "options", columns: ["size"], read_only: ["line_id"] },
    Table { name: "wraps" },
  ])
}

// Order 2, line 20 and option 200 are someone else's, and line 30 is nobody's.
pub fn rows() -> List<Row> {
  parse_rows(`{"orders": [{"id": 1}, {"id": 2}]}`)
    + parse_rows(`{"lines": [{"id": 10, "order_id": 1, "count": 1}, {"id": 11, "order_id": 1}]}`)
    + parse_rows(`{"lines": [{"id": 20, "order_id": 2, "price": 5}, {"id": 30}]}`)
    + parse_rows(`{"options": [{"id": 100, "line_id": 10}, {"id": 200, "line_id": 20}]}`)
    + parse_rows(`{"wraps": [{"id": 7, "line_id": 11}]}`)
}

// A menu owns items, and so does each item. An edit may start at either table.
pub fn menu_schema(root: Str = "menus") -> Schema {
  items = OwnedRelation {
    field: "items",
    table: "items",
    parent_column: "menu_id",
    omitted: :delete,
  }

  Schema(root, [
    Table { name: "menus", owns: [items] },
    Table {
      name: "items",
      read_only: ["menu_id", "item_id"],
      owns: [OwnedRelation { ..items, parent_column: "item_id" }],
    },
  ])
}

// The menu has item 1, which has item 2, which has item 3.
pub fn menu_rows() -> List<Row> {
  parse_rows(`{"menus": [{"id": 1}], "items": [{"id": 1, "menu_id": 1}]}`)
    + parse_rows(`{"items": [{"id": 3, "item_id": 2}, {"id": 2, "item_id": 1}]}`)
}

// An order has three lists of lines, and tags. A line has options and a product.
pub fn shipping_schema(shipped: OwnedPolicy = :refuse, saved: OwnedPolicy = :delete) -> Schema {
  order_tags = Join { table: "order_tags", parent_column: "order_id", shared_column: "tag_id" }
  tags = SharedRelation { field: "tags", table: "tags", via: :join(order_tags), omitted: :unlink }
  options = OwnedRelation {
    field: "options",
    table: "options",
    parent_column: "line_id",
    omitted: :refuse,
  }

  product = SharedRelation {
    field: "product",
    table: "products",
    via: :column("product_id"),
    omitted: :unlink,
  }

  lists = [lines_in("shipped", shipped), lines_in("returned", :refuse), lines_in("saved", saved)]
  Schema("orders", [
    Table { name: "orders", columns: ["note"], owns: lists, shares: [tags] },
    Table { name: "lines", owns: [options], shares: [product] },
    Table { name: "options" },
    Table { name: "tags", columns: ["name"] },
    Table { name: "products", columns: ["name"] },
  ])
}

fn lines_in(field: Str, omitted: OwnedPolicy) -> OwnedRelation {
  OwnedRelation { field, table: "lines", parent_column: "{field}_in", omitted }
}

// Tags 7 and 8 and product 5 are linked, but aren't passed in.
pub fn shipping_rows() -> List<Row> {
  parse_rows(`{"orders": [{"id": 1, "note": "a"}, {"id": 2}], "tags": [{"id": 1, "name": "rush"}]}`)
    + parse_rows(`{"lines": [{"id": 10, "shipped_in": 1, "product_id": 5}]}`)
    + parse_rows(`{"lines": [{"id": 11, "saved_in": 1}, {"id": 20, "shipped_in": 2}]}`)
    + parse_rows(`{"options": [{"id": 100, "line_id": 11}]}`)
    + parse_rows(`{"order_tags": [{"order_id": 1, "tag_id": 1}, {"order_id": 1, "tag_id": 7}]}`)
    + parse_rows(`{"order_tags": [{"order_id": 2, "tag_id": 8}]}`)
}

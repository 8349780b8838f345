// An order that has payments of its own and on its lines, and whose saved lines can be detached.
import nested { OwnedPolicy, OwnedRelation, Row, Schema, Table }

import ./helpers { fill, parse_rows }

pub fn schema(payments: OwnedPolicy = :refuse) -> Schema {
  lines = OwnedRelation {
    field: "lines",
    table: "lines",
    parent_column: "order_id",
    omitted: :delete,
  }

  saved = OwnedRelation { ..lines, field: "saved", parent_column: "saved_in", omitted: :detach }
  paid = OwnedRelation { ..lines, field: "payments", table: "payments", omitted: payments }
  Schema("orders", [
    Table { name: "orders", columns: ["note"], owns: [paid, lines, saved] },
    Table {
      name: "lines",
      columns: ["quantity", "unit_price"],
      owns: [OwnedRelation { ..paid, parent_column: "line_id" }],
    },
    Table { name: "payments" },
  ])
}

// Order 1 has payment 7, the lines 10 and 11, and the saved lines 12 and 13. Line 10 has payment 8,
// and line 12 has payment 9.
pub fn rows(
  line_11: Str = `{"id": 11, "order_id": 1}`,
  payment_8: Str = `{"id": 8, "line_id": 10}`,
) -> List<Row> {
  parse_rows(fill(`{"orders": [{"id": 1}], "lines": [{"id": 10, "order_id": 1}, ?]}`, [line_11]))
    + parse_rows(`{"lines": [{"id": 12, "saved_in": 1}, {"id": 13, "saved_in": 1}]}`)
    + parse_rows(fill(`{"payments": [{"id": 7, "order_id": 1}, ?]}`, [payment_8]))
    + parse_rows(`{"payments": [{"id": 9, "line_id": 12}]}`)
}

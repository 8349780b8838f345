// Rows that spell a column in another way than the schema does.
import nested { BadRows, Row, Schema, Table }

import ./support/helpers { parse_rows, plan_stored }
import ./support/payments

// Returns the message that the rows fail with, or none if they have a plan.
fn fault(rows: [Row], body: Str = `{}`, schema: Schema = payments.schema()) -> Text? {
  _ = plan_stored(schema, rows, body) catch BadRows(bad) { return "{bad}" }
  none
}

test "a row fails if it only has a value in a lookalike of a column" {
  body = each(`{"lines": [{"id": 10}, {"quantity": 1}]}`, `{}`)
  expect fault(payments.rows(line_11: `{"id": 11, "orderId": 1}`), body)
    == "a row of lines has orderId in place of order_id"
  expect fault(payments.rows(line_11: `{"id": 11, "order_id": 1, "UnitPrice": 5}`), body)
    == "a row of lines has UnitPrice in place of unit_price"
  expect fault(payments.rows(payment_8: `{"id": 8, "line-id": 10}`), body)
    == "a row of payments has line-id in place of line_id"
}

test "a null counts as no value, and a misspelled key is reported with both names" {
  expect fault(payments.rows(line_11: `{"id": 11, "order_id": null, "orderId": 1}`))
    == "a row of lines has orderId in place of order_id"
  expect fault(payments.rows(line_11: `{"ID": 11, "order_id": 1}`))
    == "a row of lines has ID in place of id"
}

test "a lookalike does no harm if it's null or its column has a value, and nor does a missing one" {
  line_11 = `{"id": 11, "order_id": 1, "orderId": 2, "createdAt": "May", "unitPrice": null}`
  rows = payments.rows(line_11) + parse_rows(`{"lines": [{"id": 14, "quantity": 1}]}`)
  expect plan_stored(payments.schema(), rows, `{"lines": [{"id": 10}]}`) == ["delete lines 11"]
}

test "a relation's field isn't a column, and nor is a column of another table" {
  line_11 = `{"id": 11, "order_id": 1, "Payments": 2, "lineId": 10, "Note": "a"}`
  expect fault(payments.rows(line_11)) is none
}

test "a column that the schema names isn't a lookalike, and only ASCII case, _ and - are ignored" {
  schema = Schema("orders", [Table { name: "orders", columns: ["due_on", "dueOn", "größe"] }])
  rows = parse_rows(`{"orders": [{"id": 1, "dueOn": 1, "due on": 1, "GRÖßE": 1}]}`)
  expect fault(rows, `{}`, schema) is none
  expect fault(parse_rows(`{"orders": [{"id": 1, "dueOn": 1, "DUE_ON": 1}]}`), `{}`, schema)
    == "a row of orders has DUE_ON in place of due_on"
}

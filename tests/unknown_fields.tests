// A refusal repeats none of the client's text but a short, plain field name.
import json
import nested { Refused, Schema, Table }

import ./support/helpers { parse_rows, plan_stored, refusal }
import ./support/payments

fn save(body: Str) -> List<Text> { plan_stored(payments.schema(), payments.rows(), body) }

fn with_field(name: Str) -> Text { json.object().put(name, 1).finish() }

test "an unknown field's name isn't shown unless it's short and plain" {
  name =
    each("<script>", "a\nb", "", "lines[0].quantity", "größe", "a".repeat(65), "a".repeat(1 << 20))
  expect refusal(() => save(with_field(name))) == "? isn't a known field"
}

test "the rest of an unknown field's path is shown" {
  expect refusal(() => save(`{"lines": [{"id": 10, "a b": 1}]}`))
    == "lines[0].? isn't a known field"
}

test "a short, plain name is shown whole" {
  expect refusal(() => save(`{"lines": [{"id": 10, "Unit-price_2": 1}]}`))
    == "lines[0].Unit-price_2 isn't a known field"
  name = each("a", "-", "a".repeat(64))
  expect refusal(() => save(with_field(name))) == "{name} isn't a known field"
}

test "a name that the schema declares is shown, however it's spelled" {
  schema = Schema("orders", [Table { name: "orders", read_only: ["größe"] }])
  expect plan_stored(schema, parse_rows(`{"orders": [{"id": 1}]}`), `{"größe": 1}`) fails Refused {
    path: "größe",
    reason: :read_only,
  }
}

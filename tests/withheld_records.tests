// Shared records that are linked already, but that the caller didn't pass in.
import nested { Refused }

import ./support/helpers { fill, nest, plan_stored }
import ./support/shop { shipping_rows, shipping_schema }

fn save(body: Str) -> List<Text> { plan_stored(shipping_schema(), shipping_rows(), body) }

test "a withheld record that's linked through a join table can be sent back with its columns" {
  tags = `[{"id": 1, "name": "rush"}, {"id": 7, "name": "old"}]`
  expect save(fill(`{"tags": ?}`, [tags])) == []
  expect save(fill(`{"note": "b", "tags": ?}`, [tags])) == [`update orders 1 (note="b")`]
}

test "a withheld record that's linked through a column can be sent back with its columns" {
  expect save(`{"shipped": [{"id": 10, "product": {"id": 5, "name": "anything"}}]}`) == []
}

test "a withheld record's columns are ignored, whatever they hold" {
  past_max_depth = nest(`[?]`, 1000, `{"a": 1, "a": 2}`)
  name = each(`null`, `false`, `1e99999999999999999999`, `"\ud83d"`, `{"id": 8}`, past_max_depth)
  expect save(fill(`{"tags": [1, {"id": 7, "name": ?}]}`, [name])) == []
}

test "a withheld record's unknown field is refused" {
  expect save(`{"tags": [1, {"id": 7, "nope": 1}]}`) fails Refused {
    path: "tags[1].nope",
    reason: :unknown_field,
  }
}

test "a record that's passed in beside a withheld one has to match" {
  expect save(`{"tags": [{"id": 1, "name": "slow"}, 7]}`) fails Refused {
    path: "tags[0].name",
    reason: :read_only,
  }
}

test "a new link to a withheld record is refused, even if another row has it" {
  product = `{"saved": [{"id": 11, "product": {"id": 5, "name": "anything"}}]}`
  expect save(product) fails Refused { path: "saved[0].product", reason: :not_found }

  tag = `{"tags": [1, 7, {"id": 8, "name": "x"}]}`
  expect save(tag) fails Refused { path: "tags[2]", reason: :not_found }
}

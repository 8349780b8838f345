// What happens to owned children that a submission doesn't mention.
import nested { OwnedPolicy, Refused, Schema }

import ./support/helpers { fill, plan_stored }
import ./support/shop { menu_rows, menu_schema, schema }

const without_line_10 = `{"lines": [{"id": 11}]}`

fn save(policies: Schema, body: Str) -> List<Text> { plan_stored(policies, shop.rows(), body) }

test "a list that's left out changes nothing, whatever its policy" {
  policy = each(OwnedPolicy.all)
  expect save(schema(policy, policy), each(`{}`, `{"lines": [{"id": 10}, {"id": 11}]}`)) == []
}

test "an empty list follows its policy" {
  body = `{"lines": [{"id": 10, "options": []}, {"id": 11}]}`
  expect save(schema(options: :delete), body) == ["delete options 100"]
  expect save(schema(options: :detach), body) == ["update options 100 (line_id=null)"]
  expect save(schema(options: :keep), body) == []
  expect save(schema(options: :refuse), body) fails Refused {
    path: "lines[0].options",
    reason: :cant_remove,
  }
}

test "an empty list that omits nothing isn't refused" {
  expect save(schema(options: :refuse), `{"lines": [{"id": 10}, {"id": 11, "options": []}]}`) == []
}

test "a deleted row's children go first, each by its own policy" {
  expect save(schema(), without_line_10) == ["delete options 100", "delete lines 10"]
  expect save(schema(options: :detach), without_line_10)
    == ["update options 100 (line_id=null)", "delete lines 10"]
  expect save(schema(options: each(:keep, :refuse)), without_line_10) fails Refused {
    path: "lines",
    reason: :cant_remove,
  }
}

test "a detached row takes its children with it" {
  expect save(schema(lines: :detach), without_line_10) == ["update lines 10 (order_id=null)"]
}

test "a removal comes before an insert, so that the new row can reuse its unique values" {
  body = `{"lines": [{"id": 10}, {"id": 11, "wrap": {}}]}`
  expect save(schema(), body) == ["delete wraps 7", "insert wraps $0 (line_id=11)"]
}

test "a single child is removed by null, or by being replaced" {
  body = `{"lines": [{"id": 10}, {"id": 11, "wrap": ?}]}`
  expect save(schema(), fill(body, ["null"])) == ["delete wraps 7"]
  expect save(schema(wrap: :refuse), fill(body, [each("null", `{}`)])) fails Refused {
    path: "lines[1].wrap",
    reason: :cant_remove,
  }
}

test "a child moves out before its old parent is deleted, whatever its policy" {
  body = `{"lines": [{"id": 11}, {"options": [{"id": 100}]}]}`
  expect save(schema(options: each(OwnedPolicy.all)), body)
    == ["insert lines $0 (order_id=1)", "update options 100 (line_id=$0)", "delete lines 10"]
}

test "a moved child keeps its own children" {
  expect plan_stored(menu_schema(), menu_rows(), `{"items": [{"id": 2}]}`)
    == ["update items 2 (menu_id=1, item_id=null)", "delete items 1"]
}

test "every deleted ancestor waits for a move" {
  expect plan_stored(menu_schema(), menu_rows(), `{"items": [{"id": 3}]}`)
    == ["update items 3 (menu_id=1, item_id=null)", "delete items 2", "delete items 1"]
}

// Moving a child from one policy to another.
import nested { OwnedPolicy, Refused, Schema }

import ./support/helpers { parse_rows, plan_stored }
import ./support/shop { shipping_rows, shipping_schema }
import ./support/warehouse { Policies }

const save_shipped_line = `{"saved": [{"id": 11}, {"id": 10}]}`

fn save(body: Str, schema: Schema = shipping_schema()) -> List<Text> {
  plan_stored(schema, shipping_rows(), body)
}

test "a child that can't be removed can't move to where it could be" {
  schema = shipping_schema(shipped: each(:refuse, :keep), saved: each(:delete, :detach))
  body = each(save_shipped_line, `{"shipped": [], "saved": [{"id": 11}, {"id": 10}]}`)
  expect save(body, schema) fails Refused { path: "saved[1]", reason: :cant_remove }
}

test "a child that can't be removed can move to where it still can't be" {
  schema = shipping_schema(shipped: each(:refuse, :keep), saved: each(:refuse, :keep))
  expect save(save_shipped_line, schema) == ["update lines 10 (saved_in=1, shipped_in=null)"]
  expect save(`{"returned": [{"id": 10}]}`) == ["update lines 10 (returned_in=1, shipped_in=null)"]
}

test "a child that can't be removed can move to the same relation of a stored or a new parent" {
  expect save(`{"shipped": [{"id": 10, "options": [{"id": 100}]}], "saved": []}`)
    == ["update options 100 (line_id=10)", "delete lines 11"]
  expect save(`{"saved": [{"options": [{"id": 100}]}]}`)
    == ["insert lines $0 (saved_in=1)", "update options 100 (line_id=$0)", "delete lines 11"]
}

test "a child that can be removed can move anywhere, unless that takes a held child to :detach" {
  shipped = each(OwnedPolicy.all)
  saved = each(OwnedPolicy.delete, :detach)
  schema = shipping_schema(shipped, saved)
  body = `{"shipped": [{"id": 10}, {"id": 11}]}`
  moved: List<Text> = ["update lines 11 (shipped_in=1, saved_in=null)"]
  expect plan_stored(schema, shipping_rows().filter(row => row.table != "options"), body) == moved

  // Line 11's option is under :refuse.
  if saved == :delete and shipped == :detach {
    expect save(body, schema) fails Refused { path: "shipped[1]", reason: :cant_remove }
  } else {
    expect save(body, schema) == moved
  }
}

test "a refusal doesn't show the policy of someone else's child" {
  expect save(`{"saved": [{"id": 11}, {"id": 20}]}`) fails Refused {
    path: "saved[1]",
    reason: :not_owned,
  }
}

// The box has items 1 and 2, and item 3 is the lid of item 1.
fn repack(body: Str, items: OwnedPolicy, lid: OwnedPolicy) -> List<Text> {
  policies = Policies { owned: [items, items, lid], color: :unlink, tags: :unlink }
  rows = parse_rows(`{"boxes": [{"id": 1}], "items": [{"id": 1, "box_id": 1}]}`)
    + parse_rows(`{"items": [{"id": 2, "box_id": 1}, {"id": 3, "lid_of": 1}]}`)
  plan_stored(policies.schema(), rows, body)
}

test "a single child that can't be removed can't move to where it could be" {
  body = each(`{"items": [{"id": 3}, {"id": 1}]}`, `{"items": [{"id": 3}, {"id": 1, "lid": null}]}`)
  expect repack(body, items: each(:delete, :detach), lid: :refuse) fails Refused {
    path: "items[0]",
    reason: :cant_remove,
  }
}

test "a child that can't be removed can't become a single child that could be" {
  body =
    each(`{"items": [{"id": 1, "lid": {"id": 2}}]}`, `{"items": [{"lid": {"id": 2}}, {"id": 1}]}`)
  expect repack(body, items: each(:refuse, :keep), lid: each(:delete, :detach)) fails Refused {
    path: "items[0].lid",
    reason: :cant_remove,
  }
}

test "a move is refused where the child is named, even if its old list omits another" {
  body = `{"items": [{"lid": {"id": 2}}]}`
  expect repack(body, items: :refuse, lid: :delete) fails Refused {
    path: "items[0].lid",
    reason: :cant_remove,
  }
}

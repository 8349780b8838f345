// A child under :refuse or :keep, with no row under :detach above it, can't be put below one.
import nested { OwnedPolicy, OwnedRelation, Refused, Schema, Table }

import ./support/helpers { parse_rows, plan_stored }
import ./support/payments

fn save(body: Str, policy: OwnedPolicy = :refuse) -> List<Text> {
  plan_stored(payments.schema(policy), payments.rows(), body)
}

test "a held child can't move below a row that can be detached" {
  policy = each(OwnedPolicy.refuse, :keep)
  to_stored = `{"saved": [{"id": 12}, {"id": 13, "payments": [{"id": 7}]}]}`
  expect save(to_stored, policy) fails Refused {
    path: "saved[1].payments[0]",
    reason: :cant_remove,
  }

  to_new = `{"saved": [{"id": 12}, {"id": 13}, {"payments": [{"id": 8}]}]}`
  expect save(to_new, policy) fails Refused { path: "saved[2].payments[0]", reason: :cant_remove }
}

test "a row can't take a held child to where it could be detached" {
  policy = each(OwnedPolicy.refuse, :keep)
  expect save(`{"saved": [{"id": 12}, {"id": 13}, {"id": 10}]}`, policy) fails Refused {
    path: "saved[2]",
    reason: :cant_remove,
  }

  body = `{"saved": [{"id": 12}, {"id": 13}, {"id": 10, "payments": [{"id": 8}]}]}`
  expect save(body, policy) fails Refused { path: "saved[2].payments[0]", reason: :cant_remove }
}

test "a held child can move to where it's still held, and its old owner can then be saved" {
  expect save(`{"lines": [{"id": 10}, {"id": 11, "payments": [{"id": 7}]}]}`)
    == ["update payments 7 (line_id=11, order_id=null)"]
  expect save(`{"payments": [{"id": 7}, {"id": 8}], "saved": [{"id": 12}, {"id": 13}, {"id": 10}]}`)
    == [
      "update payments 8 (order_id=1, line_id=null)",
      "update lines 10 (saved_in=1, order_id=null)",
    ]
}

test "a child that's already below a row under :detach moves, and goes along with it" {
  expect save(`{"saved": [{"id": 12}, {"id": 13, "payments": [{"id": 9}]}]}`)
    == ["update payments 9 (line_id=13)"]
  expect save(`{"saved": []}`).sorted()
    == ["update lines 12 (saved_in=null)", "update lines 13 (saved_in=null)"]
}

test "someone else's key is refused before a held child's move" {
  expect save(`{"saved": [{"id": 10}, {"id": 99}]}`) fails Refused {
    path: "saved[1]",
    reason: :not_owned,
  }
}

test "a held child's move is refused before what a list omits" {
  body = each(`{"payments": [], "saved": [{"id": 10}]}`, `{"saved": [{"id": 10, "payments": []}]}`)
  expect save(body) fails Refused { path: "saved[0]", reason: :cant_remove }
}

test "of two refused moves, the first is reported" {
  expect save(`{"saved": [{"id": 13, "payments": [{"id": 7}]}, {"id": 10}]}`) fails Refused {
    path: "saved[0].payments[0]",
    reason: :cant_remove,
  }

  expect save(`{"saved": [{"id": 10}, {"id": 13, "payments": [{"id": 7}]}]}`) fails Refused {
    path: "saved[0]",
    reason: :cant_remove,
  }
}

// Each folder owns `folders`, `loose` ones and `locked` ones. Folder 1 has 2, which has 3, which
// has 4 locked in it. Folder 1 also has 5 as a loose one, and is itself a loose one of folder 9.
fn refile(body: Str) -> List<Text> {
  owns = [
    folders_in("folders", :delete),
    folders_in("loose", :detach),
    folders_in("locked", :refuse),
  ]
  rows = parse_rows(`{"folders": [{"id": 9}, {"id": 1, "loose_in": 9}, {"id": 5, "loose_in": 1}]}`)
    + parse_rows(`{"folders": [{"id": 2, "folders_in": 1}, {"id": 3, "folders_in": 2}]}`)
    + parse_rows(`{"folders": [{"id": 4, "locked_in": 3}]}`)
  plan_stored(Schema("folders", [Table { name: "folders", owns }]), rows, body)
}

fn folders_in(field: Str, omitted: OwnedPolicy) -> OwnedRelation {
  OwnedRelation { field, table: "folders", parent_column: "{field}_in", omitted }
}

test "the refusal is at the nearest named row, however far up that or the :detach is" {
  expect refile(`{"loose": [{"id": 2}]}`) fails Refused { path: "loose[0]", reason: :cant_remove }
  expect refile(
    `{"loose": [{"id": 5, "folders": [{"id": 2, "folders": [{"id": 3}]}]}]}`
  ) fails Refused { path: "loose[0].folders[0].folders[0]", reason: :cant_remove }
}

test "it makes no difference that the submitted parent is under :detach" {
  expect refile(`{"locked": [{"id": 4}]}`) == ["update folders 4 (locked_in=1)"]
}

// Matching, adding and moving owned children.
import nested { BadRows, Refused }

import ./support/helpers { fill, nest, parse_rows, plan_new, plan_stored }
import ./support/shop { menu_rows, menu_schema }

fn save(body: Str) -> List<Text> { plan_stored(shop.schema(), shop.rows(), body) }

test "children are matched by key, and not by position" {
  expect save(`{"lines": [{"id": 11}, {"id": 10, "count": 1}]}`) == []
  expect save(`{"lines": [{"id": 11}, {"id": 10, "count": 2}]}`) == ["update lines 10 (count=2)"]
}

test "a new child points at its parent's key or placeholder" {
  expect save(`{"lines": [{"id": 10, "wrap": {}}, {"id": 11}, {"options": [{"size": 3}]}]}`) == [
    "insert wraps $0 (line_id=10)",
    "insert lines $1 (order_id=1)",
    "insert options $2 (line_id=$1, size=3)",
  ]

  expect plan_new(shop.schema(), [], `{"lines": [{}]}`)
    == ["insert orders $0 ()", "insert lines $1 (order_id=$0)"]
}

test "a key that's someone else's, nobody's or unused gets the same refusal" {
  key = each("20", "30", "99", "1", "100", `"10"`)
  expect save(fill(`{"lines": [{"id": ?}]}`, [key])) fails Refused {
    path: "lines[0]",
    reason: :not_owned,
  }
}

test "someone else's key is refused at any depth, and under a new parent" {
  body = each(
    `{"lines": [{"id": 10, "options": [{"id": 200}]}]}`,
    `{"lines": [{"options": [{"id": 200}]}]}`,
  )
  expect save(body) fails Refused { path: "lines[0].options[0]", reason: :not_owned }
  expect plan_new(shop.schema(), shop.rows(), `{"lines": [{"id": 10}]}`) fails Refused {
    path: "lines[0]",
    reason: :not_owned,
  }
}

test "a refusal's path leads to the row that caused it" (positions: List<u8>) {
  var body = `{"id": 99}`, steps = List<Text>()
  for position in [u8(2)] + positions.first_items(10) {
    body = fill(`{"items": [?, {}]}`, [(List.filled(position, `{}`) + [body]).join(", ")])
    steps.insert(0, "items[{position}]")
  }

  expect plan_stored(menu_schema(), menu_rows(), body) fails Refused {
    path: steps.join("."),
    reason: :not_owned,
  }
}

test "a refusal doesn't show what someone else's row holds" {
  body = each(`{"lines": [{"id": 20, "price": 5}]}`, `{"lines": [{"id": 20, "price": 6}]}`)
  expect save(body) fails Refused { path: "lines[0]", reason: :not_owned }
}

test "a child moves to the parent that mentions it" {
  expect save(`{"lines": [{"id": 10, "options": []}, {"id": 11, "options": [{"id": 100}]}]}`)
    == ["update options 100 (line_id=11)"]
  expect save(`{"lines": [{"id": 10}, {"id": 11}, {"options": [{"id": 100, "size": 2}]}]}`)
    == ["insert lines $0 (order_id=1)", "update options 100 (line_id=$0, size=2)"]
}

fn move_option(echoed_line: Int) -> List<Text> {
  option = fill(`{"id": 100, "line_id": ?}`, ["{echoed_line}"])
  save(fill(`{"lines": [{"id": 10}, {"id": 11, "options": [?]}]}`, [option]))
}

test "a moved child may echo its old parent's key or its new one's, and no other" {
  expect move_option(each(10, 11)) == ["update options 100 (line_id=11)"]
  expect move_option(20) fails Refused { path: "lines[1].options[0].line_id", reason: :read_only }
}

test "a parent and its child can change places, and each leaves its old relation" {
  body = `{"items": [{"id": 2, "items": [{"id": 1}, {"id": 3}]}]}`
  expect plan_stored(menu_schema(), menu_rows(), body)
    == ["update items 2 (menu_id=1, item_id=null)", "update items 1 (item_id=2, menu_id=null)"]
}

test "a child that moves to another relation may echo its old parent column as null" {
  body = each(
    `{"items": [{"id": 1}, {"id": 3, "menu_id": null, "item_id": 2}]}`,
    `{"items": [{"id": 1}, {"id": 3, "menu_id": 1, "item_id": null}]}`,
  )
  expect plan_stored(menu_schema(), menu_rows(), body)
    == ["update items 3 (menu_id=1, item_id=null)"]
}

test "a child that stays in its relation can't echo its parent column as null" {
  body = `{"items": [{"id": 1, "menu_id": null}]}`
  expect plan_stored(menu_schema(), menu_rows(), body) fails Refused {
    path: "items[0].menu_id",
    reason: :read_only,
  }
}

test "a row can't be mentioned twice, or be put inside itself" {
  expect save(`{"lines": [{"id": 10}, {"id": 10}]}`) fails Refused {
    path: "lines[1]",
    reason: :repeated,
  }

  expect plan_stored(menu_schema("items"), menu_rows(), `{"items": [{"id": 1}]}`) fails Refused {
    path: "items[0]",
    reason: :repeated,
  }
}

test "a submitted parent stays with its own owner" {
  expect plan_stored(menu_schema("items"), menu_rows(), `{"items": [{"id": 2}]}`) == []
}

test "a relation of the wrong shape is refused" {
  expect save(each(`{"lines": null}`, `{"lines": {}}`)) fails Refused {
    path: "lines",
    reason: :not_a_list,
  }

  expect save(each(`{"lines": [10]}`, `{"lines": [null]}`)) fails Refused {
    path: "lines[0]",
    reason: :not_an_object,
  }

  expect save(`{"lines": [{"wrap": []}]}`) fails Refused {
    path: "lines[0].wrap",
    reason: :not_an_object,
  }
}

test "what the JSON parser left unread is refused, and not taken as left out" {
  body = nest(`{"items": [?]}`, 60, "")
  expect plan_new(menu_schema(), [], body) fails Refused { reason: :too_deep, .. }
}

test "a child that's passed twice is still one child" {
  expect plan_stored(shop.schema(), shop.rows() + shop.rows(), `{"lines": [{"id": 10}]}`)
    == ["delete wraps 7", "delete lines 11"]
}

test "a stored child whose parent column isn't a key isn't taken for nobody's" {
  rows = shop.rows() + parse_rows(`{"options": [{"id": 101, "line_id": {"value": 10}}]}`)
  expect plan_stored(shop.schema(), rows, `{"lines": []}`) fails BadRows.no_key(_, "line_id")
}

test "stored rows that don't form a tree are the program's fault" {
  cycle = parse_rows(`{"items": [{"id": 1, "item_id": 2}, {"id": 2, "item_id": 1}]}`)
  expect plan_stored(menu_schema("items"), cycle, `{}`) fails BadRows.owns_itself(_)

  disputed = menu_rows() + parse_rows(`{"items": [{"id": 4, "menu_id": 9, "item_id": 1}]}`)
  expect plan_stored(menu_schema(), disputed, `{}`) fails BadRows.several_owners(_)

  crowded = shop.rows() + parse_rows(`{"wraps": [{"id": 8, "line_id": 11}]}`)
  expect plan_stored(shop.schema(), crowded, `{}`) fails BadRows.several_children(_, "wrap")
}

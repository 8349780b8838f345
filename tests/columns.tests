// A parent with no relations.
import json { Json }
import nested { BadRows, Cell, Refused, Row, Schema, Submission, Table }

import ./support/helpers { fill, parse_rows, plan_new, plan_stored }

const orders =
  `{"orders": [{"id": 1, "note": "hi", "tip": 1.50, "number": 3, "is_paid": false}, {"id": 2}]}`

fn schema() -> Schema {
  Schema("orders", [Table { name: "orders", columns: ["note", "tip"], read_only: ["number"] }])
}

fn save(body: Str, rows: Str = orders) -> List<Text> {
  plan_stored(schema(), parse_rows(rows), body)
}

test "only the columns that differ are written" {
  expect save(each(`{}`, `{"id": 1, "note": "hi", "tip": 1.5, "number": 3}`)) == []
  expect save(`{"note": "bye", "tip": 1.5}`) == [`update orders 1 (note="bye")`]
  expect save(`{"note": null}`) == ["update orders 1 (note=null)"]
}

test "a new parent is inserted" {
  expect plan_new(schema(), [], `{"id": null, "tip": 2, "number": null}`)
    == ["insert orders $0 (tip=2)"]
}

test "the body can't choose which parent is edited" {
  expect save(`{"id": 2}`) fails Refused { path: "id", reason: :read_only }
  expect plan_new(schema(), parse_rows(orders), `{"id": 2}`) fails Refused {
    path: "id",
    reason: :read_only,
  }
}

test "a read-only column can't be changed" {
  expect save(`{"number": 2}`) fails Refused { path: "number", reason: :read_only }
  expect plan_new(schema(), [], `{"number": 2}`) fails Refused {
    path: "number",
    reason: :read_only,
  }
}

test "an undeclared column is refused, so its value can't be set or guessed" {
  body = each(`{"is_paid": true}`, `{"is_paid": false}`)
  expect save(body) fails Refused { path: "is_paid", reason: :unknown_field }
}

test "a body of the wrong shape is refused" {
  expect save(each("[]", "null", "1")) fails Refused { path: "", reason: :not_an_object }
  expect save(each(`{"id": 1.5}`, `{"id": [1]}`)) fails Refused { path: "id", reason: :not_a_key }
}

test "a parent that isn't stored is refused" {
  expect save(`{}`, `{}`) fails Refused { path: "", reason: :not_found }
}

test "rows have to fit the schema, but may be repeated" {
  expect save(`{}`, `{"order": [{"id": 1}]}`) fails BadRows.unknown_table("order")
  expect save(`{}`, `{"orders": [{}]}`) fails BadRows.no_key("orders", "id")
  expect save(`{}`, `{"orders": [{"id": 1}, {"id": 1, "tip": 1}]}`) fails BadRows.conflicting_rows(
    _
  )
  expect save(`{}`, `{"orders": [{"id": 1}, {"id": 1}]}`) == []
}

test "a repeated row may spell a null as a missing column" {
  expect save(`{}`, `{"orders": [{"id": 1, "note": null}, {"id": 1}]}`) == []
  expect save(`{}`, `{"orders": [{"id": 1}, {"id": 2}, {"id": 2, "note": null}]}`) == []
}

data NotedOrder is Json { id: Int, note: json.RawJson }

test "a stored JSON column is read and resubmitted, even if it repeats a name" {
  // A parser takes the second for a repeat too, except below its `max_depth`.
  note = each(`{"a": 1, "a": 2}`, `{"\ud83d": 1, "\ud83e": 2}`)
  row = Row("orders", NotedOrder { id: 1, note: json.decode<json.RawJson>(note) })
  options = json.Options { max_depth: 1, keep_deeper_raw: true }
  body = json.parse_with(fill(`{"note": ?}`, [note]), options)
  expect nested.plan(Submission.for_stored(schema(), :int(1), body.root()), [row]).is_empty()
}

test "a key can be a text, in a column of any name" {
  pages = Schema("pages", [Table { name: "pages", key_column: "slug", columns: ["title"] }])
  submission = Submission.for_stored(pages, :text("home"), json.parse(`{"title": "Hi"}`).root())
  writes = nested.plan(submission, parse_rows(`{"pages": [{"slug": "home"}]}`))
  expect writes is [:update(page)] and page.key_column == "slug" and page.key == :text("home")

  inserts = nested.plan(Submission.for_new(pages, json.parse(`{}`).root()), [])
  expect inserts is [:insert(new_page)] and new_page.key_column == "slug"
}

test "a placeholder is replaced by the key of its insert" {
  cells: Map<Text, Cell> =
    Map.of_pairs([("line_id", Cell.placeholder(1)), ("count", Cell.value(:int(0)))])
  resolved = nested.resolve(cells, [:int(70), :text("b")])
  expect resolved.keys() == ["line_id", "count"] and resolved.values() == [:text("b"), :int(0)]
}

expect "{Refused { path: "lines[0].price", reason: :read_only }}"
  == "lines[0].price can't be changed"

expect "{Refused { path: "", reason: :not_found }}" == "the submitted record wasn't found"

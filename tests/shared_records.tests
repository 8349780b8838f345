// Pointing at shared records, through a column or a join table.
import json
import nested {
  BadRows, Join, OwnedPolicy, OwnedRelation, Refused, Row, Schema, SharedPolicy, SharedRelation,
  Submission, Table,
}

import ./support/helpers { parse_rows, plan_new, plan_stored, refusal }

fn tags_via(table: Str, parent_column: Str, omitted: SharedPolicy) -> SharedRelation {
  join = Join { table, parent_column, shared_column: "tag_id" }
  SharedRelation { field: "tags", table: "tags", via: :join(join), omitted }
}

// A post has an author and tags, and owns photos that have tags too.
fn blog(
  omitted: SharedPolicy = :unlink,
  can_create: Bool = false,
  photos: OwnedPolicy = :delete,
) -> Schema {
  author = SharedRelation {
    field: "author",
    table: "users",
    via: :column("author_id"),
    omitted: if omitted == :keep { :unlink } else { omitted },
    can_create,
  }

  Schema("posts", [
    Table {
      name: "posts",
      owns: [
        OwnedRelation {
          field: "photos",
          table: "photos",
          parent_column: "post_id",
          omitted: photos,
        },
      ],
      shares: [author, SharedRelation { ..tags_via("post_tags", "post_id", omitted), can_create }],
    },
    Table { name: "photos", shares: [tags_via("photo_tags", "photo_id", omitted)] },
    Table { name: "users", columns: ["name"] },
    Table { name: "tags", columns: ["label"] },
  ])
}

// Tag 6 is linked, but wasn't passed in.
fn rows() -> List<Row> {
  parse_rows(`{"posts": [{"id": 1, "author_id": "ann"}], "photos": [{"id": 1, "post_id": 1}]}`)
    + parse_rows(`{"users": [{"id": "ann", "name": "Ann", "pin": 1234}, {"id": "bo"}]}`)
    + parse_rows(`{"tags": [{"id": 5, "label": "owls"}, {"id": 7}]}`)
    + parse_rows(`{"post_tags": [{"post_id": 1, "tag_id": 5}, {"post_id": 1, "tag_id": 6}]}`)
    + parse_rows(`{"post_tags": [{"post_id": 2, "tag_id": 7}, {"post_id": 2, "tag_id": 8}]}`)
    + parse_rows(`{"photo_tags": [{"photo_id": 1, "tag_id": 7}]}`)
}

fn save(body: Str, schema: Schema = blog()) -> List<Text> { plan_stored(schema, rows(), body) }

test "stored links write nothing, as keys or objects, in any order" {
  expect save(each(`{}`, `{"author": "ann", "tags": [6, 5, 6]}`), blog(each(SharedPolicy.all)))
    == []
  expect save(`{"author": {"id": "ann"}, "tags": [{"id": 5, "label": "owls"}, {"id": 6}]}`) == []
}

test "only the links that differ are written, and each only once" {
  expect save(`{"tags": [7, 5, 7]}`)
    == ["unlink post_tags (post_id=1, tag_id=6)", "link post_tags (post_id=1, tag_id=7)"]
}

test "an empty list follows its policy, and deletes no record" {
  expect save(`{"tags": []}`)
    == ["unlink post_tags (post_id=1, tag_id=5)", "unlink post_tags (post_id=1, tag_id=6)"]
  expect save(`{"tags": []}`, blog(:keep)) == []
  expect save(`{"tags": []}`, blog(:refuse)) fails Refused { path: "tags", reason: :cant_remove }
}

test "a column is pointed at another record or cleared, if its policy allows" {
  expect save(`{"author": "bo"}`) == [`update posts 1 (author_id="bo")`]
  expect save(`{"author": null}`) == ["update posts 1 (author_id=null)"]
  body = each(`{"author": "bo"}`, `{"author": null}`)
  expect save(body, blog(:refuse)) fails Refused { path: "author", reason: :cant_remove }
}

test "a new link needs a record that the caller passed in" {
  expect save(`{"tags": [5, 8]}`) fails Refused { path: "tags[1]", reason: :not_found }
  expect save(`{"author": "cy"}`) fails Refused { path: "author", reason: :not_found }
  expect save(`{"photos": [{"id": 1, "tags": [6]}]}`) fails Refused { reason: :not_found, .. }
}

test "a shared record can't be changed, and its hidden columns can't be guessed" {
  expect save(`{"tags": [{"id": 5, "label": "bats"}]}`) fails Refused {
    path: "tags[0].label",
    reason: :read_only,
  }

  expect save(`{"tags": [{"id": 6, "label": "bats"}]}`)
    == ["unlink post_tags (post_id=1, tag_id=5)"]
  expect save(`{"author": {"id": "ann", "pin": 1234}}`) fails Refused { reason: :unknown_field, .. }
}

test "a shared record is created only where that's allowed, and before what points at it" {
  body = `{"tags": [{"label": "bats"}], "author": {"name": "Cy"}}`
  expect save(body) fails Refused { path: "author", reason: :cant_create }
  expect plan_new(blog(can_create: true), [], body) == [
    `insert users $0 (name="Cy")`,
    `insert tags $1 (label="bats")`,
    "insert posts $2 (author_id=$0)",
    "link post_tags (post_id=$2, tag_id=$1)",
  ]
}

test "a deleted row loses its links first, and a detached row keeps them" {
  expect save(`{"photos": []}`, blog(each(SharedPolicy.all)))
    == ["unlink photo_tags (photo_id=1, tag_id=7)", "delete photos 1"]
  expect save(`{"photos": []}`, blog(photos: :detach)) == ["update photos 1 (post_id=null)"]
}

test "a relation of the wrong shape is refused" {
  expect save(each(`{"tags": null}`, `{"tags": 5}`)) fails Refused { reason: :not_a_list, .. }
  expect save(each(`{"tags": [null]}`, `{"author": []}`)) fails Refused { reason: :not_a_key, .. }
}

test "a submission says which shared records to load" {
  body = json.parse(`{"author": "bo", "tags": [5, {}, {"id": 9}], "photos": [{"tags": [9, 4]}]}`)
  submission = Submission.for_new(blog(can_create: true), body.root())
  expect submission.shared_keys("tags") == [:int(5), :int(9), :int(4)]
  expect submission.shared_keys("users") == [:text("bo")]
}

test "a stored link needs both of its keys" {
  broken = rows() + parse_rows(`{"post_tags": [{"post_id": 1}]}`)
  expect plan_stored(blog(), broken, `{}`) fails BadRows.no_key("post_tags", "tag_id")
}

test "a stored pointer that isn't a key can't be cleared against its policy" {
  post = parse_rows(`{"posts": [{"id": 1, "author_id": 9223372036854775808}]}`)
  expect plan_stored(blog(:refuse), post, `{"author": null}`) fails BadRows.no_key(_, "author_id")
}

test "a parent may link itself, but can't change another row of its own table" {
  manager = SharedRelation {
    field: "manager",
    table: "employees",
    via: :column("manager_id"),
    omitted: :unlink,
  }

  schema = Schema("employees", [Table { name: "employees", columns: ["name"], shares: [manager] }])
  staff = parse_rows(`{"employees": [{"id": 1, "name": "Ann"}, {"id": 2, "name": "Bo"}]}`)
  expect plan_stored(schema, staff, `{"manager": 1}`) == ["update employees 1 (manager_id=1)"]
  expect refusal(() => plan_stored(schema, staff, `{"manager": {"id": 2, "name": "Cy"}}`))
    == "manager.name can't be changed"
}

// A body can't make the package use memory that's out of proportion to its size.
import json
import nested { Join, OwnedRelation, Refused, Schema, SharedRelation, Submission, Table }
import tasks

import ./helpers { parse_rows }

// A folder owns folders, and has tags.
fn schema() -> Schema {
  folders = OwnedRelation {
    field: "folders",
    table: "folders",
    parent_column: "folder_id",
    omitted: :delete,
  }

  tags = SharedRelation {
    field: "tags",
    table: "tags",
    via: :join(Join { table: "folder_tags", parent_column: "folder_id", shared_column: "tag_id" }),
    omitted: :unlink,
    can_create: true,
  }

  Schema("folders", [
    Table { name: "folders", columns: ["note"], owns: [folders], shares: [tags] },
    Table { name: "tags" },
  ])
}

// Returns how many writes the body needs. The test fails if planning them takes more than a few
// kilobytes for each of the body's values, and a few copies of its text.
fn count_writes(source: Str) -> Int {
  body = json.parse_with(source, json.Options { max_depth: 10_000 })
  rows = parse_rows(`{"folders": [{"id": 1}], "tags": [{"id": 5}]}`)
  value_count = source.count("\{") + source.count(",")
  limits = tasks.Limits { memory: (1 << 20) + 3000 * value_count + 20 * source.size }
  tasks.isolated(limits, f: () => {
    nested.plan(Submission.for_stored(schema(), :int(1), body.root()), rows).size
  })
}

fn inside_folders(depth: Size, folder: Str) -> Text {
  `{"folders":[`.repeat(depth) + folder + `]}`.repeat(depth)
}

test "a long key isn't copied for each of its row's children" {
  folder = json.object().put("id", "k".repeat(30_000)).raw_list("folders", List.filled(5000, `{}`))
  expect count_writes(inside_folders(1, folder.finish())) fails Refused {
    path: "folders[0]",
    reason: :not_owned,
  }
}

test "a long path isn't copied for each row that's below it" {
  folder = json.object().raw_list("folders", List.filled(5000, `{}`))
  expect count_writes(inside_folders(2000, folder.finish())) == 7000
}

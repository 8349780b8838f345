// A body can't make the package use memory that's out of proportion to its size.
import json
import nested { Join, OwnedRelation, Refused, Schema, SharedRelation, Submission, Table }
import tasks

import ./support/helpers { nest, parse_rows }

// A folder owns folders, and has tags.
fn schema(position_column: Text?) -> Schema {
  folders = OwnedRelation {
    field: "folders",
    table: "folders",
    parent_column: "folder_id",
    omitted: :delete,
    position_column,
  }

  tags = SharedRelation {
    field: "tags",
    table: "tags",
    via: :join(Join { table: "folder_tags", parent_column: "folder_id", shared_column: "tag_id" }),
    omitted: :unlink,
    can_create: true,
  }

  Schema("folders", [
    Table { name: "folders", columns: ["note"], owns: [folders], shares: [tags] },
    Table { name: "tags" },
  ])
}

// Returns how many writes the body needs. The test fails if planning them takes more than a few
// kilobytes for each of the body's values, and a few copies of its text.
fn count_writes(source: Str, position_column: Text? = none) -> Int {
  body = json.parse_with(source, json.Options { max_depth: 10_000 })
  rows = parse_rows(`{"folders": [{"id": 1}], "tags": [{"id": 5}]}`)
  value_count = source.count("\{") + source.count(",")
  limits = tasks.Limits { memory: (1 << 20) + 3000 * value_count + 20 * source.size }
  tasks.isolated(limits, f: () => {
    nested.plan(Submission.for_stored(schema(position_column), :int(1), body.root()), rows).size
  })
}

fn inside_folders(depth: Size, folder: Str) -> Text { nest(`{"folders":[?]}`, depth, folder) }

test "a long key isn't copied for each of its row's children" {
  folder = json.object().put("id", "k".repeat(30_000)).raw_list("folders", List.filled(5000, `{}`))
  expect count_writes(inside_folders(1, folder.finish())) fails Refused {
    path: "folders[0]",
    reason: :not_owned,
  }
}

test "a long path isn't copied for each row that's below it" {
  folder = json.object().raw_list("folders", List.filled(5000, `{}`))
  expect count_writes(inside_folders(2000, folder.finish())) == 7000
}

test "a deep chain fits, with the stack that reading it takes" {
  expect count_writes(inside_folders(2402, `{}`)) == 2402
}

test "a long key isn't copied for each of the siblings that are numbered after it" {
  first = json.object().put("id", "k".repeat(30_000)).finish()
  body = json.object().raw_list("folders", [first] + List.filled(5000, `{}`)).finish()
  expect count_writes(body, "position") fails Refused { path: "folders[0]", reason: :not_owned }
}

type Amount = zero | one | many

fn Amount.of(self, many: Size) -> Size {
  match self {
    :zero => 0
    :one => 1
    :many => many
  }
}

// A folder, which is some way below the one before it.
data Level {
  distance: Amount,
  key_size: Amount,
  note_size: Amount,
  folders: Amount,
  stored_tags: Amount,
  new_tags: Amount,
}

type Levels = List<Level> where it.size <= 3

fn Level.to_json(self, at: Int, below: [Text]) -> Text {
  var folder = json.object()
    .put("note", "n".repeat(@note_size.of(100_000)))
    .raw_list("folders", List.filled(@folders.of(1500), `{}`) + below)
    .raw_list(
      "tags",
      List.filled(@stored_tags.of(1500), "5") + List.filled(@new_tags.of(1500), `{}`),
    )
  if @key_size != :zero {
    folder = folder.put("id", "{at}".repeat(@key_size.of(100_000)))
  }

  inside_folders(@distance.of(1200), folder.finish())
}

fn Level.write_count(self) -> Int {
  1 + @distance.of(1200) + @folders.of(1500) + @stored_tags.of(1) + 2 * @new_tags.of(1500)
}

test "memory grows in step with a body of any shape" (levels: Levels) {
  set_time_limit(120s)
  var below = List<Text>()
  for at, level in reverse levels { below = [level.to_json(at, below)] }

  body = json.object().raw_list("folders", below).finish()
  if levels.any(level => level.key_size != :zero) {
    expect count_writes(body) fails Refused { reason: :not_owned, .. }
  } else {
    expect count_writes(body) == levels.sum(level => level.write_count())
  }
}

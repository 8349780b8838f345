// Lets a test write its rows and submissions as JSON, and its expected writes as text.
import json
import nested { BadRows, BadSchema, Refused, Row, Schema, Submission }

// Puts one of the values in place of each `?`, in order.
pub fn fill(template: Str, values: [Text]) -> Text {
  parts = template.split('?').list()
  if parts.size != values.size + 1 { panic("there has to be one value for each hole") }

  var filled = Text(parts[0])
  for at, value in values { filled += value + parts[at + 1] }
  filled
}

// Fills the template with itself until it's this many levels deep, and then with `innermost`.
pub fn nest(template: Str, depth: Size, innermost: Str) -> Text {
  [before, after] = template.split('?').list() else panic("there has to be one hole")
  before.repeat(depth) + innermost + after.repeat(depth)
}

// Reads an object that has a list of rows for each table.
pub fn parse_rows(source: Str) -> List<Row> {
  doc = json.parse(source)
  var rows = List<Row>()
  for table in doc.root().entries() {
    for row in table.value.items() { rows.push(Row(table.name, row.tree())) }
  }

  rows
}

// Plans an edit of the parent whose key is 1.
pub fn plan_stored(schema: Schema, rows: [Row], body: Str) -> List<Text> {
  submission = Submission.for_stored(schema, :int(1), json.parse(body).root())
  nested.plan(submission, rows).map(write => "{write}")
}

pub fn plan_new(schema: Schema, rows: [Row], body: Str) -> List<Text> {
  submission = Submission.for_new(schema, json.parse(body).root())
  nested.plan(submission, rows).map(write => "{write}")
}

// Returns the message that an edit is refused with, or none if it's accepted.
pub fn refusal(save: fn() -> List<Text> fails Refused | BadRows | BadSchema | json.Error) -> Text? {
  _ = save() catch Refused(refused) { return "{refused}" }
  none
}

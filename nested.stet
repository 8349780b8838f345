// Turns a submitted parent with nested children into an ordered list of row writes.
//
//     submission = nested.Submission.for_stored(schema, :int(order_id), json.parse(body).root())
//     for write in nested.plan(submission, current_rows) { … }
//
// It reads and writes no storage itself. demo/main.stet is a whole example.

pub module

import ./src/plan as planning
import ./src/refusals
import ./src/schema
import ./src/submission as submissions
import ./src/values
import ./src/writes

// Describing the tables.
pub type Schema = schema.Schema
pub type Table = schema.Table
pub type OwnedRelation = schema.OwnedRelation
pub type OwnedPolicy = schema.OwnedPolicy
pub type SharedRelation = schema.SharedRelation
pub type SharedPolicy = schema.SharedPolicy
pub type Via = schema.Via
pub type Join = schema.Join

// What goes in.
pub type Submission = submissions.Submission
pub type Row = values.Row
pub type RowId = values.RowId
pub type Key = values.Key
pub type Value = values.Value

// What comes out.
pub type Write = writes.Write
pub type Insert = writes.Insert
pub type Update = writes.Update
pub type Link = writes.Link
pub type Delete = writes.Delete
pub type Cell = writes.Cell
pub type Placeholder = writes.Placeholder

// Failures.
pub type Refused = refusals.Refused
pub type Reason = refusals.Reason
pub type BadRows = values.BadRows
pub type BadSchema = schema.BadSchema

// Returns the writes that save a submission, in the order that they should be run.
pub fn plan(submission: Submission, rows: [Row]) -> List<Write> fails Refused | BadRows {
  claim same as planning.plan  // Its claims say what's proved of every plan.

  planning.plan(submission, rows)
}

// Replaces each placeholder in a write's cells with its key. `new_keys` has the keys that storage
// gave to the plan's inserts so far, in order. It panics if one that's needed is missing.
pub fn resolve(cells: Map<Text, Cell>, new_keys: [Key]) -> Map<Text, Value> {
  claim same as writes.resolve

  writes.resolve(cells, new_keys)
}

// The terms that a plan's claims are written in. They look at the caller's rows and the submission,
// and share none of the planning code's indexes or decisions.
part proofs/rules
part rules/body
part rules/cells
part rules/links
part rules/moves
part rules/nesting
part rules/positions
part rules/removals
part rules/saves
part rules/spelling
part rules/versions

import json

import ./family { Levels, Owner, belongs_to, is_owned_by }
import ./schema { Join, OwnedRelation, Schema, SharedRelation, Table, Via }
import ./submission { Entry, Identity, SharedList, SharedMention, Submission, is_declared }
import ./values { Key, Row, RowId, Value, bare_name, from_json }
import ./writes { Cell, Link, Update, Write, deletes, updates }

pub spec fn has_id(schema: Schema, row: Row, id: RowId) -> Bool {
  schema.tables.get(id.table) is some(table)
    and row.table == id.table
    and row.get(table.key_column) == id.key.value()
}

pub spec fn is_stored(schema: Schema, rows: [Row], id: RowId) -> Bool {
  any row in rows { has_id(schema, row, id) }
}

// Whether it's a record with its key, or a join row with both of its keys.
pub spec fn has_its_keys(schema: Schema, row: Row) -> Bool {
  if schema.tables.get(row.table) is some(table) { return holds_key(row, table.key_column) }
  any _, table in schema.tables {
    any relation in table.shares {
      relation.via is :join(join)
        and join.table == row.table
        and holds_key(row, join.parent_column)
        and holds_key(row, join.shared_column)
    }
  }
}

// Whether each column that a relation sets holds a key or null. The other rules would take anything
// else there to point at nothing.
pub spec fn have_sound_pointers(schema: Schema, rows: [Row]) -> Bool {
  opaque
  every name, table in schema.tables {
    every row in rows {
      every column: Text {
        if row.table == name and is_set_by_relation(schema, table, column) {
          holds_key(row, column) or row.get(column) == :null
        }
      }
    }
  }
}

spec fn holds_key(row: Row, column: Text) -> Bool { row.get(column) is :int(_) | :text(_) }

// Whether a row that's passed more than once has the same values each time.
pub spec fn are_consistent(schema: Schema, rows: [Row]) -> Bool {
  every row in rows {
    every other in rows {
      every id: RowId {
        if has_id(schema, row, id) and has_id(schema, other, id) { agree(row, other) }
      }
    }
  }
}

pub spec fn agree(row: Row, other: Row) -> Bool {
  every column: Text { row.get(column) == other.get(column) }
}

// Whether all that was submitted is as it's stored. Any column, version or list may be left out.
pub spec fn is_stored_state(submission: Submission, rows: [Row]) -> Bool {
  submission.root is some(root)
    and is_stored(submission.schema, rows, root)
    and (every id, _ in submission.paths { belongs_to(submission.schema, rows, id, root) })
    and has_stored_columns(submission, rows)
    and has_current_versions(submission, rows)
    and omits_no_child(submission, rows)
    and has_stored_links(submission, rows)
}

// Like `has`, but a proof can use one item for the other, which `==` doesn't allow of a Map.
pub spec fn is_among<T: Exact>(items: [T], item: T) -> Bool {
  any each in items { identical(each, item) }
}

// Checks the versions that a client sent, and raises those of the rows that its edit changes.
part proofs/versions

import ./changed_rows { ChangedRows, gives_child_to, has_write_of, is_touched_by, is_written }
import ./family { Family, belongs_to, belongs_to_itself }
import ./links { Links }
import ./ordering { are_empty, is_made_of, layout, layout_has_its_parts, need_only }
import ./refusals { Refused }
import ./removals { Removals }
import ./rules { is_among }
import ./saves { are_for, each_saves_an_entry, have_no_removals_or_links }
import ./schema { Schema }
import ./stored { Stored }
import ./submission { Entry, Submission }
import ./values { BadRows, Row, RowId }
import ./writes { Update, Write, deletes, has_keys_in_time, insert_count, updates }

// Only the parent's rows count, so that a failure shows nothing about anyone else's.
pub fn check_stored(submission: Submission, stored: Stored, family: Family) fails BadRows {
  for name, table in submission.schema.tables {
    column = table.version_column else continue
    for id, row in stored.records {
      if id.table == name and not row.get(column).is_whole_number() and family.has(id) {
        fail :no_version(id)
      }
    }
  }
}

pub fn check_parent(submission: Submission, stored: Stored) fails Refused {
  proved require identical(stored.schema, submission.schema)
  claim if rules.has_current_versions(submission, stored.rows) { succeeds }
  claim if succeeds and submission.root is some(id) { submission.paths.has(id) }

  root = submission.root else return
  parent = submission.entries.first_where(
    entry => entry.table == root.table and entry.identity == :stored(root.key)
  ) else panic("the parent has an entry")
  check_not_stale(parent, submission, stored)
}

// This has to follow the check of ownership, or a client could guess a stranger's version.
pub fn check_all(submission: Submission, stored: Stored) fails Refused {
  proved require identical(stored.schema, submission.schema)
  claim succeeds == rules.has_current_versions(submission, stored.rows)

  for entry in submission.entries { check_not_stale(entry, submission, stored) }
}

fn check_not_stale(entry: Entry, submission: Submission, stored: Stored) fails Refused {
  proved require identical(stored.schema, submission.schema)
  claim succeeds == rules.is_current(submission.schema, stored.rows, entry)

  sent = entry.version else return
  :stored(key) = entry.identity else return
  column = submission.schema.version_column(entry.table) else return
  if sent != stored.records[RowId { table: entry.table, key }].get(column) {
    fail entry.path.with_field(column).refusal(:stale)
  }
}

// Raises the version of each row that changes, in its own update if it has one.
pub fn raise_changed(
  edit removed: Removals,
  edit saved: List<Write>,
  linked: Links,
  submission: Submission,
  stored: Stored,
  family: Family,
) fails Refused | BadRows {
  spec rows = stored.rows

  proved require are_for(submission, stored, family),
    linked.are_right(submission, rows, removed.deleted)
  proved require every id: RowId {
    family.has(id) == belongs_to(submission.schema, rows, id, submission.root)
  }

  proved require removed.are_right(submission, family),
    removed.have_children_first(submission, family)
  proved require every write in removed.late { write is :delete(_) }
  proved require each_saves_an_entry(submission, rows, saved),
    saves.are_right(submission, rows, family, saved)
  claim if succeeds {
    have_right_versions(submission, rows, layout(removed, saved, linked))
  }

  claim if succeeds {
    removed.are_right(submission, family) and removed.have_children_first(submission, family)
  }

  claim if succeeds {
    identical(removed.deleted, old removed.deleted)
      and saves.are_right(submission, rows, family, saved)
  }

  claim if are_empty(old removed, old saved, linked) {
    succeeds and are_empty(removed, saved, linked)
  }

  schema = submission.schema
  spec unraised = layout(removed, saved, linked)
  if not schema.has_versions() {
    proof no_versions_are_due(submission, rows, unraised)
    return
  }

  changed = ChangedRows(schema, family, removed, saved, linked, stored.rows)
  proof layout_has_its_parts(removed, saved, linked)
  proof changed_rows_are_found(submission, rows, family, removed, saved, linked, changed, unraised)
  prove if are_empty(removed, saved, linked) { unraised.is_empty() }
  prove if unraised.is_empty() {
    every id: RowId { not changed.ids.has(id) }
  }

  prove if unraised.is_empty() { changed.ids.is_empty() }
  check_none_missing(submission, changed)

  raise(edit removed.early, schema, stored)
  raise(edit saved, schema, stored)
  added = raise_unwritten(changed, schema, stored)
  proof removals_stay_right(submission, rows, family, old removed, removed)
  proof children_stay_first(submission, rows, family, old removed, removed)
  proof saves_stay_right(submission, rows, family, changed, old saved, saved, added)
  proof layout_adds_versions(schema, rows, old removed, removed, old saved, saved, added, linked)
  proof versions_are_right(
    submission,
    rows,
    changed,
    unraised,
    layout(removed, saved + added, linked),
    added,
  )
  saved += added
}

// A row that the body doesn't name has nowhere to send its version.
fn check_none_missing(submission: Submission, changed: ChangedRows) fails Refused {
  claim succeeds == has_versions_for(submission, changed)

  for entry in submission.entries {
    :stored(key) = entry.identity else continue
    column = submission.schema.version_column(entry.table) else continue
    if entry.version is none and changed.ids.has(RowId { table: entry.table, key }) {
      fail entry.path.with_field(column).refusal(:needs_version)
    }
  }
}

// Adds the next version to each update of a row that has one.
fn raise(edit writes: List<Write>, schema: Schema, stored: Stored) fails BadRows {
  proved require identical(stored.schema, schema)
  claim if succeeds { are_raised(schema, stored.rows, old writes, writes) }
  claim if (old writes).is_empty() { succeeds }

  for edit write in writes {
    if edit write is :update(row) { raise_row(edit row, schema, stored) }
  }
}

// Returns an update for each changed row that has a version, and no other write.
fn raise_unwritten(changed: ChangedRows, schema: Schema, stored: Stored) -> List<Write>
    fails BadRows {
  proved require identical(stored.schema, schema)
  claim if succeeds { raise_the_rest(schema, stored.rows, changed, result) }
  claim if changed.ids.is_empty() { succeeds and result.is_empty() }

  var writes = List<Write>()
  for id in changed.ids {
    invariant every write in writes { raises_unwritten(schema, stored.rows, changed, write) }
    invariant every done in changed.ids {
      _rest.has(done) or needs_no_more(schema, changed, writes, done)
    }

    table = schema.tables[id.table]
    if table.version_column is none or changed.written.has(id) { continue }

    var row = Update { table: id.table, key_column: table.key_column, key: id.key, cells: Map() }
    raise_row(edit row, schema, stored)
    writes.push(:update(row))
  }

  writes
}

fn raise_row(edit row: Update, schema: Schema, stored: Stored) fails BadRows {
  proved require identical(stored.schema, schema)
  claim if succeeds {
    is_raised(schema, stored.rows, :update(old row), :update(row))
  }

  column = schema.version_column(row.table) else return
  id = RowId { table: row.table, key: row.key }
  match stored.records[id].get(column) {
    :int(version) if version < Int.max_value() => row.cells[column] = :value(:int(version + 1))
    else => fail :version_too_large(id)
  }
}

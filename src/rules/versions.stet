// Which versions have to be sent, and which go up.
part of rules

pub spec fn version_of(schema: Schema, table: Text) -> Text? {
  (try schema.tables.get(table)).version_column
}

// Whether it's an update of nothing but a version.
pub spec fn only_sets_version(schema: Schema, write: Write) -> Bool {
  write is :update(row)
    and version_of(schema, row.table) is some(version)
    and every column, _ in row.cells { column == version }
}

// Whether the cells of a child or a join row have the parent's key in a parent column.
pub spec fn point_at(schema: Schema, table: Text, cells: Map<Text, Cell>, parent: RowId) -> Bool {
  opaque
  declared = schema.tables.get(parent.table) else return false
  key = Cell.value(parent.key.value())
  (any each in declared.owns { each.table == table and cells.get(each.parent_column) == key })
    or any each in declared.shares {
      each.via is :join(join) and join.table == table and cells.get(join.parent_column) == key
    }
}

// Whether the write alters or deletes the row, gives it a child, or adds or removes a link of it.
pub spec fn touches(schema: Schema, write: Write, id: RowId) -> Bool {
  match write {
    :insert(row) => point_at(schema, row.table, row.cells, id)
    :update(row) => not only_sets_version(schema, write)
      and (write.stored_row() == id or point_at(schema, row.table, row.cells, id))
    :link(row) | :unlink(row) => point_at(schema, row.table, row.cells, id)
    :delete(_) => write.stored_row() == id
  }
}

pub spec fn is_touched(schema: Schema, writes: [Write], id: RowId) -> Bool {
  opaque
  any write in writes { touches(schema, write, id) }
}

// Whether the row is the parent's, and the writes touch it or any row that's stored below it.
pub spec fn is_changed(submission: Submission, rows: [Row], writes: [Write], id: RowId) -> Bool {
  opaque
  belongs_to(submission.schema, rows, id, submission.root) and any below: RowId {
    is_touched(submission.schema, writes, below) and belongs_to(submission.schema, rows, below, id)
  }
}

// Whether it sets the row's version, if it has one, to 1 more than what's stored.
pub spec fn sets_next_version(schema: Schema, rows: [Row], update: Update) -> Bool {
  column = version_of(schema, update.table) else return true
  update.cells.get(column) is some(:value(:int(next))) and any row in rows {
    has_id(schema, row, RowId { table: update.table, key: update.key })
      and row.get(column) is :int(version)
      and next == version + 1
  }
}

pub spec fn raises_by_one(schema: Schema, rows: [Row], writes: [Write]) -> Bool {
  opaque
  every write in writes {
    if write is :update(row) { sets_next_version(schema, rows, row) }
  }
}

pub spec fn writes_each_changed_version(
  submission: Submission,
  rows: [Row],
  writes: [Write],
) -> Bool {
  opaque
  every id: RowId {
    if version_of(submission.schema, id.table) is not none
        and is_changed(submission, rows, writes, id) {
      updates(writes, id) or deletes(writes, id)
    }
  }
}

// Whether a version only has an update of its own if its row changes, and has no other kind of
// write.
pub spec fn only_raises_what_changes(submission: Submission, rows: [Row], writes: [Write]) -> Bool {
  opaque
  every write in writes {
    if only_sets_version(submission.schema, write) and write.stored_row() is some(id) {
      is_changed(submission, rows, writes, id) and every other in writes {
        if other.stored_row() == id { only_sets_version(submission.schema, other) }
      }
    }
  }
}

// Whether each version that was sent for a stored row is the one that it has.
pub spec fn has_current_versions(submission: Submission, rows: [Row]) -> Bool {
  opaque
  every entry in submission.entries { is_current(submission.schema, rows, entry) }
}

pub spec fn is_current(schema: Schema, rows: [Row], entry: Entry) -> Bool {
  if entry.identity is :stored(key)
      and entry.version is some(sent)
      and version_of(schema, entry.table) is some(column) {
    holds(schema, rows, RowId { table: entry.table, key }, column, :value(sent))
  }
}

pub spec fn has_needed_versions(submission: Submission, rows: [Row], writes: [Write]) -> Bool {
  opaque
  every entry in submission.entries {
    if entry.identity is :stored(key)
        and version_of(submission.schema, entry.table) is not none
        and is_changed(submission, rows, writes, RowId { table: entry.table, key }) {
      entry.version is not none
    }
  }
}

// Whether the parent's stored version was sent, and the writes leave it with another.
pub spec fn uses_up_version(submission: Submission, rows: [Row], writes: [Write]) -> Bool {
  opaque
  root = submission.root else return true
  column = version_of(submission.schema, root.table) else return true
  any entry in submission.entries {
    entry.is_for(root)
      and entry.version is some(sent)
      and holds(submission.schema, rows, root, column, :value(sent))
      and any write in writes {
        write is :update(row)
          and write.stored_row() == root
          and row.cells.get(column) is some(:value(next))
          and next != sent
      }
  }
}

pub spec fn touches_stored_rows(schema: Schema, writes: [Write]) -> Bool {
  opaque
  any id: RowId { is_touched(schema, writes, id) }
}

// Whether the rows hold each value that an update set.
pub spec fn show_updates(schema: Schema, rows: [Row], writes: [Write]) -> Bool {
  every write in writes {
    every row in rows {
      if write is :update(update)
          and has_id(schema, row, RowId { table: update.table, key: update.key }) {
        every column, cell in update.cells {
          if cell is :value(value) { row.get(column) == value }
        }
      }
    }
  }
}

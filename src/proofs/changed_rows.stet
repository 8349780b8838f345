// Shows that the rows which are found are just those that an edit changes.
part of changed_rows

pub spec fn ChangedRows.are_for(
  self,
  submission: Submission,
  rows: [Row],
  writes: [Write],
) -> Bool {
  (every id: RowId {
    @ids.has(id) == rules.is_changed(submission, rows, writes, id)
  }) and every id: RowId { @written.has(id) == has_write_of(writes, id) }
}

pub spec fn has_write_of(writes: [Write], id: RowId) -> Bool {
  any write in writes { write.stored_row() == id }
}

pub spec fn is_written(removed: Removals, saved: [Write], id: RowId) -> Bool {
  has_write_of(removed.early, id) or has_write_of(removed.late, id) or has_write_of(saved, id)
}

pub spec fn gives_child_to(schema: Schema, write: Write, id: RowId) -> Bool {
  match write {
    :insert(row) => rules.point_at(schema, row.table, row.cells, id)
    :update(row) => rules.point_at(schema, row.table, row.cells, id)
    :link(_) | :unlink(_) | :delete(_) => false
  }
}

pub spec fn is_touched_by(
  schema: Schema,
  removed: Removals,
  saved: [Write],
  linked: Links,
  id: RowId,
) -> Bool {
  opaque
  is_written(removed, saved, id)
    or (any write in saved { gives_child_to(schema, write, id) })
    or (any link in linked.added { rules.point_at(schema, link.table, link.cells, id) })
    or any link in linked.removed { rules.point_at(schema, link.table, link.cells, id) }
}

pub spec fn ChangedRows.are_made_from(
  self,
  schema: Schema,
  rows: [Row],
  family: Family,
  removed: Removals,
  saved: [Write],
  linked: Links,
) -> Bool {
  (every id: RowId { @written.has(id) == is_written(removed, saved, id) })
    and if every id: RowId {
      if is_touched_by(schema, removed, saved, linked, id) { family.has(id) }
    } {
      every id: RowId {
        @ids.has(id)
          == (family.has(id) and any below: RowId {
            is_touched_by(schema, removed, saved, linked, below)
              and belongs_to(schema, rows, below, id)
          })
      }
    }
}

spec fn is_pointer(schema: Schema, table: Text, column: Text, cell: Cell, id: RowId) -> Bool {
  cell.key() == id.key
    and schema.tables.get(id.table) is some(parent)
    and parent.is_parent_through(table, column)
}

spec fn is_above(schema: Schema, rows: [Row], touched: Set<RowId>, id: RowId) -> Bool {
  any below: RowId { touched.has(below) and belongs_to(schema, rows, below, id) }
}

spec fn has_owners(found: Set<RowId>, family: Family) -> Bool {
  every id, owner in family.owners {
    if found.has(id) { found.has(owner.parent) }
  }
}

proof fn has_all_above(found: Set<RowId>, family: Family, schema: Schema, rows: [Row]) {
  require family.matches(schema, rows), has_owners(found, family)
  claim every below: RowId {
    every id: RowId {
      if found.has(below) and family.has(id) and belongs_to(schema, rows, below, id) {
        found.has(id)
      }
    }
  }

  prove every below: RowId {
    every id: RowId {
      every levels: Levels {
        if found.has(below)
            and family.has(id)
            and is_within(schema, rows, below, id, levels.count) {
          found.has(id)
        }
      }
    }
  } by {
    has_all_within(found, family, schema, rows, below, id, levels.count)
  }
}

proof fn has_all_within(
  found: Set<RowId>,
  family: Family,
  schema: Schema,
  rows: [Row],
  below: RowId,
  id: RowId,
  levels: Int,
) {
  require family.matches(schema, rows), has_owners(found, family), family.has(id)
  claim if is_within(schema, rows, below, id, levels) {
    family.has(below) and if found.has(below) { found.has(id) }
  }

  if levels > 0 {
    prove every owner: Owner {
      if is_within(schema, rows, owner.parent, id, levels - 1) {
        family.has(owner.parent) and if found.has(owner.parent) { found.has(id) }
      }
    } by {
      has_all_within(found, family, schema, rows, owner.parent, id, levels - 1)
    }
  }
}

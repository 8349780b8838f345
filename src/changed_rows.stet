// Finds the stored rows that an edit changes, which include the owners of all that it writes.
// These are the rows whose versions go up.
part proofs/changed_rows

import ./family {
  Family, Levels, Owner, belongs_to, belongs_to_itself, belongs_to_owner, is_within,
}
import ./links { Links }
import ./removals { Removals }
import ./rules
import ./schema { Schema }
import ./submission { Submission }
import ./values { Row, RowId }
import ./writes { Cell, Link, Write }

pub data ChangedRows {
  ids: Set<RowId>,
  // Those of the rows that already have an update or a delete.
  written: Set<RowId>,
}

pub fn ChangedRows.new(
  schema: Schema,
  family: Family,
  removed: Removals,
  saved: [Write],
  linked: Links,
  rows: ProofOnly<List<Row>>,
) -> ChangedRows {
  proved require family.matches(schema, rows)
  claim result.are_made_from(schema, rows, family, removed, saved, linked)

  written = Set.of(stored_rows(removed.early) + stored_rows(removed.late) + stored_rows(saved))
  var touched = written
  touched.extend(new_owners(schema, saved))
  touched.extend(linked_rows(schema, linked.added))
  touched.extend(linked_rows(schema, linked.removed))
  prove every id: RowId {
    touched.has(id) == is_touched_by(schema, removed, saved, linked, id)
  }

  // The stored owners are enough, since the new owner of each row that moves has just been added.
  ChangedRows { ids: with_owners(touched, family, proof_only(schema), rows), written }
}

fn stored_rows(writes: [Write]) -> List<RowId> {
  claim every id: RowId { result.has(id) == has_write_of(writes, id) }

  writes.filter_map(write => match write {
    :update(row) => RowId { table: row.table, key: row.key }
    :delete(row) => RowId { table: row.table, key: row.key }
    :insert(_) | :link(_) | :unlink(_) => none
  })
}

fn new_owners(schema: Schema, saved: [Write]) -> List<RowId> {
  claim every id: RowId {
    result.has(id) == any write in saved { gives_child_to(schema, write, id) }
  }

  var owners = List<RowId>()
  for write in saved {
    match write {
      :insert(row) => owners += parents_in(schema, row.table, row.cells)
      :update(row) => owners += parents_in(schema, row.table, row.cells)
      :link(_) | :unlink(_) | :delete(_) => {}
    }
  }

  owners
}

fn linked_rows(schema: Schema, links: [Link]) -> List<RowId> {
  claim every id: RowId {
    result.has(id) == any link in links { rules.point_at(schema, link.table, link.cells, id) }
  }

  links.flat_map(link => parents_in(schema, link.table, link.cells))
}

// Returns the stored rows whose keys are in the parent columns of a child or a join row.
fn parents_in(schema: Schema, table: Text, cells: Map<Text, Cell>) -> List<RowId> {
  claim every id: RowId { result.has(id) == rules.point_at(schema, table, cells, id) }

  var parents = List<RowId>()
  for column, cell in cells {
    invariant every id in parents { rules.point_at(schema, table, cells, id) }
    invariant every done, its_cell in cells {
      every id: RowId {
        if not _rest.has(done) and is_pointer(schema, table, done, its_cell, id) { parents.has(id) }
      }
    }

    :value(value) = cell else continue
    key = value.key() else continue
    spec earlier = parents
    for name, parent in schema.tables {
      invariant every id: RowId {
        parents.has(id)
          == (earlier.has(id)
            or is_pointer(schema, table, column, cell, id) and not _rest.has(id.table))
      }

      if parent.is_parent_through(table, column) { parents.push(RowId { table: name, key }) }
    }
  }

  parents
}

// An owner comes first in a family, so one pass from its end reaches the root.
fn with_owners(
  take found: Set<RowId>,
  family: Family,
  schema: ProofOnly<Schema>,
  rows: ProofOnly<List<Row>>,
) -> Set<RowId> {
  spec touched = old found

  proved require family.matches(schema, rows)
  claim if every id in touched { family.has(id) } {
    every id: RowId {
      result.has(id) == (family.has(id) and is_above(schema, rows, touched, id))
    }
  }

  proof belongs_to_itself(schema, rows)
  for at in reverse 0..family.owners.size {
    invariant every id in touched { found.has(id) }
    invariant every id in found {
      (touched.has(id) or family.has(id)) and is_above(schema, rows, touched, id)
    }

    invariant every done in at..family.owners.size {
      if found.has(family.owners.key_at(done)) { found.has(family.owners.value_at(done).parent) }
    }

    id = family.owners.key_at(at)
    owner = family.owners.value_at(at)
    proof belongs_to_owner(schema, rows, id, owner)
    if found.has(id) { found.add(owner.parent) }
  }

  proof has_all_above(found, family, schema, rows)
  found
}

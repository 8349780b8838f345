// Finds the stored rows that an edit changes, which include the owners of all that it writes.
import ./family { Family }
import ./links { Links }
import ./removals { Removals }
import ./schema { Schema }
import ./values { RowId }
import ./writes { Cell, Write }

pub data Changes {
  rows: Set<RowId>,
  // Those of the rows that already have an update or a delete.
  written: Set<RowId>,
}

pub fn Changes.new(
  schema: Schema,
  family: Family,
  removed: Removals,
  saved: [Write],
  linked: Links,
) -> Changes {
  written = Set.of(stored_rows(removed.early) + stored_rows(removed.late) + stored_rows(saved))
  var rows = written
  rows.extend(saved.flat_map(write => new_owners(schema, write)))
  rows.extend(linked.added.flat_map(link => parents_in(schema, link.table, link.cells)))
  rows.extend(linked.removed.flat_map(link => parents_in(schema, link.table, link.cells)))

  // The stored owners are enough, since the new owner of each row that moves has just been added.
  Changes { rows: with_owners(rows, family), written }
}

fn stored_rows(writes: [Write]) -> List<RowId> { writes.filter_map(write => write.stored_row()) }

fn new_owners(schema: Schema, write: Write) -> List<RowId> {
  match write {
    :insert(row) => parents_in(schema, row.table, row.cells)
    :update(row) => parents_in(schema, row.table, row.cells)
    :link(_) | :unlink(_) | :delete(_) => []
  }
}

// Returns the stored rows whose keys are in the parent columns of a child or a join row.
fn parents_in(schema: Schema, table: Text, cells: Map<Text, Cell>) -> List<RowId> {
  var parents = List<RowId>()
  for column, cell in cells {
    key = cell.key() else continue
    for name, parent in schema.tables {
      if parent.is_parent_through(table, column) { parents.push(RowId { table: name, key }) }
    }
  }

  parents
}

// An owner comes first in a family, so one pass from its end reaches the root.
fn with_owners(take rows: Set<RowId>, family: Family) -> Set<RowId> {
  for at in reverse 0..family.owners.size {
    if rows.has(family.owners.key_at(at)) { rows.add(family.owners.value_at(at).parent) }
  }

  rows
}

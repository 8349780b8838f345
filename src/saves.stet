// Works out the inserts and updates that the submitted rows need.
part proofs/saves

import ./family { Family, Owner }
import ./rules { is_among, row_of }
import ./schema { Schema }
import ./stored { Stored }
import ./submission { Entry, Submission, count_new }
import ./values { Row, RowId }
import ./writes { Cell, Insert, Update, Write, has_keys_in_time, insert_count }

// A row comes after any that it points at.
pub fn plan(submission: Submission, stored: Stored, family: Family) -> List<Write> {
  proved require are_for(submission, stored, family)
  claim if succeeds {
    every write in result {
      any entry in submission.entries { rules.is_save_of(submission, stored.rows, entry, write) }
    }
  }

  claim if succeeds {
    rules.saves_all_that_is_asked(submission, stored.rows, result)
  }

  claim if rules.has_stored_columns(submission, stored.rows) { succeeds }
  claim if succeeds { have_no_removals_or_links(submission, result) }
  claim if succeeds {
    every write in result { has_no_version(submission.schema, write) }
  }

  claim if succeeds {
    result.all(write => write.uses_key_column(submission.schema))
  }

  claim if succeeds {
    has_keys_in_time(result) and insert_count(result) == count_new(submission.entries)
  }

  var planned = List<Write>()
  for at, entry in submission.entries {
    invariant has_keys_in_time(planned)
      and insert_count(planned) == count_new(submission.entries[..at])

    invariant every write in planned {
      any each in submission.entries { rules.is_save_of(submission, stored.rows, each, write) }
    }

    invariant every done in submission.entries[..at] {
      rules.is_unchanged(submission, stored.rows, done)
        or any write in planned { rules.is_save_of(submission, stored.rows, done, write) }
    }

    if save(entry, submission, stored, family) is some(write) { planned.push(write) }
  }

  planned
}

fn save(entry: Entry, submission: Submission, stored: Stored, family: Family) -> Write? {
  proved require are_for(submission, stored, family), is_among(submission.entries, entry)
  claim if succeeds {
    if result is some(write) {
      rules.is_save_of(submission, stored.rows, entry, write)
    } else {
      rules.is_unchanged(submission, stored.rows, entry)
    }
  }

  claim if succeeds and result is some(write) { has_no_version(submission.schema, write) }
  claim if rules.holds_all(
    submission.schema, stored.rows, entry.table, entry.identity, entry.echoes,
  ) {
    succeeds
  }

  proof version_is_not_submitted(submission, stored.rows, entry)
  table = entry.table
  key_column = submission.schema.tables[table].key_column
  match entry.identity {
    :new(placeholder) => {
      var cells = entry.cells()
      check_echoes(entry, none, cells)
      if submission.schema.version_column(table) is some(column) { cells[column] = :value(:int(1)) }
      :insert(Insert { table, key_column, placeholder, cells })
    }
    :stored(key) => {
      id = RowId { table, key }
      row = stored.records.get(id) else panic("a row of the family is stored")
      cells = changed_cells(entry, row, family.owners.get(id))
      prove every column: Text {
        every cell: Cell {
          rules.holds(submission.schema, stored.rows, id, column, cell)
            == (cell == :value(row.get(column)))
        }
      }

      prove every column: Text {
        rules.hangs_by(submission, stored.rows, id, column)
          == (family.owners.get(id) is some(owner) and owner.relation.parent_column == column)
      }

      prove every column, cell in cells {
        rules.is_change(submission, stored.rows, entry, column, cell)
      }

      check_echoes(entry, row, cells)
      if cells.is_empty() { none } else { :update(Update { table, key_column, key, cells }) }
    }
  }
}

// An entry's cells include its parent's key and its position, so a move is a change like any other.
fn changed_cells(entry: Entry, row: Row, old_owner: Owner?) -> Map<Text, Cell> {
  claim every column: Text {
    result.get(column)
      == if entry.cell(column) is some(cell) {
        if cell == :value(row.get(column)) { none } else { cell }
      } else if old_owner is some(owner) and owner.relation.parent_column == column {
        Cell.value(:null)
      } else {
        none
      }
  }

  submitted = entry.cells()
  var cells = submitted.filter((column, cell) => cell != :value(row.get(column)))

  // A row that moves to another relation has to leave its old one.
  if old_owner is some(owner) and not submitted.has(owner.relation.parent_column) {
    cells[owner.relation.parent_column] = :value(:null)
  }

  cells
}

// If a relation sets or clears the column, a client may send either its old value or its new one.
fn check_echoes(entry: Entry, row: Row?, written: Map<Text, Cell>) {
  for column, value in entry.echoes {
    if value != (row?.get(column) else :null) and written.get(column) != :value(value) {
      fail entry.path.with_field(column).refusal(:read_only)
    }
  }
}

// What order a list that has a position column loads in.
// - These rules and the code both use `sorts_before`, which is only tested for decimals.
part of rules

pub spec fn is_position_column(schema: Schema, table: Text, column: Text) -> Bool {
  any _, parent in schema.tables {
    any relation in parent.owns {
      relation.table == table and relation.position_column == column
    }
  }
}

// The position column of the list that the entry was submitted in.
pub spec fn position_column_of(entry: Entry) -> Text? {
  (try entry.placement).list.relation.position_column
}

// Whether the row is stored, and nothing that was submitted for it differs except its position.
pub spec fn is_at_most_renumbered(submission: Submission, rows: [Row], entry: Entry) -> Bool {
  opaque
  entry.identity is :stored(_) and every column: Text {
    every cell: Cell {
      if is_change(submission, rows, entry, column, cell) { column == position_column_of(entry) }
    }
  }
}

// Whether the row loads after the one that was submitted before it, by position and then by key.
pub spec fn loads_after_previous(schema: Schema, rows: [Row], entry: Entry) -> Bool {
  opaque
  :stored(key) = entry.identity else return false
  column = position_column_of(entry) else return true
  previous_key = entry.placement?.position?.previous_key else return true
  any first in rows {
    has_id(schema, first, RowId { table: entry.table, key: previous_key }) and any second in rows {
      has_id(schema, second, RowId { table: entry.table, key })
        and (first.get(column).sorts_before(second.get(column))
          or first.get(column) == second.get(column)
            and previous_key.value().sorts_before(key.value()))
    }
  }
}

// Whether each list that has a position column loads in the order that it was submitted in. Either
// its children end up with their numbers, or that's the stored order and nothing is written.
pub spec fn loads_as_submitted(submission: Submission, rows: [Row], writes: [Write]) -> Bool {
  opaque
  (every entry in submission.entries {
    if position_column_of(entry) is some(column) and entry.placement?.position is some(position) {
      ends_with(
        submission.schema,
        rows,
        writes,
        row_of(entry),
        column,
        :value(:int(position.number)),
      )
    }
  })
    or writes.is_empty()
      and every entry in submission.entries { loads_after_previous(submission.schema, rows, entry) }
}

// Whether a submitted list that has a position column keeps no child that the body doesn't name.
pub spec fn leaves_none_unplaced(submission: Submission, rows: [Row], writes: [Write]) -> Bool {
  opaque
  every id: RowId {
    every owner: Owner {
      if is_owned_by(submission.schema, rows, id, owner)
          and owner.relation.position_column is not none
          and submission.has_list_of(owner) {
        submission.paths.has(id) or has_left(writes, id, owner)
      }
    }
  }
}

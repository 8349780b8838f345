// What happens to the owned rows that aren't mentioned.
part of rules

// Whether the row isn't mentioned, and the write is the kind of removal that its relation declares.
pub spec fn follows_policy(submission: Submission, write: Write, id: RowId, owner: Owner) -> Bool {
  not submission.paths.has(id)
    and owner.relation.omitted == (if write is :delete(_) { :delete } else { :detach })
    and if write is :update(row) {
      only_clears(submission.schema, row, owner.relation.parent_column)
    }
}

// Whether the update clears the column, and sets nothing else but the row's version.
pub spec fn only_clears(schema: Schema, row: Update, column: Text) -> Bool {
  row.cells.get(column) == :value(:null) and every other, _ in row.cells {
    (other == column) != (other == version_of(schema, row.table))
  }
}

// Whether the writes do all that its policy asks for a child that's omitted.
pub spec fn honors_policy(writes: [Write], id: RowId, owner: Owner) -> Bool {
  match owner.relation.omitted {
    :delete => deletes(writes, id)
    :detach => any write in writes {
      write is :update(row)
        and write.stored_row() == id
        and row.cells.get(owner.relation.parent_column) == :value(:null)
    }
    :keep => not deletes(writes, owner.parent)
    :refuse => false
  }
}

pub spec fn only_removes_by_policy(submission: Submission, rows: [Row], writes: [Write]) -> Bool {
  opaque
  every write in writes {
    if write.stored_row() is some(id)
        and (write is :delete(_) or not submission.paths.has(id))
        and not only_sets_version(submission.schema, write) {
      any owner: Owner {
        is_owned_by(submission.schema, rows, id, owner)
          and follows_policy(submission, write, id, owner)
          and (submission.has_list_of(owner) or deletes(writes, owner.parent))
      }
    }
  }
}

pub spec fn honors_policies(submission: Submission, rows: [Row], writes: [Write]) -> Bool {
  opaque
  every id: RowId {
    every owner: Owner {
      if is_owned_by(submission.schema, rows, id, owner)
          and not submission.paths.has(id)
          and (submission.has_list_of(owner) or deletes(writes, owner.parent)) {
        honors_policy(writes, id, owner)
      }
    }
  }
}

pub spec fn omits_no_child(submission: Submission, rows: [Row]) -> Bool {
  every id: RowId {
    every owner: Owner {
      if is_owned_by(submission.schema, rows, id, owner) and submission.has_list_of(owner) {
        submission.paths.has(id)
      }
    }
  }
}

// Whether a row is only deleted after all of the unlinks, and after each of its children has left.
pub spec fn deletes_parents_last(schema: Schema, rows: [Row], writes: [Write]) -> Bool {
  opaque
  every at, write in writes {
    if write is :delete(_) {
      (every later in writes[at..] { later is not :unlink(_) }) and every child: RowId {
        every owner: Owner {
          if is_owned_by(schema, rows, child, owner) and write.stored_row() == owner.parent {
            has_left(writes[..at], child, owner)
          }
        }
      }
    }
  }
}

// Whether the writes delete the child, or change the column that points at this owner.
pub spec fn has_left(writes: [Write], child: RowId, owner: Owner) -> Bool {
  any write in writes {
    write.stored_row() == child
      and if write is :update(row) { row.cells.has(owner.relation.parent_column) }
  }
}

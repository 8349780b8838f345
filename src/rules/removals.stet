// What happens to the owned rows that aren't mentioned.
part of rules

// Whether the row isn't mentioned, and the write is the kind of removal that its relation declares.
pub spec fn follows_policy(submission: Submission, write: Write, id: RowId, owner: Owner) -> Bool {
  not submission.paths.has(id)
    and owner.relation.omitted == (if write is :delete(_) { :delete } else { :detach })
    and if write is :update(row) { only_clears(row.cells, owner.relation.parent_column) }
}

pub spec fn only_clears(cells: Map<Text, Cell>, column: Text) -> Bool {
  cells.get(column) == :value(:null) and every other, _ in cells { other == column }
}

// Whether the writes do all that its policy asks for a child that's omitted.
pub spec fn honors_policy(writes: [Write], id: RowId, owner: Owner) -> Bool {
  match owner.relation.omitted {
    :delete => deletes(writes, id)
    :detach => updates(writes, id)
    :keep => not deletes(writes, owner.parent)
    :refuse => false
  }
}

pub spec fn only_removes_by_policy(submission: Submission, rows: [Row], writes: [Write]) -> Bool {
  opaque
  every write in writes {
    if write.stored_row() is some(id) and (write is :delete(_) or not submission.paths.has(id)) {
      any owner: Owner {
        is_owned_by(submission.schema, rows, id, owner)
          and follows_policy(submission, write, id, owner)
          and (submission.has_list_of(owner) or deletes(writes, owner.parent))
      }
    }
  }
}

pub spec fn honors_policies(submission: Submission, rows: [Row], writes: [Write]) -> Bool {
  opaque
  every id: RowId {
    every owner: Owner {
      if is_owned_by(submission.schema, rows, id, owner)
          and not submission.paths.has(id)
          and (submission.has_list_of(owner) or deletes(writes, owner.parent)) {
        honors_policy(writes, id, owner)
      }
    }
  }
}

pub spec fn omits_no_child(submission: Submission, rows: [Row]) -> Bool {
  every id: RowId {
    every owner: Owner {
      if is_owned_by(submission.schema, rows, id, owner) and submission.has_list_of(owner) {
        submission.paths.has(id)
      }
    }
  }
}

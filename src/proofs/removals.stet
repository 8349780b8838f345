// The invariants for the proofs about removals.
part of removals

spec fn are_justified(fates: Map<RowId, Fate>, submission: Submission, family: Family) -> Bool {
  every id, fate in fates {
    family.owners.get(id) is some(owner)
      and not submission.paths.has(id)
      and owner.relation.omitted == (if fate is :deleted(_) { :delete } else { :detach })
      and (submission.has_list_of(owner) or fates.get(owner.parent) is some(:deleted(_)))
  }
}

spec fn carries_out(write: Write, fates: Map<RowId, Fate>, schema: Schema, family: Family) -> Bool {
  write.stored_row() is some(id)
    and write.uses_key_column(schema)
    and write.can_follow(0)
    and fates.get(id) is some(fate)
    and (write is :delete(_)) == (fate is :deleted(_))
    and family.owners.get(id) is some(owner)
    and if write is :update(row) { only_clears(schema, row, owner.relation.parent_column) }
}

spec fn Removals.have_write_for(self, fates: Map<RowId, Fate>, id: RowId) -> Bool {
  match fates.get(id) {
    some(:deleted(_)) => deletes(@early, id) or deletes(@late, id)
    some(:detached) => updates(@early, id)
    none => true
  }
}

// Whether an omitted row has a fate, unless its policy is to keep it and its parent stays.
spec fn is_decided(
  fates: Map<RowId, Fate>,
  submission: Submission,
  id: RowId,
  owner: Owner,
) -> Bool {
  is_parent_deleted = fates.get(owner.parent) is some(:deleted(_))
  if not submission.paths.has(id) and (submission.has_list_of(owner) or is_parent_deleted) {
    fates.has(id) or owner.relation.omitted == :keep and not is_parent_deleted
  }
}

pub spec fn Removals.are_right(self, submission: Submission, family: Family) -> Bool {
  all = @early + @late
  (every write in all {
    write.stored_row() is some(id)
      and family.owners.get(id) is some(owner)
      and write.uses_key_column(submission.schema)
      and write.can_follow(0)
      and follows_policy(submission, write, id, owner)
      and (submission.has_list_of(owner) or deletes(all, owner.parent))
  })
    and (every id: RowId { @deleted.has(id) == deletes(all, id) })
    and every id, owner in family.owners {
      if not submission.paths.has(id)
          and (submission.has_list_of(owner) or @deleted.has(owner.parent)) {
        honors_policy(all, id, owner)
      }
    }
}

pub spec fn omits_none(submission: Submission, family: Family) -> Bool {
  every id, owner in family.owners {
    if submission.has_list_of(owner) { submission.paths.has(id) }
  }
}

pub spec fn Removals.have_children_first(self, submission: Submission, family: Family) -> Bool {
  every child, owner in family.owners {
    (every at, write in @early {
      if write is :delete(_) and write.stored_row() == owner.parent {
        has_left(@early[..at], child, owner)
      }
    })
      and every at, write in @late {
        if write is :delete(_) and write.stored_row() == owner.parent {
          submission.paths.has(child)
            or has_left(@early, child, owner)
            or has_left(@late[..at], child, owner)
        }
      }
  }
}

// Whether a child that's removed has its write, and its parent waits if it leaves late.
spec fn Removals.account_for(
  self,
  submission: Submission,
  fates: Map<RowId, Fate>,
  has_to_wait: Set<RowId>,
  child: RowId,
  owner: Owner,
) -> Bool {
  (if submission.paths.has(child) { has_to_wait.has(owner.parent) })
    and if fates.has(child) {
      has_left(@early, child, owner)
        or has_left(@late, child, owner) and has_to_wait.has(owner.parent)
    }
}

// Applies each owned relation's policy to the children that a submission omits.
part proofs/removals

import ./family { Family, Owner }
import ./refusals { BodyPath, Refused }
import ./rules { follows_policy, has_left, honors_policy, only_clears }
import ./schema { Schema }
import ./submission { Submission }
import ./values { RowId }
import ./writes { Cell, Delete, Update, Write, deletes, updates }

// In each list, a child comes before its parent.
pub data Removals {
  // These can go before the inserts, which frees any unique values that the rows hold.
  early: List<Write> = [],
  // These have to wait until a descendant has moved out.
  late: List<Write> = [],
  deleted: List<RowId> = [],
}

pub fn Removals.has_writes(self) -> Bool { not @early.is_empty() or not @late.is_empty() }

// `cause` is the path of the list that omitted the row or its ancestor.
type Fate = deleted(cause: BodyPath) | detached

pub fn plan(submission: Submission, family: Family) -> Removals fails Refused {
  proved require every id, owner in family.owners {
    rules.version_of(submission.schema, id.table) != owner.relation.parent_column
  }

  claim if succeeds {
    every write in result.late { write is :delete(_) }
  }

  claim if succeeds { result.are_right(submission, family) }
  claim if succeeds { result.have_children_first(submission, family) }
  claim if succeeds and submission.owned_lists.is_empty() {
    result.early.is_empty() and result.late.is_empty()
  }

  claim if omits_none(submission, family) {
    succeeds and result.early.is_empty() and result.late.is_empty() and result.deleted.is_empty()
  }

  fates = decide_fates(submission, family)
  var removals = Removals {}, has_to_wait = Set<RowId>()
  for at in reverse 0..family.owners.size {
    invariant every write in removals.early { carries_out(write, fates, submission.schema, family) }
    invariant every write in removals.late { carries_out(write, fates, submission.schema, family) }
    invariant every id: RowId {
      removals.deleted.has(id) == (deletes(removals.early, id) or deletes(removals.late, id))
    }

    invariant every done in at..family.owners.size {
      removals.have_write_for(fates, family.owners.key_at(done))
    }

    invariant removals.have_children_first(submission, family)
    invariant every done in at..family.owners.size {
      removals.account_for(
        submission,
        fates,
        has_to_wait,
        family.owners.key_at(done),
        family.owners.value_at(done),
      )
    }

    id = family.owners.key_at(at)
    owner = family.owners.value_at(at)
    prove every child, its_owner in family.owners {
      if its_owner.parent == id {
        removals.account_for(submission, fates, has_to_wait, child, its_owner)
      }
    }

    if submission.paths.has(id) { has_to_wait.add(owner.parent) }

    fate = fates.get(id) else continue
    if fate is :deleted(_) { removals.deleted.push(id) }

    write = removal(submission.schema, id, owner, fate)
    if fate is :deleted(_) and has_to_wait.has(id) {
      has_to_wait.add(owner.parent)
      removals.late.push(write)
    } else {
      removals.early.push(write)
    }
  }

  prove every id, _ in fates { removals.have_write_for(fates, id) }
  prove every id: RowId {
    deletes(removals.early + removals.late, id) == (fates.get(id) is some(:deleted(_)))
  }

  removals
}

// Returns the rows that don't stay. An owner comes first in a family, so a delete cascades.
fn decide_fates(submission: Submission, family: Family) -> Map<RowId, Fate> {
  claim if succeeds { are_justified(result, submission, family) }
  claim if succeeds and submission.owned_lists.is_empty() { result.is_empty() }
  claim if omits_none(submission, family) { succeeds and result.is_empty() }
  claim if succeeds {
    every id, owner in family.owners { is_decided(result, submission, id, owner) }
  }

  var fates = Map<RowId, Fate>()
  for id, owner in family.owners {
    invariant are_justified(fates, submission, family)
    invariant if submission.owned_lists.is_empty() { fates.is_empty() }
    invariant if omits_none(submission, family) { fates.is_empty() }
    invariant every done, its_owner in family.owners {
      if not _rest.has(done) { is_decided(fates, submission, done, its_owner) }
    }

    if submission.paths.has(id) { continue }
    if unmentioned_fate(submission, owner, fates.get(owner.parent)) is some(fate) {
      fates[id] = fate
    }
  }

  fates
}

fn unmentioned_fate(submission: Submission, owner: Owner, parent_fate: Fate?) -> Fate? {
  path = match parent_fate {
    some(:deleted(cause)) => cause
    some(:detached) | none => try submission.owned_lists.get((owner.parent, owner.relation.field))
  }

  match owner.relation.omitted {
    :delete => :deleted(path)
    :detach => :detached
    // A child can't be kept under a parent that's gone, and deleting it would break the policy.
    :keep if parent_fate is not some(:deleted(_)) => none
    :keep | :refuse => fail path.refusal(:cant_remove)
  }
}

fn removal(schema: Schema, id: RowId, owner: Owner, fate: Fate) -> Write {
  key_column = schema.tables[id.table].key_column
  match fate {
    :deleted(_) => :delete(Delete { table: id.table, key_column, key: id.key })
    :detached => {
      cells: Map<Text, Cell> = Map.of_pairs([(owner.relation.parent_column, :value(:null))])
      :update(Update { table: id.table, key_column, key: id.key, cells })
    }
  }
}

// Finds the held children. A child is held if it's stored under `:refuse` or `:keep`, and no row
// between it and the submitted parent is under `:detach`, which could take it out of that parent.
part proofs/anchors

import ./family { Family, Levels, Owner, is_owned_by }
import ./rules { AnyRow, Outcome, is_anchored, is_anchored_within, is_under, stored_row }
import ./schema { OwnedRelation }
import ./submission { Submission }
import ./values { Row, RowId }

// Returns each held child, and each row above it as far as the nearest that's named.
pub fn carriers(submission: Submission, family: Family, rows: ProofOnly<List<Row>>) -> Set<RowId> {
  spec before = unedited(submission, rows)

  proved require is_family_of(family, before)
  claim are_carriers(result, submission, rows, family)

  detachable = detachable_rows(family, proof_only(before))
  var found = Set<RowId>()
  for at in reverse 0..family.owners.size {
    invariant every id in found { is_anchored(before, stored_row(id)) }
    invariant every done in at..family.owners.size {
      carry(found, submission, rows, family.owners.key_at(done), family.owners.value_at(done))
    }

    id = family.owners.key_at(at)
    owner = family.owners.value_at(at)
    proof is_anchored_by_owner(before, family, id, owner)
    if owner.relation.protects_children() and not detachable.has(id) { found.add(id) }
    if found.has(id) and not submission.paths.has(id) { found.add(owner.parent) }
  }

  found
}

// Returns the rows that are stored under `:detach`, or below one that is.
fn detachable_rows(family: Family, before: ProofOnly<Outcome>) -> Set<RowId> {
  proved require is_family_of(family, before)
  claim every id, _ in family.owners { result.has(id) != is_anchored(before, stored_row(id)) }

  var found = Set<RowId>()
  proof root_is_anchored(before)
  for id, owner in family.owners {
    invariant every each in found { family.owners.has(each) and not _rest.has(each) }
    invariant every done, _ in family.owners {
      _rest.has(done) or found.has(done) != is_anchored(before, stored_row(done))
    }

    proof is_anchored_by_owner(before, family, id, owner)
    if owner.relation.omitted == :detach or found.has(owner.parent) { found.add(id) }
  }

  found
}

// Refuses a move that would let a later edit remove a child, or take it out of its parent.
// rules/moves.stet says what protected, anchored and held mean.
part proofs/moves/anchored, proofs/moves/held, proofs/moves/protected

import ./family { Family, Levels, Owner, is_owned_by }
import ./refusals { Refused }
import ./rules {
  AnyRow, Outcome, is_among, is_anchored, is_anchored_within, is_under, row_of, stored_row,
}
import ./saves { cell_is_saved }
import ./schema { OwnedRelation }
import ./submission { Entry, Submission, is_anchored_at }
import ./values { Row, RowId }
import ./writes { Update, Write, deletes }

pub fn check(submission: Submission, family: Family, rows: ProofOnly<List<Row>>) fails Refused {
  proved require family.root == submission.root, family.matches(submission.schema, rows)
  proved require every id, _ in submission.paths { family.has(id) }
  claim if succeeds { are_allowed(submission, rows, family) }
  claim if rules.has_stored_columns(submission, rows) { succeeds }

  held_or_above = held_rows_and_owners(submission, family, rows)
  proof stored_state_keeps_protected(submission, rows, family)
  proof stored_state_keeps_anchored(submission, rows, family, held_or_above)
  check_entries(submission, family, held_or_above)
}

// A protected child has to stay protected, or the next edit could remove it. A held one has to stay
// anchored too, or the next edit could detach a row above it.
fn check_entries(submission: Submission, family: Family, held_or_above: Set<RowId>) {
  claim succeeds
    == (body_keeps_protected(submission, family) and body_keeps_anchored(held_or_above, submission))

  for entry in submission.entries {
    :stored(key) = entry.identity else continue
    id = RowId { table: entry.table, key }
    if not is_anchored_at(entry.placement) and held_or_above.has(id) {
      fail entry.path.refusal(:cant_remove)
    }

    if entry.placement is some(place) and place.list.relation.protects_children() { continue }

    owner = family.owners.get(id) else continue  // It's the root.
    if owner.relation.protects_children() { fail entry.path.refusal(:cant_remove) }
  }
}

// Returns each held child, and each row above it as far as the nearest that's named.
fn held_rows_and_owners(
  submission: Submission,
  family: Family,
  rows: ProofOnly<List<Row>>,
) -> Set<RowId> {
  spec before = unedited(submission, rows)

  proved require is_family_of(family, before)
  claim are_held_or_above(result, submission, rows, family)

  unanchored = unanchored_rows(family, proof_only(before))
  var found = Set<RowId>()
  for at in reverse 0..family.owners.size {
    invariant every id in found { is_anchored(before, stored_row(id)) }
    invariant every done in at..family.owners.size {
      account_for(found, submission, rows, family.owners.key_at(done), family.owners.value_at(done))
    }

    id = family.owners.key_at(at)
    owner = family.owners.value_at(at)
    proof is_anchored_by_owner(before, family, id, owner)
    if owner.relation.protects_children() and not unanchored.has(id) { found.add(id) }
    if found.has(id) and not submission.paths.has(id) { found.add(owner.parent) }
  }

  found
}

fn unanchored_rows(family: Family, before: ProofOnly<Outcome>) -> Set<RowId> {
  proved require is_family_of(family, before)
  claim every id, _ in family.owners { result.has(id) != is_anchored(before, stored_row(id)) }

  var found = Set<RowId>()
  proof root_is_anchored(before)
  for id, owner in family.owners {
    invariant every each in found { family.owners.has(each) and not _rest.has(each) }
    invariant every done, _ in family.owners {
      _rest.has(done) or found.has(done) != is_anchored(before, stored_row(done))
    }

    proof is_anchored_by_owner(before, family, id, owner)
    if owner.relation.omitted == :detach or found.has(owner.parent) { found.add(id) }
  }

  found
}

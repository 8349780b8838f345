// Compares a submission with the stored rows. `plan` has the claims that callers rely on, and then
// the steps, most of which have a module of their own.
part proofs/plan

import ./family { Family, belongs_to, has_all_that_belongs }
import ./links { Links }
import ./moves
import ./ordering { are_empty, is_made_of, layout }
import ./positions
import ./refusals { Refused }
import ./removals { Removals }
import ./rules { is_among }
import ./saves { have_no_removals_or_links }
import ./schema { is_shared }
import ./spelling
import ./stored { Stored }
import ./submission { Submission }
import ./values { BadRows, Row, RowId }
import ./versions { have_right_versions }
import ./writes { Write, deletes, has_keys_in_time }

pub fn plan(submission: Submission, rows: [Row]) -> List<Write> fails Refused | BadRows {
  // An edit is only accepted if each row that it mentions belongs to the submitted parent.
  claim if succeeds {
    every id, _ in submission.paths { belongs_to(submission.schema, rows, id, submission.root) }
  }

  // Nobody else's row is ever changed, taken or deleted.
  claim if succeeds {
    every write in result {
      if write.stored_row() is some(id) { belongs_to(submission.schema, rows, id, submission.root) }
    }
  }

  // In any other column, the right key would find the wrong rows.
  claim if succeeds {
    result.all(write => write.uses_key_column(submission.schema))
  }

  // Apart from its version, a row that isn't mentioned is only touched as its policy says, and only
  // if its list was submitted or its parent is deleted. A row that's mentioned is never deleted.
  claim if succeeds { rules.only_removes_by_policy(submission, rows, result) }

  // And such a row does get what its policy says: it's deleted, detached, or kept under a parent
  // that stays. Under `:refuse` there's no plan.
  claim if succeeds { rules.honors_policies(submission, rows, result) }

  // A protected child isn't deleted or detached, and ends up protected again, so the next edit
  // can't remove it either. rules/moves.stet defines that word, and the next one.
  claim if succeeds {
    rules.keeps_children_protected(submission.schema, rows, result)
  }

  // A held child is still the parent's afterward, and is still held, so the next edit can't take it
  // out either.
  claim if succeeds {
    rules.keeps_children_held(submission.schema, rows, submission.root, result)
  }

  // Leaving out every list deletes nothing.
  claim if succeeds and submission.owned_lists.is_empty() {
    every write in result { write is not :delete(_) }
  }

  // A shared record is never deleted, and an unlink never deletes a record of any kind.
  claim if succeeds {
    every write in result {
      if write is :delete(row) { not is_shared(submission.schema.tables, row.table) }
    }
  }

  claim if succeeds {
    every write in result {
      if write is :unlink(row) { not submission.schema.tables.has(row.table) }
    }
  }

  // Apart from its version, each new row is inserted with just its submitted cells, and each stored
  // one is updated with just those that differ. A row that moves is updated, so it keeps its key.
  claim if succeeds { rules.only_saves_what_is_asked(submission, rows, result) }

  // All that differs is saved, unless the edit would only give new numbers to the stored order.
  claim if succeeds {
    rules.saves_all_that_is_asked(submission, rows, result)
      or result.is_empty() and rules.has_stored_columns(submission, rows)
  }

  // A list with a position column loads in the order that it was sent in, with no other children.
  claim if succeeds { rules.loads_as_submitted(submission, rows, result) }
  claim if succeeds { rules.leaves_none_unplaced(submission, rows, result) }

  // No write sets a key, a pointer to a stranger's row, or a column that isn't the version, a
  // position or the client's to set.
  claim if succeeds {
    rules.has_safe_cells(submission.schema, rows, submission.root, result)
  }

  // Just the links that should come and go do, and they're all links of the parent's own rows.
  claim if succeeds { rules.only_unlinks_what_is_due(submission, rows, result) }
  claim if succeeds { rules.unlinks_all_that_is_due(submission, rows, result) }
  claim if succeeds { rules.only_links_what_is_asked(submission, rows, result) }
  claim if succeeds { rules.links_all_that_is_asked(submission, rows, result) }

  // There's no plan if a row would lose a shared record under `:refuse`, or gain one that the
  // caller didn't pass in.
  claim if succeeds { rules.omits_no_required_link(submission, rows) }
  claim if succeeds { rules.only_adds_passed_records(submission, rows) }

  // Nor is there one if the columns that are sent with a shared record differ from those passed in.
  claim if succeeds { rules.matches_passed_records(submission, rows) }

  // Sending back what's stored writes nothing, and is never refused, whichever of its shared
  // records are left out of the rows.
  claim if rules.is_stored_state(submission, rows) {
    fails BadRows or succeeds and result.is_empty()
  }

  // A placeholder is only used after its insert, so `resolve` always has the key that it needs.
  claim if succeeds { has_keys_in_time(result) }

  // A row isn't deleted while a stored child or link still points at it.
  claim if succeeds { rules.deletes_parents_last(submission.schema, rows, result) }

  // No child or link is overlooked because its pointer couldn't be read.
  claim if succeeds { rules.have_sound_pointers(submission.schema, rows) }

  // No value is taken for null because its row spells the column another way.
  claim if succeeds { rules.are_spelled_as_named(submission.schema, rows) }

  // A row that's passed twice has the same value in each of its columns both times.
  claim if succeeds { rules.are_consistent(submission.schema, rows) }

  // A version goes up by 1 if its row changes and stays, and no other stored version is written.
  claim if succeeds { rules.raises_by_one(submission.schema, rows, result) }
  claim if succeeds { rules.writes_each_changed_version(submission, rows, result) }
  claim if succeeds { rules.only_raises_what_changes(submission, rows, result) }

  // There's no plan if a version is stale, or if a named row changes and its version wasn't sent.
  claim if succeeds { rules.has_current_versions(submission, rows) }
  claim if succeeds { rules.has_needed_versions(submission, rows, result) }

  // Nothing of a versioned parent's is touched unless the form has its current version, and every
  // other form with that version is then out of date.
  claim if succeeds and rules.touches_stored_rows(submission.schema, result) {
    rules.uses_up_version(submission, rows, result)
  }

  spelling.check(submission.schema, rows)
  stored = Stored(submission.schema, rows)
  if submission.root is some(root) and not stored.records.has(root) {
    fail Refused { path: "", reason: :not_found }
  }

  family = Family(submission.schema, rows, submission.root)
  proof has_all_that_belongs(family, submission.schema, rows)
  versions.check_stored(submission, stored, family)

  // A stale form may name a child that has since been deleted, and its user needs to reload.
  versions.check_parent(submission, stored)
  check_ownership(submission, family)
  versions.check_all(submission, stored)
  moves.check(submission, family, stored.rows)

  var removed = removals.plan(submission, family)
  linked = links.plan(submission, stored, removed.deleted)
  var saved = saves.plan(submission, stored, family)

  // Sending back what's stored writes nothing, even if its positions have gaps or ties.
  if not removed.has_writes()
      and not linked.has_writes()
      and positions.only_renumber(saved, submission, stored) {
    proof nothing_else_is_due(submission, rows, family, removed, linked)
    return []
  }

  versions.raise_changed(edit removed, edit saved, linked, submission, stored, family)
  proof parts_make_a_right_plan(submission, rows, family, removed, saved, linked)
  ordering.in_order(removed, saved, linked)
}

// If two edits would each change a versioned parent, then once one is saved the other has no plan.
pub proof fn only_one_edit_is_saved(
  first: Submission,
  second: Submission,
  before: [Row],
  after: [Row],
) {
  spec schema = first.schema

  require identical(second.schema, schema), second.root == first.root
  require first.root is some(root) and rules.version_of(schema, root.table) is not none

  claim if plan(first, before) returns saved
      and plan(second, before) returns rival
      and rules.touches_stored_rows(schema, saved)
      and rules.touches_stored_rows(schema, rival)
      and rules.show_updates(schema, after, saved) {
    not (plan(second, after) returns _)
  }

  versions.used_version_is_stale(first, second, before, after)
}

fn check_ownership(submission: Submission, family: Family) {
  claim succeeds == every id, _ in submission.paths { family.has(id) }

  for id, path in submission.paths {
    if not family.has(id) { fail path.refusal(:not_owned) }
  }
}

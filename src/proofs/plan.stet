// The lemmas for the proofs about a plan.
part of plan

proof fn removals_carry_over(
  submission: Submission,
  rows: [Row],
  family: Family,
  removed: Removals,
  saved: [Write],
  linked: Links,
  planned: [Write],
) {
  require is_made_of(planned, removed, saved, linked), have_no_removals_or_links(submission, saved)
  require family.matches(submission.schema, rows), removed.are_right(submission, family)
  require every id, _ in submission.paths { family.has(id) }
  claim every id: RowId { deletes(planned, id) == removed.deleted.has(id) }
  claim every id in removed.deleted { family.has(id) }
  claim rules.only_removes_by_policy(submission, rows, planned)
  claim rules.honors_policies(submission, rows, planned)

  all = removed.early + removed.late
  prove every write in planned {
    if write.stored_row() is some(id) and (write is :delete(_) or not submission.paths.has(id)) {
      is_among(all, write) or rules.only_sets_version(submission.schema, write)
    }
  }

  prove every id: RowId { deletes(planned, id) == deletes(all, id) }
}

proof fn links_carry_over(
  submission: Submission,
  removed: Removals,
  saved: [Write],
  linked: Links,
  planned: [Write],
) {
  require is_made_of(planned, removed, saved, linked), have_no_removals_or_links(submission, saved)
  require every write in removed.early + removed.late { write.stored_row() is not none }
  claim linked.are_all_of(planned)
}

proof fn saves_carry_over(
  submission: Submission,
  rows: [Row],
  removed: Removals,
  saved: [Write],
  linked: Links,
  planned: [Write],
) {
  require is_made_of(planned, removed, saved, linked)
  require every write in removed.early + removed.late {
    write.stored_row() is some(id) and not submission.paths.has(id)
  }

  require every write in saved {
    rules.only_sets_version(submission.schema, write)
      or any entry in submission.entries { rules.is_save_of(submission, rows, entry, write) }
  }

  require rules.saves_all_that_is_asked(submission, rows, saved)
  claim rules.only_saves_what_is_asked(submission, rows, planned)
  claim rules.saves_all_that_is_asked(submission, rows, planned)
}

// An edit that only renumbers needs no other writes, so the other rules hold of an empty plan.
proof fn nothing_else_is_due(
  submission: Submission,
  rows: [Row],
  family: Family,
  removed: Removals,
  linked: Links,
) {
  require are_empty(removed, [], linked), family.matches(submission.schema, rows)
  require removed.are_right(submission, family), linked.are_right(submission, rows, removed.deleted)
  require every id, _ in submission.paths {
    family.has(id) and belongs_to(submission.schema, rows, id, submission.root)
  }

  claim rules.honors_policies(submission, rows, [])
  claim rules.unlinks_all_that_is_due(submission, rows, [])
  claim rules.links_all_that_is_asked(submission, rows, [])
  claim have_right_versions(submission, rows, [])

  links.follow_the_rules(submission, rows, removed.deleted, linked, [])
}

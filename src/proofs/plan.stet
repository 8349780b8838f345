// The lemmas for the proofs about a plan.
part of plan

spec fn is_in_a_part(write: Write, removed: Removals, saved: [Write], linked: Links) -> Bool {
  is_among(removed.early, write)
    or is_among(removed.late, write)
    or is_among(saved, write)
    or write is :link(link) and is_among(linked.added, link)
    or write is :unlink(unlink) and is_among(linked.removed, unlink)
}

spec fn can_be_ordered(removed: Removals, saved: [Write], linked: Links) -> Bool {
  has_keys_in_time(saved)
    and need_only(removed.early, 0)
    and need_only(removed.late, 0)
    and (every link in linked.removed { can_resolve(link.cells, 0) })
    and every link in linked.added { can_resolve(link.cells, insert_count(saved)) }
}

// Whether the writes insert nothing, and can all run after this many inserts.
spec fn need_only(writes: [Write], inserts: Int) -> Bool {
  every write in writes { write is not :insert(_) and write.can_follow(inserts) }
}

proof fn parts_can_be_ordered(
  submission: Submission,
  rows: [Row],
  family: Family,
  removed: Removals,
  saved: [Write],
  linked: Links,
) {
  require removed.are_right(submission, family), linked.are_right(submission, rows, removed.deleted)
  require has_keys_in_time(saved), insert_count(saved) == count_new(submission.entries)
  claim can_be_ordered(removed, saved, linked)
}

proof fn keys_stay_in_time(before: [Write], saved: [Write], after: [Write]) {
  claim if need_only(before, 0)
      and has_keys_in_time(saved)
      and need_only(after, insert_count(saved)) {
    has_keys_in_time(before + saved + after)
  }
}

spec fn is_made_of(writes: [Write], removed: Removals, saved: [Write], linked: Links) -> Bool {
  (every write in writes { is_in_a_part(write, removed, saved, linked) })
    and (every write in removed.early + removed.late { is_among(writes, write) })
    and (every write in saved { is_among(writes, write) })
    and linked.are_among(writes)
}

spec fn only_saves(submission: Submission, writes: [Write]) -> Bool {
  every write in writes {
    write is :insert(_)
      or write is :update(_) and write.stored_row() is some(id) and submission.paths.has(id)
  }
}

proof fn removals_carry_over(
  submission: Submission,
  rows: [Row],
  family: Family,
  removed: Removals,
  saved: [Write],
  linked: Links,
  planned: [Write],
) {
  require is_made_of(planned, removed, saved, linked), only_saves(submission, saved)
  require family.matches(submission.schema, rows), removed.are_right(submission, family)
  require every id, _ in submission.paths { family.has(id) }
  claim every id: RowId { deletes(planned, id) == removed.deleted.has(id) }
  claim every id in removed.deleted { family.has(id) }
  claim rules.only_removes_by_policy(submission, rows, planned)
  claim rules.honors_policies(submission, rows, planned)

  all = removed.early + removed.late
  prove every write in planned {
    if write.stored_row() is some(id) and (write is :delete(_) or not submission.paths.has(id)) {
      is_among(all, write)
    }
  }

  prove every id: RowId { deletes(planned, id) == deletes(all, id) }
  prove every id: RowId {
    if updates(all, id) { updates(planned, id) }
  }
}

proof fn links_carry_over(
  submission: Submission,
  removed: Removals,
  saved: [Write],
  linked: Links,
  planned: [Write],
) {
  require is_made_of(planned, removed, saved, linked), only_saves(submission, saved)
  require every write in removed.early + removed.late { write.stored_row() is not none }
  claim linked.are_all_of(planned)
}

// Whether the indexes were made for this submission, from the same rows, and it mentions no others.
spec fn are_for(submission: Submission, stored: Stored, family: Family) -> Bool {
  identical(stored.schema, submission.schema)
    and family.root == submission.root
    and family.matches(submission.schema, stored.rows)
    and every id, _ in submission.paths { family.has(id) }
}

proof fn saves_carry_over(
  submission: Submission,
  rows: [Row],
  removed: Removals,
  saved: [Write],
  linked: Links,
  planned: [Write],
) {
  require is_made_of(planned, removed, saved, linked)
  require every write in removed.early + removed.late {
    write.stored_row() is some(id) and not submission.paths.has(id)
  }

  require every write in saved {
    any entry in submission.entries { rules.is_save_of(submission, rows, entry, write) }
  }

  require rules.saves_all_that_is_asked(submission, rows, saved)
  claim rules.only_saves_what_is_asked(submission, rows, planned)
  claim rules.saves_all_that_is_asked(submission, rows, planned)
}

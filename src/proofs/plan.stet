// Shows that what holds of the removals, the saves and the links holds of the plan that they make.
part of plan

proof fn parts_make_a_right_plan(
  submission: Submission,
  rows: [Row],
  family: Family,
  removed: Removals,
  saved: [Write],
  linked: Links,
) {
  spec schema = submission.schema
  spec planned = layout(removed, saved, linked)

  require family.root == submission.root, family.matches(schema, rows)
  require every id: RowId {
    family.has(id) == belongs_to(schema, rows, id, submission.root)
  }

  require every id, _ in submission.paths { family.has(id) }
  require if submission.root is some(root) { submission.paths.has(root) }
  require rules.are_consistent(schema, rows), rules.only_adds_passed_records(submission, rows)
  require rules.has_current_versions(submission, rows), moves.are_allowed(submission, rows, family)
  require removed.are_right(submission, family), removed.have_children_first(submission, family)
  require saves.are_right(submission, rows, family, saved)
  require linked.are_right(submission, rows, removed.deleted)
  require have_right_versions(submission, rows, planned)

  claim ordering.can_be_ordered(removed, saved, linked)
  claim rules.only_removes_by_policy(submission, rows, planned)
  claim rules.honors_policies(submission, rows, planned)
  claim rules.only_saves_what_is_asked(submission, rows, planned)
  claim rules.saves_all_that_is_asked(submission, rows, planned)
  claim rules.has_safe_cells(schema, rows, submission.root, planned)
  claim rules.loads_as_submitted(submission, rows, planned)
  claim rules.leaves_none_unplaced(submission, rows, planned)
  claim rules.keeps_children_protected(schema, rows, planned)
  claim rules.keeps_children_held(schema, rows, submission.root, planned)
  claim rules.deletes_parents_last(schema, rows, planned)
  claim rules.only_unlinks_what_is_due(submission, rows, planned)
  claim rules.unlinks_all_that_is_due(submission, rows, planned)
  claim rules.only_links_what_is_asked(submission, rows, planned)
  claim rules.links_all_that_is_asked(submission, rows, planned)
  claim if rules.touches_stored_rows(schema, planned) {
    rules.uses_up_version(submission, rows, planned)
  }

  claim every write in planned {
    write.uses_key_column(schema)
      and (if write.stored_row() is some(id) { family.has(id) })
      and (if write is :delete(row) { not is_shared(schema.tables, row.table) })
      and if write is :unlink(row) { not schema.tables.has(row.table) }
  }

  claim every id: RowId { deletes(planned, id) == removed.deleted.has(id) }

  ordering.layout_has_its_parts(removed, saved, linked)
  ordering.parts_can_be_ordered(submission, rows, family, removed, saved, linked)
  removals_carry_over(submission, rows, family, removed, saved, linked, planned)
  saves_carry_over(submission, rows, removed, saved, linked, planned)
  rules.saved_cells_are_safe(submission, rows, planned)
  positions.lists_are_numbered(submission, rows, planned)
  positions.omitted_children_leave(submission, rows, planned)
  moves.children_stay_protected(submission, rows, family, planned)
  moves.children_stay_held(submission, rows, family, planned)
  ordering.moved_children_leave(submission, rows, family, saved)
  ordering.order_carries_over(submission, rows, family, removed, saved, linked, planned)
  links_carry_over(submission, removed, saved, linked, planned)
  links.follow_the_rules(submission, rows, removed.deleted, linked, planned)
  versions.parents_version_is_used_up(submission, rows, planned)
}

proof fn removals_carry_over(
  submission: Submission,
  rows: [Row],
  family: Family,
  removed: Removals,
  saved: [Write],
  linked: Links,
  planned: [Write],
) {
  require is_made_of(planned, removed, saved, linked), have_no_removals_or_links(submission, saved)
  require family.matches(submission.schema, rows), removed.are_right(submission, family)
  require every id, _ in submission.paths { family.has(id) }
  claim every id: RowId { deletes(planned, id) == removed.deleted.has(id) }
  claim every id in removed.deleted { family.has(id) }
  claim rules.only_removes_by_policy(submission, rows, planned)
  claim rules.honors_policies(submission, rows, planned)

  all = removed.early + removed.late
  prove every id: RowId { deletes(planned, id) == deletes(all, id) }
}

proof fn links_carry_over(
  submission: Submission,
  removed: Removals,
  saved: [Write],
  linked: Links,
  planned: [Write],
) {
  require is_made_of(planned, removed, saved, linked), have_no_removals_or_links(submission, saved)
  require every write in removed.early + removed.late { write.stored_row() is not none }
  claim linked.are_all_of(planned)
}

proof fn saves_carry_over(
  submission: Submission,
  rows: [Row],
  removed: Removals,
  saved: [Write],
  linked: Links,
  planned: [Write],
) {
  require is_made_of(planned, removed, saved, linked)
  require every write in removed.early + removed.late {
    write.stored_row() is some(id) and not submission.paths.has(id)
  }

  require every write in saved {
    rules.only_sets_version(submission.schema, write)
      or any entry in submission.entries { rules.is_save_of(submission, rows, entry, write) }
  }

  require rules.saves_all_that_is_asked(submission, rows, saved)
  claim rules.only_saves_what_is_asked(submission, rows, planned)
  claim rules.saves_all_that_is_asked(submission, rows, planned)
}

// An edit that only renumbers needs no other writes, so the other rules hold of an empty plan.
proof fn nothing_else_is_due(
  submission: Submission,
  rows: [Row],
  family: Family,
  removed: Removals,
  linked: Links,
) {
  require are_empty(removed, [], linked), family.matches(submission.schema, rows)
  require removed.are_right(submission, family), linked.are_right(submission, rows, removed.deleted)
  require every id, _ in submission.paths {
    family.has(id) and belongs_to(submission.schema, rows, id, submission.root)
  }

  claim rules.honors_policies(submission, rows, [])
  claim rules.unlinks_all_that_is_due(submission, rows, [])
  claim rules.links_all_that_is_asked(submission, rows, [])
  claim have_right_versions(submission, rows, [])
  claim rules.leaves_none_unplaced(submission, rows, [])

  links.follow_the_rules(submission, rows, removed.deleted, linked, [])
}

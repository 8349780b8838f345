// The lemmas for the proofs about a plan.
part of plan

spec fn is_in_a_part(write: Write, removed: Removals, saved: [Write], linked: Links) -> Bool {
  is_among(removed.early, write)
    or is_among(removed.late, write)
    or is_among(saved, write)
    or write is :link(link) and is_among(linked.added, link)
    or write is :unlink(unlink) and is_among(linked.removed, unlink)
}

spec fn can_be_ordered(removed: Removals, saved: [Write], linked: Links) -> Bool {
  has_keys_in_time(saved)
    and need_only(removed.early, 0)
    and need_only(removed.late, 0)
    and (every link in linked.removed { can_resolve(link.cells, 0) })
    and every link in linked.added { can_resolve(link.cells, insert_count(saved)) }
}

// Whether the writes insert nothing, and can all run after this many inserts.
spec fn need_only(writes: [Write], inserts: Int) -> Bool {
  every write in writes { write is not :insert(_) and write.can_follow(inserts) }
}

proof fn parts_can_be_ordered(
  submission: Submission,
  rows: [Row],
  family: Family,
  removed: Removals,
  saved: [Write],
  linked: Links,
) {
  require removed.are_right(submission, family), linked.are_right(submission, rows, removed.deleted)
  require has_keys_in_time(saved), insert_count(saved) == count_new(submission.entries)
  claim can_be_ordered(removed, saved, linked)
}

proof fn keys_stay_in_time(before: [Write], saved: [Write], after: [Write]) {
  claim if need_only(before, 0)
      and has_keys_in_time(saved)
      and need_only(after, insert_count(saved)) {
    has_keys_in_time(before + saved + after)
  }
}

spec fn is_made_of(writes: [Write], removed: Removals, saved: [Write], linked: Links) -> Bool {
  (every write in writes { is_in_a_part(write, removed, saved, linked) })
    and (every write in removed.early + removed.late { is_among(writes, write) })
    and (every write in saved { is_among(writes, write) })
    and linked.are_among(writes)
}

proof fn removals_carry_over(
  submission: Submission,
  rows: [Row],
  family: Family,
  removed: Removals,
  saved: [Write],
  linked: Links,
  planned: [Write],
) {
  require is_made_of(planned, removed, saved, linked), have_no_removals_or_links(submission, saved)
  require family.matches(submission.schema, rows), removed.are_right(submission, family)
  require every id, _ in submission.paths { family.has(id) }
  claim every id: RowId { deletes(planned, id) == removed.deleted.has(id) }
  claim every id in removed.deleted { family.has(id) }
  claim rules.only_removes_by_policy(submission, rows, planned)
  claim rules.honors_policies(submission, rows, planned)

  all = removed.early + removed.late
  prove every write in planned {
    if write.stored_row() is some(id) and (write is :delete(_) or not submission.paths.has(id)) {
      is_among(all, write) or rules.only_sets_version(submission.schema, write)
    }
  }

  prove every id: RowId { deletes(planned, id) == deletes(all, id) }
}

proof fn links_carry_over(
  submission: Submission,
  removed: Removals,
  saved: [Write],
  linked: Links,
  planned: [Write],
) {
  require is_made_of(planned, removed, saved, linked), have_no_removals_or_links(submission, saved)
  require every write in removed.early + removed.late { write.stored_row() is not none }
  claim linked.are_all_of(planned)
}

proof fn saves_carry_over(
  submission: Submission,
  rows: [Row],
  removed: Removals,
  saved: [Write],
  linked: Links,
  planned: [Write],
) {
  require is_made_of(planned, removed, saved, linked)
  require every write in removed.early + removed.late {
    write.stored_row() is some(id) and not submission.paths.has(id)
  }

  require every write in saved {
    rules.only_sets_version(submission.schema, write)
      or any entry in submission.entries { rules.is_save_of(submission, rows, entry, write) }
  }

  require rules.saves_all_that_is_asked(submission, rows, saved)
  claim rules.only_saves_what_is_asked(submission, rows, planned)
  claim rules.saves_all_that_is_asked(submission, rows, planned)
}

spec fn layout(removed: Removals, saved: [Write], linked: Links) -> [Write] {
  opaque
  unlinks = linked.removed.map(link => Write.unlink(link))
  new_links = linked.added.map(link => Write.link(link))
  unlinks + removed.early + saved + new_links + removed.late
}

// Whether each child that's mentioned without its stored parent is taken away from it.
spec fn moves_children(submission: Submission, family: Family, saved: [Write]) -> Bool {
  opaque
  every child, owner in family.owners {
    if submission.paths.has(child) and not submission.paths.has(owner.parent) {
      rules.has_left(saved, child, owner)
    }
  }
}

proof fn moved_children_leave(submission: Submission, rows: [Row], family: Family, saved: [Write]) {
  require family.matches(submission.schema, rows), family.root == submission.root
  require rules.are_consistent(submission.schema, rows),
    rules.saves_all_that_is_asked(submission, rows, saved)
  claim moves_children(submission, family, saved)

  prove every child, owner in family.owners {
    every entry in submission.entries {
      if entry.is_for(child) and not submission.paths.has(owner.parent) {
        rules.has_left(saved, child, owner)
      }
    }
  } by {
    moved_child_leaves(submission, rows, saved, entry, child, owner)
  }
}

proof fn moved_child_leaves(
  submission: Submission,
  rows: [Row],
  saved: [Write],
  entry: Entry,
  child: RowId,
  owner: Owner,
) {
  require is_among(submission.entries, entry), entry.is_for(child), child != submission.root
  require is_owned_by(submission.schema, rows, child, owner), not submission.paths.has(owner.parent)
  require rules.are_consistent(submission.schema, rows),
    rules.saves_all_that_is_asked(submission, rows, saved)
  claim rules.has_left(saved, child, owner)

  column = owner.relation.parent_column
  prove entry.cell(column) != :value(owner.parent.key.value())
  prove rules.is_change(submission, rows, entry, column, entry.cell(column) else :value(:null))
}

proof fn order_carries_over(
  submission: Submission,
  rows: [Row],
  family: Family,
  removed: Removals,
  saved: [Write],
  linked: Links,
  planned: [Write],
) {
  require identical(planned, layout(removed, saved, linked)),
    have_no_removals_or_links(submission, saved)
  require family.matches(submission.schema, rows), moves_children(submission, family, saved)
  require removed.have_children_first(submission, family)
  require every write in removed.early + removed.late {
    write.stored_row() is some(id) and family.has(id) and not submission.paths.has(id)
  }

  claim rules.deletes_parents_last(submission.schema, rows, planned)

  early_start = linked.removed.size
  late_start = planned.size - removed.late.size

  prove every at, write in planned {
    if write is :delete(_) {
      early_start <= at < early_start + removed.early.size or at >= late_start
    }
  }

  prove every child, owner in family.owners {
    every at, write in planned {
      if write is :delete(_) and write.stored_row() == owner.parent {
        rules.has_left(planned[..at], child, owner)
      }
    }
  } by {
    cases at >= late_start
  }
}

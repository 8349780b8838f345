// Shows that the order loses no write, uses no key too early and deletes no parent too early.
part of ordering

pub spec fn layout(removed: Removals, saved: [Write], linked: Links) -> [Write] {
  opaque
  unlinks = linked.removed.map(link => Write.unlink(link))
  new_links = linked.added.map(link => Write.link(link))
  unlinks + removed.early + saved + new_links + removed.late
}

pub spec fn is_made_of(writes: [Write], removed: Removals, saved: [Write], linked: Links) -> Bool {
  (every write in writes { is_in_a_part(write, removed, saved, linked) })
    and (every write in removed.early + removed.late { is_among(writes, write) })
    and (every write in saved { is_among(writes, write) })
    and linked.are_among(writes)
}

spec fn is_in_a_part(write: Write, removed: Removals, saved: [Write], linked: Links) -> Bool {
  is_among(removed.early, write)
    or is_among(removed.late, write)
    or is_among(saved, write)
    or write is :link(link) and is_among(linked.added, link)
    or write is :unlink(unlink) and is_among(linked.removed, unlink)
}

pub proof fn layout_has_its_parts(removed: Removals, saved: [Write], linked: Links) {
  claim is_made_of(layout(removed, saved, linked), removed, saved, linked)
}

pub spec fn are_empty(removed: Removals, saved: [Write], linked: Links) -> Bool {
  removed.early.is_empty() and removed.late.is_empty() and saved.is_empty() and linked.is_empty()
}

pub spec fn can_be_ordered(removed: Removals, saved: [Write], linked: Links) -> Bool {
  has_keys_in_time(saved)
    and need_only(removed.early, 0)
    and need_only(removed.late, 0)
    and (every link in linked.removed { can_resolve(link.cells, 0) })
    and every link in linked.added { can_resolve(link.cells, insert_count(saved)) }
}

// Whether the writes insert nothing, and can all run after this many inserts.
pub spec fn need_only(writes: [Write], inserts: Int) -> Bool {
  every write in writes { write is not :insert(_) and write.can_follow(inserts) }
}

pub proof fn parts_can_be_ordered(
  submission: Submission,
  rows: [Row],
  family: Family,
  removed: Removals,
  saved: [Write],
  linked: Links,
) {
  require removed.are_right(submission, family), linked.are_right(submission, rows, removed.deleted)
  require has_keys_in_time(saved), insert_count(saved) == count_new(submission.entries)
  claim can_be_ordered(removed, saved, linked)
}

proof fn keys_stay_in_time(before: [Write], saved: [Write], after: [Write]) {
  claim if need_only(before, 0)
      and has_keys_in_time(saved)
      and need_only(after, insert_count(saved)) {
    has_keys_in_time(before + saved + after)
  }
}

// Whether each child that's mentioned without its stored parent is taken away from it.
pub spec fn moves_children(submission: Submission, family: Family, saved: [Write]) -> Bool {
  opaque
  every child, owner in family.owners {
    if submission.paths.has(child) and not submission.paths.has(owner.parent) {
      rules.has_left(saved, child, owner)
    }
  }
}

pub proof fn moved_children_leave(
  submission: Submission,
  rows: [Row],
  family: Family,
  saved: [Write],
) {
  require family.matches(submission.schema, rows), family.root == submission.root
  require rules.are_consistent(submission.schema, rows),
    rules.saves_all_that_is_asked(submission, rows, saved)
  claim moves_children(submission, family, saved)

  prove every child, owner in family.owners {
    every entry in submission.entries {
      if entry.is_for(child) and not submission.paths.has(owner.parent) {
        rules.has_left(saved, child, owner)
      }
    }
  } by {
    moved_child_leaves(submission, rows, saved, entry, child, owner)
  }
}

proof fn moved_child_leaves(
  submission: Submission,
  rows: [Row],
  saved: [Write],
  entry: Entry,
  child: RowId,
  owner: Owner,
) {
  require is_among(submission.entries, entry), entry.is_for(child), child != submission.root
  require is_owned_by(submission.schema, rows, child, owner), not submission.paths.has(owner.parent)
  require rules.are_consistent(submission.schema, rows),
    rules.saves_all_that_is_asked(submission, rows, saved)
  claim rules.has_left(saved, child, owner)

  column = owner.relation.parent_column
  prove entry.cell(column) != :value(owner.parent.key.value())
  prove rules.is_change(submission, rows, entry, column, entry.cell(column) else :value(:null))
}

pub proof fn order_carries_over(
  submission: Submission,
  rows: [Row],
  family: Family,
  removed: Removals,
  saved: [Write],
  linked: Links,
  planned: [Write],
) {
  require identical(planned, layout(removed, saved, linked)),
    have_no_removals_or_links(submission, saved)
  require family.matches(submission.schema, rows), moves_children(submission, family, saved)
  require removed.have_children_first(submission, family)
  require every write in removed.early + removed.late {
    write.stored_row() is some(id) and family.has(id) and not submission.paths.has(id)
  }

  claim rules.deletes_parents_last(submission.schema, rows, planned)

  early_start = linked.removed.size
  late_start = planned.size - removed.late.size

  prove every at, write in planned {
    if write is :delete(_) {
      early_start <= at < early_start + removed.early.size or at >= late_start
    }
  }

  prove every child, owner in family.owners {
    every at, write in planned {
      if write is :delete(_) and write.stored_row() == owner.parent {
        rules.has_left(planned[..at], child, owner)
      }
    }
  } by {
    cases at >= late_start
  }
}

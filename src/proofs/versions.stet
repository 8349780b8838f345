// Shows that raising versions keeps the rest of a plan right, and raises just those that it should.
part of versions

// Whether it's the same write, apart from the next version if it's an update.
spec fn is_raised(schema: Schema, rows: [Row], was: Write, now: Write) -> Bool {
  opaque
  :update(before) = was else return identical(now, was)
  now is :update(after)
    and after.table == before.table
    and after.key_column == before.key_column
    and after.key == before.key
    and rules.sets_next_version(schema, rows, after)
    and every column: Text {
      column == rules.version_of(schema, after.table)
        or after.cells.get(column) == before.cells.get(column)
    }
}

spec fn are_raised(schema: Schema, rows: [Row], was: [Write], now: [Write]) -> Bool {
  now.size == was.size and every at in 0..was.size { is_raised(schema, rows, was[at], now[at]) }
}

// Whether they raise just the versions of the changed rows that have no other write.
spec fn raise_the_rest(schema: Schema, rows: [Row], changed: ChangedRows, writes: [Write]) -> Bool {
  (every write in writes { raises_unwritten(schema, rows, changed, write) })
    and every id in changed.ids { needs_no_more(schema, changed, writes, id) }
}

spec fn raises_unwritten(schema: Schema, rows: [Row], changed: ChangedRows, write: Write) -> Bool {
  write is :update(row)
    and rules.only_sets_version(schema, write)
    and rules.sets_next_version(schema, rows, row)
    and write.uses_key_column(schema)
    and write.stored_row() is some(id)
    and changed.ids.has(id)
    and not changed.written.has(id)
}

spec fn needs_no_more(schema: Schema, changed: ChangedRows, writes: [Write], id: RowId) -> Bool {
  rules.version_of(schema, id.table) is none or changed.written.has(id) or updates(writes, id)
}

spec fn has_versions_for(submission: Submission, changed: ChangedRows) -> Bool {
  every entry in submission.entries {
    if entry.identity is :stored(key)
        and rules.version_of(submission.schema, entry.table) is not none
        and changed.ids.has(RowId { table: entry.table, key }) {
      entry.version is not none
    }
  }
}

pub spec fn have_right_versions(submission: Submission, rows: [Row], writes: [Write]) -> Bool {
  rules.raises_by_one(submission.schema, rows, writes)
    and rules.writes_each_changed_version(submission, rows, writes)
    and rules.only_raises_what_changes(submission, rows, writes)
    and rules.has_needed_versions(submission, rows, writes)
    and if submission.schema.has_versions() { only_touches_own_rows(submission, rows, writes) }
}

proof fn no_versions_are_due(submission: Submission, rows: [Row], writes: [Write]) {
  require not submission.schema.has_versions()
  claim have_right_versions(submission, rows, writes)
}

proof fn removals_stay_right(
  submission: Submission,
  rows: [Row],
  family: Family,
  was: Removals,
  now: Removals,
) {
  require was.are_right(submission, family),
    are_raised(submission.schema, rows, was.early, now.early)
  require identical(now.late, was.late), identical(now.deleted, was.deleted)
  claim now.are_right(submission, family)

  (before, after) = (was.early + was.late, now.early + now.late)
  prove every at, write in after {
    write.stored_row() == before[at].stored_row()
      and (write is :delete(_)) == (before[at] is :delete(_))
  }

  prove every id: RowId { deletes(after, id) == deletes(before, id) }
  prove every write in now.early {
    write.can_follow(0) and write.uses_key_column(submission.schema)
  }

  prove every at, write in after {
    every id, owner in family.owners {
      if rules.follows_policy(submission, before[at], id, owner) {
        rules.follows_policy(submission, write, id, owner)
      }
    }
  }

  prove every id: RowId {
    if updates(before, id) { updates(after, id) }
  }
}

proof fn children_stay_first(
  submission: Submission,
  rows: [Row],
  family: Family,
  was: Removals,
  now: Removals,
) {
  require was.have_children_first(submission, family),
    are_raised(submission.schema, rows, was.early, now.early)
  require identical(now.late, was.late)
  claim now.have_children_first(submission, family)

  prove every child, owner in family.owners {
    every at in 0..=was.early.size {
      if rules.has_left(was.early[..at], child, owner) {
        rules.has_left(now.early[..at], child, owner)
      }
    }
  }
}

proof fn save_stays_right(
  submission: Submission,
  rows: [Row],
  entry: Entry,
  was: Write,
  now: Write,
) {
  require rules.is_save_of(submission, rows, entry, was),
    is_raised(submission.schema, rows, was, now)
  claim rules.is_save_of(submission, rows, entry, now)
}

proof fn inserts_stay(schema: Schema, rows: [Row], was: [Write], now: [Write], count: Int) {
  require are_raised(schema, rows, was, now), 0 <= count <= was.size
  claim insert_count(now[..count]) == insert_count(was[..count])

  if count > 0 { inserts_stay(schema, rows, was, now, count - 1) }
}

proof fn raised_keys_stay_in_time(
  schema: Schema,
  rows: [Row],
  was: [Write],
  now: [Write],
  added: [Write],
) {
  require has_keys_in_time(was),
    are_raised(schema, rows, was, now),
    need_only(added, insert_count(was))
  claim has_keys_in_time(now + added) and insert_count(now + added) == insert_count(was)

  prove every at in 0..was.size { insert_count(now[..at]) == insert_count(was[..at]) } by {
    inserts_stay(schema, rows, was, now, at)
  }

  inserts_stay(schema, rows, was, now, was.size)
  prove has_keys_in_time(now)
}

proof fn saves_stay_right(
  submission: Submission,
  rows: [Row],
  family: Family,
  changed: ChangedRows,
  was: [Write],
  now: [Write],
  added: [Write],
) {
  require saves.are_right(submission, rows, family, was), each_saves_an_entry(submission, rows, was)
  require are_raised(submission.schema, rows, was, now),
    raise_the_rest(submission.schema, rows, changed, added)
  require every id in changed.ids { family.has(id) }
  claim saves.are_right(submission, rows, family, now + added)

  raised_keys_stay_in_time(submission.schema, rows, was, now, added)
  prove every at, write in was {
    every entry in submission.entries {
      if rules.is_save_of(submission, rows, entry, write) {
        rules.is_save_of(submission, rows, entry, now[at])
      }
    }
  } by {
    save_stays_right(submission, rows, entry, write, now[at])
  }

  prove each_saves_an_entry(submission, rows, now)
  prove rules.saves_all_that_is_asked(submission, rows, now)
  prove have_no_removals_or_links(submission, now)
}

proof fn save_points_at_mentioned(
  submission: Submission,
  rows: [Row],
  entry: Entry,
  write: Write,
  id: RowId,
) {
  require is_among(submission.entries, entry), rules.is_save_of(submission, rows, entry, write)
  require gives_child_to(submission.schema, write, id)
  claim submission.paths.has(id)

  prove any relation in submission.schema.tables[id.table].owns {
    relation.table == entry.table and entry.cell(relation.parent_column) == :value(id.key.value())
  }

  prove every column, _ in entry.own_cells {
    not rules.is_parent_column(submission.schema, entry.table, column)
  }

  prove entry.placement is some(place)
    and place.list.parent == :stored(id.key)
    and submission.schema.owns(id.table, place.list.relation)
}

proof fn only_family_is_touched(
  submission: Submission,
  rows: [Row],
  family: Family,
  removed: Removals,
  saved: [Write],
  linked: Links,
) {
  require removed.are_right(submission, family), linked.are_right(submission, rows, removed.deleted)
  require each_saves_an_entry(submission, rows, saved),
    every id, _ in submission.paths { family.has(id) }
  claim every id: RowId {
    if is_touched_by(submission.schema, removed, saved, linked, id) { family.has(id) }
  }

  prove every write in saved {
    every entry in submission.entries {
      every id: RowId {
        if rules.is_save_of(submission, rows, entry, write)
            and gives_child_to(submission.schema, write, id) {
          submission.paths.has(id)
        }
      }
    }
  } by {
    save_points_at_mentioned(submission, rows, entry, write, id)
  }

  prove every id: RowId {
    if is_written(removed, saved, id) { family.has(id) }
  }

  links.have_known_parents(submission, rows, removed.deleted, linked)
}

proof fn parts_touch_the_same(
  schema: Schema,
  removed: Removals,
  saved: [Write],
  linked: Links,
  writes: [Write],
) {
  require is_made_of(writes, removed, saved, linked)
  require every write in writes { not rules.only_sets_version(schema, write) }
  require every write in saved { write is :insert(_) | :update(_) }
  require every write in removed.early + removed.late {
    write.stored_row() is not none and every id: RowId { not gives_child_to(schema, write, id) }
  }

  claim every id: RowId { has_write_of(writes, id) == is_written(removed, saved, id) }
  claim every id: RowId {
    rules.is_touched(schema, writes, id) == is_touched_by(schema, removed, saved, linked, id)
  }
}

proof fn changed_rows_are_found(
  submission: Submission,
  rows: [Row],
  family: Family,
  removed: Removals,
  saved: [Write],
  linked: Links,
  changed: ChangedRows,
  writes: [Write],
) {
  spec schema = submission.schema

  require is_made_of(writes, removed, saved, linked), each_saves_an_entry(submission, rows, saved)
  require removed.are_right(submission, family), linked.are_right(submission, rows, removed.deleted)
  require every id: RowId {
    family.has(id) == belongs_to(schema, rows, id, submission.root)
  }

  require every id, _ in submission.paths { family.has(id) }
  require changed.are_made_from(schema, rows, family, removed, saved, linked)

  claim changed.are_for(submission, rows, writes)
    and only_touches_own_rows(submission, rows, writes)
  claim every id in changed.ids { family.has(id) }
  claim every write in writes { not rules.only_sets_version(schema, write) }

  only_family_is_touched(submission, rows, family, removed, saved, linked)
  prove every write in removed.early + removed.late { not rules.only_sets_version(schema, write) }
  prove every write in saved { not rules.only_sets_version(schema, write) }
  parts_touch_the_same(schema, removed, saved, linked, writes)
}

// Whether the later writes are the earlier ones with their versions, and the added ones.
spec fn adds_versions(
  schema: Schema,
  rows: [Row],
  was: [Write],
  now: [Write],
  added: [Write],
) -> Bool {
  (every write in was {
    any later in now { is_raised(schema, rows, write, later) }
  })
    and (every write in added { is_among(now, write) })
    and every later in now {
      is_among(added, later) or any write in was { is_raised(schema, rows, write, later) }
    }
}

proof fn layout_adds_versions(
  schema: Schema,
  rows: [Row],
  was: Removals,
  now: Removals,
  unraised: [Write],
  saved: [Write],
  added: [Write],
  linked: Links,
) {
  require are_raised(schema, rows, was.early, now.early), are_raised(schema, rows, unraised, saved)
  require identical(now.late, was.late), every write in was.late { write is :delete(_) }
  claim adds_versions(
    schema,
    rows,
    layout(was, unraised, linked),
    layout(now, saved + added, linked),
    added,
  )
}

proof fn raising_touches_the_same(schema: Schema, rows: [Row], was: Write, now: Write) {
  require is_raised(schema, rows, was, now), not rules.only_sets_version(schema, was)
  claim are_alike(schema, was, now)

  if was is :update(before) and now is :update(after) {
    prove every id: RowId {
      rules.point_at(schema, after.table, after.cells, id)
        == rules.point_at(schema, before.table, before.cells, id)
    }
  }
}

spec fn are_alike(schema: Schema, was: Write, now: Write) -> Bool {
  now.stored_row() == was.stored_row()
    and not rules.only_sets_version(schema, now)
    and every id: RowId {
      rules.touches(schema, now, id) == rules.touches(schema, was, id)
    }
}

proof fn versions_are_right(
  submission: Submission,
  rows: [Row],
  changed: ChangedRows,
  was: [Write],
  now: [Write],
  added: [Write],
) {
  spec schema = submission.schema

  require changed.are_for(submission, rows, was), adds_versions(schema, rows, was, now, added)
  require raise_the_rest(schema, rows, changed, added), has_versions_for(submission, changed)
  require every write in was { not rules.only_sets_version(schema, write) }
  require only_touches_own_rows(submission, rows, was)

  claim have_right_versions(submission, rows, now)

  prove every write in was {
    every later in now {
      if is_raised(schema, rows, write, later) { are_alike(schema, write, later) }
    }
  } by {
    raising_touches_the_same(schema, rows, write, later)
  }

  prove every id: RowId {
    if rules.is_touched(schema, now, id) { rules.is_touched(schema, was, id) }
  }

  prove every id: RowId {
    rules.is_changed(submission, rows, now, id) == changed.ids.has(id)
  }

  prove every write in now {
    rules.only_sets_version(schema, write) == is_among(added, write)
  }

  prove every write in now {
    if not is_among(added, write) and write.stored_row() is some(id) { changed.written.has(id) }
  }

  prove every id in changed.written { updates(now, id) or deletes(now, id) }
}

pub proof fn parents_version_is_used_up(submission: Submission, rows: [Row], writes: [Write]) {
  spec schema = submission.schema

  require have_right_versions(submission, rows, writes),
    rules.has_current_versions(submission, rows)
  require if submission.root is some(root) {
    submission.paths.has(root) and not deletes(writes, root)
  }

  require rules.are_consistent(schema, rows)

  claim if rules.touches_stored_rows(schema, writes) {
    rules.uses_up_version(submission, rows, writes)
  }

  if submission.root is some(root)
      and rules.version_of(schema, root.table) is not none
      and rules.touches_stored_rows(schema, writes) {
    belongs_to_itself(schema, rows)
    prove rules.is_changed(submission, rows, writes, root)
    prove updates(writes, root)
  }
}

pub proof fn used_version_is_stale(
  first: Submission,
  second: Submission,
  before: [Row],
  after: [Row],
) {
  require identical(second.schema, first.schema), second.root == first.root
  require first.root is some(root) and rules.version_of(first.schema, root.table) is not none
  claim every saved: List<Write> {
    every rival: List<Write> {
      if rules.are_consistent(first.schema, before)
          and rules.uses_up_version(first, before, saved)
          and rules.uses_up_version(second, before, rival)
          and rules.show_updates(first.schema, after, saved) {
        not rules.has_current_versions(second, after)
      }
    }
  }
}

spec fn only_touches_own_rows(submission: Submission, rows: [Row], writes: [Write]) -> Bool {
  opaque
  every id: RowId {
    if rules.is_touched(submission.schema, writes, id) {
      belongs_to(submission.schema, rows, id, submission.root)
    }
  }
}

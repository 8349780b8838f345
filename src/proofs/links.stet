// The lemmas for the proofs about links.
part of links

spec fn may_add(submission: Submission, rows: [Row], added: Link) -> Bool {
  opaque
  rules.is_asked_for(submission, rows, added)
    and can_resolve(added.cells, count_new(submission.entries))
}

spec fn may_remove(submission: Submission, rows: [Row], deleted: [RowId], removed: Link) -> Bool {
  opaque
  can_resolve(removed.cells, 0)
    and not submission.schema.tables.has(removed.table)
    and any was: StoredLink {
      was.is_written_as(removed) and is_due(submission, rows, deleted, was)
    }
}

spec fn is_due(submission: Submission, rows: [Row], deleted: [RowId], was: StoredLink) -> Bool {
  was.is_in(submission.schema, rows)
    and (deleted.has(was.parent) or was.relation.omitted == :unlink and was.is_omitted(submission))
}

spec fn are_additions(
  schema: Schema,
  rows: [Row],
  entry: Entry,
  list: SharedList,
  links: [Link],
) -> Bool {
  every added in links {
    any record: Identity {
      rules.adds(schema, rows, entry, list, record)
        and rules.is_join_row(added, list.relation.via, entry.identity, record)
    }
  }
}

spec fn are_omissions(
  schema: Schema,
  rows: [Row],
  entry: Entry,
  list: SharedList,
  links: [Link],
) -> Bool {
  every removed in links {
    list.relation.omitted == :unlink and entry.identity is :stored(parent) and any key: Key {
      rules.is_linked(
        schema,
        rows,
        RowId { table: entry.table, key: parent },
        list.relation.via,
        key,
      )
        and not list.names(:stored(key))
        and rules.is_join_row(removed, list.relation.via, entry.identity, :stored(key))
    }
  }
}

spec fn are_links_of(schema: Schema, rows: [Row], id: RowId, links: [Link]) -> Bool {
  every removed in links {
    any relation: SharedRelation {
      schema.shares(id.table, relation) and any key: Key {
        rules.is_linked(schema, rows, id, relation.via, key)
          and rules.is_join_row(removed, relation.via, :stored(id.key), :stored(key))
      }
    }
  }
}

// Whether they have every change that the list needs, and its policy doesn't refuse one.
spec fn Links.cover(self, schema: Schema, rows: [Row], entry: Entry, list: SharedList) -> Bool {
  via = list.relation.via
  (every record: Identity {
    if via is :join(_) and rules.adds(schema, rows, entry, list, record) {
      any added in @added { rules.is_join_row(added, via, entry.identity, record) }
    }
  })
    and every key: Key {
      if entry.identity is :stored(parent)
          and rules.is_linked(schema, rows, RowId { table: entry.table, key: parent }, via, key)
          and not list.names(:stored(key)) {
        list.relation.omitted != :refuse
          and if list.relation.omitted == :unlink and via is :join(_) {
            any removed in @removed {
              rules.is_join_row(removed, via, entry.identity, :stored(key))
            }
          }
      }
    }
}

spec fn Links.cover_entries(self, schema: Schema, rows: [Row], entries: [Entry]) -> Bool {
  every entry in entries {
    every list in entry.shared_lists { @cover(schema, rows, entry, list) }
  }
}

spec fn has_all_links_of(schema: Schema, rows: [Row], id: RowId, links: [Link]) -> Bool {
  every relation: SharedRelation {
    if schema.shares(id.table, relation) { has_links_via(schema, rows, id, relation.via, links) }
  }
}

spec fn has_links_via(schema: Schema, rows: [Row], id: RowId, via: Via, links: [Link]) -> Bool {
  every key: Key {
    if via is :join(_) and rules.is_linked(schema, rows, id, via, key) {
      any row in links { rules.is_join_row(row, via, :stored(id.key), :stored(key)) }
    }
  }
}

proof fn due_link_may_go(
  submission: Submission,
  rows: [Row],
  deleted: [RowId],
  was: StoredLink,
  removed: Link,
) {
  claim if was.is_written_as(removed) and is_due(submission, rows, deleted, was) {
    may_remove(submission, rows, deleted, removed)
  }
}

proof fn list_links_are_allowed(
  submission: Submission,
  rows: [Row],
  deleted: [RowId],
  entry: Entry,
  list: SharedList,
  planned: Links,
) {
  require is_among(submission.entries, entry), is_among(entry.shared_lists, list)
  require are_additions(submission.schema, rows, entry, list, planned.added)
  require are_omissions(submission.schema, rows, entry, list, planned.removed)
  claim every added in planned.added { may_add(submission, rows, added) }
  claim every removed in planned.removed { may_remove(submission, rows, deleted, removed) }

  if entry.identity is :stored(parent_key) {
    parent = RowId { table: entry.table, key: parent_key }
    prove every removed in planned.removed {
      every key: Key {
        if rules.is_linked(submission.schema, rows, parent, list.relation.via, key)
            and not list.names(:stored(key))
            and rules.is_join_row(removed, list.relation.via, entry.identity, :stored(key)) {
          may_remove(submission, rows, deleted, removed)
        }
      }
    } by {
      due_link_may_go(
        submission,
        rows,
        deleted,
        StoredLink { parent, relation: list.relation, key },
        removed,
      )
    }
  }
}

proof fn lost_links_are_allowed(
  submission: Submission,
  rows: [Row],
  deleted: [RowId],
  id: RowId,
  lost: [Link],
) {
  require deleted.has(id), are_links_of(submission.schema, rows, id, lost)
  claim every removed in lost { may_remove(submission, rows, deleted, removed) }

  prove every removed in lost {
    every relation: SharedRelation {
      every key: Key {
        if submission.schema.shares(id.table, relation)
            and rules.is_linked(submission.schema, rows, id, relation.via, key)
            and rules.is_join_row(removed, relation.via, :stored(id.key), :stored(key)) {
          may_remove(submission, rows, deleted, removed)
        }
      }
    }
  } by {
    due_link_may_go(submission, rows, deleted, StoredLink { parent: id, relation, key }, removed)
  }
}

pub spec fn Links.are_right(self, submission: Submission, rows: [Row], deleted: [RowId]) -> Bool {
  (every added in @added { may_add(submission, rows, added) })
    and (every removed in @removed { may_remove(submission, rows, deleted, removed) })
    and @cover_entries(submission.schema, rows, submission.entries)
    and every id in deleted { has_all_links_of(submission.schema, rows, id, @removed) }
}

pub spec fn Links.is_empty(self) -> Bool { @added.is_empty() and @removed.is_empty() }

pub spec fn Links.are_among(self, writes: [Write]) -> Bool {
  (every added in @added {
    any write in writes { write is :link(row) and identical(row, added) }
  })
    and every removed in @removed {
      any write in writes { write is :unlink(row) and identical(row, removed) }
    }
}

pub spec fn Links.are_all_of(self, writes: [Write]) -> Bool {
  every write in writes {
    (if write is :link(row) { is_among(@added, row) })
      and if write is :unlink(row) { is_among(@removed, row) }
  }
}

pub proof fn follow_the_rules(
  submission: Submission,
  rows: [Row],
  deleted: [RowId],
  links: Links,
  writes: [Write],
) {
  require links.are_right(submission, rows, deleted),
    links.are_among(writes),
    links.are_all_of(writes)
  require every id: RowId { deletes(writes, id) == deleted.has(id) }
  require every id: RowId {
    if deleted.has(id) or submission.paths.has(id) {
      belongs_to(submission.schema, rows, id, submission.root)
    }
  }

  claim rules.only_unlinks_what_is_due(submission, rows, writes)
  claim rules.unlinks_all_that_is_due(submission, rows, writes)
  claim rules.only_links_what_is_asked(submission, rows, writes)
  claim rules.links_all_that_is_asked(submission, rows, writes)
}

// Each link that comes or goes is one of a row that's mentioned or deleted.
pub proof fn have_known_parents(
  submission: Submission,
  rows: [Row],
  deleted: [RowId],
  links: Links,
) {
  require links.are_right(submission, rows, deleted)
  claim every row in links.added {
    every id: RowId {
      if rules.point_at(submission.schema, row.table, row.cells, id) { submission.paths.has(id) }
    }
  }

  claim every row in links.removed {
    every id: RowId {
      if rules.point_at(submission.schema, row.table, row.cells, id) {
        submission.paths.has(id) or deleted.has(id)
      }
    }
  }
}

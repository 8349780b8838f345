// The lemmas for the proofs about links.
part of links

spec fn may_add(submission: Submission, rows: [Row], added: Link) -> Bool {
  opaque
  rules.is_asked_for(submission, rows, added)
    and can_resolve(added.cells, count_new(submission.entries))
}

spec fn may_remove(submission: Submission, rows: [Row], deleted: [RowId], removed: Link) -> Bool {
  opaque
  can_resolve(removed.cells, 0)
    and not submission.schema.tables.has(removed.table)
    and any was: StoredLink {
      was.is_written_as(removed) and is_due(submission, rows, deleted, was)
    }
}

spec fn is_due(submission: Submission, rows: [Row], deleted: [RowId], was: StoredLink) -> Bool {
  was.is_in(submission.schema, rows)
    and (deleted.has(was.parent) or was.relation.omitted == :unlink and was.is_omitted(submission))
}

spec fn are_additions(
  schema: Schema,
  rows: [Row],
  entry: Entry,
  list: SharedList,
  links: [Link],
) -> Bool {
  every added in links {
    any record: Identity {
      rules.adds(schema, rows, entry, list, record)
        and rules.is_join_row(added, list.relation.via, entry.identity, record)
    }
  }
}

spec fn are_omissions(
  schema: Schema,
  rows: [Row],
  entry: Entry,
  list: SharedList,
  links: [Link],
) -> Bool {
  every removed in links {
    list.relation.omitted == :unlink and entry.identity is :stored(parent) and any key: Key {
      rules.is_linked(
        schema,
        rows,
        RowId { table: entry.table, key: parent },
        list.relation.via,
        key,
      )
        and not list.names(:stored(key))
        and rules.is_join_row(removed, list.relation.via, entry.identity, :stored(key))
    }
  }
}

spec fn are_links_of(schema: Schema, rows: [Row], id: RowId, links: [Link]) -> Bool {
  every removed in links {
    any relation: SharedRelation {
      schema.shares(id.table, relation) and any key: Key {
        rules.is_linked(schema, rows, id, relation.via, key)
          and rules.is_join_row(removed, relation.via, :stored(id.key), :stored(key))
      }
    }
  }
}

proof fn due_link_may_go(
  submission: Submission,
  rows: [Row],
  deleted: [RowId],
  was: StoredLink,
  removed: Link,
) {
  claim if was.is_written_as(removed) and is_due(submission, rows, deleted, was) {
    may_remove(submission, rows, deleted, removed)
  }
}

proof fn changes_are_allowed(
  submission: Submission,
  rows: [Row],
  deleted: [RowId],
  entry: Entry,
  list: SharedList,
  changed: Links,
) {
  require is_among(submission.entries, entry), is_among(entry.shared_lists, list)
  require are_additions(submission.schema, rows, entry, list, changed.added)
  require are_omissions(submission.schema, rows, entry, list, changed.removed)
  claim every added in changed.added { may_add(submission, rows, added) }
  claim every removed in changed.removed { may_remove(submission, rows, deleted, removed) }

  if entry.identity is :stored(parent_key) {
    parent = RowId { table: entry.table, key: parent_key }
    prove every removed in changed.removed {
      every key: Key {
        if rules.is_linked(submission.schema, rows, parent, list.relation.via, key)
            and not list.names(:stored(key))
            and rules.is_join_row(removed, list.relation.via, entry.identity, :stored(key)) {
          may_remove(submission, rows, deleted, removed)
        }
      }
    } by {
      due_link_may_go(
        submission,
        rows,
        deleted,
        StoredLink { parent, relation: list.relation, key },
        removed,
      )
    }
  }
}

proof fn lost_links_are_allowed(
  submission: Submission,
  rows: [Row],
  deleted: [RowId],
  id: RowId,
  lost: [Link],
) {
  require deleted.has(id), are_links_of(submission.schema, rows, id, lost)
  claim every removed in lost { may_remove(submission, rows, deleted, removed) }

  prove every removed in lost {
    every relation: SharedRelation {
      every key: Key {
        if submission.schema.shares(id.table, relation)
            and rules.is_linked(submission.schema, rows, id, relation.via, key)
            and rules.is_join_row(removed, relation.via, :stored(id.key), :stored(key)) {
          may_remove(submission, rows, deleted, removed)
        }
      }
    }
  } by {
    due_link_may_go(submission, rows, deleted, StoredLink { parent: id, relation, key }, removed)
  }
}

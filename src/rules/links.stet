// Which links may come and go.
part of rules

pub spec data StoredLink { parent: RowId, relation: SharedRelation, key: Key }

pub spec fn is_declared_join(schema: Schema, join: Join) -> Bool {
  any _, table in schema.tables {
    any relation in table.shares { relation.via == :join(join) }
  }
}

// Whether the rows say that the parent points at this key.
pub spec fn is_linked(schema: Schema, rows: [Row], parent: RowId, via: Via, key: Key) -> Bool {
  any row in rows {
    match via {
      :column(column) => has_id(schema, row, parent) and row.get(column) == key.value()
      :join(join) => row.table == join.table
        and row.get(join.parent_column) == parent.key.value()
        and row.get(join.shared_column) == key.value()
    }
  }
}

pub spec fn StoredLink.is_in(self, schema: Schema, rows: [Row]) -> Bool {
  schema.shares(@parent.table, @relation) and is_linked(schema, rows, @parent, @relation.via, @key)
}

// Whether its relation was submitted for its parent, without its key.
pub spec fn StoredLink.is_omitted(self, submission: Submission) -> Bool {
  any entry in submission.entries {
    entry.is_for(@parent) and any list in entry.shared_lists {
      list.relation == @relation and not list.names(:stored(@key))
    }
  }
}

pub spec fn StoredLink.is_written_as(self, link: Link) -> Bool {
  is_join_row(link, @relation.via, :stored(@parent.key), :stored(@key))
}

// Whether the link has just the two columns of the join table, with these keys in them.
pub spec fn is_join_row(link: Link, via: Via, parent: Identity, record: Identity) -> Bool {
  via is :join(join)
    and link.table == join.table
    and (every column, _ in link.cells {
      column == join.parent_column or column == join.shared_column
    })
    and link.cells.get(join.parent_column) == parent.cell()
    and link.cells.get(join.shared_column) == record.cell()
}

// Whether the list names a record that its row doesn't point at yet.
pub spec fn adds(
  schema: Schema,
  rows: [Row],
  entry: Entry,
  list: SharedList,
  record: Identity,
) -> Bool {
  list.names(record)
    and not (entry.identity is :stored(parent)
      and record is :stored(key)
      and is_linked(
        schema,
        rows,
        RowId { table: entry.table, key: parent },
        list.relation.via,
        key,
      ))
}

pub spec fn is_asked_for(submission: Submission, rows: [Row], link: Link) -> Bool {
  any entry in submission.entries {
    any list in entry.shared_lists {
      any record: Identity {
        adds(submission.schema, rows, entry, list, record)
          and is_join_row(link, list.relation.via, entry.identity, record)
      }
    }
  }
}

// Whether its row is deleted, or it's omitted from a list whose policy is to unlink.
pub spec fn StoredLink.is_due(self, submission: Submission, rows: [Row], writes: [Write]) -> Bool {
  @is_in(submission.schema, rows)
    and (deletes(writes, @parent) or @relation.omitted == :unlink and @is_omitted(submission))
}

pub spec fn only_unlinks_what_is_due(submission: Submission, rows: [Row], writes: [Write]) -> Bool {
  opaque
  every write in writes {
    if write is :unlink(row) {
      any link: StoredLink {
        link.is_written_as(row)
          and link.is_due(submission, rows, writes)
          and belongs_to(submission.schema, rows, link.parent, submission.root)
      }
    }
  }
}

pub spec fn unlinks_all_that_is_due(submission: Submission, rows: [Row], writes: [Write]) -> Bool {
  opaque
  every link: StoredLink {
    if link.relation.via is :join(_) and link.is_due(submission, rows, writes) {
      any write in writes { write is :unlink(row) and link.is_written_as(row) }
    }
  }
}

pub spec fn only_links_what_is_asked(submission: Submission, rows: [Row], writes: [Write]) -> Bool {
  opaque
  every write in writes {
    if write is :link(row) { is_asked_for(submission, rows, row) }
  }
}

pub spec fn links_all_that_is_asked(submission: Submission, rows: [Row], writes: [Write]) -> Bool {
  opaque
  every entry in submission.entries {
    every list in entry.shared_lists {
      every record: Identity {
        if list.relation.via is :join(_) and adds(submission.schema, rows, entry, list, record) {
          any write in writes {
            write is :link(row) and is_join_row(row, list.relation.via, entry.identity, record)
          }
        }
      }
    }
  }
}

pub spec fn only_adds_passed_records(submission: Submission, rows: [Row]) -> Bool {
  every entry in submission.entries {
    every list in entry.shared_lists { adds_passed_records(submission.schema, rows, entry, list) }
  }
}

pub spec fn adds_passed_records(
  schema: Schema,
  rows: [Row],
  entry: Entry,
  list: SharedList,
) -> Bool {
  every key: Key {
    if adds(schema, rows, entry, list, :stored(key)) {
      is_stored(schema, rows, RowId { table: list.relation.table, key })
    }
  }
}

pub spec fn omits_no_required_link(submission: Submission, rows: [Row]) -> Bool {
  every link: StoredLink {
    if link.is_in(submission.schema, rows) and link.relation.omitted == :refuse {
      not link.is_omitted(submission)
    }
  }
}

pub spec fn has_stored_links(submission: Submission, rows: [Row]) -> Bool {
  opaque
  every entry in submission.entries {
    every list in entry.shared_lists { is_stored_list(submission.schema, rows, entry, list) }
  }
}

// Whether it names just the records that its row points at, and changes none that was passed in.
pub spec fn is_stored_list(schema: Schema, rows: [Row], entry: Entry, list: SharedList) -> Bool {
  :stored(parent_key) = entry.identity else return false
  parent = RowId { table: entry.table, key: parent_key }
  (every key: Key {
    list.names(:stored(key)) == is_linked(schema, rows, parent, list.relation.via, key)
  })
    and every mention in list.mentions {
      mention.identity is :stored(_)
        and matches_if_passed(schema, rows, list.relation.table, mention)
    }
}

pub spec fn matches_passed_records(submission: Submission, rows: [Row]) -> Bool {
  opaque
  every entry in submission.entries {
    every list in entry.shared_lists {
      every mention in list.mentions {
        matches_if_passed(submission.schema, rows, list.relation.table, mention)
      }
    }
  }
}

pub spec fn matches_if_passed(
  schema: Schema,
  rows: [Row],
  table: Text,
  mention: SharedMention,
) -> Bool {
  if mention.identity is :stored(key) and is_stored(schema, rows, RowId { table, key }) {
    holds_all(schema, rows, table, mention.identity, mention.echoes)
  }
}

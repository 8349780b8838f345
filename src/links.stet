// Checks the shared records that a submission points at, and works out which links come and go.
part proofs/links

import ./family { belongs_to }
import ./refusals { Refused }
import ./rules { StoredLink, is_among }
import ./schema { Join, Schema, SharedRelation, Via }
import ./stored { Stored }
import ./submission { Entry, Identity, SharedList, SharedMention, Submission, count_new }
import ./values { Key, Row, RowId }
import ./writes { Link, Write, can_resolve, deletes }

pub data Links { added: List<Link> = [], removed: List<Link> = [] }

pub fn Links.has_writes(self) -> Bool { not @added.is_empty() or not @removed.is_empty() }

pub fn plan(submission: Submission, stored: Stored, deleted: [RowId]) -> Links fails Refused {
  proved require identical(stored.schema, submission.schema)
  claim if succeeds { rules.only_adds_passed_records(submission, stored.rows) }
  claim if succeeds { rules.matches_passed_records(submission, stored.rows) }
  claim if succeeds { rules.omits_no_required_link(submission, stored.rows) }
  claim if succeeds { result.are_right(submission, stored.rows, deleted) }
  claim if rules.has_stored_links(submission, stored.rows) and deleted.is_empty() {
    succeeds and result.is_empty()
  }

  var links = Links {}
  for entry in submission.entries {
    for list in entry.shared_lists {
      planned = plan_list(entry, list, stored)
      proof list_links_are_allowed(submission, stored.rows, deleted, entry, list, planned)
      links.added += planned.added
      links.removed += planned.removed
    }
  }

  for id in deleted {
    lost = links_of(id, submission.schema, stored)
    proof lost_links_are_allowed(submission, stored.rows, deleted, id, lost)
    links.removed += lost
  }

  links
}

fn plan_list(parent: Entry, list: SharedList, stored: Stored) -> Links {
  proved require stored.schema.shares(parent.table, list.relation)
  claim if succeeds {
    rules.adds_passed_records(stored.schema, stored.rows, parent, list)
  }

  claim if succeeds {
    every mention in list.mentions {
      rules.matches_if_passed(stored.schema, stored.rows, list.relation.table, mention)
    }
  }

  claim if succeeds {
    are_additions(stored.schema, stored.rows, parent, list, result.added)
  }

  claim if succeeds {
    are_omissions(stored.schema, stored.rows, parent, list, result.removed)
  }

  claim if succeeds { result.cover(stored.schema, stored.rows, parent, list) }
  claim if rules.is_stored_list(stored.schema, stored.rows, parent, list) {
    succeeds and result.is_empty()
  }

  linked = match parent.identity {
    :stored(key) => stored.linked_keys(RowId { table: parent.table, key }, list.relation)
    :new(_) => Set<Key>()
  }

  prove if rules.is_stored_list(stored.schema, stored.rows, parent, list) {
    (every mention in list.mentions { mention.identity is :stored(key) and linked.has(key) })
      and every key in linked { list.names(:stored(key)) }
  }

  for mention in list.mentions { check_mention(mention, list.relation.table, linked, stored) }
  unlinked = keys_to_unlink(list, linked)

  // A relation through a column has no links, since its cell is saved with the rest of its row.
  :join(join) = list.relation.via else return Links {}
  added =
    list.identities().keys().filter(record => not (record is :stored(key) and linked.has(key)))
  prove every record: Identity {
    added.has(record) == rules.adds(stored.schema, stored.rows, parent, list, record)
  }

  Links {
    added: added.map(record => link(join, parent.identity, record)),
    removed: links_to(join, parent.identity, unlinked),
  }
}

// A client may only link a record that the caller passed in, but may keep any link that it has.
fn check_mention(mention: SharedMention, table: Str, linked: Set<Key>, stored: Stored) {
  claim if succeeds and mention.identity is :stored(named) {
    linked.has(named) or rules.is_stored(stored.schema, stored.rows, RowId { table, key: named })
  }

  claim if succeeds {
    rules.matches_if_passed(stored.schema, stored.rows, table, mention)
  }

  claim if mention.identity is :stored(kept)
      and linked.has(kept)
      and rules.matches_if_passed(stored.schema, stored.rows, table, mention) {
    succeeds
  }

  :stored(key) = mention.identity else return
  row = stored.records.get(RowId { table, key }) else {
    if linked.has(key) { return }  // There's nothing to compare its columns with.
    fail mention.path.refusal(:not_found)
  }

  for column, value in mention.echoes {
    if value != row.get(column) { fail mention.path.with_field(column).refusal(:read_only) }
  }
}

fn keys_to_unlink(list: SharedList, linked: Set<Key>) -> List<Key> {
  claim if succeeds {
    every key: Key {
      result.has(key)
        == (list.relation.omitted == :unlink and linked.has(key) and not list.names(:stored(key)))
    }
  }

  claim if succeeds and list.relation.omitted == :refuse {
    every key in linked { list.names(:stored(key)) }
  }

  claim if every key in linked { list.names(:stored(key)) } { succeeds and result.is_empty() }

  mentioned = list.identities()
  omitted = linked.keys().filter(key => not mentioned.has(:stored(key)))
  match list.relation.omitted {
    :unlink => omitted
    :refuse if not omitted.is_empty() => fail list.path.refusal(:cant_remove)
    :keep | :refuse => []
  }
}

// A deleted row loses all of its links, whatever their policy, since they'd point at nothing.
fn links_of(id: RowId, schema: Schema, stored: Stored) -> List<Link> {
  proved require identical(stored.schema, schema)
  claim are_links_of(schema, stored.rows, id, result)
  claim has_all_links_of(schema, stored.rows, id, result)

  var links = List<Link>()
  relations = schema.tables[id.table].shares
  for at, relation in relations {
    invariant are_links_of(schema, stored.rows, id, links)
    invariant every done in relations[..at] {
      has_links_via(schema, stored.rows, id, done.via, links)
    }

    :join(join) = relation.via else continue
    keys = stored.linked_keys(id, relation).keys()
    prove every key: Key {
      keys.has(key) == rules.is_linked(schema, stored.rows, id, relation.via, key)
    }

    lost = links_to(join, :stored(id.key), keys)
    prove has_links_via(schema, stored.rows, id, relation.via, lost)
    links += lost
  }

  links
}

fn links_to(join: Join, parent: Identity, keys: [Key]) -> List<Link> {
  proved require join.parent_column != join.shared_column
  claim every row in result {
    any key in keys { rules.is_join_row(row, :join(join), parent, :stored(key)) }
  }

  claim every key in keys {
    any row in result { rules.is_join_row(row, :join(join), parent, :stored(key)) }
  }

  keys.map(key => link(join, parent, :stored(key)))
}

fn link(join: Join, parent: Identity, record: Identity) -> Link {
  claim if join.parent_column != join.shared_column {
    rules.is_join_row(result, :join(join), parent, record)
  }

  Link {
    table: join.table,
    cells: Map.of_pairs([(join.parent_column, parent.cell()), (join.shared_column, record.cell())]),
  }
}

// Checks the shared records that a submission points at, and works out which links come and go.
import ./refusals { Refused, field_path }
import ./schema { Join, Schema }
import ./stored { Stored }
import ./submission { Entry, Identity, SharedList, SharedMention, Submission, count_new }
import ./values { Key, RowId }
import ./writes { Link, can_resolve }

pub data Links { added: List<Link> = [], removed: List<Link> = [] }

pub fn plan(submission: Submission, stored: Stored, deleted: [RowId]) -> Links fails Refused {
  claim if succeeds {
    every removed in result.removed { not submission.schema.tables.has(removed.table) }
  }

  claim if succeeds {
    every removed in result.removed { can_resolve(removed.cells, 0) }
  }

  claim if succeeds {
    every added in result.added { can_resolve(added.cells, count_new(submission.entries)) }
  }

  var links = Links {}
  for entry in submission.entries {
    for list in entry.shared_lists { links.add_changes(entry, list, stored) }
  }

  for id in deleted { links.removed += links_of(id, submission.schema, stored) }

  links
}

fn Links.add_changes(edit self, parent: Entry, list: SharedList, stored: Stored) {
  linked = match parent.identity {
    :stored(key) => stored.linked_keys(RowId { table: parent.table, key }, list.relation.via)
    :new(_) => Set<Key>()
  }

  for mention in list.mentions { check_mention(mention, list.relation.table, linked, stored) }
  unlinked = keys_to_unlink(list, linked)

  // A relation through a column has no links, since its cell is saved with the rest of its row.
  :join(join) = list.relation.via else return
  for key in unlinked { @removed.push(link(join, parent.identity, :stored(key))) }
  for record in list.identities() {
    if not (record is :stored(key) and linked.has(key)) {
      @added.push(link(join, parent.identity, record))
    }
  }
}

// A client may only link a record that the caller passed in, but may keep any link that it has.
fn check_mention(mention: SharedMention, table: Str, linked: Set<Key>, stored: Stored) {
  :stored(key) = mention.identity else return
  if linked.has(key) and mention.echoes.is_empty() { return }

  row = stored.records.get(RowId { table, key })
    else fail Refused { path: mention.path, reason: :not_found }
  for column, value in mention.echoes {
    if value != row.get(column) {
      fail Refused { path: field_path(mention.path, column), reason: :read_only }
    }
  }
}

fn keys_to_unlink(list: SharedList, linked: Set<Key>) -> List<Key> {
  mentioned = list.identities()
  omitted = linked.keys().filter(key => not mentioned.has(:stored(key)))
  match list.relation.omitted {
    :unlink => omitted
    :refuse if not omitted.is_empty() => fail Refused { path: list.path, reason: :cant_remove }
    :keep | :refuse => []
  }
}

// A deleted row loses all of its links, whatever their policy, since they'd point at nothing.
fn links_of(id: RowId, schema: Schema, stored: Stored) -> List<Link> {
  claim every each in result { not schema.tables.has(each.table) }

  var links = List<Link>()
  for relation in schema.tables[id.table].shares {
    :join(join) = relation.via else continue
    for key in stored.linked_keys(id, relation.via) {
      links.push(link(join, :stored(id.key), :stored(key)))
    }
  }

  links
}

fn link(join: Join, parent: Identity, record: Identity) -> Link {
  Link {
    table: join.table,
    cells: Map.of_pairs([(join.parent_column, parent.cell()), (join.shared_column, record.cell())]),
  }
}

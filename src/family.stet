// Finds the stored rows that belong to the submitted parent, directly or through other rows. These
// are the only rows that its edit may change.
import ./schema { OwnedRelation, Schema }
import ./values { BadRows, Row, RowId }

pub type Family {
  // This is none if the parent is new.
  pub readonly root: RowId?,
  // The owner of each row below the root. A row comes after its owner.
  pub readonly owners: Map<RowId, Owner>,
}

pub data Owner { parent: RowId, relation: OwnedRelation }

pub fn Family.new(schema: Schema, records: Map<RowId, Row>, root: RowId?) -> Family fails BadRows {
  var unvisited = children_by_parent(schema, records)
  var owners = Map<RowId, Owner>(), waiting = Deque<List<RowId>>()
  if root is some(id) and unvisited.swap_remove(id) is some(children) {
    waiting.push_back(children)
  }

  while waiting.pop_front() is some(siblings) {
    decreases unvisited.size + waiting.size

    for id in siblings {
      if id == root { fail :owns_itself(id) }

      // Otherwise one owner could delete the other's row.
      [owner] = owners_of(schema, records[id]) else fail :several_owners(id)
      owners[id] = owner
      if unvisited.swap_remove(id) is some(children) { waiting.push_back(children) }
    }
  }

  check_single_children(owners)
  Family { root, owners }
}

pub fn Family.has(self, id: RowId) -> Bool { id == @root or @owners.has(id) }

fn children_by_parent(schema: Schema, records: Map<RowId, Row>) -> Map<RowId, List<RowId>> {
  var children = Map<RowId, List<RowId>>()
  for id, row in records {
    for owner in owners_of(schema, row) { children.get_or_insert(owner.parent, []).push(id) }
  }

  children
}

fn owners_of(schema: Schema, row: Row) -> List<Owner> {
  var owners = List<Owner>()
  for name, table in schema.tables {
    for relation in table.owns {
      if relation.table == row.table and row.get(relation.parent_column).key() is some(key) {
        owners.push(Owner { parent: RowId { table: name, key }, relation })
      }
    }
  }

  owners
}

// A client can only send back one child of a single relation, so it would lose any other.
fn check_single_children(owners: Map<RowId, Owner>) fails BadRows {
  var filled = Set<Owner>()
  for _, owner in owners {
    if owner.relation.is_single and not filled.add(owner) {
      fail :several_children(owner.parent, owner.relation.field)
    }
  }
}

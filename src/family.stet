// Finds the stored rows that belong to the submitted parent, directly or through other rows. These
// are the only rows that its edit may change.
part proofs/family

import ./rules { are_consistent, has_id }
import ./schema { OwnedRelation, Schema }
import ./values { BadRows, Row, RowId }

pub type Family {
  // This is none if the parent is new.
  pub readonly root: RowId?,
  // The owner of each row below the root. A row comes after its owner.
  pub readonly owners: Map<RowId, Owner>,
}
  claim has_owners_first(@owners, @root)

pub data Owner { parent: RowId, relation: OwnedRelation }

data Child { id: RowId, owner: Owner, has_other_owners: Bool }

// Whether one of the rows has this id, and points at the parent through one of its owned relations.
pub spec fn is_owned_by(schema: Schema, rows: [Row], id: RowId, owner: Owner) -> Bool {
  parent_table = schema.tables.get(owner.parent.table) else return false
  table = schema.tables.get(id.table) else return false
  parent_table.owns.has(owner.relation) and owner.relation.table == id.table and any row in rows {
    row.table == id.table
      and row.get(table.key_column) == id.key.value()
      and row.get(owner.relation.parent_column) == owner.parent.key.value()
  }
}

pub spec data Levels { count: Int }

// Whether a chain of owners leads from the row to the root.
pub spec fn belongs_to(schema: Schema, rows: [Row], id: RowId, root: RowId?) -> Bool {
  any levels: Levels { is_within(schema, rows, id, root, levels.count) }
}

pub spec fn is_within(schema: Schema, rows: [Row], id: RowId, root: RowId?, levels: Int) -> Bool {
  id == root
    or levels > 0 and any owner: Owner {
      is_owned_by(schema, rows, id, owner)
        and is_within(schema, rows, owner.parent, root, levels - 1)
    }
}

// Whether its owners are those in the rows, and it misses no child of a member, or owner of one.
pub spec fn Family.matches(self, schema: Schema, rows: [Row]) -> Bool {
  (every id, owner in @owners { is_owned_by(schema, rows, id, owner) }) and every id: RowId {
    every owner: Owner {
      if is_owned_by(schema, rows, id, owner) and (@has(owner.parent) or @owners.has(id)) {
        @owners.get(id) == owner
      }
    }
  }
}

pub fn Family.new(schema: Schema, rows: [Row], root: RowId?) -> Family fails BadRows {
  proved require are_consistent(schema, rows)
  claim if succeeds { result.root == root }

  claim if succeeds {
    every id: RowId {
      if result.has(id) { belongs_to(schema, rows, id, root) }
    }
  }

  claim if succeeds { result.matches(schema, rows) }

  var unvisited = children_by_parent(schema, rows)
  var owners = Map<RowId, Owner>(), waiting = Deque<List<Child>>()
  if root is some(id) {
    proof belongs_within(schema, rows, id, root, Levels { count: 0 })
    if unvisited.swap_remove(id) is some(children) { waiting.push_back(children) }
  }

  while waiting.pop_front() is some(siblings) {
    decreases unvisited.size + waiting.size
    invariant is_by_parent(schema, rows, unvisited)
    invariant every group in waiting { are_members(schema, rows, group, root) }
    invariant every id, owner in owners {
      is_owned_by(schema, rows, id, owner) and belongs_to(schema, rows, id, root)
    }

    invariant every id, owner in owners {
      is_only_owner(schema, rows, id, owner) and not unvisited.has(id)
    }

    invariant if root is some(id) { not unvisited.has(id) }
    invariant has_owners_first(owners, root)
    invariant every group in waiting { have_known_parents(group, owners, root) }
    invariant misses_none(schema, rows, owners, [], waiting, unvisited)

    for at, child in siblings {
      invariant is_by_parent(schema, rows, unvisited)
      invariant every group in waiting { are_members(schema, rows, group, root) }
      invariant every id, owner in owners {
        is_owned_by(schema, rows, id, owner) and belongs_to(schema, rows, id, root)
      }

      invariant every id, owner in owners {
        is_only_owner(schema, rows, id, owner) and not unvisited.has(id)
      }

      invariant if root is some(id) { not unvisited.has(id) }
      invariant has_owners_first(owners, root)
      invariant every group in waiting { have_known_parents(group, owners, root) }
      invariant misses_none(schema, rows, owners, siblings[at..], waiting, unvisited)
      invariant have_known_parents(siblings, owners, root)

      if child.id == root { fail :owns_itself(child.id) }

      // Otherwise one owner could delete the other's row.
      if child.has_other_owners { fail :several_owners(child.id) }

      proof child_belongs(schema, rows, child.id, child.owner, root)
      owners[child.id] = child.owner
      if unvisited.swap_remove(child.id) is some(children) { waiting.push_back(children) }
    }
  }

  check_single_children(owners)
  Family { root, owners }
}

pub fn Family.has(self, id: RowId) -> Bool { id == @root or @owners.has(id) }

fn children_by_parent(schema: Schema, rows: [Row]) -> Map<RowId, List<Child>> {
  proved require are_consistent(schema, rows)
  claim if succeeds { is_by_parent(schema, rows, result) }
  claim if succeeds { lists_every_child(schema, rows, result) }

  var children = Map<RowId, List<Child>>()
  for at, row in rows {
    invariant is_by_parent(schema, rows, children)
    invariant lists_every_child(schema, rows[..at], children)

    table = schema.tables.get(row.table) else continue  // It's a row of a join table.
    id = RowId { table: row.table, key: row.key_in(table.key_column) }
    owners = owners_of(schema, row)
    prove has_id(schema, row, id)
    prove every other: Owner {
      if is_owned_by(schema, rows, id, other) { owners.has(other) }
    }

    for done, owner in owners {
      invariant is_by_parent(schema, rows, children)
      invariant lists_every_child(schema, rows[..at], children)
      invariant every earlier in owners[..done] {
        children.get(earlier.parent) is some(group) and has_child(group, id)
      }

      prove is_owned_by(schema, rows, id, owner)
      children.get_or_insert(owner.parent, [])
        .push(Child { id, owner, has_other_owners: owners.size > 1 })
    }
  }

  children
}

fn owners_of(schema: Schema, row: Row) -> List<Owner> {
  claim every owner in result { points_at(schema, row, owner) }
  claim every owner: Owner {
    if points_at(schema, row, owner) { result.has(owner) }
  }

  var owners = List<Owner>()
  for name, table in schema.tables {
    invariant every owner: Owner {
      if points_at(schema, row, owner) and not _rest.has(owner.parent.table) { owners.has(owner) }
    }

    for at, relation in table.owns {
      invariant every owner in owners { points_at(schema, row, owner) }
      invariant every owner: Owner {
        if points_at(schema, row, owner)
            and owner.parent.table == name
            and table.owns[..at].has(owner.relation) {
          owners.has(owner)
        }
      }

      if relation.table == row.table and row.get(relation.parent_column).key() is some(key) {
        owners.push(Owner { parent: RowId { table: name, key }, relation })
      }
    }
  }

  owners
}

// A client can only send back one child of a single relation, so it would lose any other.
fn check_single_children(owners: Map<RowId, Owner>) fails BadRows {
  var filled = Set<Owner>()
  for _, owner in owners {
    if owner.relation.is_single and not filled.add(owner) {
      fail :several_children(owner.parent, owner.relation.field)
    }
  }
}

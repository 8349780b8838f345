// The invariants and lemmas for the proof of Family.new.
part of family

spec fn is_by_parent(schema: Schema, rows: [Row], groups: Map<RowId, List<Child>>) -> Bool {
  every parent, group in groups {
    every child in group {
      child.owner.parent == parent and child.is_stored(schema, rows)
    }
  }
}

spec fn are_members(schema: Schema, rows: [Row], group: [Child], root: RowId?) -> Bool {
  every child in group {
    child.is_stored(schema, rows) and belongs_to(schema, rows, child.owner.parent, root)
  }
}

spec fn Child.is_stored(self, schema: Schema, rows: [Row]) -> Bool {
  is_owned_by(schema, rows, @id, @owner)
    and (@has_other_owners or is_only_owner(schema, rows, @id, @owner))
}

spec fn is_only_owner(schema: Schema, rows: [Row], id: RowId, owner: Owner) -> Bool {
  every other: Owner {
    if is_owned_by(schema, rows, id, other) { other == owner }
  }
}

spec fn points_at(schema: Schema, row: Row, owner: Owner) -> Bool {
  schema.tables.get(owner.parent.table) is some(table)
    and table.owns.has(owner.relation)
    and owner.relation.table == row.table
    and row.get(owner.relation.parent_column) == owner.parent.key.value()
}

spec fn has_child(group: [Child], id: RowId) -> Bool {
  any child in group { child.id == id }
}

spec fn lists_every_child(schema: Schema, rows: [Row], groups: Map<RowId, List<Child>>) -> Bool {
  every id: RowId {
    every owner: Owner {
      if is_owned_by(schema, rows, id, owner) {
        groups.get(owner.parent) is some(group) and has_child(group, id)
      }
    }
  }
}

// Whether each child has been found, or is in a group that the search has yet to go through.
spec fn misses_none(
  schema: Schema,
  rows: [Row],
  found: Map<RowId, Owner>,
  siblings: [Child],
  waiting: Deque<List<Child>>,
  unvisited: Map<RowId, List<Child>>,
) -> Bool {
  every id: RowId {
    every owner: Owner {
      if is_owned_by(schema, rows, id, owner) {
        found.has(id)
          or has_child(siblings, id)
          or (any group in waiting { has_child(group, id) })
          or unvisited.get(owner.parent) is some(children) and has_child(children, id)
      }
    }
  }
}

spec fn have_known_parents(group: [Child], owners: Map<RowId, Owner>, root: RowId?) -> Bool {
  every child in group { child.owner.parent == root or owners.has(child.owner.parent) }
}

spec fn has_owners_first(owners: Map<RowId, Owner>, root: RowId?) -> Bool {
  entries = owners.entry_list()
  every at, entry in entries {
    parent = entry.value.parent
    entry.key != root
      and (parent == root or any earlier in 0..at { entries[earlier].key == parent })
  }
}

proof fn belongs_within(schema: Schema, rows: [Row], id: RowId, root: RowId?, levels: Levels) {
  require is_within(schema, rows, id, root, levels.count)
  claim belongs_to(schema, rows, id, root)
}

proof fn child_belongs(schema: Schema, rows: [Row], id: RowId, owner: Owner, root: RowId?) {
  require is_owned_by(schema, rows, id, owner), belongs_to(schema, rows, owner.parent, root)
  claim belongs_to(schema, rows, id, root)

  prove every levels: Levels {
    if is_within(schema, rows, owner.parent, root, levels.count) {
      belongs_to(schema, rows, id, root)
    }
  } by {
    belongs_within(schema, rows, id, root, Levels { count: max(levels.count, 0) + 1 })
  }
}

pub proof fn has_all_that_belongs(family: Family, schema: Schema, rows: [Row]) {
  require family.matches(schema, rows)
  claim every id: RowId {
    if belongs_to(schema, rows, id, family.root) { family.has(id) }
  }

  prove every id: RowId {
    every levels: Levels {
      if is_within(schema, rows, id, family.root, levels.count) { family.has(id) }
    }
  } by {
    has_all_within(family, schema, rows, id, levels.count)
  }
}

proof fn has_all_within(family: Family, schema: Schema, rows: [Row], id: RowId, levels: Int) {
  require family.matches(schema, rows)
  claim if is_within(schema, rows, id, family.root, levels) { family.has(id) }

  if levels > 0 {
    prove every owner: Owner {
      if is_within(schema, rows, owner.parent, family.root, levels - 1) { family.has(owner.parent) }
    } by {
      has_all_within(family, schema, rows, owner.parent, levels - 1)
    }
  }
}

pub proof fn belongs_to_itself(schema: Schema, rows: [Row]) {
  claim every id: RowId { belongs_to(schema, rows, id, id) }
}

// Whatever belongs to a row also belongs to its owner.
pub proof fn belongs_to_owner(schema: Schema, rows: [Row], id: RowId, owner: Owner) {
  require is_owned_by(schema, rows, id, owner)
  claim every below: RowId {
    if belongs_to(schema, rows, below, id) { belongs_to(schema, rows, below, owner.parent) }
  }

  prove every below: RowId {
    every levels: Levels {
      if is_within(schema, rows, below, id, levels.count) {
        belongs_to(schema, rows, below, owner.parent)
      }
    }
  } by {
    reaches_owner(schema, rows, below, id, owner, levels.count)
  }
}

proof fn reaches_owner(
  schema: Schema,
  rows: [Row],
  below: RowId,
  id: RowId,
  owner: Owner,
  levels: Int,
) {
  require is_owned_by(schema, rows, id, owner), is_within(schema, rows, below, id, levels)
  claim belongs_to(schema, rows, below, owner.parent)

  if below == id {
    child_belongs(schema, rows, id, owner, owner.parent)
  } else if levels > 0 {
    prove every next: Owner {
      if is_owned_by(schema, rows, below, next)
          and is_within(schema, rows, next.parent, id, levels - 1) {
        belongs_to(schema, rows, below, owner.parent)
      }
    } by {
      reaches_owner(schema, rows, next.parent, id, owner, levels - 1)
    }
  }
}

// The invariants and lemmas for the proof of Family.new.
part of family

spec fn is_by_parent(schema: Schema, rows: [Row], groups: Map<RowId, List<Child>>) -> Bool {
  every parent, group in groups {
    every child in group {
      child.owner.parent == parent and is_owned_by(schema, rows, child.id, child.owner)
    }
  }
}

spec fn are_members(schema: Schema, rows: [Row], group: [Child], root: RowId?) -> Bool {
  every child in group {
    is_owned_by(schema, rows, child.id, child.owner)
      and belongs_to(schema, rows, child.owner.parent, root)
  }
}

proof fn belongs_within(schema: Schema, rows: [Row], id: RowId, root: RowId?, levels: Levels) {
  require is_within(schema, rows, id, root, levels.count)
  claim belongs_to(schema, rows, id, root)
}

proof fn child_belongs(schema: Schema, rows: [Row], id: RowId, owner: Owner, root: RowId?) {
  require is_owned_by(schema, rows, id, owner), belongs_to(schema, rows, owner.parent, root)
  claim belongs_to(schema, rows, id, root)

  prove every levels: Levels {
    if is_within(schema, rows, owner.parent, root, levels.count) {
      belongs_to(schema, rows, id, root)
    }
  } by {
    belongs_within(schema, rows, id, root, Levels { count: max(levels.count, 0) + 1 })
  }
}

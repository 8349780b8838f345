// What holds at each step of reading a body.
part of submission

// From then on, naming the root as a child is refused as a repeat.
spec fn Submission.has_read_root(self) -> Bool {
  if @root is some(id) { @paths.has(id) }
}

// Whether a row of this table, with this key, can be the next to be read at this place.
spec fn Submission.can_add(self, table: Table, key: Key?, placement: Placement?) -> Bool {
  table.has_safe_relations(@schema.tables)
    and is_declared(@schema, table)
    and can_be_placed(placement, table.name, key, @entries, @schema, @root)
    and if placement is some(place) {
      @has_read_root()
        and place.list.is_known(@entries, @schema, table.name)
        and not table.has_own_column(place.list.relation.parent_column)
        and if place.list.relation.position_column is some(column) {
          not table.has_own_column(column)
        }
    }
}

spec fn Submission.extends(self, earlier: Submission) -> Bool {
  identical(@schema, earlier.schema)
    and @root == earlier.root
    and @new_row_count >= earlier.new_row_count
    and (every list, _ in earlier.owned_lists { @owned_lists.has(list) })
    and (every entry in earlier.entries { is_among(@entries, entry) })
    and every id, _ in earlier.paths { @paths.has(id) }
}

spec fn has_parent(
  entries: [Entry],
  root: RowId?,
  table: Text,
  identity: Identity,
  placement: Placement?,
) -> Bool {
  opaque
  any parent in entries {
    parent.table == table
      and parent.identity == identity
      and identical(parent.placement, placement)
      and parent.can_own(root)
  }
}

spec fn has_entry(entries: [Entry], source: Source, identity: Identity) -> Bool {
  any entry in entries { entry.is_from(source, identity) }
}

spec fn Entry.is_from(self, source: Source, identity: Identity) -> Bool {
  @table == source.table.name and identical(@source, source) and @identity == identity
}

spec fn Entry.is_placed_by(self, placement: Placement?) -> Bool {
  identical(@placement, placement) and every column, _ in @own_cells {
    column != placement?.list.relation.parent_column
      and column != placement?.list.relation.position_column
      and @source.table.has_own_column(column)
  }
}

// Whether it's one of the schema's tables, with or without its relations.
pub spec fn is_declared(schema: Schema, table: Table) -> Bool {
  schema.tables.get(table.name) is some(whole)
    and (table == whole or table == Table { ..whole, owns: [], shares: [] })
}

// Whether each entry has been read with all that's nested in it, unless it was there earlier.
spec fn Submission.is_complete_since(self, earlier: Submission) -> Bool {
  every entry in @entries {
    is_among(earlier.entries, entry)
      or rules.matches_its_object(@schema, entry)
        and rules.has_children_of(self, entry.source, entry.identity)
  }
}

// Whether the entry was there earlier, or the one that it's nested in has been added.
spec fn Submission.accounts_for(self, entry: Entry, earlier: Submission) -> Bool {
  is_among(earlier.entries, entry) or rules.is_nested(self, entry)
}

spec fn Submission.adds_children_in(
  self,
  source: Source,
  parent: Identity,
  earlier: Submission,
) -> Bool {
  every entry in @entries {
    @accounts_for(entry, earlier) or rules.is_child_in(@schema, entry, source, parent)
  }
}

spec fn Submission.adds_rows_of(
  self,
  field: json.Node,
  parent: Identity,
  relation: OwnedRelation,
  earlier: Submission,
) -> Bool {
  every entry in @entries {
    @accounts_for(entry, earlier) or rules.is_listed_in(@schema, entry, field, parent, relation)
  }
}

spec fn Submission.adds_records(
  self,
  mentions: [SharedMention],
  table: Text,
  earlier: Submission,
) -> Bool {
  have_entries(mentions, table, @entries) and every entry in @entries {
    @accounts_for(entry, earlier) or rules.creates(mentions, table, entry)
  }
}

spec fn Submission.adds_records_of(self, lists: [SharedList], earlier: Submission) -> Bool {
  (every list in lists { have_entries(list.mentions, list.relation.table, @entries) })
    and every entry in @entries {
      @accounts_for(entry, earlier)
        or any list in lists { rules.creates(list.mentions, list.relation.table, entry) }
    }
}

// Reading more takes nothing away.
proof fn keeps_nesting(later: Submission, earlier: Submission) {
  require later.extends(earlier)
  claim every entry: Entry {
    if rules.is_nested(earlier, entry) { rules.is_nested(later, entry) }
  }

  claim every source: Source {
    every parent: Identity {
      every relation: OwnedRelation {
        if rules.has_children_in(earlier, source, parent, relation) {
          rules.has_children_in(later, source, parent, relation)
        }
      }
    }
  }
}

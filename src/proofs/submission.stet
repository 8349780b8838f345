// What holds of a submission at every step of reading it.
part of submission

// Whether none of these lists keeps its links in a table of records.
spec fn use_join_tables(lists: [SharedList], schema: Schema) -> Bool {
  every list in lists {
    if list.relation.via is :join(join) { not schema.tables.has(join.table) }
  }
}

spec fn Entry.has_declared_lists(self, schema: Schema) -> Bool {
  every list in @shared_lists { schema.shares(@table, list.relation) }
}

// Whether no stored row has two entries.
spec fn have_distinct_keys(entries: [Entry]) -> Bool {
  opaque
  every entry in entries {
    every other in entries {
      if entry.identity is :stored(_)
          and other.identity == entry.identity
          and other.table == entry.table {
        identical(other, entry)
      }
    }
  }
}

pub spec fn count_new(entries: [Entry]) -> Int { entries.count(entry => entry.identity is :new(_)) }

// Whether it can be written after this many new rows.
pub spec fn Entry.can_follow(self, new_rows: Int) -> Bool {
  (if @placement is some(place) { place.parent.cell().is_known_after(new_rows) })
    and can_resolve(@own_cells, new_rows)
    and if @identity is :new(number) { number == new_rows }
}

pub spec fn are_known_after(mentions: [SharedMention], new_rows: Int) -> Bool {
  every mention in mentions { mention.identity.cell().is_known_after(new_rows) }
}

// From then on, naming the root as a child is refused as a repeat.
spec fn Submission.has_read_root(self) -> Bool {
  if @root is some(id) { @paths.has(id) }
}

spec fn Submission.extends(self, earlier: Submission) -> Bool {
  identical(@schema, earlier.schema)
    and @root == earlier.root
    and @new_row_count >= earlier.new_row_count
    and (every list, _ in earlier.owned_lists { @owned_lists.has(list) })
    and (every entry in earlier.entries { is_among(@entries, entry) })
    and every id, _ in earlier.paths { @paths.has(id) }
}

// Whether each cell is a declared column, or points at a shared record or at another entry.
spec fn Entry.has_known_cells(self, entries: [Entry], schema: Schema) -> Bool {
  (if @placement is some(place) { place.is_known(entries, schema, @table) })
    and (every column, cell in @own_cells {
      schema.has_column(@table, column) or any list in @shared_lists { list.sets(column, cell) }
    })
    and every list in @shared_lists { have_entries(list.mentions, list.relation.table, entries) }
}

// Whether its parent has an entry, and owns rows of this table through its relation.
spec fn Placement.is_known(self, entries: [Entry], schema: Schema, table: Text) -> Bool {
  @relation.table == table and any parent in entries {
    parent.identity == @parent and schema.owns(parent.table, @relation)
  }
}

// Whether each entry is a child of an earlier one, or else is the root or a new row.
pub spec fn have_parents_first(entries: [Entry], schema: Schema, root: RowId?) -> Bool {
  opaque
  every at, entry in entries {
    can_be_placed(entry.placement, entry.table, entry.identity.key(), entries[..at], schema, root)
  }
}

pub spec fn can_be_placed(
  placement: Frozen<Placement>?,
  table: Text,
  key: Key?,
  entries: [Entry],
  schema: Schema,
  root: RowId?,
) -> Bool {
  if placement is some(place) { return place.is_after(entries, schema, root) }
  if key is some(own) { root == RowId { table, key: own } }
}

pub spec fn Placement.is_after(self, entries: [Entry], schema: Schema, root: RowId?) -> Bool {
  opaque
  any parent in entries {
    schema.owns(parent.table, @relation) and parent.is_parent(root, @parent, @is_parent_detachable)
  }
}

spec fn has_parent(
  entries: [Entry],
  root: RowId?,
  table: Text,
  identity: Identity,
  can_detach: Bool,
) -> Bool {
  opaque
  any parent in entries {
    parent.table == table and parent.is_parent(root, identity, can_detach)
  }
}

// A new shared record has no children, so a parent is the root or a child itself.
pub spec fn Entry.is_parent(self, root: RowId?, identity: Identity, can_detach: Bool) -> Bool {
  @identity == identity
    and (@placement is not none or identity.key() == root?.key)
    and is_detachable(@placement) == can_detach
}

pub spec fn SharedList.sets(self, column: Text, cell: Cell) -> Bool {
  @relation.via == :column(column)
    and cell == if @mentions.is_empty() { :value(:null) } else { @mentions[0].identity.cell() }
}

// Whether each new shared record has an entry.
spec fn have_entries(mentions: [SharedMention], table: Text, entries: [Entry]) -> Bool {
  every mention in mentions {
    mention.identity is :stored(_)
      or any entry in entries { rules.is_new_record(entry, table, mention) }
  }
}

spec fn has_entry(entries: [Entry], source: Source, identity: Identity) -> Bool {
  any entry in entries { entry.is_from(source, identity) }
}

spec fn Entry.is_from(self, source: Source, identity: Identity) -> Bool {
  @table == source.table.name and identical(@source, source) and @identity == identity
}

spec fn Entry.is_placed_by(
  self,
  placement: Frozen<Placement>?,
  position: Frozen<Position>?,
) -> Bool {
  identical(@placement, placement)
    and identical(@position, position)
    and every column, _ in @own_cells {
      column != placement?.relation.parent_column
        and column != placement?.relation.position_column
        and @source.table.has_own_column(column)
    }
}

// Whether it's one of the schema's tables, with or without its relations.
pub spec fn is_declared(schema: Schema, table: Table) -> Bool {
  schema.tables.get(table.name) is some(whole)
    and (table == whole or table == Table { ..whole, owns: [], shares: [] })
}

// Whether each entry has been read with all that's nested in it, unless it was there earlier.
spec fn Submission.is_complete_since(self, earlier: Submission) -> Bool {
  every entry in @entries {
    is_among(earlier.entries, entry)
      or rules.matches_its_object(@schema, entry)
        and rules.has_children_of(self, entry.source, entry.identity)
  }
}

// Whether the entry was there earlier, or the one that it's nested in has been added.
spec fn Submission.accounts_for(self, entry: Entry, earlier: Submission) -> Bool {
  is_among(earlier.entries, entry) or rules.is_nested(self, entry)
}

spec fn Submission.adds_children_in(
  self,
  source: Source,
  parent: Identity,
  earlier: Submission,
) -> Bool {
  every entry in @entries {
    @accounts_for(entry, earlier) or rules.is_child_in(@schema, entry, source, parent)
  }
}

spec fn Submission.adds_rows_of(
  self,
  field: json.Node,
  parent: Identity,
  relation: OwnedRelation,
  earlier: Submission,
) -> Bool {
  every entry in @entries {
    @accounts_for(entry, earlier) or rules.is_listed_in(@schema, entry, field, parent, relation)
  }
}

spec fn Submission.adds_records(
  self,
  mentions: [SharedMention],
  table: Text,
  earlier: Submission,
) -> Bool {
  have_entries(mentions, table, @entries) and every entry in @entries {
    @accounts_for(entry, earlier) or rules.creates(mentions, table, entry)
  }
}

spec fn Submission.adds_records_of(self, lists: [SharedList], earlier: Submission) -> Bool {
  (every list in lists { have_entries(list.mentions, list.relation.table, @entries) })
    and every entry in @entries {
      @accounts_for(entry, earlier)
        or any list in lists { rules.creates(list.mentions, list.relation.table, entry) }
    }
}

// Reading more takes nothing away.
proof fn keeps_nesting(later: Submission, earlier: Submission) {
  require later.extends(earlier)
  claim every entry: Entry {
    if rules.is_nested(earlier, entry) { rules.is_nested(later, entry) }
  }

  claim every source: Source {
    every parent: Identity {
      every relation: OwnedRelation {
        if rules.has_children_in(earlier, source, parent, relation) {
          rules.has_children_in(later, source, parent, relation)
        }
      }
    }
  }
}

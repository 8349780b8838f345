// The terms for what holds of every submission.
part of submission

// Whether none of these lists keeps its links in a table of records.
spec fn use_join_tables(lists: [SharedList], schema: Schema) -> Bool {
  every list in lists {
    if list.relation.via is :join(join) { not schema.tables.has(join.table) }
  }
}

spec fn Entry.has_declared_lists(self, schema: Schema) -> Bool {
  every list in @shared_lists { schema.shares(@table, list.relation) }
}

// Whether no stored row has two entries.
spec fn have_distinct_keys(entries: [Entry]) -> Bool {
  opaque
  every entry in entries {
    every other in entries {
      if entry.identity is :stored(_)
          and other.identity == entry.identity
          and other.table == entry.table {
        identical(other, entry)
      }
    }
  }
}

pub spec fn count_new(entries: [Entry]) -> Int { entries.count(entry => entry.identity is :new(_)) }

// Whether it can be written after this many new rows.
pub spec fn Entry.can_follow(self, new_rows: Int) -> Bool {
  (if @placement is some(place) { place.list.parent.cell().is_known_after(new_rows) })
    and can_resolve(@own_cells, new_rows)
    and if @identity is :new(number) { number == new_rows }
}

pub spec fn are_known_after(mentions: [SharedMention], new_rows: Int) -> Bool {
  every mention in mentions { mention.identity.cell().is_known_after(new_rows) }
}

// Whether each cell is a declared column, or points at a shared record or at another entry.
spec fn Entry.has_known_cells(self, entries: [Entry], schema: Schema) -> Bool {
  (if @placement is some(place) { place.list.is_known(entries, schema, @table) })
    and (every column, cell in @own_cells {
      schema.has_column(@table, column) or any list in @shared_lists { list.sets(column, cell) }
    })
    and every list in @shared_lists { have_entries(list.mentions, list.relation.table, entries) }
}

// Whether its parent has an entry, and owns rows of this table through its relation.
spec fn OwnedList.is_known(self, entries: [Entry], schema: Schema, table: Text) -> Bool {
  @relation.table == table and any parent in entries {
    parent.identity == @parent and schema.owns(parent.table, @relation)
  }
}

// Whether each entry is a child of an earlier one, or else is the root or a new row.
pub spec fn have_parents_first(entries: [Entry], schema: Schema, root: RowId?) -> Bool {
  opaque
  every at, entry in entries {
    can_be_placed(entry.placement, entry.table, entry.identity.key(), entries[..at], schema, root)
  }
}

pub spec fn can_be_placed(
  placement: Placement?,
  table: Text,
  key: Key?,
  entries: [Entry],
  schema: Schema,
  root: RowId?,
) -> Bool {
  if placement is some(place) { return place.list.is_after(entries, schema, root) }
  if key is some(own) { root == RowId { table, key: own } }
}

pub spec fn OwnedList.is_after(self, entries: [Entry], schema: Schema, root: RowId?) -> Bool {
  opaque
  any parent in entries {
    schema.owns(parent.table, @relation) and parent.is_parent_of(self, root)
  }
}

pub spec fn Entry.is_parent_of(self, list: OwnedList, root: RowId?) -> Bool {
  @identity == list.parent
    and @can_own(root)
    and list.is_anchored == (list.relation.omitted != :detach and is_anchored_at(@placement))
}

// A new shared record has no children, so a parent is the root or a child itself.
spec fn Entry.can_own(self, root: RowId?) -> Bool {
  @placement is not none or @identity.key() == root?.key
}

pub spec fn SharedList.sets(self, column: Text, cell: Cell) -> Bool {
  @relation.via == :column(column)
    and cell == if @mentions.is_empty() { :value(:null) } else { @mentions[0].identity.cell() }
}

// Whether each new shared record has an entry.
spec fn have_entries(mentions: [SharedMention], table: Text, entries: [Entry]) -> Bool {
  every mention in mentions {
    mention.identity is :stored(_)
      or any entry in entries { rules.is_new_record(entry, table, mention) }
  }
}

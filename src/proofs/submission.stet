// What holds of a submission at every step of reading it.
part of submission

// Whether none of these lists keeps its links in a table of records.
spec fn use_join_tables(lists: [SharedList], schema: Schema) -> Bool {
  every list in lists {
    if list.relation.via is :join(join) { not schema.tables.has(join.table) }
  }
}

spec fn Entry.has_declared_lists(self, schema: Schema) -> Bool {
  every list in @shared_lists { schema.shares(@table, list.relation) }
}

pub spec fn count_new(entries: [Entry]) -> Int { entries.count(entry => entry.identity is :new(_)) }

// Whether it can be written after this many new rows.
pub spec fn Entry.can_follow(self, new_rows: Int) -> Bool {
  can_resolve(@cells, new_rows) and if @identity is :new(number) { number == new_rows }
}

pub spec fn are_known_after(mentions: [SharedMention], new_rows: Int) -> Bool {
  every mention in mentions { mention.identity.cell().is_known_after(new_rows) }
}

spec fn Submission.extends(self, earlier: Submission) -> Bool {
  identical(@schema, earlier.schema)
    and @root == earlier.root
    and @new_row_count >= earlier.new_row_count
    and (every entry in earlier.entries { is_among(@entries, entry) })
    and every id, _ in earlier.paths { @paths.has(id) }
}

// Whether each cell is a declared column, or points at a shared record or at another entry.
spec fn Entry.has_known_cells(self, entries: [Entry], schema: Schema) -> Bool {
  are_known_cells(entries, schema, @table, @cells, @shared_lists)
    and every list in @shared_lists { have_entries(list.mentions, list.relation.table, entries) }
}

spec fn are_known_cells(
  entries: [Entry],
  schema: Schema,
  table: Text,
  cells: Map<Text, Cell>,
  lists: [SharedList],
) -> Bool {
  every column, cell in cells {
    schema.has_column(table, column)
      or points_at_parent(entries, schema, table, column, cell)
      or any list in lists { list.sets(column, cell) }
  }
}

pub spec fn points_at_parent(
  entries: [Entry],
  schema: Schema,
  table: Text,
  column: Text,
  cell: Cell,
) -> Bool {
  any parent in entries {
    parent.identity.cell() == cell and any relation: OwnedRelation {
      schema.owns(parent.table, relation)
        and relation.table == table
        and relation.parent_column == column
    }
  }
}

pub spec fn SharedList.sets(self, column: Text, cell: Cell) -> Bool {
  @relation.via == :column(column)
    and cell == if @mentions.is_empty() { :value(:null) } else { @mentions[0].identity.cell() }
}

// Whether each new shared record has an entry.
spec fn have_entries(mentions: [SharedMention], table: Text, entries: [Entry]) -> Bool {
  every mention in mentions {
    mention.identity is :stored(_) or has_entry(entries, table, mention.identity)
  }
}

spec fn has_entry(entries: [Entry], table: Text, identity: Identity) -> Bool {
  any entry in entries { entry.table == table and entry.identity == identity }
}

// Whether it's one of the schema's tables, with or without its relations.
spec fn is_declared(schema: Schema, table: Table) -> Bool {
  schema.tables.get(table.name) is some(whole)
    and (table == whole or table == Table { ..whole, owns: [], shares: [] })
}

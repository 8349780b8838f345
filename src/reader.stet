// Reads a nested value into a submission.
part of submission

// Reads an edit of the stored parent that has this key. The key is the one that the caller has
// authorized, so the body can't choose another.
pub fn Submission.for_stored(schema: Schema, key: Key, body: json.Node) -> Submission
    fails Refused {
  claim if succeeds {
    identical(result.schema, schema) and result.root == RowId { table: schema.root, key }
  }

  claim if succeeds { rules.is_read_from(result, body) }

  read_root(schema, key, body)
}

// Reads a parent that isn't stored yet.
pub fn Submission.for_new(schema: Schema, body: json.Node) -> Submission fails Refused {
  claim if succeeds { identical(result.schema, schema) and result.root is none }

  claim if succeeds { rules.is_read_from(result, body) }

  read_root(schema, none, body)
}

fn read_root(schema: Schema, key: Key?, body: json.Node) -> Submission {
  table = schema.tables[schema.root]
  item = Item { node: body, path: :whole }
  if item.own_key(table) is some(submitted) and submitted != key {
    fail item.path.with_field(table.key_column).refusal(:read_only)
  }

  var submission = Submission {
    schema,
    root: key.map(each => RowId { table: schema.root, key: each }),
  }

  _ = submission.add_row(table, item, key, placement: none)
  submission
}

// Adds a row and all that's nested in it.
fn Submission.add_row(
  edit self,
  table: Table,
  item: Item,
  key: Key?,
  placement: Placement?,
) -> Identity fails Refused {
  spec source = Source { node: item.node, table }

  proved require @can_add(table, key, placement)
  proved require table.owns.is_empty() or placement is not none or key == @root?.key

  claim @extends(old self)

  claim if succeeds { result.key() == key and @is_complete_since(old self) }
  claim if succeeds {
    any entry in @entries {
      entry.is_from(source, result) and entry.is_placed_by(placement)
    }
  }

  claim if succeeds {
    every entry in @entries {
      @accounts_for(entry, old self)
        or entry.is_from(source, result) and entry.is_placed_by(placement)
    }
  }

  item.check_fields(table.fields())

  // These come first, since a new shared record is inserted before the row that points at it.
  // allow(may-not-terminate): each call goes deeper into the JSON, whose parser limits its depth.
  shared_lists = @read_shared_lists(table, item)
  spec with_records = self
  identity = @add_own_entry(table, item, key, placement, shared_lists)
  proof keeps_nesting(self, with_records)

  // Only the new entry has yet to get its children.
  prove every entry in @entries {
    is_among((old self).entries, entry)
      or rules.matches_its_object(@schema, entry)
        and (entry.is_from(source, identity)
          or rules.has_children_of(self, entry.source, entry.identity))
  }

  spec with_row = self
  @add_owned_lists(table, item, identity, placement)
  proof keeps_nesting(self, with_row)
  identity
}

// Adds a row without its children. If this were part of `add_row`, its locals would be on the stack
// once for each level of a deep body.
fn Submission.add_own_entry(
  edit self,
  table: Table,
  item: Item,
  key: Key?,
  placement: Placement?,
  take shared_lists: List<SharedList>,
) -> Identity {
  spec source = Source { node: item.node, table }

  proved require @can_add(table, key, placement)
  proved require rules.are_lists_in(@schema, shared_lists, item.node, table.shares)
  proved require every list in shared_lists {
    have_entries(list.mentions, list.relation.table, @entries)
  }

  claim @extends(old self)
  claim if succeeds {
    every entry in @entries {
      is_among((old self).entries, entry)
        or rules.matches_its_object(@schema, entry)
          and entry.is_from(source, result)
          and entry.is_placed_by(placement)
    }
  }

  own_cells = own_cells_of(table, item, shared_lists)
  identity: Identity = if key is some(stored) { :stored(stored) } else { :new(@new_row_count) }
  echoes = item.values(table.read_only)
  row = Entry {
    path: item.path,
    table: table.name,
    identity,
    placement,
    own_cells,
    echoes,
    version: item.version(table),
    shared_lists,
    source: proof_only(source),
  }

  prove row.is_placed_by(placement)
  prove rules.matches_its_object(@schema, row)
  @add_entry(row)
  identity
}

fn own_cells_of(table: Table, item: Item, lists: [SharedList]) -> Map<Text, Cell> {
  proved require table.has_distinct_columns(),
    every list in lists { table.shares.has(list.relation) }
  claim every column in table.columns { result.get(column) == rules.cell_in(item.node, column) }
  claim rules.has_cells_of(result, lists)
  claim every column, cell in result {
    table.columns.has(column) and cell is :value(_) or any list in lists { list.sets(column, cell) }
  }

  var cells = Map<Text, Cell>()
  submitted = item.values(table.columns)
  for column, value in submitted {
    invariant every name: Text {
      cells.get(name)
        == if submitted.has(name) and not _rest.has(name) {
          rules.cell_in(item.node, name)
        } else {
          none
        }
    }

    cells[column] = :value(value)
  }

  for list in lists {
    if list.relation.via is :column(column) {
      cells[column] = list.mentions.first()?.identity.cell() else :value(:null)
    }
  }

  cells
}

fn Submission.add_owned_lists(
  edit self,
  table: Table,
  item: Item,
  parent: Identity,
  parent_placement: Placement?,
) fails Refused {
  spec source = Source { node: item.node, table }

  proved require is_declared(@schema, table), has_entry(@entries, source, parent)
  proved require @has_read_root() or table.owns.is_empty()
  proved require table.owns.is_empty()
    or has_parent(@entries, @root, table.name, parent, parent_placement)
  claim @extends(old self)
  claim if succeeds {
    rules.has_children_of(self, source, parent) and @is_complete_since(old self)
  }

  claim if succeeds { @adds_children_in(source, parent, old self) }

  for at, relation in table.owns {
    invariant @extends(old self) and @is_complete_since(old self)
    invariant @adds_children_in(source, parent, old self)
    invariant every done in table.owns[..at] { rules.has_children_in(self, source, parent, done) }

    field = item.field(relation.field) else continue
    spec earlier = self
    if parent is :stored(key) {
      @owned_lists[(RowId { table: table.name, key }, relation.field)] = field.path
    }

    @add_children(Frozen.of(OwnedList(parent, parent_placement, relation)), field)
    proof keeps_nesting(self, earlier)
    prove rules.has_children_in(self, source, parent, relation)
  }
}

fn OwnedList.new(
  parent: Identity,
  parent_placement: Placement?,
  relation: OwnedRelation,
) -> OwnedList {
  is_anchored = relation.omitted != :detach and is_anchored_at(parent_placement)
  OwnedList { parent, relation, is_anchored }
}

fn Submission.add_children(edit self, list: Frozen<OwnedList>, field: Item) fails Refused {
  spec parent = list.parent
  spec relation = list.relation

  proved require list.is_known(@entries, @schema, relation.table)
  proved require @has_read_root(), list.is_after(@entries, @schema, @root)
  claim @extends(old self)
  claim if succeeds { rules.has_rows_of(self, field.node, parent, relation) }
  claim if succeeds { @is_complete_since(old self) }
  claim if succeeds { @adds_rows_of(field.node, parent, relation, old self) }

  prove relation.position_column != relation.parent_column
  table = @schema.tables[list.relation.table]
  children = field.items(list.relation.is_single)
  var placement = Placement { list, position: none }
  spec nodes = rules.rows_in(field.node, relation.is_single) else []
  for at, child in children {
    invariant @extends(old self) and @is_complete_since(old self)
    invariant @adds_rows_of(field.node, parent, relation, old self)
    invariant every done in 0..at {
      any entry in @entries {
        rules.is_child(@schema, entry, nodes, done, parent, relation)
      }
    }

    spec earlier = self
    placement.position = position_in(list.relation, table, children, at)
    _ = @add_row(table, child, child.own_key(table), placement)
    prove every entry in @entries {
      if identical(entry.source, Source { node: child.node, table })
          and entry.identity.key() == rules.key_in(child.node, table)
          and entry.is_placed_by(placement) {
        rules.is_child(@schema, entry, nodes, at, parent, relation)
      }
    }

    prove any entry in @entries { rules.is_child(@schema, entry, nodes, at, parent, relation) }
    prove every entry in @entries {
      @accounts_for(entry, earlier) or rules.is_child(@schema, entry, nodes, at, parent, relation)
    }

    proof keeps_nesting(self, earlier)
  }
}

fn position_in(
  relation: OwnedRelation,
  table: Table,
  children: [Item],
  at: Size,
) -> Frozen<Position>? {
  if relation.position_column is none { return none }

  previous_key = if at == 0 { none } else { children[at - 1].own_key(table) }
  Frozen.of(Position { number: at + 1, previous_key })
}

fn Submission.read_shared_lists(edit self, table: Table, item: Item) -> List<SharedList>
    fails Refused {
  claim @extends(old self)
  claim if succeeds { rules.are_lists_in(@schema, result, item.node, table.shares) }
  claim if succeeds {
    @is_complete_since(old self) and @adds_records_of(result, old self)
  }

  var lists = List<SharedList>()
  for relation in table.shares {
    invariant @extends(old self) and @is_complete_since(old self)
    invariant @adds_records_of(lists, old self)

    spec earlier = self
    lists.push(@read_shared(relation, item.field(relation.field) else continue))
    proof keeps_nesting(self, earlier)
  }

  lists
}

fn Submission.read_shared(edit self, relation: SharedRelation, list: Item) -> SharedList
    fails Refused {
  claim @extends(old self)
  claim if succeeds {
    result.relation == relation and rules.matches_field(@schema, result, list.node)
  }

  claim if succeeds { @is_complete_since(old self) }
  claim if succeeds { @adds_records(result.mentions, relation.table, old self) }

  // A shared record's own relations aren't part of the edit.
  table = Table { ..@schema.tables[relation.table], owns: [], shares: [] }
  items = list.items(is_single: relation.via is :column(_))
  var mentions = List<SharedMention>()
  for at, item in items {
    invariant @extends(old self) and @is_complete_since(old self)
    invariant @adds_records(mentions, relation.table, old self)
    invariant mentions.size == at and every done, mention in mentions {
      rules.is_mention_in(mention, items[done].node, table, relation)
    }

    spec earlier = self
    mentions.push(@read_mention(relation, table, item))
    proof keeps_nesting(self, earlier)
  }

  SharedList { path: list.path, relation, mentions }
}

// A shared record is submitted as its key, or as an object.
fn Submission.read_mention(
  edit self,
  relation: SharedRelation,
  table: Table,
  item: Item,
) -> SharedMention fails Refused {
  proved require is_declared(@schema, table), table.owns.is_empty()
  claim @extends(old self)
  claim if succeeds { rules.is_mention_in(result, item.node, table, relation) }
  claim if succeeds {
    @is_complete_since(old self) and @adds_records([result], table.name, old self)
  }

  var echoes = Map<Text, Value>()
  identity: Identity = if item.node.as_object() is none {
    :stored(item.key())
  } else if item.own_key(table) is some(key) {
    item.check_fields(table.fields())
    echoes = item.values(table.value_columns())
    :stored(key)
  } else if relation.can_create {
    @add_row(table, item, none, placement: none)
  } else {
    fail item.path.refusal(:cant_create)
  }

  SharedMention { path: item.path, identity, echoes, node: proof_only(item.node) }
}

fn Submission.add_entry(edit self, take entry: Entry) {
  proved require use_join_tables(entry.shared_lists, @schema), entry.can_follow(@new_row_count)
  proved require entry.has_declared_lists(@schema), entry.has_known_cells(@entries, @schema)
  proved require @has_read_root() or entry.placement is none
  proved require can_be_placed(
    entry.placement,
    entry.table,
    entry.identity.key(),
    @entries,
    @schema,
    @root,
  )
  proved require every list in entry.shared_lists { are_known_after(list.mentions, @new_row_count) }

  if entry.identity is :stored(key) {
    // A row can only be in one place, and two mentions could disagree about its columns.
    id = RowId { table: entry.table, key }
    if @paths.has(id) { fail entry.path.refusal(:repeated) }
    @paths[id] = entry.path
  } else {
    @new_row_count += 1
  }

  @entries.push(entry)
}

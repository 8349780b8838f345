// Describes the tables that one kind of edit may touch, and how they're related.
part columns

import ./rules

pub data Table {
  name: Text,
  key_column: Text = "id",
  // The columns that a client may set. Any field that isn't declared is refused.
  columns: List<Text> = [],
  // The columns that a client may send back, but not change.
  read_only: List<Text> = [],
  // Holds a whole number, which goes up when an edit changes the row or anything that it owns.
  version_column: Text? = none,
  owns: List<OwnedRelation> = [],
  shares: List<SharedRelation> = [],
}

// Children that belong to one parent, and hold its key in `parent_column`.
pub data OwnedRelation {
  field: Text,
  table: Text,
  parent_column: Text,
  omitted: OwnedPolicy,
  // A single child is submitted as an object or null, in place of a list.
  is_single: Bool = false,
  // A column of the children, which numbers them from 1 in the order that they're submitted.
  position_column: Text? = none,
}

// What happens to a stored child that a submitted list doesn't name. Detaching it sets its parent
// column to null, and refusing rejects the whole edit.
pub type OwnedPolicy = delete | detach | keep | refuse

// Records that many parents may point at. An edit never changes or deletes one.
pub data SharedRelation {
  field: Text,
  table: Text,
  via: Via,
  omitted: SharedPolicy,
  // Whether an object with no key makes a new record.
  can_create: Bool = false,
}

// A column of the parent points at one record, and a join table at a list of them.
pub type Via = column(Text) | join(Join)
pub data Join { table: Text, parent_column: Text, shared_column: Text }

pub type SharedPolicy = unlink | keep | refuse

// An edit submits one row of the `root` table, with the others nested inside it.
pub type Schema { pub readonly root: Text, pub readonly tables: Map<Text, Table> }
  claim every _, table in @tables { table.has_safe_relations(@tables) }
  claim every name, table in @tables { table.name == name }
  claim every _, table in @tables { table.has_distinct_columns() }
  claim every _, table in @tables { table.has_sole_use(@tables) }
  claim every _, table in @tables { table.has_safe_positions(@tables) }

// Whether it owns nothing that's shared, and none of its join tables is also a table of records.
pub spec fn Table.has_safe_relations(self, tables: Map<Text, Table>) -> Bool {
  (every relation in @owns { not is_shared(tables, relation.table) })
    and every relation in @shares {
      if relation.via is :join(join) { not tables.has(join.table) }
    }
}

// Whether a client's columns leave out the key, the version and the read-only ones, and each column
// that points at a shared record does nothing else.
pub spec fn Table.has_distinct_columns(self) -> Bool {
  not @columns.has(@key_column)
    and (every column in @columns { not @read_only.has(column) })
    and (if @version_column is some(column) { not @has_own_column(column) })
    and every relation in @shares {
      if relation.via is :column(column) {
        column != @key_column and not @columns.has(column) and every other in @shares {
          if other.via == relation.via { other == relation }
        }
      }
    }
}

// Whether nothing else uses the parent column or the join table of any of its relations.
pub spec fn Table.has_sole_use(self, tables: Map<Text, Table>) -> Bool {
  (every relation in @owns {
    tables.get(relation.table) is some(child)
      and not child.has_own_column(relation.parent_column)
      and child.version_column != relation.parent_column
      and every _, table in tables {
        every other in table.owns {
          if other.table == relation.table and other.parent_column == relation.parent_column {
            table.name == @name and other == relation
          }
        }
      }
  })
    and every relation in @shares {
      every _, table in tables {
        every other in table.shares {
          if relation.via is :join(join)
              and other.via is :join(others)
              and others.table == join.table {
            table.name == @name and other == relation and join.parent_column != join.shared_column
          }
        }
      }
    }
}

// Whether each position column is on a list that keeps no child without naming it, and isn't a key,
// a version, a client's column or a pointer.
pub spec fn Table.has_safe_positions(self, tables: Map<Text, Table>) -> Bool {
  every relation in @owns {
    if relation.position_column is some(column) {
      not relation.is_single
        and relation.omitted != :keep
        and tables.get(relation.table) is some(child)
        and not child.has_own_column(column)
        and child.version_column != column
        and every _, table in tables {
          every other in table.owns {
            other.table != relation.table or other.parent_column != column
          }
        }
    }
  }
}

pub spec fn Schema.has_column(self, name: Text, column: Text) -> Bool {
  @tables.get(name) is some(table) and table.columns.has(column)
}

pub spec fn Schema.owns(self, name: Text, relation: OwnedRelation) -> Bool {
  @tables.get(name) is some(table) and table.owns.has(relation)
}

pub spec fn Schema.shares(self, name: Text, relation: SharedRelation) -> Bool {
  @tables.get(name) is some(table) and table.shares.has(relation)
}

pub spec fn is_shared(tables: Map<Text, Table>, name: Text) -> Bool {
  any _, table in tables {
    any relation in table.shares { relation.table == name }
  }
}

pub type BadSchema =
  | unknown_table(Text)
  | repeated_table(Text)
  | repeated_name(table: Text, name: Text)
  | owned_and_shared(table: Text)
  | single_cant_keep(table: Text, field: Text)
  | cant_have_position(table: Text, field: Text)

pub fn Schema.new(root: Str, tables: [Table]) -> Schema fails BadSchema {
  if first_repeat(tables.map(table => table.name)) is some(name) { fail :repeated_table(name) }

  by_name = Map.of(tables, table => (table.name, table))
  if not by_name.has(root) { fail :unknown_table(root) }
  for _, table in by_name {
    table.check_names()
    table.check_relations(by_name)
    table.check_positions(by_name)
  }

  Schema { root, tables: by_name }
}

internal fn Schema.has_versions(self) -> Bool {
  @tables.any((_, table) => table.version_column is not none)
}

// Whether no edit may delete or detach its children.
internal fn OwnedRelation.protects_children(self) -> Bool { @omitted is :keep | :refuse }

// The names that a submitted row of this table may have.
pub fn Table.fields(self) -> List<Text> {
  relations = @owns.map(relation => relation.field) + @shares.map(relation => relation.field)
  [@key_column] + @value_columns() + relations
}

fn Table.check_names(self) fails BadSchema {
  claim if succeeds { @has_distinct_columns() }

  if first_repeat(@fields()) is some(name) { fail :repeated_name(@name, name) }

  // Without these steps the search is long, and a program that imports the package may lose it.
  spec version_at = 1 + @columns.size + @read_only.size
  prove @fields()[0] == @key_column  // So neither it nor these columns can be the version.
  prove every at, column in @columns { @fields()[1 + at] == column }
  prove if @version_column is some(column) {
    @fields()[version_at] == column and column != @key_column and not @columns.has(column)
  }

  for relation in @shares {
    :column(column) = relation.via else continue
    is_reused = @shares.any(other => other.via == relation.via and other != relation)
    if is_reused or column == @key_column or column == @version_column or @columns.has(column) {
      fail :repeated_name(@name, column)
    }
  }
}

fn Table.check_relations(self, tables: Map<Text, Table>) fails BadSchema {
  claim if succeeds { @has_safe_relations(tables) }
  claim if succeeds { @has_sole_use(tables) }

  for relation in @owns {
    child = tables.get(relation.table) else fail :unknown_table(relation.table)

    // Its owner could otherwise delete a record that others still point at.
    if tables.any((_, table) => table.shares.any(other => other.table == relation.table)) {
      fail :owned_and_shared(relation.table)
    }

    // If anything else could set the parent column, a client could give a row to a stranger.
    if child.has_own_column(relation.parent_column)
        or child.version_column == relation.parent_column
        or @is_column_reused(relation, tables) {
      fail :repeated_name(child.name, relation.parent_column)
    }

    if relation.is_single and relation.omitted == :keep {
      fail :single_cant_keep(@name, relation.field)
    }
  }

  for relation in @shares {
    if not tables.has(relation.table) { fail :unknown_table(relation.table) }

    match relation.via {
      :column(_) => if relation.omitted == :keep { fail :single_cant_keep(@name, relation.field) }
      :join(join) => {
        // Unlinking would otherwise delete a record.
        if tables.has(join.table) { fail :repeated_table(join.table) }
        if @is_join_reused(relation, join, tables) { fail :repeated_table(join.table) }
        if join.parent_column == join.shared_column {
          fail :repeated_name(join.table, join.parent_column)
        }
      }
    }
  }
}

fn Table.check_positions(self, tables: Map<Text, Table>) fails BadSchema {
  claim if succeeds { @has_safe_positions(tables) }

  for relation in @owns {
    column = relation.position_column else continue

    // A child that's kept without being named would have no place in the order.
    if relation.is_single or relation.omitted == :keep {
      fail :cant_have_position(@name, relation.field)
    }

    child = tables[relation.table]
    if child.has_own_column(column)
        or child.version_column == column
        or child.owns.any(each => each.field == column)
        or child.shares.any(each => each.field == column)
        or tables.any((_, table) => table.is_parent_through(relation.table, column)) {
      fail :repeated_name(child.name, column)
    }
  }
}

// Whether any other relation has this one's parent column. An exact copy in this table isn't seen
// here, but it repeats a field's name.
fn Table.is_column_reused(self, relation: OwnedRelation, tables: Map<Text, Table>) -> Bool {
  tables.any((_, table) => table.owns.any(other => {
    other.table == relation.table
      and other.parent_column == relation.parent_column
      and (table.name != @name or other != relation)
  }))
}

fn Table.is_join_reused(
  self,
  relation: SharedRelation,
  join: Join,
  tables: Map<Text, Table>,
) -> Bool {
  tables.any((_, table) => table.shares.any(other => {
    other.via is :join(others)
      and others.table == join.table
      and (table.name != @name or other != relation)
  }))
}

fn first_repeat(names: [Text]) -> Text? {
  claim (result is none) == names.all_distinct(name => name)

  for at, name in names {
    if names[..at].has(name) { return name }
  }

  none
}

pub BadSchema is Shown {
  fn text(self) -> Text {
    match self {
      :unknown_table(table) => "the table {table} isn't declared"
      :repeated_table(table) => "{table} is declared twice, as a table or a join table"
      :repeated_name(table, name) => "{table}.{name} is used for two things"
      :owned_and_shared(table) => "{table} can't be both owned and shared"
      :single_cant_keep(table, field) => "{table}.{field} holds one row, so it can't keep another"
      :cant_have_position(table, field) =>
        "{table}.{field} holds one row or keeps those it omits, so it can't have a position column"
    }
  }
}

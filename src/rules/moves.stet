// What keeps a child under `:refuse` or `:keep` from being removed, by this edit or a later one.
part of rules

// Whether each such child is still one after every write.
pub spec fn keeps_children_protected(schema: Schema, rows: [Row], writes: [Write]) -> Bool {
  opaque
  every write in writes {
    every owner: Owner {
      if write.stored_row() is some(id)
          and is_owned_by(schema, rows, id, owner)
          and owner.relation.omitted is :refuse | :keep {
        write is :update(row) and leaves_protected(schema, row.table, row.cells)
      }
    }
  }
}

// Whether the only parent columns in the cells are under `:refuse` or `:keep`, and one is only
// cleared if another is set.
pub spec fn leaves_protected(schema: Schema, table: Text, cells: Map<Text, Cell>) -> Bool {
  opaque
  every column, _ in cells {
    if is_parent_column(schema, table, column) {
      is_protecting_column(schema, table, column) and any other, cell in cells {
        is_protecting_column(schema, table, other) and cell != :value(:null)
      }
    }
  }
}

pub spec fn is_protecting_column(schema: Schema, table: Text, column: Text) -> Bool {
  any _, parent in schema.tables {
    any relation in parent.owns {
      relation.table == table
        and relation.parent_column == column
        and relation.omitted is :refuse | :keep
    }
  }
}

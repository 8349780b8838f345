// The invariants for the proofs about lookalike columns.
part of spelling

spec fn Lookalike.is_of(self, named: [Text]) -> Bool {
  named.has(@column) and not named.has(@other) and bare_name(@column) == bare_name(@other)
}

spec fn have_columns_of(filled: Map<Text, Set<Text>>, rows: [Row]) -> Bool {
  every row in rows {
    filled.get(row.table) is some(columns)
      and every column: Text { row.get(column) == :null or columns.has(column) }
  }
}

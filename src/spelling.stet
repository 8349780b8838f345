// Catches a row that spells a column in another way than the schema does, such as orderId for
// order_id. Its value would be taken for null, which could hide a child from its parent.
part proofs/spelling

import ./rules { are_spelled_as_named, is_lookalike, is_spelled_as_named }
import ./schema { Schema }
import ./values { BadRows, Row, bare_name }

pub fn check(schema: Schema, rows: [Row]) fails BadRows {
  claim succeeds == are_spelled_as_named(schema, rows)

  filled = filled_columns(rows)
  for table, columns in filled {
    invariant every row in rows { _rest.has(row.table) or is_spelled_as_named(schema, row) }

    pairs = lookalikes(schema.columns_of(table), columns)
    check_table(table, rows, pairs)
    prove every column: Text {
      every other in columns {
        if is_lookalike(schema, table, column, other) { pairs.has(Lookalike { column, other }) }
      }
    }
  }
}

fn check_table(table: Text, rows: [Row], pairs: [Lookalike]) fails BadRows {
  claim fails == any pair in pairs {
    any row in rows { row.table == table and pair.is_in(row) }
  }

  for pair in pairs {
    if rows.any(row => row.table == table and pair.is_in(row)) {
      fail :misspelled_column(table, pair.column, pair.other)
    }
  }
}

// `other` looks like `column`, which the schema names.
data Lookalike { column: Text, other: Text }

fn Lookalike.is_in(self, row: Row) -> Bool {
  row.get(@column) == :null and row.get(@other) != :null
}

fn lookalikes(named: [Text], filled: Set<Text>) -> List<Lookalike> {
  claim every pair: Lookalike {
    result.has(pair) == (filled.has(pair.other) and pair.is_of(named))
  }

  var pairs = List<Lookalike>()
  for other in filled {
    invariant every pair: Lookalike {
      pairs.has(pair)
        == (filled.has(pair.other) and not _rest.has(pair.other) and pair.is_of(named))
    }

    if named.has(other) { continue }
    bare = bare_name(other)
    spec earlier = pairs
    for at, column in named {
      invariant every pair: Lookalike {
        pairs.has(pair) == (earlier.has(pair) or pair.other == other and pair.is_of(named[..at]))
      }

      if bare_name(column) == bare { pairs.push(Lookalike { column, other }) }
    }
  }

  pairs
}

// Returns the columns that any row of each table has a value in, so that a name is only compared
// once, however many rows there are.
fn filled_columns(rows: [Row]) -> Map<Text, Set<Text>> {
  claim have_columns_of(result, rows)

  var filled = Map<Text, Set<Text>>()
  for at, row in rows {
    invariant have_columns_of(filled, rows[..at])

    row.add_columns_to(edit filled.get_or_insert(row.table, Set()))
  }

  filled
}

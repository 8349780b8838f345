// A handler that saves an order with its lines and their options. In place of a database, it has a
// few fixed rows, and prints each write.
import json { Json }
import nested { Join, Key, OwnedRelation, Row, Schema, SharedRelation, Submission, Table, Write }

data Order is Json { id: Int, version: Int, note: Text? = none }
data Line is Json { id: Int, order_id: Int, product_id: Text, quantity: Int }
data LineOption is Json { id: Int, line_id: Int, name: Text }
data OrderTag is Json { order_id: Int, tag_id: Text }
data CatalogEntry is Json { id: Text }

fn order_schema() -> Schema {
  order_tags = Join { table: "order_tags", parent_column: "order_id", shared_column: "tag_id" }
  Schema("orders", [
    Table {
      name: "orders",
      columns: ["note"],
      version_column: "version",  // It covers the order's lines, options and tags too.
      owns: [
        OwnedRelation {
          field: "lines",
          table: "lines",
          parent_column: "order_id",
          omitted: :delete,
        },
      ],
      shares: [
        SharedRelation { field: "tags", table: "tags", via: :join(order_tags), omitted: :unlink },
      ],
    },
    Table {
      name: "lines",
      columns: ["quantity"],
      owns: [
        OwnedRelation {
          field: "options",
          table: "options",
          parent_column: "line_id",
          omitted: :delete,
        },
      ],
      shares: [
        SharedRelation {
          field: "product",
          table: "products",
          via: :column("product_id"),
          omitted: :refuse,
        },
      ],
    },
    Table { name: "options", columns: ["name"] },
    Table { name: "products" },
    Table { name: "tags" },
  ])
}

// A real handler first checks that its user may edit this order, and does all this in one
// transaction.
fn save_order(schema: Schema, order_id: Int, body: Str) {
  submission = Submission.for_stored(schema, :int(order_id), json.parse(body).root())
  rows = load_orders()
    + load_catalog("products", submission.shared_keys("products"), ["tea", "coffee", "cocoa"])
    + load_catalog("tags", submission.shared_keys("tags"), ["rush", "gift"])

  run(nested.plan(submission, rows))
}

// Only the edited order's rows are needed. Order 2 is here to show that others do no harm.
fn load_orders() -> List<Row> {
  [
    Row("orders", Order { id: 1, version: 3 }),
    Row("order_tags", OrderTag { order_id: 1, tag_id: "rush" }),
    Row("lines", Line { id: 10, order_id: 1, product_id: "tea", quantity: 1 }),
    Row("lines", Line { id: 11, order_id: 1, product_id: "coffee", quantity: 1 }),
    Row("options", LineOption { id: 100, line_id: 11, name: "oat milk" }),
    Row("options", LineOption { id: 101, line_id: 11, name: "decaf" }),
    Row("orders", Order { id: 2, version: 1 }),
    Row("lines", Line { id: 20, order_id: 2, product_id: "tea", quantity: 5 }),
  ]
}

// Loads those of the keys that exist, and that this user may link.
fn load_catalog(table: Str, keys: [Key], available: [Text]) -> List<Row> {
  available.filter(id => keys.has(:text(id))).map(id => Row(table, CatalogEntry { id }))
}

fn run(writes: [Write]) {
  var new_keys = List<Key>()
  for write in writes {
    match write {
      :insert(row) => {
        key = Key.int(500 + new_keys.size)  // A database would choose this.
        Console.print("insert {row.table} {key}: {describe(row.cells, new_keys)}")
        new_keys.push(key)
      }
      :update(row) => Console.print("update {row.table} {row.key}: {describe(row.cells, new_keys)}")
      :link(row) => Console.print("link {row.table}: {describe(row.cells, new_keys)}")
      :unlink(row) => Console.print("unlink {row.table}: {describe(row.cells, new_keys)}")
      :delete(row) => Console.print("delete {row.table} {row.key}")
    }
  }
}

// With a database, pass these values as a statement's parameters, and never as part of its text.
fn describe(cells: Map<Text, nested.Cell>, new_keys: [Key]) -> Text {
  nested.resolve(cells, new_keys).map((column, value) => "{column}={value}").join(", ")
}

fn show_refusal(schema: Schema, body: Str) {
  save_order(schema, 1, body) catch nested.Refused(refusal) { Console.print("refused: {refusal}") }
}

fn main() {
  schema = order_schema()

  // One more tea, and a cocoa in place of the coffee, with the coffee's oat milk.
  tea = `{"id": 10, "quantity": 2}`
  cocoa = `{"product": "cocoa", "quantity": 1, "options": [{"id": 100}]}`
  save_order(schema, 1, `{"version": 3, "tags": ["gift"], "lines": [` + "{tea}, {cocoa}" + `]}`)

  // Line 20 is someone else's.
  show_refusal(schema, `{"version": 3, "lines": [{"id": 20, "quantity": 0}]}`)

  // This form was opened before someone added line 11, and would delete it.
  show_refusal(schema, `{"version": 2, "note": "no rush", "lines": [{"id": 10}]}`)

  // Leaving the version out doesn't get round that.
  show_refusal(schema, `{"note": "no rush", "lines": [{"id": 10}]}`)
}

# nested
Turns a submitted parent with nested children, such as an order with its lines and their options, into an ordered list of inserts, updates, links, unlinks and deletes. It refuses any child that doesn't belong to that parent. You load the rows and run the writes, so it works with any storage.

Add it with `stet add DIR local/nested`, where DIR is this folder.

```stet
import json { Json }
import local/nested { OwnedRelation, Row, Schema, Submission, Table }

data Order is Json { id: Int }
data Line is Json { id: Int, order_id: Int, quantity: Int }

fn main() {
  lines = OwnedRelation { field: "lines", table: "lines", parent_column: "order_id", omitted: :delete }
  schema = Schema("orders", [
    Table { name: "orders", owns: [lines] },
    Table { name: "lines", columns: ["quantity"] },
  ])

  rows = [
    Row("orders", Order { id: 1 }),
    Row("lines", Line { id: 10, order_id: 1, quantity: 1 }),
    Row("lines", Line { id: 11, order_id: 1, quantity: 1 }),
  ]

  body = json.parse(`{"lines": [{"id": 10, "quantity": 2}, {"quantity": 5}]}`)
  submission = Submission.for_stored(schema, :int(1), body.root())
  for write in nested.plan(submission, rows) { Console.print("{write}") }
}
```
```text
delete lines 11
update lines 10 (quantity=2)
insert lines $0 (order_id=1, quantity=5)
```

`$0` is a placeholder for the key of the first insert. As you run the writes, keep a list of the keys that your inserts get, and `nested.resolve(cells, new_keys)` fills them in. [demo/main.stet](demo/main.stet) is a whole handler that does so, with shared records and a move. Use `Submission.for_new` for a parent that isn't stored yet.

## Describing the tables
A schema describes one kind of edit, starting from its root table. A client may set a table's `columns`, and may send back its `read_only` ones unchanged. Any field other than those, the key and the relations is refused.

| Relation | Stored as | Submitted as | Policies for what's `omitted` |
|-|-|-|-|
| `OwnedRelation` | A column of the child | A list of objects | `:delete`, `:detach`, `:keep`, `:refuse` |
| with `is_single: true` | The same | An object or null | `:delete`, `:detach`, `:refuse` |
| `SharedRelation` via `:join` | A join table | A list of keys or objects | `:unlink`, `:keep`, `:refuse` |
| `SharedRelation` via `:column` | A column of the parent | A key, an object or null | `:unlink`, `:refuse` |

- A field that's left out changes nothing. A list that's sent, even an empty one, applies the policy to what it omits. Replacing a single row omits the old one.
- A child with no key is new. One that's named under another parent in the same submission moves there, with its own children.
- A shared record is only linked or unlinked. With `can_create: true`, an object with no key inserts one.

`nested.Refused` is the client's mistake, and has a path and a reason that are safe to send back, as in `lines[0] doesn't belong to this record`. `BadSchema` and `BadRows` are your program's.

## What's left to you
- **Authorize the parent's key,** and validate column values. The package doesn't know their types, or which are required.
- **Pass whole rows:** the parent, all that it owns at any depth, and their join rows. A row that you leave out counts as not stored, and a column as null. Other parents' rows do no harm.
- **Pass only the shared records that this user may link.** `submission.shared_keys("tags")` says which were asked for.
- **Load, plan and write in one transaction,** with the parent locked. A plan is only right for the rows that it was made from.
- **Defer a unique constraint on what surviving rows can trade,** such as a position or a single child's parent column. Foreign keys can be checked at once. The order is unlinks, removals, inserts and updates, links, and last the deletes that had to wait for a child to move out.

## What's proved, and what's tested
These are proved of every plan, for any schema and rows, and any submission as it was read:
- Each stored child that's mentioned, and each row that's updated or deleted, is the parent whose key you gave, or has a chain of owners to it in your rows.
- A row that's mentioned is never deleted. One that isn't is deleted only under `:delete` and updated only under `:detach`, and only if its list was sent or its parent is deleted. So with no lists, nothing is deleted.
- No delete is in a table that the schema shares, and no unlink is in a table of records.

The rest is only tested: reading the JSON and your records, that a fair edit is accepted and gets all of its writes, the values in those writes, their order, which links come and go, and that resubmitting the stored state writes nothing. Besides examples, thousands of random edits are compared with a plain model, on a storage that checks its foreign keys after each write.

Time grows in step with the number of rows. In one run, a thousand took 2 ms, and a million took 4 s and 1.6 GB. Only the JSON parser's `max_depth` limits how deep a submission can be.

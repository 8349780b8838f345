# nested
Turns a submitted parent with nested children, such as an order with its lines and their options, into an ordered list of inserts, updates, links, unlinks and deletes. It refuses any child that doesn't belong to that parent. You load the rows and run the writes, so it works with any storage.

Add it with `stet add DIR local/nested`, where DIR is this folder.

```stet
import json { Json }
import local/nested { OwnedRelation, Row, Schema, Submission, Table }

data Order is Json { id: Int }
data Line is Json { id: Int, order_id: Int, quantity: Int }

fn main() {
  lines = OwnedRelation { field: "lines", table: "lines", parent_column: "order_id", omitted: :delete }
  schema = Schema("orders", [
    Table { name: "orders", owns: [lines] },
    Table { name: "lines", columns: ["quantity"] },
  ])

  rows = [
    Row("orders", Order { id: 1 }),
    Row("lines", Line { id: 10, order_id: 1, quantity: 1 }),
    Row("lines", Line { id: 11, order_id: 1, quantity: 1 }),
  ]

  body = json.parse(`{"lines": [{"id": 10, "quantity": 2}, {"quantity": 5}]}`)
  submission = Submission.for_stored(schema, :int(1), body.root())
  for write in nested.plan(submission, rows) { Console.print("{write}") }
}
```
```text
delete lines 11
update lines 10 (quantity=2)
insert lines $0 (order_id=1, quantity=5)
```

`$0` is a placeholder for the key of the first insert. As you run the writes, keep a list of the keys that your inserts get, and `nested.resolve(cells, new_keys)` fills them in. [demo/main.stet](demo/main.stet) is a whole handler that does so, with shared records, a move and a version. Use `Submission.for_new` for a parent that isn't stored yet.

## Describing the tables
A schema describes one kind of edit, starting from its root table. A client may set a table's `columns`, and may send back its `read_only` ones unchanged. Any field other than those, the key, the version and the relations is refused.

| Relation | Stored as | Submitted as | Policies for what's `omitted` |
|-|-|-|-|
| `OwnedRelation` | A column of the child | A list of objects | `:delete`, `:detach`, `:keep`, `:refuse` |
| with `is_single: true` | The same | An object or null | `:delete`, `:detach`, `:refuse` |
| `SharedRelation` via `:join` | A join table | A list of keys or objects | `:unlink`, `:keep`, `:refuse` |
| `SharedRelation` via `:column` | A column of the parent | A key, an object or null | `:unlink`, `:refuse` |

- A field that's left out changes nothing. A list that's sent, even an empty one, applies the policy to what it omits. Replacing a single row omits the old one.
- A child with no key is new. One that's named under another parent in the same submission moves there, with its own children.
- A child that's stored under `:refuse` or `:keep` can only move to a relation with one of those policies. Naming it under `:delete` or `:detach` is refused there with `cant_remove`, whether or not its old list was sent.
- Such a child is *held* if no row between it and the submitted parent is under `:detach`. An edit that would leave a held child below such a row is refused with `cant_remove`, whichever of them moves. The path is the child's if it's named, and otherwise that of the nearest named row above it. A child that's already below such a row may move, and goes along if that row is detached.
- A shared record is only linked or unlinked. With `can_create: true`, an object with no key inserts one.

`nested.Refused` is the client's mistake, and has a path and a reason that are safe to send back, as in `lines[0] doesn't belong to this record`. The only text of the client's that it repeats is an unknown field's name, if that's 1 to 64 ASCII letters, digits, underscores or hyphens. Any other is shown as `?`, as in `lines[0].? isn't a known field`. `BadSchema` and `BadRows` are your program's.

## Versions
A version keeps a stale form from undoing someone else's work. Any table may name a column for it, which holds a whole number and isn't among its `columns` or its `read_only` ones.

```stet
Table { name: "orders", columns: ["note"], version_column: "version", owns: [lines] }
```

Send the version out with the form, and have the client send it back. If order 1 is at version 3, and has line 10:

| Body | Answer |
|-|-|
| `{"version": 3, "note": "b"}` | `update orders 1 (note="b", version=4)` |
| `{"version": 3, "lines": []}` | `delete lines 10`, `update orders 1 (version=4)` |
| `{"version": 3}` or `{}` | No writes |
| `{"version": 2}` | Refused as `stale`: `version is out of date` |
| `{"lines": []}` | Refused as `needs_version`: `version must be sent, as a whole number` |

- **A version covers its row and all that the row owns,** at any depth. It goes up by 1 if an edit alters the row's columns or links, moves or detaches it, or inserts, deletes or changes anything below it. A move changes the child, its old owners and its new ones, named or not, but not the children that go along with it.
- **It's written in the row's update,** or else in one of its own, among the inserts and updates. A new row gets version 1, whatever is sent for it.
- **The parent and each stored child that's named need theirs if they change,** and may leave it out otherwise. Anything but a whole number counts as left out.
- **A child's own version doesn't stop a stale form from deleting it, so the parent needs one.** A form deletes a child by leaving it out, and so sends no version for it.
- **Linking doesn't change a shared record.** Its version is never required, and one that's sent is treated like its other columns. So a client can guess the version of a record that you pass in for linking. That's a record which this user may see, so it doesn't count as someone else's.
- **Nothing above the submitted parent is written.** So editing a line under a schema whose root is lines leaves its order's version alone, and an order form that was opened earlier can still delete that line.

If a body has several faults, a malformed body and a parent that isn't found come first. Then come the parent's `stale`, `not_owned`, a child's `stale`, the other refusals, and last `needs_version`. For either reason, a row is reported before those nested in it, and before later ones in its list. A plan fails with `BadRows` if one of the parent's rows has a version that isn't a whole number, or that has to go up and is too large to. So give your existing rows a version when you add the column.

## Positions
An owned list may name a column of its children's table, which saves their order. Load that list sorted by position, and then by key.

```stet
OwnedRelation {
  field: "lines",
  table: "lines",
  parent_column: "order_id",
  omitted: :delete,
  position_column: "position",
}
```

If order 1 has lines 10, 11 and 12, at positions 1, 2 and 3:

| Its `lines` are sent as | Writes |
|-|-|
| `[{"id": 12}, {"id": 11}, {"id": 10}]` | `update lines 12 (position=1)`, `update lines 10 (position=3)` |
| `[{"id": 10}, {"id": 11}, {}, {"id": 12}]` | `insert lines $0 (order_id=1, position=3)`, `update lines 12 (position=4)` |
| `[{"id": 10}, {"id": 12}]` | `delete lines 11`, `update lines 12 (position=2)` |

- **A list that's sent is numbered 1, 2, 3 and so on,** with its new children and those that move in. A position is written in the child's insert or update, and only if it differs. For versions it's a column like any other, so a versioned child needs its version if its number changes.
- **A list that's left out isn't numbered,** so a move out of it leaves a gap. A child that's detached, or moves to a list with no position column, keeps its position.
- **Sending back what's stored still writes nothing,** even if its positions have gaps, ties or nulls. Those are mended by the next edit that sends the list and changes anything.
- **A client can't set a position.** If the column is `read_only`, it may be sent with its old value or its new one. Otherwise it's an unknown field.
- **The column has no other use.** It's a `BadSchema` if the name is the child's key, its version, one of its `columns`, or a relation's field or other column in its table, or if the relation is single or `:keep`. Two lists may share a position column.

## What's left to you
- **Authorize the parent's key,** and validate column values. The package doesn't know their types, or which are required.
- **Pass whole rows:** the parent, all that it owns at any depth, and their join rows. A row that you leave out counts as not stored, and a column as null. Other parents' rows do no harm, if they fit the schema.
- **Spell each column as the schema does.** A plan fails with `BadRows` if any row has no value in a column that the schema names for its table, but has one in a *lookalike*, such as `orderId` for `order_id`. That's a column which the schema doesn't name there, and whose name is the same once ASCII case, `_` and `-` are ignored. No other difference is caught: if a line's row says `order` or `order_key`, its `order_id` counts as null, and its order doesn't find it.
- **Pass only the shared records that this user may link.** `submission.shared_keys("tags")` says which were asked for. If the root table is also shared, that goes for the other parents too. A row that's already linked to a record that you don't pass in can keep it, and any columns that are sent with that record are ignored.
- **Sort a list the way that the package does,** since that's how it tells a new order from the stored one. Null positions come last, and text keys sort by their bytes, after Ints. In Postgres that's `ORDER BY position, id`, with `COLLATE "C"` on a text key. Some databases, such as SQLite, put nulls first unless they're told `NULLS LAST`. It makes no difference to a list that the package has numbered.
- **Load, plan and write in one transaction,** with the parent locked. A plan is only right for the rows that it was made from. Versions don't replace the lock, since they're only compared with the rows that you pass in.
- **Storage mustn't reuse keys.** If a new line gets the key of one that was deleted, an older form that names that key changes the new line. The line's own version may not stop it, since a new row starts at 1, and nothing in the rows shows what happened. In SQLite, declare an integer key with `AUTOINCREMENT`.
- **Defer a unique constraint on what rows can trade,** such as a position or a single child's parent column. Foreign keys can be checked at once. The order is unlinks, removals, inserts and updates, links, and last the deletes that had to wait for a child to move out. A row that waits still holds its unique values while its replacement is inserted.

## What's proved, and what's tested
These are proved of every plan, for any schema, rows and submission. A row is *the parent's* if it's the one whose key you gave, or has a chain of owners to it in your rows.
- **Ownership.** Each stored child that's mentioned, and each row that's updated, deleted or loses a link, is the parent's.
- **Removals.** A row that's mentioned is never deleted. Any other child is *omitted* if its list was sent or its parent is deleted, and is otherwise left alone, apart from its version. An omitted child is deleted, detached or kept, as its policy says. Detaching only clears its parent column and raises its version. There's no plan that omits a child under `:refuse`, or deletes the parent of one that's omitted under `:keep`.
- **Moves.** A child that's stored under `:refuse` or `:keep` is never deleted or detached, and only moves to a relation with one of those policies. If it's held, it's still held once the writes have run, so it's still the parent's. One that isn't held goes along if a row above it is detached.
- **Saves.** A new row is inserted with just the columns that were sent, its parent column and, if it has them, its position and version 1. A stored row's update has just the columns that differ, its version, and a null for the parent column of a relation that it leaves. Every difference is saved, except that resubmitting writes no positions.
- **Positions.** If a list with a position column is sent, its children end up numbered 1, 2, 3 and so on, unless it's in its stored order already and the whole plan is empty. No child that the body doesn't name stays in the list.
- **Cells.** An insert or update only sets a table's `columns`, its relations' columns, a position and the version, and never its key. A parent column is only set to null, a row that's the parent's or a row that the plan inserts.
- **Links.** A stored join row is unlinked exactly when its row is deleted, or its list is sent without it under `:unlink`. One is linked exactly when a list names it and it isn't stored. There's no plan that omits a shared record under `:refuse`, or newly points at a stored one that you didn't pass in.
- **Shared records.** No delete is in a table that the schema shares, and no unlink is in a table of records. There's no plan if a column that's sent with a shared record differs from the one that you passed in.
- **Resubmitting.** Sending back what's stored writes nothing, and `plan` never fails it with `Refused`. The body may leave out any columns, versions or lists. You may leave any linked shared record out of the rows, and then it doesn't matter what's sent in its columns. A list with a position column has to be in its stored order, but its positions needn't be 1, 2, 3.
- **Versions.** A stored row *changes* if it's the parent's, and the plan's other writes alter, delete, link, unlink or give a child to it or a row that's stored below it. If it has a version and isn't deleted, that goes up by exactly 1. No other stored version is written. There's no plan if the parent or a named child is sent with a stale version, or changes and is sent with none.
- **Two edits.** If two plans from the same schema and rows each change a versioned parent, then once the rows show the first one's updates, the second edit has no plan.
- **Stored pointers.** There's no plan if a parent column, or a column that points at a shared record, holds anything but a key or null.
- **Spelling.** There's no plan if a row has a value in a lookalike of a column that it has none in. How two names are compared is only tested.
- **Order.** Inserts are numbered from 0, a placeholder is only used after its insert, and `resolve` replaces it with the key at that position. A row is only deleted after the unlinks, and after each of its stored children is deleted, detached or moved.

A list's *stored order* is by position and then key, as the package sorts them. That sort is proved for Ints, and for a null after an Int, and the rest of it is only tested. If you load a list in another order, a reordering can be taken for resubmitting, and isn't saved.

It's also proved that a submission says what its body does. It has just the rows that are nested in the body, each under its parent and at its position, with the keys, columns, version and lists that its object has. So a list counts as left out exactly when its field is missing. That proof takes the `json` package's word for what a field or a list holds, and assumes that turning one JSON value into a `Value`, and telling whether it's a whole number, are right and don't panic.

The claims are on `plan` and `only_one_edit_is_saved` in src/plan.stet and on `for_stored` and `for_new` in src/submission.stet, and most of their terms are in src/rules/.

These are only tested:
- That nothing panics. The proofs are about calls that return or fail.
- That a `Schema` holds the tables and policies that you gave it.
- Turning JSON values and your records into `Value`s and `Row`s, and `shared_keys`.
- That a well-formed body is read, that rows which form a tree don't fail with `BadRows`, and that a fair edit is accepted if it changes something.
- That an unknown field, a changed read-only column, a malformed key or a repeated child is refused, and each refusal's path and reason, including that it repeats no other text of the client's.
- Which position columns make a schema bad, and that a list which is loaded again after the writes have run has just the children that were sent, in order.
- Which fault is reported first, and that a stored version which isn't a whole number fails with `BadRows`.
- That each row which is inserted for a stored parent is attached to it, and so changes it.
- That no object is read twice, that no write appears twice, that no row is updated twice, and that removals come before inserts where they can.
- That a whole series of edits, each run on the last one's result, removes no child that starts under `:refuse` or `:keep`, and takes no held child out of its parent. The proofs are of one edit at a time. If the root table is owned too, an edit of a row above the parent can still move the parent's children elsewhere in that row.
- That other parents' rows, and their versions, don't change a plan or a refusal.
- That a program which imports the package can be released. slow/release.sh checks that, and the gate doesn't run it.
- That memory grows in step with the body, whatever its depth, its width and the length of its keys.

Besides examples, thousands of random edits, in one fixed schema and in random ones, are compared with plain models, on storages that check their foreign keys after each write.

Time grows in step with the number of rows. In one run, a thousand took 2 ms, and a million took 4 s and 1.6 GB. Moving a million that have versions took 4 s and 2.2 GB, and reversing a list of a million took 4 s and 2.1 GB. Only the JSON parser's `max_depth` limits how deep a submission can be.

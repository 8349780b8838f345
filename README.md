# nested
A web form sends an order with its lines and their options as one nested value, but your storage keeps them as separate rows. This package works out which inserts, updates, links, unlinks and deletes will save that edit, and the order to run them in. It refuses an edit that names a child of some other parent. You load the rows and run the writes, so it works with any storage.

## Saving an edit
Add the package with `stet add DIR local/nested`, where DIR is this folder. This program then saves an edit of order 1, which changes line 10, leaves out line 11 and adds a new line.

```stet
import json { Json }
import local/nested { OwnedRelation, Row, Schema, Submission, Table }

data Order is Json { id: Int }
data Line is Json { id: Int, order_id: Int, quantity: Int }

fn main() {
  // 1. Describe the tables. An order owns its lines, and a line that's omitted is deleted.
  lines = OwnedRelation { field: "lines", table: "lines", parent_column: "order_id", omitted: :delete }
  schema = Schema("orders", [
    Table { name: "orders", owns: [lines] },
    Table { name: "lines", columns: ["quantity"] },
  ])

  // 2. Read the client's body, as an edit of an order that this user may change.
  body = json.parse(`{"lines": [{"id": 10, "quantity": 2}, {"quantity": 5}]}`)
  submission = Submission.for_stored(schema, :int(1), body.root())

  // 3. Load the order and all that it owns.
  rows = [
    Row("orders", Order { id: 1 }),
    Row("lines", Line { id: 10, order_id: 1, quantity: 1 }),
    Row("lines", Line { id: 11, order_id: 1, quantity: 1 }),
  ]

  // 4. Plan the writes, and run them in order. This program just prints them.
  for write in nested.plan(submission, rows) { Console.print("{write}") }
}
```
```text
delete lines 11
update lines 10 (quantity=2)
insert lines $0 (order_id=1, quantity=5)
```

`$0` is a placeholder for the key of the first insert, which a later write may point at. As you run the writes, keep a list of the keys that your inserts get, and `nested.resolve(cells, new_keys)` fills them in. For a parent that isn't stored yet, use `Submission.for_new`.

Reading and planning fail with `nested.Refused` if the client made a mistake. It has a path and a reason that are safe to send back, as in `lines[0] doesn't belong to this record`. `BadSchema` and `BadRows` mean that your program made one.

[demo/main.stet](demo/main.stet) is a whole handler, with shared records, a move and a version.

## What your handler has to do
- **Authorize the parent's key, and validate column values.** The package doesn't know their types, or which are required.
- **Limit the size of the body.** Memory grows in step with it, but can be hundreds of times as large. A 3 MB body of empty children took about 700 MB.
- **Load, plan and write in one transaction, with the parent locked.** A plan is only right for the rows that it was made from. Versions don't replace the lock, since they're only compared with the rows that you pass in.
- **Pass whole rows** for the parent, all that it owns at any depth, and their join rows. A row that you leave out counts as not stored, and a column as null. Other parents' rows do no harm, if they fit the schema.
- **Spell each column as the schema does.** Only [some misspellings](#refusals-and-bad-rows) are caught. If a line's row says `order` in place of `order_id`, its order doesn't find it.
- **Pass only the shared records that this user may link.** `submission.shared_keys("tags")` says which were asked for. If the root table is also shared, that goes for the other parents too.
- **Use storage that doesn't reuse keys.** If a new line gets the key of a deleted one, an older form that names that key changes the new line, and the line's own version may not stop it. In SQLite, declare an integer key with `AUTOINCREMENT`.
- **Defer any unique constraint on what rows can trade,** such as a position or a single child's parent column. SQLite can't defer a unique constraint, so positions can't have one there. Foreign keys can be checked at once.

## Describing the tables
A schema describes one kind of edit, starting from its root table. A client may set a table's `columns`, and may send back its `read_only` ones unchanged. Any field other than those, the key, the version and the relations is refused.

An *owned* child, such as a line, belongs to one parent. A *shared* record, such as a tag, may have many rows pointing at it. Each relation has a policy for the rows that a client omits from it.

| Relation | Stored as | Submitted as | Policies for what's `omitted` |
|-|-|-|-|
| `OwnedRelation` | A column of the child | A list of objects | `:delete`, `:detach`, `:keep`, `:refuse` |
| with `is_single: true` | The same | An object or null | `:delete`, `:detach`, `:refuse` |
| `SharedRelation` via `:join` | A join table | A list of keys or objects | `:unlink`, `:keep`, `:refuse` |
| `SharedRelation` via `:column` | A column of the parent | A key, an object or null | `:unlink`, `:refuse` |

## What an edit does
- **Ownership.** A row is *the parent's* if it's the one whose key you gave, or has a chain of owners to it in your rows. Each stored child that an edit names, and each row that it updates, deletes or takes a link from, has to be the parent's. It can only put a child under such a row, or under one that it inserts.
- **Saving.** A stored row that's named is updated with just the columns that differ, and a column that's left out stays as it is. A child with no key is new, and is inserted with the columns that were sent. The only other columns that a plan writes are those of relations, positions and versions, and it never writes a key.
- **Omitting.** A stored child that's named nowhere in the body is *omitted* if its list was sent, even as an empty one, or if its parent is deleted. So leaving a list out removes nothing. `:delete` deletes an omitted child, `:detach` sets its parent column to null, and `:refuse` refuses the edit. `:keep` leaves it alone, and refuses an edit that would delete its parent.
- **Single children.** One that's sent without its key replaces the stored one, which is omitted, and so loses its other columns. Under `:delete`, `{"address": {"street": "b"}}` deletes the stored address and inserts one with no city. To change just the street, send the key too.
- **Moving.** A child that's named under another parent in the same body moves there, even if its old list is left out. It keeps its key and its own children. [Some moves are refused](#moves-that-are-refused).
- **Linking.** A shared record that's named is linked, if it isn't already. It's never deleted, and can't be changed through the link. If its relation is sent without it, `:unlink` removes the link, `:keep` keeps it, and `:refuse` refuses the edit. A deleted row loses all of its links. With `can_create: true`, an object with no key inserts a new record.
- **Withheld records.** A client can't newly link a stored record that you didn't pass in. It can keep a link that it has to one, and any columns that it sends with that record are ignored.
- **Resubmitting.** Sending back what's stored is accepted and writes nothing. The body may leave out any columns, versions or lists.
- **Running in order.** A placeholder is only used after its insert. A row is only deleted after the unlinks, and after each of its children is deleted, detached or moved.

The writes come as unlinks, removals, inserts and updates, links, and last the deletes that had to wait for a child to move out. A row that waits still holds its unique values while its replacement is inserted.

## Versions
A version keeps a stale form from undoing someone else's work. Any table may name a column for it, which isn't among its `columns` or its `read_only` ones. It holds a whole number, so give your existing rows one when you add it.

```stet
Table { name: "orders", columns: ["note"], version_column: "version", owns: [lines] }
```

Send the version out with the form, and have the client send it back. If order 1 is at version 3, and has line 10, these are the answers.

| Body | Answer |
|-|-|
| `{"version": 3, "note": "b"}` | `update orders 1 (note="b", version=4)` |
| `{"version": 3, "lines": []}` | `delete lines 10`, `update orders 1 (version=4)` |
| `{"version": 3}` or `{}` | No writes |
| `{"version": 2}` | Refused as `stale`: `version is out of date` |
| `{"lines": []}` | Refused as `needs_version`: `version must be sent, as a whole number` |

- **A version covers its row and all that the row owns,** at any depth. It goes up by 1 if an edit alters the row's columns or links, moves or detaches it, or inserts, deletes or changes anything below it. A move changes the child, its old owners and its new ones, named or not, but not the children that go along with it.
- **It's written in the row's update,** or else in one of its own, among the inserts and updates. A new row gets version 1, whatever is sent for it.
- **The parent and each stored child that's named need theirs if they change,** and may leave it out otherwise. Anything but a whole number counts as left out. So of two edits that would change the same version of a parent, only the first is saved.
- **A child's own version doesn't stop a stale form from deleting it, so the parent needs one.** A form deletes a child by leaving it out, and so sends no version for it.
- **Linking doesn't change a shared record.** Its version is never required, and one that's sent is treated like its other columns. So a client can guess the version of a record that you pass in for linking, which is one that this user may see.
- **Nothing above the submitted parent is written.** So editing a line under a schema whose root is lines leaves its order's version alone, and an order form that was opened earlier can still delete that line.

## Positions
The order of an owned list is only saved if it names a column of its children's table for that.

```stet
OwnedRelation {
  field: "lines",
  table: "lines",
  parent_column: "order_id",
  omitted: :delete,
  position_column: "position",
}
```

If order 1 has lines 10, 11 and 12, at positions 1, 2 and 3, these are the writes.

| Its `lines` are sent as | Writes |
|-|-|
| `[{"id": 12}, {"id": 11}, {"id": 10}]` | `update lines 12 (position=1)`, `update lines 10 (position=3)` |
| `[{"id": 10}, {"id": 11}, {}, {"id": 12}]` | `insert lines $0 (order_id=1, position=3)`, `update lines 12 (position=4)` |
| `[{"id": 10}, {"id": 12}]` | `delete lines 11`, `update lines 12 (position=2)` |

- **Load the list sorted by position, and then by key.** That's its *stored order*, and if you show another, a reordering can be taken for resubmitting and isn't saved. Null positions come last, and text keys sort by their bytes, after Ints. In Postgres that's `ORDER BY position, id`, with `COLLATE "C"` on a text key. SQLite needs `NULLS LAST` too. These details make no difference to a list that the package has numbered.
- **A list that's sent is numbered 1, 2, 3 and so on,** with its new children and those that move in. A position is saved like any other column, so a versioned child needs its version if its number changes.
- **Gaps, ties and nulls don't make a resubmitted list write anything,** if it's in its stored order. They're mended by the next edit that sends the list and changes anything.
- **A list that's left out isn't numbered,** so a move out of it leaves a gap. A child that's detached, or moves to a list with no position column, keeps its position.
- **A client can't set a position.** If the column is `read_only`, it may be sent with its old value or its new one. Otherwise it's an unknown field.
- **The column has no other use.** It's a `BadSchema` if the name is the child's key, its version, one of its `columns`, or a relation's field or other column in its table, or if the relation is single or `:keep`. Two lists may share a position column.

## Moves that are refused
Two rules keep a client from getting round `:refuse` or `:keep` by moving a child in one edit and removing it in the next. Both refuse the move as `cant_remove`.

- **A child that's stored under `:refuse` or `:keep` can only move to a relation with one of those policies.**
- **Such a child is *held* if no row between it and the submitted parent is under `:detach`, and it has to stay held,** whether it moves or a row above it does. One that's already below such a row may move, and goes along if that row is detached.

The refusal's path is the child's if it's named, and otherwise that of the nearest named row above it.

## Refusals and bad rows
The only text of the client's that a refusal repeats is an unknown field's name, if that's 1 to 64 ASCII letters, digits, underscores or hyphens. Any other is shown as `?`, as in `lines[0].? isn't a known field`.

If a body has several faults, a malformed body and a parent that isn't found come first. Then come the parent's `stale`, `not_owned`, a child's `stale`, the other refusals, and last `needs_version`.

These are some of the faults in your rows that fail with `BadRows`. [NOTES.md](NOTES.md) has more, with the other fine points.
- **A pointer is bad** if a parent column, or a column that points at a shared record, holds anything but a key or null.
- **A column is misspelled** if a row has no value in a column that the schema names for its table, but has one in a *lookalike*, such as `orderId` for `order_id`. That's a column which the schema doesn't name there, and whose name is the same once ASCII case, `_` and `-` are ignored.
- **A version is bad** if one of the parent's rows has one that isn't a whole number, or that has to go up and is too large to.

## Size and depth
Time grows in step with the number of rows. In one run, a thousand took 2 ms. Deleting a million took 3 s and 1.6 GB, and moving or reversing a million that have versions took 5 s and up to 2.6 GB.

The JSON parser's `max_depth` limits how deep a body can be. In a library for another language, the host's stack is a limit too. wasm, JavaScript and Python each managed 500 levels, and wasm stopped at 1,000.

## What's proved, and what's only tested
What's proved holds for any schema, rows and body. The proofs are about one call that returns or fails, so it's only tested that nothing panics, and that a fair edit which changes something is accepted.

| Part | Proved | Only tested |
|-|-|-|
| Reading a body | The submission has just the rows, keys, columns, versions, lists and order that the body has. | A well-formed body is read, and no object is read twice. An unknown field, a malformed key or a repeated child is refused. |
| [What an edit does](#what-an-edit-does) | Every plan follows each rule in that list, and `plan` never fails a resubmitted body with `Refused`. | A changed read-only column is refused. No write appears twice, no row is updated twice, and removals come before inserts where they can. |
| [Versions](#versions) | Each version that should go up does, by 1, and no other does. There's no plan if one is stale, or is needed and missing. The second of two edits has none, once the rows show the first. | Each row that's inserted for a stored parent is attached to it, and so changes it. |
| [Positions](#positions) | A list that's sent ends up numbered, with no child that the body doesn't name, unless it's resubmitted. The stored order is right for Ints, and for a null after an Int. | The rest of the stored order is right, and a list loads as it was sent once the writes have run. A position column with another use is a `BadSchema`. |
| [Moves](#moves-that-are-refused) | Each single edit keeps both rules. | A whole series of edits keeps them. |
| [Refusals and bad rows](#refusals-and-bad-rows) | There's no plan if a pointer is bad or a column is misspelled. | Lookalike names are compared rightly, a bad version fails, and rows that form a tree don't. The right fault is reported, with the right path, reason and text. Other parents' rows don't change the answer. |
| The other calls | `resolve` gives each placeholder the key at its position. | `Schema`, `Row` and `shared_keys` keep what you gave them. Memory grows in step with a body of any shape. |

The proofs take the `json` package's word for what a field or a list holds. They assume that turning a JSON value into a `Value`, and telling whether it's a whole number, are right and don't panic, and those are only tested. The claims are in src/plan.stet and src/reader.stet, and most of their terms are in src/rules/.

Besides examples, the tests compare thousands of random edits with two plain models, one for a fixed schema and one for random ones, on storages that check their foreign keys after each write. slow/release.sh runs the example above, and checks that a program which imports the package can be released. It's run by hand.

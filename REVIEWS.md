# Reviews

## 2027-01-08, after positions
**No bug found.**

### What I tried
All of it went through a caller that isn't committed.
- 60,000 random edits in random schemas, against a model of my own. They mixed moves, all policies, links, versions and positions with gaps, ties and nulls, on shuffled and repeated rows. Each plan was run with foreign keys checked after every write, and each sent list was loaded back. All agreed.
- Odd bodies and values: wrong shapes, repeated names, `1e1` as a key, the ends of Int, long exponents, half a surrogate pair, and values that the parser left raw. A record with a Decimal, floats, NaN, a Moment, bytes and a Map, sent back unchanged, wrote nothing.
- Each clash of a position column's name, README.md's first example in a new project, and the demo.
- Sizes: a body 10,000 deep, a million new children (1.4 s), 400,000 sent back (2 s), keys chosen to collide, and a column nested a million deep. Nothing panicked, and time grew in step.

One oddity is too unlikely to count. Positions with a 20-digit exponent, such as `1e99999999999999999999`, aren't sorted by value, so sending that list back renumbers it.

### For the owner to decide
I saw each of these. They follow from what README.md or NOTES.md says, but could hurt a user. The worst is first.

1. **A reordering can be lost without warning, if the handler sorts another way** (open question 2). Lines 10, 11 and 12 have positions 1, 2 and null. SQLite's `ORDER BY position, id` loads 12, 10, 11. The user drags 12 to the end, and the plan is empty, so the list loads as before. Sending it back untouched writes all three lines and the order's version. The same goes for tied keys `"a"` and `"B"` in a database that ignores case, and for a record that leaves its position column out, where a reordering into key order is lost. Is it worth that to keep resubmitting free of writes when positions have nulls or ties?
2. **A child under `:refuse` can be taken out of its order in two edits.** An order owns `payments` (`:refuse`) and `lines` (`:detach`), and a line owns `payments` too (`:refuse`). `{"payments": []}` is refused. But `{"lines": [{"id": 10, "payments": [{"id": 7}]}]}` moves payment 7 to line 10, and `{"lines": []}` then detaches that line. The payment is still the line's, so rule 9 holds as written, but it's no longer the order's, and naming it is refused as `not_owned`. Should that move, or that detach, be refused?
3. **A stale form can delete a child that someone has just changed, though the child has a version.** If lines have versions and the order has none, `{"lines": []}` deletes line 10 whatever its version. If both have one, and line 10 is edited under a schema whose root is lines, an earlier `{"version": 3, "lines": []}` still deletes it.
4. **Rows that the handler forgets are taken as not stored.** If a line's `:refuse` payments aren't passed in, `{"lines": []}` deletes the line. With a misspelled `parent_column`, it writes nothing and reports nothing.
5. **A stored gap can make an unrelated edit fail** (open question 1). A versioned line 10 is alone at position 2. `{"lines": [{"id": 10}]}` writes nothing, but with `"note": "x"` as well it's refused with `lines[0].version must be sent, as a whole number`.
6. **A change to a withheld shared record is dropped without warning.** `{"tags": [{"id": 5, "name": "new"}]}` is accepted and writes nothing, if tag 5 is linked and isn't passed in. An earlier ticket asked for this.
7. **Memory is in step with the body, but over 300 times its size.** A 3 MB body of a million `{}` children took about 950 MB. Rule 7 relies on the handler limiting the body's size, and README.md doesn't tell it to.

## 2027-01-08, second review
**Three bugs. The first keeps users from shipping, and the other two are minor.** I found no wrong write.

### Bugs
1. **A program that imports the package can't be released.**
   - *Input:* Run `stet new app tool`, and in it `stet add DIR local/nested`. Make README.md's first example the whole of src/main.stet, and delete the starter's src/main.tests and src/rules.stet. Run `stet release`.
   - *Right answer:* It writes out/main. SPEC.md asks for "a package that other programs import", and these are README.md's own steps.
   - *What it did:* `release: FAILED: the claim at deps/local.nested/src/schema.stet:215 isn't proved`, with 64 more claims held up by that one, and no release. `stet prove` fails there too, with or without `--thorough`, though `stet run` and `stet build` work.
   - It failed every time: in four programs and a `--lib python` library, and under another scope. The same steps pass at 960c75f, before versions, and fail at a744bd8, after them. In the package's own folder, `stet prove` and `stet release` both pass, so the gate doesn't show it.
2. **Inside a library for another language, a body within `max_depth` can stop the call.**
   - *Input:* A table `n` owns a single `c` in `n`. An `export fn` parses `{"c":{"c":…{}…}}` with `max_depth: 10_000`, and plans it as an edit of row 1. Build it with `stet build --lib`.
   - *Right answer:* An insert for each level, as a native program gives at 10,000 levels. README.md says "Only the JSON parser's `max_depth` limits how deep a submission can be."
   - *What it did:* It stopped with `Depth`, which the host gets as an exception, at 1,000 levels in wasm, 3,000 in JavaScript and 10,000 in Python. All three handled the parser's default of 100, so few users would meet this.
3. **A list with a position that has no order isn't always numbered.**
   - *Input:* Lines 10 and 11 both have the position `true`. Send `{"lines": [{"id": 10}, {"id": 11}]}`. A line that's alone in its list does the same.
   - *Right answer:* Positions 1 and 2, by NOTES.md: "A list with any other position has no known order, so sending it numbers it."
   - *What it did:* It wrote nothing. That's harmless, and rule 4 asks for it, so the note may be what's wrong.

### What else I tried
All of it went through callers that aren't committed.
- 15,000 edits on a real SQLite with foreign keys on, in series of 150, on two orders that link each other. Each body was built from the document that it should leave, with moves, reorderings, nested lines, single children and new tags. Each result loaded back as that document, left the other order alone and wrote nothing when it was sent back. A repeat of a saved edit was `stale`. Passing only the records that `shared_keys` names gave the same plan.
- Each kind of field at the parser's default depth and just past it, several deep plans at once in tasks, and a stored JSON column 200,000 deep.
- Records with renamed fields, defaults, quoted numbers and a u64 key.
- Wide schemas. 100,000 rows among 1,000 tables took 1.5 s. Reading a row takes time with the square of its columns, but 1,000 rows of 1,600 columns took only 3 s.

### For the owner to decide
I saw each of these, and the first review doesn't list them. The worst is first.

1. **A stale form can change the wrong line, if storage reuses keys.** Lines have versions and the order has none. One user replaces line 11, coffee at version 1, with a new cocoa line. The delete runs first, so SQLite without `AUTOINCREMENT` gives the cocoa key 11, at version 1. An earlier form's `{"id": 11, "version": 1, "quantity": 9}` is then accepted, and orders 9 cocoas. README.md doesn't say that keys mustn't be reused.
2. **A record's JSON settings can hide a row or lose a reordering, without warning.** These are new ways into the first review's gaps 1 and 4, for a handler that passes every row and uses README.md's `ORDER BY`.
   - With `casing = :camel`, `order_id` becomes `orderId`, so the order has no lines. `{"lines": [{"q": 1}]}` adds a line, and doesn't delete the old one.
   - A `json.QuotedInt` key or an i128 position counts as a text, so 10 sorts before 9. If lines 9 and 10 both have position 0, dragging 10 to the top writes nothing.
3. **A refusal's path can hold any text that the client chose.** An unknown field's name is copied in as it is, with `<script>`, newlines and terminal escapes. README.md calls the path "safe to send back", which is only so once it's escaped.
4. **A unique position can't be used with SQLite,** which can't defer that constraint as README.md advises. With `UNIQUE (order_id, position)`, swapping two lines or adding one at the top fails at the first write.
5. **A single child that's sent without its key loses its other columns.** `{"address": {"street": "b"}}` deletes the stored address and inserts one with no city, and `{"address": {}}` leaves a blank one. That's the rule, but a client could easily mean it as a change.

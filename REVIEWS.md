# Reviews

## 2027-01-08, after positions
**No bug found.**

### What I tried
All of it went through a caller that isn't committed.
- 60,000 random edits in random schemas, against a model of my own. They mixed moves, all policies, links, versions and positions with gaps, ties and nulls, on shuffled and repeated rows. Each plan was run with foreign keys checked after every write, and each sent list was loaded back. All agreed.
- Odd bodies and values: wrong shapes, repeated names, `1e1` as a key, the ends of Int, long exponents, half a surrogate pair, and values that the parser left raw. A record with a Decimal, floats, NaN, a Moment, bytes and a Map, sent back unchanged, wrote nothing.
- Each clash of a position column's name, README.md's first example in a new project, and the demo.
- Sizes: a body 10,000 deep, a million new children (1.4 s), 400,000 sent back (2 s), keys chosen to collide, and a column nested a million deep. Nothing panicked, and time grew in step.

One oddity is too unlikely to count. Positions with a 20-digit exponent, such as `1e99999999999999999999`, aren't sorted by value, so sending that list back renumbers it.

### For the owner to decide
I saw each of these. They follow from what README.md or NOTES.md says, but could hurt a user. The worst is first.

1. **A reordering can be lost without warning, if the handler sorts another way** (open question 2). Lines 10, 11 and 12 have positions 1, 2 and null. SQLite's `ORDER BY position, id` loads 12, 10, 11. The user drags 12 to the end, and the plan is empty, so the list loads as before. Sending it back untouched writes all three lines and the order's version. The same goes for tied keys `"a"` and `"B"` in a database that ignores case, and for a record that leaves its position column out, where a reordering into key order is lost. Is it worth that to keep resubmitting free of writes when positions have nulls or ties?
2. **A child under `:refuse` can be taken out of its order in two edits.** An order owns `payments` (`:refuse`) and `lines` (`:detach`), and a line owns `payments` too (`:refuse`). `{"payments": []}` is refused. But `{"lines": [{"id": 10, "payments": [{"id": 7}]}]}` moves payment 7 to line 10, and `{"lines": []}` then detaches that line. The payment is still the line's, so rule 9 holds as written, but it's no longer the order's, and naming it is refused as `not_owned`. Should that move, or that detach, be refused?
3. **A stale form can delete a child that someone has just changed, though the child has a version.** If lines have versions and the order has none, `{"lines": []}` deletes line 10 whatever its version. If both have one, and line 10 is edited under a schema whose root is lines, an earlier `{"version": 3, "lines": []}` still deletes it.
4. **Rows that the handler forgets are taken as not stored.** If a line's `:refuse` payments aren't passed in, `{"lines": []}` deletes the line. With a misspelled `parent_column`, it writes nothing and reports nothing.
5. **A stored gap can make an unrelated edit fail** (open question 1). A versioned line 10 is alone at position 2. `{"lines": [{"id": 10}]}` writes nothing, but with `"note": "x"` as well it's refused with `lines[0].version must be sent, as a whole number`.
6. **A change to a withheld shared record is dropped without warning.** `{"tags": [{"id": 5, "name": "new"}]}` is accepted and writes nothing, if tag 5 is linked and isn't passed in. An earlier ticket asked for this.
7. **Memory is in step with the body, but over 300 times its size.** A 3 MB body of a million `{}` children took about 950 MB. Rule 7 relies on the handler limiting the body's size, and README.md doesn't tell it to.

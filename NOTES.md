# Notes
No question about the spec is open.

## Rules that must always hold
1. Nobody can change, take or delete my rows by putting their keys in an edit of something else.
2. Unless I move a child or delete its parent, a list that I leave out loses nothing, and a list that I send, even an empty one, loses just what its policy says.
3. A shared record is never deleted, and nobody gains a link to a stored one that I didn't pass in.
4. Sending back what's stored, with its versions or without, is accepted and writes nothing, whichever linked shared records I leave out of the rows.
5. A child that I move keeps its key and its own children, even if I delete its old parent.
6. The writes can be run in order: none uses a key that doesn't exist yet, or leaves a row pointing at a deleted one.
7. Nobody can use up the server's memory with a small body.
8. No series of edits under one schema deletes or detaches a child that starts under `:refuse` or `:keep`, or takes a held child out of its parent. A child is held relative to the submitted parent, so an edit of a row above that parent may still move it.
9. If two edits would each change a versioned order, and both were made from the same version, then once one is saved the other is refused.
10. A list with a position column loads in the order that I saved it in.
11. A refusal tells a client nothing about the version of someone else's row, and holds none of the client's text but a short, plain field name.
12. A program that imports the package as README.md shows can be released.

## Other rules
### Keys and values
- A key is one column, and is an Int or a text. `7` and `"7"` are different keys.
- A client can't choose a key. An unused one gets the same refusal as someone else's, and a parent's key that differs from the caller's is refused.
- Values are compared and written in one spelling. So 9.50 is 9.5, 1.0 is 1, 0.0000001 is 1e-7, and a list or an object is JSON with its members sorted. Dates are texts, and are compared as such.
- A read-only column that a relation sets, such as `order_id`, may be sent with its old value or its new one. The new one is null if the row moves to another relation.

### Relations
- A null in place of a list is refused, since it could mean either "left out" or "empty".
- An owned child that's mentioned twice is refused. A shared key that's repeated counts once.
- Columns that are sent with a shared record have to match it, if it was passed in. An unknown field, or one of its own relations, is refused either way.
- The root table may also be a shared one, as when an employee has a manager. The submitted parent is then the only one of its rows that can change. It may link itself, and the caller can't withhold it, since its row is always passed in.
- A detached row keeps its links and its children.
- In one schema, a table can't be both owned and shared, and a join table serves one relation.
- A plan fails with `BadRows` if a row below the parent has two owners, or if one of the parent's rows is its own ancestor or has two children in a single relation.
- Join rows are checked for lookalike columns too. A relation's field isn't a column, so it has no lookalikes.

### Versions and positions
- A version is any number with no fraction, so 3.0, 0, -1 and 1e30 all count. Only one that's an Int, and stays one, can go up.
- A stored position may be anything, and never fails with `BadRows`. Numbers sort by value, then texts, then null. Any other, such as `true`, has no order, so sending its list numbers it if a different position is next to it. If it's alone in its list, or tied with all the others and sent in the order of their keys, sending it back writes nothing.
- Sending a read-only position with its new value counts as a change, so each list that's sent is numbered. Omitting a child or a link under `:keep` doesn't count.
- The submitted parent keeps its own position, even if its table is in a list that has one.

### Which fault is reported
- A lookalike column comes before any other fault of the rows, so a row with `ID` for `id` gets both names.
- A stored version that isn't a whole number comes before `stale`, even if its row would be deleted. One that's too large to go up only fails an edit that would otherwise be saved.
- `repeated` and `cant_create` count as a malformed body. A refused move comes after a child's `stale`, and before what a list omits.
- Of several rows that are `stale`, lack a version or can't move, the first is reported. A row comes before those nested in it and later ones in its list, and its lists come in the order that the schema declares them.

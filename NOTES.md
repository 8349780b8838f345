# Notes

## Open questions about the spec
1. If the root table owns rows of its own, may an edit of an order further up take a held child out of an order below it? Rule 13 could be read to forbid that, but a child is held relative to the submitted parent, and may move between the rows inside it. I kept that: the rule covers edits of the parent, of rows below it and of unrelated ones. An edit from above treats the lower order like any other child.

## Rules that must always hold
1. Nobody can change, take or delete my rows by putting their keys in an edit of something else.
2. Unless I move a child or delete its parent, a list that I leave out loses nothing, and a list that I send, even an empty one, loses just what its policy says.
3. A shared record is never deleted.
4. Sending back what's stored, with its versions or without, is accepted and writes nothing, whichever linked shared records I leave out of the rows.
5. A child that I move keeps its key and its own children, even if I delete its old parent.
6. The writes can be run in order: none uses a key that doesn't exist yet, or leaves a row pointing at a deleted one.
7. Nobody can use up the server's memory with a small body.
8. Nobody gains a link to a stored record that I didn't pass in.
9. No series of edits under one schema deletes or detaches a child that starts under `:refuse` or `:keep`.
10. If two edits would each change a versioned order, and both were made from the same version, then once one is saved the other is refused.
11. No refusal tells a client anything about the version of someone else's row.
12. A list with a position column loads in the order that I saved it in.
13. No series of edits under one schema takes a held child out of its parent, which is the submitted one.
14. A refusal holds none of the client's text but a short, plain field name.
15. A program that imports the package as README.md shows can be released.

## Other rules
- A key is one column, and is an Int or a text. `7` and `"7"` are different keys.
- Numbers are compared by value, so 9.50 is 9.5. A column that holds a list or an object is compared as JSON, whatever the order of its members. Dates are texts, and are compared as such.
- A value is written in one spelling: an object's members are sorted, 1.0 is 1, and 0.0000001 is 1e-7.
- The order of a list is only saved if it has a position column.
- Only an edit that changes nothing else, and has each list in the order that it loads in, skips the numbering. Any other edit numbers every list that it sends.
- Sending a read-only position with a new value isn't sending back what's stored, so the list is numbered. Omitting a child or a link under `:keep` changes nothing, so it doesn't cause any numbering.
- A stored position may be anything, and never fails with `BadRows`. Numbers sort by value, then texts, then null. A list with any other position has no known order, so sending it numbers it.
- The submitted parent keeps its own position, even if its table is in a list that has one.
- A null in place of a list is refused, since it could mean either "left out" or "empty".
- An owned child that's mentioned twice is refused. A shared key that's repeated counts once.
- A child may move out of a list that's left out. Naming it under its new parent is what moves it.
- No child moves from one order to another. It only moves between parents inside the one that was submitted.
- A client can't choose a new row's key. An unused key gets the same refusal as someone else's.
- Someone else's key is refused as `not_owned` before any move is checked, and a move is checked before what a list omits. Of several refused moves, the one that's reported is the first in the order that `stale` uses.
- It makes no difference to what's held if the submitted parent is itself under `:detach`.
- A key in the body that differs from the caller's is refused.
- A read-only column that a relation sets, such as `order_id`, may be sent with its old value or its new one. The new one is null if the row moves to another relation.
- Columns that are sent with a shared record have to match it, if it was passed in. An unknown field, or one of its own relations, is refused either way.
- The root table may also be a shared one, as when an employee has a manager. The submitted parent is then the only one of its rows that can change.
- Such a parent may link itself. Its row is always passed in, so the caller can't withhold it.
- A deleted row loses its links, whatever their policy. A detached row keeps its links and its children.
- In one schema, a table can't be both owned and shared, and a join table serves one relation.
- A plan fails with `BadRows` if a row below the parent has two owners, or if one of the parent's rows is its own ancestor or has two children in a single relation.
- A lookalike column is reported before any other fault of the rows, so a row with `ID` for `id` gets both names. Join rows are checked too. A relation's field isn't a column, so it has no lookalikes.
- A version is any number with no fraction, so 3.0, 0, -1 and 1e30 all count. Only one that's an Int, and stays one, can go up.
- A stored version that isn't a whole number fails with `BadRows` before anything is called `stale`, even if its row would be deleted. One that's too large to go up only fails an edit that would otherwise be saved.
- `repeated` and `cant_create` count as a malformed body, so they come before `stale`.
- Among a row's lists, `stale` and `needs_version` are reported in the order that the schema declares them.

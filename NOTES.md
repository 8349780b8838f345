# Notes

## Open questions about the spec
- **May a child move out of a list that was left out?** Today it may: naming it under its new parent is what moves it. A move isn't a removal, so no policy applies to it.
- **May a child move from one order to another?** Today it may not. It can only move between parents inside the one that was submitted, and any other key is someone else's.
- **What happens to the children of a deleted row?** Today each follows its own relation's policy. Under `:keep` or `:refuse` the edit is refused, since the child could neither stay nor go.
- **May a client choose a new row's key?** Today it may not. The package can't tell an unused key from someone else's, so it refuses both.

## Rules that must always hold
1. Nobody can change, take or delete my rows by putting their keys in an edit of something else.
2. A list that I leave out loses nothing, and a list that I send, even an empty one, loses just what its policy says.
3. A shared record is never deleted.
4. Sending back what's stored writes nothing.
5. A child that I move keeps its key and its own children, even if I delete its old parent.
6. The writes can be run in order: none uses a key that doesn't exist yet, or leaves a row pointing at a deleted one.

## Other rules
- A key is one column, and is an Int or a text. `7` and `"7"` are different keys.
- Numbers are compared by value, so 9.50 is 9.5. A column that holds a list or an object is compared as JSON, whatever the order of its members. Dates are texts, and are compared as such.
- The order of a list isn't saved. A caller who needs it declares a column for the position.
- A null in place of a list is refused, since it could mean either "left out" or "empty".
- An owned child that's mentioned twice is refused. A shared key that's repeated counts once.
- A key in the body that differs from the caller's is refused.
- A read-only column that a relation sets, such as `order_id`, may be sent with its old value or its new one. The new one is null if the row moves to another relation.
- Columns that are sent with a stored shared record have to match it. Its own relations can't be sent.
- The root table may also be a shared one, as when an employee has a manager. The submitted parent is then the only one of its rows that can change.
- A link that's already stored may be sent back by its key, even if the caller didn't pass in its record.
- A deleted row loses its links, whatever their policy. A detached row keeps its links and its children.
- In one schema, a table can't be both owned and shared, and a join table serves one relation.
- A plan fails with `BadRows` if one of the parent's rows has two owners, is its own ancestor, or has two children in a single relation.

# Notes

## Open questions about the spec
- **May a child move out of a list that was left out?** Today it may: naming it under its new parent is what moves it. A move isn't a removal, so no policy applies to it.
- **May a child move from one order to another?** Today it may not. It can only move between parents inside the one that was submitted, and any other key is someone else's.
- **What happens to the children of a deleted row?** Today each follows its own relation's policy. Under `:keep` or `:refuse` the edit is refused, since the child could neither stay nor go.
- **May a client choose a new row's key?** Today it may not. The package can't tell an unused key from someone else's, so it refuses both.

## Rules that must always hold
1. Nobody can change, take or delete my rows by putting their keys in an edit of something else.
2. A list that I leave out loses nothing, and a list that I send, even an empty one, loses just what its policy says.
3. A shared record is never deleted.
4. Sending back what's stored writes nothing.
5. A child that I move keeps its key and its own children, even if I delete its old parent.
6. The writes can be run in order: none uses a key that doesn't exist yet, or leaves a row pointing at a deleted one.

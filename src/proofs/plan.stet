// The lemmas for the proofs about a plan.
part of plan

spec fn is_in_a_part(write: Write, removed: Removals, saved: [Write], linked: Links) -> Bool {
  is_among(removed.early, write)
    or is_among(removed.late, write)
    or is_among(saved, write)
    or write is :link(link) and is_among(linked.added, link)
    or write is :unlink(unlink) and is_among(linked.removed, unlink)
}

spec fn can_be_ordered(removed: Removals, saved: [Write], linked: Links) -> Bool {
  has_keys_in_time(saved)
    and need_only(removed.early, 0)
    and need_only(removed.late, 0)
    and (every link in linked.removed { can_resolve(link.cells, 0) })
    and every link in linked.added { can_resolve(link.cells, insert_count(saved)) }
}

// Whether the writes insert nothing, and can all run after this many inserts.
spec fn need_only(writes: [Write], inserts: Int) -> Bool {
  every write in writes { write is not :insert(_) and write.can_follow(inserts) }
}

proof fn keys_stay_in_time(before: [Write], saved: [Write], after: [Write]) {
  claim if need_only(before, 0)
      and has_keys_in_time(saved)
      and need_only(after, insert_count(saved)) {
    has_keys_in_time(before + saved + after)
  }
}

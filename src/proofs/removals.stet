// The invariants for the proofs about removals.
part of removals

spec fn are_justified(fates: Map<RowId, Fate>, submission: Submission, family: Family) -> Bool {
  every id, fate in fates {
    family.owners.get(id) is some(owner)
      and not submission.paths.has(id)
      and owner.relation.omitted == (if fate is :deleted(_) { :delete } else { :detach })
      and (submission.has_list_of(owner) or fates.get(owner.parent) is some(:deleted(_)))
  }
}

spec fn carries_out(write: Write, fates: Map<RowId, Fate>, schema: Schema) -> Bool {
  write.stored_row() is some(id)
    and write.uses_key_column(schema)
    and write.can_follow(0)
    and fates.get(id) is some(fate)
    and (write is :delete(_)) == (fate is :deleted(_))
}

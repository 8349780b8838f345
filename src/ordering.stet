// Puts a plan's removals, saves and links in the order that they have to run in.
part proofs/ordering

import ./family { Family, Owner, is_owned_by }
import ./links { Links }
import ./removals { Removals }
import ./rules { is_among }
import ./saves { have_no_removals_or_links }
import ./submission { Entry, Submission, count_new }
import ./values { Row, RowId }
import ./writes { Write, can_resolve, has_keys_in_time, insert_count }

pub fn in_order(take removed: Removals, take saved: List<Write>, linked: Links) -> List<Write> {
  claim is_made_of(result, removed, saved, linked)
  claim identical(result, layout(removed, saved, linked))

  claim if can_be_ordered(removed, saved, linked) { has_keys_in_time(result) }

  before = linked.removed.map(link => Write.unlink(link)) + removed.early
  after = linked.added.map(link => Write.link(link)) + removed.late
  proof keys_stay_in_time(before, saved, after)
  before + saved + after
}

import random

import ./support/drafts
import ./support/worlds { World }

test "resubmitting the stored state writes nothing, in any schema, whatever is withheld" {
  has_versions = each(false, true)
  has_positions = each(false, true)
  for seed in 0..u64(1000) {
    var rng = random.new(seed)
    var world = if has_versions { World.with_versions(edit rng) } else { World(edit rng) }
    if has_positions { world.add_positions(edit rng) }
    expect drafts.as_stored(world, world.root, edit rng).plan(world, edit rng) == []
  }
}

// Compares the package with the model, on random edits in random schemas.
import nested { Reason, Refused, Row, RowId, Submission }
import random { Rng }

import ./support/drafts { Draft }
import ./support/editor { Editor }
import ./support/model { Model }
import ./support/storage { Storage }
import ./support/worlds { World, one_in, pick, sample_values }

test "an edit leaves what the model says, or is refused for one of its reasons, in any schema" {
  set_time_limit(120s)
  tally = try_edits(:plain, count: 4500)

  // The edits have to stay varied enough to reach each rule.
  expect tally.saved > 2000
  for reason in [Reason.read_only, :not_found, :not_owned, :repeated, :cant_remove, :cant_create] {
    expect tally.refused_as(reason) > 20
  }
}

// `stet test --for` gives this one other seeds each time.
test "an edit agrees with the model from any seed" (seed: u64) { _ = try_edit(:plain, seed) }

test "an edit with versions leaves what the model says, or is refused where it says" {
  set_time_limit(120s)
  tally = try_edits(:versioned, count: 4000)
  expect tally.saved > 1500
  for reason in [Reason.stale, :needs_version, :read_only, :not_owned, :cant_remove] {
    expect tally.refused_as(reason) > 50
  }
}

test "an edit with versions agrees with the model from any seed" (seed: u64) {
  _ = try_edit(:versioned, seed)
}

test "an edit with positions leaves what the model says, and its lists load as they were sent" {
  set_time_limit(120s)
  tally = try_edits(:ordered, count: 4000)
  expect tally.saved > 1500
  for reason in [Reason.stale, :needs_version, :read_only, :not_owned, :cant_remove] {
    expect tally.refused_as(reason) > 20
  }
}

test "an edit with positions agrees with the model from any seed" (seed: u64) {
  _ = try_edit(:ordered, seed)
}

test "of two edits that would change the same version of a parent, the second is refused" {
  set_time_limit(120s)
  has_positions = each(false, true)
  var races = 0
  for seed in 0..u64(2000) {
    var rng = random.new(seed)
    var world = World.with_versions(edit rng)
    if has_positions { world.add_positions(edit rng) }
    column = world.schema.tables[world.root.table].version_column else continue
    var editor = Editor(world, edit rng)
    first = editor.small_or_large_edit(edit rng)
    second = editor.small_or_large_edit(edit rng)
    writes = first.plan(world, edit rng) catch Refused(_) { continue }
    rival = second.plan(world, edit rng) catch Refused(_) { continue }
    if first.form == :new or second.form == :new or writes.is_empty() or rival.is_empty() {
      continue
    }

    world.stored.run(world.schema, writes)
    expect answer(second.submission(world.schema), world.passed_in().rows(world.schema))
      == ["refused: {column} is out of date"]
    races += 1
  }

  expect races > 100
}

test "the answer is the same whatever versions other parents' rows have" {
  set_time_limit(120s)
  for seed in 0..u64(1500) {
    var rng = random.new(seed)
    world = World.with_versions(edit rng)
    var editor = Editor(world, edit rng)
    draft = editor.small_or_large_edit(edit rng)
    submission = draft.submission(world.schema) catch Refused(_) { continue }
    needed = needed_rows(world, draft.id, submission)
    var other = world.passed_in()
    for id in other.records.keys().filter(id => not needed.records.has(id)) {
      column = world.schema.tables[id.table].version_column else continue
      other.set(id, column, pick(edit rng, sample_values))
    }

    expect answer(submission, other.rows(world.schema))
      == answer(submission, world.passed_in().rows(world.schema))
  }
}

test "no series of edits removes a child that starts under :refuse or :keep" {
  set_time_limit(120s)
  var saved = 0
  for seed in 0..u64(500) {
    var rng = random.new(seed)
    var world = World(edit rng)
    protected = world.stored.records.keys()
      .filter(id => world.stored.policy_of(world.schema, id) is some(:refuse | :keep))
    if protected.is_empty() { continue }

    for step in 1..=8 {
      // The root table may be owned too, so another of its rows may reach the same children.
      roots = world.passed_in().ids_in(world.schema.root)
      if one_in(edit rng, 4) { world.root = pick(edit rng, roots) }

      var editor = Editor(world, edit rng, last_new_key: 1000 * step)
      writes = editor.root(edit rng).plan(world, edit rng) catch Refused(_) { continue }
      world.stored.run(world.schema, writes)
      expect protected.filter(id => world.stored.policy_of(world.schema, id) is none) == []
      saved += 1
    }
  }

  expect saved > 500
}

test "no series of edits takes a held child out of its parent" {
  set_time_limit(120s)
  var saved = 0
  for seed in 0..u64(1000) {
    var rng = random.new(seed)
    var world = World.with_strict_policies(edit rng)
    (schema, parent) = (copy world.schema, copy world.root)
    held = world.stored.records.keys().filter(id => world.stored.is_held(schema, id, parent))
    if held.is_empty() { continue }

    for step in 1..=8 {
      // A row that owns the parent may move any of its children elsewhere, so it isn't edited.
      roots = world.passed_in()
        .ids_in(schema.root)
        .filter(id => not world.stored.descendants(schema, id).has(parent))
      world.root = if one_in(edit rng, 4) { pick(edit rng, roots) } else { parent }

      var editor = Editor(world, edit rng, last_new_key: 1000 * step)
      writes = editor.root(edit rng).plan(world, edit rng) catch Refused(_) { continue }
      world.stored.run(schema, writes)
      expect held.filter(id => not world.stored.descendants(schema, parent).has(id)) == []
      saved += 1
    }
  }

  expect saved > 500
}

test "a move is refused just when and where the model says, if many children are held" {
  set_time_limit(120s)
  tally = try_edits(:strict, count: 3000)
  expect tally.saved > 500 and tally.refused_as(:cant_remove) > 500
}

// So neither a plan nor a refusal can show what anyone else has stored.
test "the answer is the same with just the parent's rows and the shared records that it asks for" {
  set_time_limit(120s)
  has_positions = each(false, true)
  for seed in 0..u64(1000) {
    var rng = random.new(seed)
    var world = World(edit rng)
    if has_positions { world.add_positions(edit rng) }
    var editor = Editor(world, edit rng)
    draft = editor.root(edit rng)
    submission = draft.submission(world.schema) catch Refused(_) { continue }
    needed = needed_rows(world, draft.id, submission)
    expect answer(submission, needed.rows(world.schema))
      == answer(submission, world.passed_in().rows(world.schema))
  }
}

fn needed_rows(world: World, root: RowId, submission: Submission) -> Storage {
  family = [root] + world.stored.descendants(world.schema, root)
  var needed = Storage {
    records: world.passed_in().records
      .filter((id, _) => family.has(id) or submission.shared_keys(id.table).has(id.key)),
  }

  for id in family {
    for relation in world.schema.tables[id.table].shares {
      if relation.via is :join(_) {
        needed.set_linked(id, relation, world.stored.linked(id, relation))
      }
    }
  }

  needed
}

fn answer(submission: Submission, rows: [Row]) -> List<Text> {
  writes = nested.plan(submission, rows) catch Refused(refusal) { return ["refused: {refusal}"] }
  writes.map(write => "{write}")
}

// The kind of world that an edit is tried in.
type Setting = plain | versioned | ordered | strict

data Tally { saved: Int = 0, refused: Map<Reason, Int> = Map() }

fn Tally.refused_as(self, reason: Reason) -> Int { @refused.get(reason) else 0 }

fn try_edits(setting: Setting, count: u64) -> Tally {
  var tally = Tally {}
  for seed in 0..count {
    match try_edit(setting, seed) {
      some(reason) => tally.refused.increment(reason)
      none => tally.saved += 1
    }
  }

  tally
}

// Returns why the edit was refused, if it was.
fn try_edit(setting: Setting, seed: u64) -> Reason? {
  var rng = random.new(seed)
  var world = match setting {
    :plain => World(edit rng)
    :versioned => World.with_versions(edit rng)
    :ordered => if one_in(edit rng, 2) { World.with_versions(edit rng) } else { World(edit rng) }
    :strict => World.with_strict_policies(edit rng)
  }

  if setting == :ordered { world.add_positions(edit rng) }
  var editor = Editor(world, edit rng)
  draft = match setting {
    :plain | :strict => editor.root(edit rng)
    :versioned | :ordered => editor.small_or_large_edit(edit rng)
  }

  compare_with_model(world, draft, edit rng)
}

fn compare_with_model(world: World, draft: Draft, edit rng: Rng) -> Reason? {
  expected = Model(world, draft)
  writes = draft.plan(world, edit rng) catch Refused(refusal) {
    expect expected.refusals.has(refusal.reason)
    if expected.path is some(path) { expect refusal.path == path }
    return refusal.reason
  }

  expect expected.refusals.is_empty()
  var after = copy world.stored
  after.run(world.schema, writes)
  expect after == expected.after
  expect draft.has_order_of(world.schema, after)
  none
}

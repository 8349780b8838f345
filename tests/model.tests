// Compares the package with a plain model, on random warehouses and random edits of box 1. The
// model works out the state that an edit should leave, and knows nothing about writes.
import json
import nested { OwnedPolicy, Refused, SharedPolicy, Submission, Write }
import random { Rng }

import ./support/warehouse { Item, Place, Policies, Warehouse, tag_keys }

const stored_item_count = 9
const first_new_key = 100

// A submitted item. A field that's none is left out, and `color` and `lid` have at most one entry.
data Draft {
  key: Int,
  size: Int? = none,
  color: List<Int>? = none,
  tags: List<Int>? = none,
  items: List<Draft>? = none,
  lid: List<Draft>? = none,
}

test "an edit leaves what the model says, or both refuse it" {
  var saved = 0, refused = 0
  for seed in 0..u64(3000) {
    var rng = random.new(seed)
    (policies, before) = (random_policies(edit rng), random_warehouse(edit rng))
    var editor = Editor.new(before, edit rng)
    drafts = editor.drafts(edit rng, most: 4, depth: 0)
    if expected_state(policies, before, drafts) is some(expected) {
      var after = copy before
      after.run(plan(policies, before, drafts, edit rng))
      expect after == expected
      saved += 1
    } else {
      expect plan(policies, before, drafts, edit rng) fails Refused { .. }
      refused += 1
    }
  }

  expect saved > 1000 and refused > 500
}

test "resubmitting the stored state writes nothing, whatever is left out of it" {
  for seed in 0..u64(1000) {
    var rng = random.new(seed)
    (policies, stored) = (random_policies(edit rng), random_warehouse(edit rng))
    drafts = stored_drafts(stored, Place { slot: :in_box, parent: 1 }, edit rng)
    expect plan(policies, stored, drafts, edit rng) == []
  }
}

fn plan(policies: Policies, stored: Warehouse, drafts: [Draft], edit rng: Rng) -> List<Write> {
  var rows = stored.rows()
  rng.shuffle(edit rows)
  body = json.parse(json.object().raw_list("items", drafts.map(to_json)).finish())
  nested.plan(Submission.for_stored(policies.schema(), :int(1), body.root()), rows)
}

fn to_json(draft: Draft) -> Text {
  var object =
    json.object().put(if draft.key >= first_new_key { "wanted_key" } else { "id" }, draft.key)
  if draft.size is some(size) { object = object.put("size", size) }
  if draft.color is some(color) { object = object.int("color", color.first()) }
  if draft.tags is some(tags) { object = object.put("tags", tags) }
  if draft.items is some(items) { object = object.raw_list("items", items.map(to_json)) }
  if draft.lid is some(lid) {
    object = object.raw("lid", if lid is [only] { to_json(only) } else { "null" })
  }

  object.finish()
}

// The model.

data Model { policies: Policies, before: Warehouse, after: Warehouse, mentioned: List<Int> }
data ModelRefuses {}

fn expected_state(policies: Policies, before: Warehouse, drafts: [Draft]) -> Warehouse? {
  mentioned = keys_in(drafts)
  for key in mentioned {
    if mentioned.count(other => other == key) > 1 { return none }
    if key < first_new_key and not is_in_box_1(before, key) { return none }
  }

  var model = Model { policies, before, after: before, mentioned }
  model.fill(Place { slot: :in_box, parent: 1 }, drafts) catch _ { return none }
  for key, _ in before.items {
    if is_held(policies, before, key) and not is_held(policies, model.after, key) { return none }
  }

  model.after
}

fn is_held(policies: Policies, stored: Warehouse, key: Int) -> Bool {
  above = policies_above(policies, stored, key)
  is_in_box_1(stored, key) and above[0] is :refuse | :keep and not above.has(:detach)
}

// The policy that an item is under, and then those of the items above it.
fn policies_above(policies: Policies, stored: Warehouse, key: Int) -> List<OwnedPolicy> {
  place = stored.items.get(key)?.place else return []
  rest = if place.slot == :in_box { [] } else { policies_above(policies, stored, place.parent) }
  [policies.owned[Int(place.slot)]] + rest
}

fn keys_in(drafts: [Draft]) -> List<Int> {
  drafts.flat_map(draft => [draft.key] + keys_in(draft.items else []) + keys_in(draft.lid else []))
}

fn is_in_box_1(stored: Warehouse, key: Int) -> Bool {
  place = stored.items.get(key)?.place else return false
  if place.slot == :in_box { place.parent == 1 } else { is_in_box_1(stored, place.parent) }
}

fn Model.fill(edit self, place: Place, drafts: [Draft]) fails ModelRefuses {
  for draft in drafts {
    was = @before.items.get(draft.key) else Item {}
    if was.place is some(old_place)
        and @policies.owned[Int(old_place.slot)] is :refuse | :keep
        and @policies.owned[Int(place.slot)] is :delete | :detach {
      fail ModelRefuses {}
    }

    old_color = Set.of(tag_keys.filter(tag => tag == was.color))
    @after.items[draft.key] = Item {
      place,
      size: draft.size else was.size,
      color: relinked(old_color, draft.color, @policies.color).keys().first(),
      tags: relinked(was.tags, draft.tags, @policies.tags),
    }

    if draft.items is some(items) { @fill(Place { slot: :in_item, parent: draft.key }, items) }
    if draft.lid is some(lid) { @fill(Place { slot: :lid, parent: draft.key }, lid) }
  }

  @remove_unmentioned(place, is_parent_deleted: false)
}

fn Model.remove_unmentioned(edit self, place: Place, is_parent_deleted: Bool) fails ModelRefuses {
  for key, item in copy @before.items {
    if item.place != place or @mentioned.has(key) { continue }
    match @policies.owned[Int(place.slot)] {
      :delete => {
        @after.items.swap_remove(key)
        @remove_unmentioned(Place { slot: :in_item, parent: key }, is_parent_deleted: true)
        @remove_unmentioned(Place { slot: :lid, parent: key }, is_parent_deleted: true)
      }
      :detach => @after.items[key].place = none
      :keep => if is_parent_deleted { fail ModelRefuses {} }
      :refuse => fail ModelRefuses {}
    }
  }
}

fn relinked(was: Set<Int>, submitted: List<Int>?, policy: SharedPolicy) -> Set<Int> {
  wanted = Set.of(submitted else return was)
  if not wanted.all(tag => tag_keys.has(tag)) { fail ModelRefuses {} }
  if policy == :refuse and not wanted.has_all(was) { fail ModelRefuses {} }

  if policy == :keep { wanted.union(was) } else { wanted }
}

// Random inputs.

fn pick<T: Copy>(edit rng: Rng, choices: [T]) -> T { choices[rng.below(choices.size)] }

// The strict policies are rarer, or most edits would be refused.
fn random_policies(edit rng: Rng) -> Policies {
  single: List<OwnedPolicy> = [:delete, :delete, :delete, :delete, :detach, :detach, :refuse]
  list = single + [OwnedPolicy.keep]
  Policies {
    owned: [pick(edit rng, list), pick(edit rng, list), pick(edit rng, single)],
    color: if rng.below(4) == 0 { :refuse } else { :unlink },
    tags: pick(edit rng, SharedPolicy.all),
  }
}

fn random_warehouse(edit rng: Rng) -> Warehouse {
  var stored = Warehouse {}
  for key in 1..=stored_item_count {
    parent = rng.below(key)
    lid = Place { slot: :lid, parent }
    place: Place? = match rng.below(10) {
      0 => none
      1 => Place { slot: :in_box, parent: 2 }
      2..=4 if parent > 0 and stored.items.all((_, item) => item.place != lid) => lid
      5..=8 if parent > 0 => Place { slot: :in_item, parent }
      else => Place { slot: :in_box, parent: 1 }
    }

    tags = Set.of(tag_keys.filter(_ => rng.below(3) == 0))
    stored.items[key] = Item { place, size: rng.below(2), color: tag_keys.get(rng.below(5)), tags }
  }

  stored
}

// Nests what's stored in a place, in a random order, and leaves some fields out.
fn stored_drafts(stored: Warehouse, place: Place, edit rng: Rng) -> List<Draft> {
  var drafts = List<Draft>()
  for key, item in stored.items {
    if item.place != place { continue }
    var draft = Draft { key }
    if rng.below(5) > 0 { draft.size = item.size }
    if rng.below(5) > 0 { draft.color = tag_keys.filter(tag => tag == item.color) }
    if rng.below(5) > 0 { draft.tags = item.tags.keys() }
    if rng.below(5) > 0 {
      draft.items = stored_drafts(stored, Place { slot: :in_item, parent: key }, edit rng)
    }

    if rng.below(5) > 0 {
      draft.lid = stored_drafts(stored, Place { slot: :lid, parent: key }, edit rng)
    }

    drafts.push(draft)
  }

  rng.shuffle(edit drafts)
  drafts
}

// Rearranges box 1's items and adds new ones. Now and then it uses a key or a tag that it
// shouldn't.
type Editor { unused_keys: List<Int>, last_new_key: Int = first_new_key }

fn Editor.new(stored: Warehouse, edit rng: Rng) -> Editor {
  var unused_keys = stored.items.keys().filter(key => is_in_box_1(stored, key))
  rng.shuffle(edit unused_keys)
  Editor { unused_keys }
}

fn Editor.drafts(edit self, edit rng: Rng, most: Int, depth: Int) -> List<Draft> {
  var drafts = List<Draft>()
  for _ in 0..rng.below(most + 1) {
    var draft = Draft { key: @next_key(edit rng) }
    if rng.below(2) == 0 { draft.size = rng.below(2) }
    if rng.below(3) == 0 { draft.color = random_tags(edit rng, most: 1) }
    if rng.below(3) == 0 { draft.tags = random_tags(edit rng, most: 4) }
    if rng.below(5) > depth + 1 { draft.items = @drafts(edit rng, most: 2, depth: depth + 1) }
    if rng.below(5) > depth + 1 { draft.lid = @drafts(edit rng, most: 1, depth: depth + 1) }

    drafts.push(draft)
  }

  drafts
}

fn Editor.next_key(edit self, edit rng: Rng) -> Int {
  if rng.below(25) == 0 { return rng.below(stored_item_count + 1) }
  if rng.below(3) > 0 and @unused_keys.pop() is some(key) { return key }

  @last_new_key += 1
  @last_new_key
}

fn random_tags(edit rng: Rng, most: Int) -> List<Int> {
  List.filled_by(rng.below(most + 1), _ => if rng.below(50) == 0 {
    0
  } else {
    pick(edit rng, tag_keys)
  })
}

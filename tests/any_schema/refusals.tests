// Puts a client's own text anywhere in a body, as a name, a key or a value, in random schemas.
import json
import nested { Reason, Refused, Submission }
import random { Rng }

import ./support/drafts
import ./support/worlds { World, one_in, pick }

const plain = "abcdefghijklmnopqrstuvwxyzABCDEFGHIJKLMNOPQRSTUVWXYZ0123456789_-"

test "a refusal holds none of the client's text but a short, plain field name" {
  set_time_limit(120s)
  var reasons = Set<Reason>(), shown = 0, hidden = 0
  for seed in 0..u64(3000) {
    var rng = random.new(seed)
    world = World.with_versions(edit rng)
    text = random_text(edit rng)
    refusal = refusal_with(text, world, edit rng) else continue
    reasons.add(refusal.reason)

    var steps = refusal.path.split('.').list()
    if refusal.reason == :unknown_field {
      is_plain = 1 <= text.size <= 64 and text.bytes.all(byte => plain.has(byte))
      expect steps.pop() == if is_plain { text } else { "?" }
      if is_plain { shown += 1 } else { hidden += 1 }
    }

    declared = world.schema.tables.values().flat_map(table => table.fields())
    for step in steps {
      (field, index) = step.cut('[')
      expect declared.has(field)
      if index is some(rest) { expect rest.strip_suffix("]")?.to_u64() is not none }
    }
  }

  expect shown > 200 and hidden > 200
  expect reasons.has_all(Set.of([Reason.unknown_field, :read_only, :not_owned, :not_found]))
}

// Sends back what's stored, with the text in place of one of the body's strings.
fn refusal_with(text: Str, world: World, edit rng: Rng) -> Refused? {
  source = drafts.as_stored(world, world.root, edit rng).to_json(world.schema)
  var parts: List<Text> = source.split('"').map(part => Text(part))
  at = 2 * rng.below(parts.size / 2) + 1
  quoted = json.quote(text)
  parts[at] = quoted[1..quoted.size - 1]
  body = json.parse(parts.join(`"`))
  rows = world.passed_in().rows(world.schema)
  _ = nested.plan(
    Submission.for_stored(world.schema, world.root.key, body.root()),
    rows,
  ) catch Refused(refusal) {
    return refusal
  }

  none
}

// It's plain, or has any one other character, and its size is often near the limit.
fn random_text(edit rng: Rng) -> Text {
  var text = ""
  for _ in 0..pick(edit rng, [0, 1, 12, 63, 64, 65, 1000]) {
    text.push(pick(edit rng, plain.bytes))
  }

  if one_in(edit rng, 2) {
    text.insert(rng.below(text.size + 1), "{Char(u8(rng.below(256)))}")
  }

  text
}

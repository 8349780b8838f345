// Why a submission can't be saved. These are the client's mistakes, and are safe to show to it.

// `path` is a place in the submission, such as lines[0].options, and is empty for the whole of it.
pub data Refused { path: Text, reason: Reason }

pub table Reason | message: Str {
  not_an_object  | "must be an object"
  not_a_key      | "must be a key, which is a whole number or a text"
  unknown_field  | "isn't a known field"
  read_only      | "can't be changed"
  not_found      | "wasn't found"
  not_a_list     | "must be a list"
  // The key is someone else's, or nobody's. Telling those apart would show which keys are in use.
  not_owned      | "doesn't belong to this record"
  repeated       | "is mentioned twice"
  cant_remove    | "would remove something that can't be removed"
  cant_create    | "must have the key of an existing record"
  too_deep       | "is nested more deeply than the JSON parser's max_depth"
  stale          | "is out of date"
  needs_version  | "must be sent, as a whole number"
}

// A place in the submission. Each shares the one that it's inside, so its size doesn't grow with
// its depth, and it's only spelled out for a refusal.
pub type BodyPath = whole | field(Frozen<BodyPath>, name: Text) | item(Frozen<BodyPath>, index: Int)

pub fn BodyPath.with_field(self, name: Str) -> BodyPath { :field(Frozen.of(self), name) }

pub fn BodyPath.with_item(self, index: Int) -> BodyPath { :item(Frozen.of(self), index) }

pub fn BodyPath.refusal(self, reason: Reason) -> Refused { Refused { path: @spelled(), reason } }

fn BodyPath.spelled(self) -> Text {
  var steps = List<Text>(), rest = self
  loop {
    (outer, step) = match rest {
      :whole => return steps.reversed().join("").trim_prefix(".")
      :field(outer, name) => (outer, ".{name}")
      :item(outer, index) => (outer, "[{index}]")
    }

    steps.push(step)
    rest = outer.value
  }
}

pub Refused is Shown {
  fn text(self) -> Text {
    "{if @path.is_empty() { "the submitted record" } else { @path }} {@reason.message}"
  }
}

// What a column holds, and the stored rows that a caller passes in.
import json { Json }

pub type Key = int(Int) | text(Text)

// A `decimal` is any number that isn't an Int, and `json` is a list or an object. Both have one
// spelling for each value, so a price of 9.50 that a browser sends back as 9.5 hasn't changed.
pub type Value = null | bool(Bool) | int(Int) | decimal(Text) | text(Text) | json(Text)

pub type Row { pub readonly table: Text, values: Map<Text, Value> }
  // A null is only kept as a missing column, so rows that read the same are equal.
  claim every _, value in @values { value != :null }

// Says which row is meant. Two tables may use the same key.
pub data RowId { table: Text, key: Key }

// The rows don't fit the schema. That's the program's fault, and not its client's.
pub type BadRows =
  | not_a_record(table: Text)
  | unknown_table(Text)
  | no_key(table: Text, column: Text)
  | misspelled_column(table: Text, column: Text, lookalike: Text)
  | conflicting_rows(RowId)
  | owns_itself(RowId)
  | several_owners(RowId)
  | several_children(parent: RowId, field: Text)
  | no_version(RowId)
  | version_too_large(RowId)

pub fn Key.value(self) -> Value {
  match self {
    :int(number) => :int(number)
    :text(text) => :text(text)
  }
}

pub fn Value.key(self) -> Key? {
  // The rules about ownership compare keys as values, so no two keys may have the same one.
  claim every key: Key { (result == key) == (self == key.value()) }

  match self {
    :int(number) => :int(number)
    :text(text) => :text(text)
    :null | :bool(_) | :decimal(_) | :json(_) => none
  }
}

// One that doesn't fit in an Int, such as 1.5e+30, is kept as a `decimal`.
internal fn Value.is_whole_number(self) -> Bool {
  :decimal(written) = self else return self is :int(_)
  (digits, exponent) = written.cut('e')
  places = digits.cut('.').1?.size else 0
  shift = exponent else "0"
  if shift.to_int() is some(count) { count >= places } else { shift.starts_with("+") }
}

// The order that positions and keys load in: numbers by value, texts by their bytes, and then null.
// Any other value is neither before nor after another.
internal fn Value.sorts_before(self, other: Value) -> Bool {
  claim if self is :int(first) and other is :int(second) { result == (first < second) }
  claim if self is :int(_) and other is :text(_) | :null { result }
  claim if self is :null { not result }

  match (self, other) {
    (:int(first), :int(second)) => first < second
    (:int(_) | :decimal(_), :int(_) | :decimal(_)) => is_smaller_number(self, other)
    (:text(first), :text(second)) => first < second
    (:int(_) | :decimal(_), :text(_) | :null) | (:text(_), :null) => true
    else => false
  }
}

fn is_smaller_number(first: Value, second: Value) -> Bool {
  as_number(first).compare(as_number(second)) == -1
}

fn as_number(value: Value) -> json.Number {
  json.Number.of("{value}") else panic("a number is shown as valid JSON")
}

pub fn from_json(node: json.Node) -> Value {
  match node.value() {
    :missing | :null => :null
    :bool(flag) => :bool(flag)
    :text(text) => :text(text)
    :number(_) => {
      digits = normalized(node)
      if digits.to_int() is some(number) { :int(number) } else { :decimal(digits) }
    }
    :list(_) | :object(_) | :raw => :json(normalized(node))
  }
}

fn normalized(node: json.Node) -> Text {
  json.normalize(node.json()) catch _ { panic("a Node is written as valid JSON") }
}

// Makes a row whose columns are the record's fields, as they'd be written in JSON.
pub fn Row.new<T: Json>(table: Str, record: T) -> Row fails BadRows {
  // What's inside a column is only compared, so it isn't held to the parser's rules for names.
  options = json.Options { max_depth: 1, keep_deeper_raw: true }
  doc = json.parse_with(json.encode_deep(record), options) catch _ { fail :not_a_record(table) }
  columns = doc.root().as_object() else fail :not_a_record(table)
  var values = Map<Text, Value>()
  for column in columns {
    value = from_json(column.value)
    if value != :null { values[column.name] = value }
  }

  Row { table, values }
}

// A missing column is null, since JSON leaves out a field that's none.
pub fn Row.get(self, column: Str) -> Value { @values.get(column) else :null }

// Adds the names of the columns that it has a value in.
internal fn Row.add_columns_to(self, edit columns: Set<Text>) {
  claim every column: Text {
    columns.has(column) == ((old columns).has(column) or @get(column) != :null)
  }

  for column, _ in @values { columns.add(column) }
}

internal fn Row.key_in(self, column: Str) -> Key fails BadRows {
  @get(column).key() else fail :no_key(@table, column)
}

internal fn Row.has_key_or_null(self, column: Str) -> Bool {
  @get(column) is :null | :int(_) | :text(_)
}

// What's left of a column's name once ASCII case, `_` and `-` are ignored.
internal fn bare_name(column: Str) -> Text {
  column.lower_ascii().replace("_", "").replace("-", "")
}

pub Value is Shown {
  fn text(self) -> Text {
    match self {
      :null => "null"
      :bool(flag) => "{flag}"
      :int(number) => "{number}"
      :text(text) => json.quote(text)
      :decimal(written) | :json(written) => written
    }
  }
}

pub Key is Shown {
  fn text(self) -> Text { "{@value()}" }
}

pub RowId is Shown {
  fn text(self) -> Text { "{@table} {@key}" }
}

pub BadRows is Shown {
  fn text(self) -> Text {
    match self {
      :not_a_record(table) => "a row of {table} isn't a record"
      :unknown_table(table) => "the schema has no table {table}"
      :no_key(table, column) => "a row of {table} has no key in {column}"
      :misspelled_column(table, column, lookalike) =>
        "a row of {table} has {lookalike} in place of {column}"
      :conflicting_rows(id) => "{id} was passed twice, with different values"
      :owns_itself(id) => "{id} is its own ancestor"
      :several_owners(id) => "{id} has more than one owner"
      :several_children(parent, field) => "{parent} has more than one {field}"
      :no_version(id) => "{id} has no whole number as its version"
      :version_too_large(id) => "the version of {id} is too large to go up"
    }
  }
}

fn value_of(source: Str) -> Value { from_json(json.parse(source).root()) }

test "a value is the same however it's spelled" {
  expect value_of(each("2", "2.0", "20e-1")) == :int(2)
  expect value_of(each("9.50", "9.5")) == :decimal("9.5")
  expect value_of(each(`{"b": 1.0, "a": []}`, `{"a":[],"b":1}`)) == :json(`{"a":[],"b":1}`)
}

test "no number is rounded, and a text isn't a number" {
  expect value_of("9007199254740993") == :int(9007199254740993)
  expect value_of("9223372036854775808") == :decimal("9223372036854775808")
  expect value_of(`"2"`) == :text("2")
}

test "any JSON value reads back from how it's shown" (sample: json.Sample) {
  value = value_of(sample.tree().json())
  expect value_of("{value}") == value
}

// The claims and the other tests use `from_json` on both sides, so they'd agree on a wrong value.
test "a value keeps all that its JSON says" (sample: json.Sample) {
  source = sample.tree().json()
  value = value_of(source)
  expect json.normalize("{value}") == json.normalize(source)
  match sample {
    :null => expect value == :null
    :bool(flag) => expect value == :bool(flag)
    :int(number) => expect value == :int(number)
    :text(text) => expect value == :text(text)
    :float(_) => expect value is not :json(_)
    :list(_) | :object(_) => expect value is :json(_)
  }
}

expect value_of(`" Two\n"`) == :text(" Two\n")

data Line is Json { id: Int, note: Text? }

test "a record's fields become columns, and none is null" {
  row = Row("lines", Line { id: 4, note: none })
  expect row.get("id") == :int(4) and row.get("note") == :null
}

test "any JSON value is the same in a row as in a body" (sample: json.Sample) {
  source = sample.tree().json()
  record = json.decode<json.RawJson>(json.object().raw("note", source).finish())
  expect Row("lines", record).get("note") == value_of(source)
}

expect Row("lines", 4) fails :not_a_record("lines")

// A query that joins two tables can return both of their keys.
expect Row("lines", json.decode<json.RawJson>(`{"id": 1, "id": 2}`)) fails :not_a_record("lines")

expect "{BadRows.several_children(RowId { table: "lines", key: :text("a") }, "wrap")}"
  == `lines "a" has more than one wrap`

test "a whole number has no fraction, however it's spelled and however large it is" {
  whole =
    each("0", "-1", "3.0", "30e-1", "9223372036854775808", "-1.5e30", "1.5e99999999999999999999")
  expect from_json(json.parse(whole).root()).is_whole_number()
}

test "nothing else is a whole number" {
  other = each("null", "true", `"3"`, "[3]", "3.5", "1e-7", "1e-99999999999999999999")
  expect not from_json(json.parse(other).root()).is_whole_number()
}

test "a long number is whole unless it has a digit after the point" {
  digits = "7".repeat(each(1..30))
  expect from_json(json.parse(digits).root()).is_whole_number()
  expect not from_json(json.parse("{digits}.5").root()).is_whole_number()
}

test "numbers sort by their exact value, then texts by their bytes, and then null" {
  numbers = ["-1e30", "-2", "-1.5", "0", "1e-7", "2", "2.5", "10", "9007199254740993"]
  large = ["9007199254740993.5", "9223372036854775807", "9223372036854775808", "1e30"]
  others = [`""`, `"10"`, `"2"`, `"Z"`, `"a"`, `"é"`, "null"]
  sorted = numbers.map(value_of) + large.map(value_of) + others.map(value_of)
  for at, first in sorted {
    for other, second in sorted { expect first.sorts_before(second) == (at < other) }
  }
}

test "no other value has a place in that order" {
  value = value_of(each("true", "[1]"))
  other = value_of(each("1", "1.5", `"a"`, "false", "[2]", "null"))
  expect not value.sorts_before(other) and not other.sorts_before(value)
}

// A part of the submitted JSON, which keeps its path so that a refusal can say where it is.
import json

import ./refusals { BodyPath, Reason, Refused }
import ./rules
import ./schema { Table }
import ./values { Key, Value }

pub data Item { node: json.Node, path: BodyPath }

pub fn Item.field(self, name: Str) -> Item? {
  Item { node: try @node.get(name), path: @path.with_field(name) }
}

// Skipping an unknown field would tell the client that a misspelled one had been saved.
pub fn Item.check_fields(self, known: [Text]) {
  members = @node.as_object() else fail @wrong_shape(:not_an_object)
  for member in members {
    if not known.has(member.name) {
      fail @path.with_field(safe_to_show(member.name)).refusal(:unknown_field)
    }
  }
}

// The client chose this name, and a refusal may end up on a page or in a log.
fn safe_to_show(name: Str) -> Str {
  is_plain = name.bytes.all(byte => byte is 'a'..='z' | 'A'..='Z' | '0'..='9' | '_' | '-')
  if is_plain and 1 <= name.size <= 64 { name } else { "?" }
}

// Returns those of the columns that were submitted.
pub fn Item.values(self, columns: [Text]) -> Map<Text, Value> {
  claim rules.are_values_in(result, @node, columns)

  var submitted = Map<Text, Value>()
  for column in columns {
    if @node.get(column) is some(node) { submitted[column] = values.from_json(node) }
  }

  submitted
}

// Anything but a whole number counts as left out.
pub fn Item.version(self, table: Table) -> Value? {
  claim result == rules.version_in(@node, table)

  sent = values.from_json(try @node.get(try table.version_column))
  if sent.is_whole_number() { sent } else { none }
}

// Returns the rows in a relation's field. A null in place of a list is refused, since some clients
// mean "no change" by it and others "remove them all".
pub fn Item.items(self, is_single: Bool) -> List<Item> {
  claim if succeeds {
    rules.rows_in(@node, is_single) is some(nodes)
      and result.size == nodes.size
      and every at, item in result { identical(item.node, nodes[at]) }
  }

  if is_single {
    return if @node.value() is :null { [] } else { [self] }
  }

  nodes = @node.as_list() else fail @wrong_shape(:not_a_list)
  var items = List<Item>()
  for node in nodes.list() { items.push(Item { node, path: @path.with_item(items.size) }) }
  items
}

// A row is new if its key is missing or null.
pub fn Item.own_key(self, table: Table) -> Key? {
  claim if succeeds { result == rules.key_in(@node, table) }

  field = try @field(table.key_column)
  if field.node.value() is :null { none } else { field.key() }
}

pub fn Item.key(self) -> Key {
  values.from_json(@node).key() else fail @wrong_shape(:not_a_key)
}

fn Item.wrong_shape(self, reason: Reason) -> Refused {
  @path.refusal(if @node.value() is :raw { :too_deep } else { reason })
}

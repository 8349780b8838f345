// A small, strict storage for the model tests. A box owns items, and an item owns more items and at
// most one lid, which is an item too. Items share tags, through a join table and a color column.
import json { Json }
import nested {
  Join, Key, OwnedPolicy, OwnedRelation, Row, Schema, SharedPolicy, SharedRelation, Table, Value,
  Write,
}

pub const tag_keys = [1, 2, 3]

pub table Slot | field: Str | column: Str {
  in_box       | "items"    | "box_id"
  in_item      | "items"    | "item_id"
  lid          | "lid"      | "lid_of"
}

pub data Place { slot: Slot, parent: Int }
pub data Item { place: Place? = none, size: Int = 0, color: Int? = none, tags: Set<Int> = Set() }
pub data Warehouse { items: Map<Int, Item> = Map() }

// `owned` has a policy for each Slot.
pub data Policies { owned: [OwnedPolicy; 3], color: SharedPolicy, tags: SharedPolicy }

pub fn Policies.schema(self) -> Schema {
  join = Join { table: "item_tags", parent_column: "item_id", shared_column: "tag_id" }
  Schema("boxes", [
    Table { name: "boxes", owns: [@relation(:in_box)] },
    Table {
      name: "items",
      columns: ["size", "wanted_key"],
      owns: [@relation(:in_item), @relation(:lid)],
      shares: [
        SharedRelation { field: "color", table: "tags", via: :column("color"), omitted: @color },
        SharedRelation { field: "tags", table: "tags", via: :join(join), omitted: @tags },
      ],
    },
    Table { name: "tags" },
  ])
}

fn Policies.relation(self, slot: Slot) -> OwnedRelation {
  OwnedRelation {
    field: slot.field,
    table: "items",
    parent_column: slot.column,
    omitted: @owned[Int(slot)],
    is_single: slot == :lid,
  }
}

fn row(table: Str, take columns: List<(Text, Int)>) -> Row { Row(table, Map.of_pairs(columns)) }

pub fn Warehouse.rows(self) -> List<Row> {
  var rows = tag_keys.map(key => row("tags", [("id", key)]))
  for key in [1, 2] { rows.push(row("boxes", [("id", key)])) }

  for key, item in @items {
    var columns: List<(Text, Int)> = [("id", key), ("size", item.size)]
    if item.place is some(place) { columns.push((place.slot.column, place.parent)) }
    if item.color is some(color) { columns.push(("color", color)) }

    rows.push(row("items", columns))
    for tag in item.tags {
      rows.push(row("item_tags", [("item_id", key), ("tag_id", tag)]))
    }
  }

  rows
}

// Runs the writes, and expects each to change something and to leave no row pointing at nothing.
// A new item gets the key in its `wanted_key` column, so that a model can tell what it will be.
pub fn Warehouse.run(edit self, writes: [Write]) {
  var new_keys = List<Key>()
  for write in writes {
    match write {
      :insert(insert) => {
        values = nested.resolve(insert.cells, new_keys)
        key = number(values["wanted_key"])
        expect insert.table == "items"
          and insert.placeholder == new_keys.size
          and not @items.has(key)
        new_keys.push(:int(key))
        @items[key] = Item {}
        @items[key].set(values)
      }
      :update(update) => {
        expect update.table == "items"
        edit item = @items[number(update.key.value())]
        before = copy item
        item.set(nested.resolve(update.cells, new_keys))
        expect item != before
      }
      :link(link) | :unlink(link) => {
        values = nested.resolve(link.cells, new_keys)
        tag = number(values["tag_id"])
        expect link.table == "item_tags" and tag_keys.has(tag)
        edit tags = @items[number(values["item_id"])].tags
        is_changed = if write is :link(_) { tags.add(tag) } else { tags.swap_remove(tag) }
        expect is_changed
      }
      :delete(delete) => {
        deleted = @items.swap_remove(number(delete.key.value()))
        expect delete.table == "items" and deleted is not none
      }
    }

    expect @items.all((_, item) => @has_parent(item))
  }
}

fn Warehouse.has_parent(self, item: Item) -> Bool {
  place = item.place else return true
  place.slot == :in_box or @items.has(place.parent)
}

fn Item.set(edit self, values: Map<Text, Value>) {
  if values.get("size") is some(size) { @size = number(size) }
  if values.get("color") is some(color) {
    @color = if color == :null { none } else { number(color) }
  }

  if @place is some(place) and values.has(place.slot.column) { @place = none }

  for slot in Slot.all {
    if values.get(slot.column) is some(:int(parent)) {
      expect @place is none  // It would have two owners.
      @place = Place { slot, parent }
    }
  }
}

fn number(value: Value) -> Int {
  :int(result) = value else panic("every column holds a number")
  result
}

// A plain model, which works out the state that an edit should leave, and every reason that it
// could be refused for. It knows nothing about writes.
import nested { Reason, RowId, Schema, SharedRelation }

import ./drafts { Draft }
import ./storage { Place, Storage }
import ./worlds { World }

pub data Model {
  schema: Schema,
  before: Storage,
  // This only counts if there are no refusals.
  after: Storage,
  withheld: List<RowId>,
  mentioned: List<RowId>,
  refusals: Set<Reason> = Set(),
  numbers_lists: Bool = true,
  // Where it's refused, if that's for a version or a move.
  path: Text? = none,
}

pub fn Model.new(world: World, root: Draft) -> Model {
  drafts = owned_drafts(world.schema, root)
  mentioned = drafts.filter(draft => draft.form != :new).map(draft => draft.id)
  var model = Model {
    schema: world.schema,
    before: world.stored,
    after: world.stored,
    withheld: world.withheld,
    mentioned,
  }

  family = [root.id] + world.stored.descendants(world.schema, root.id)
  for id in mentioned {
    if mentioned.count(other => other == id) > 1 { model.refusals.add(:repeated) }
    if not family.has(id) { model.refusals.add(:not_owned) }
  }

  if drafts.any(draft => has_forbidden_record(world.schema, draft)) {
    model.refusals.add(:cant_create)
  }

  if model.refusals.all(reason => reason == :not_owned) and model.is_stale(root) {
    model.refuse_version(root, root.id, :stale)
  }

  // Any other refusal could show what someone else's row holds.
  if model.refusals.is_empty() and drafts.first_where(each => model.is_stale(each)) is some(draft) {
    model.refuse_version(root, draft.id, :stale)
  }

  if model.refusals.is_empty() { model.check_moves(root, drafts, family) }
  if model.refusals.is_empty() and not model.is_resubmitted(root) { model.save(root, none) }
  if model.refusals.is_empty() and root.form != :new { model.raise_versions(root, drafts, family) }
  model
}

// Whether the lists are in their stored order, and numbering them is all that the edit could do.
fn Model.is_resubmitted(self, root: Draft) -> Bool {
  var unnumbered = Model { ..self, numbers_lists: false }
  unnumbered.save(root, none)
  unnumbered.refusals.is_empty()
    and unnumbered.after == @before
    and root.has_order_of(@schema, @before)
}

fn Model.sent_version(self, draft: Draft) -> Int? {
  column = try @schema.tables[draft.id.table].version_column
  if draft.values.get(column) is some(:int(version)) { version } else { none }
}

fn Model.stored_version(self, id: RowId) -> Int? {
  column = try @schema.tables[id.table].version_column
  if @before.get(id, column) is :int(version) { version } else { none }
}

fn Model.is_stale(self, draft: Draft) -> Bool {
  draft.form != :new and @sent_version(draft) is some(sent) and sent != @stored_version(draft.id)
}

fn Model.refuse_version(edit self, root: Draft, id: RowId, reason: Reason) {
  @refusals = Set.of([reason])
  column = @schema.tables[id.table].version_column else panic("the row has a version")
  @path = (steps_to(@schema, root, id) + [column]).join(".")
}

// The fields that lead to a row that's named.
fn steps_to(schema: Schema, draft: Draft, id: RowId) -> List<Text> {
  for relation in schema.tables[draft.id.table].owns {
    for at, child in draft.relations.get(relation.field) else continue {
      if not owned_drafts(schema, child).any(each => each.id == id) { continue }
      step = if relation.is_single { relation.field } else { "{relation.field}[{at}]" }
      return [step] + steps_to(schema, child, id)
    }
  }

  []
}

// Makes just the moves, and looks at where each child under :refuse or :keep has ended up.
fn Model.check_moves(edit self, root: Draft, drafts: [Draft], family: [RowId]) {
  var moved = copy @before
  for draft in drafts {
    for relation in @schema.tables[draft.id.table].owns {
      for child in draft.relations.get(relation.field) else continue {
        if child.form == :new { moved.records[child.id] = Map() }
        moved.move(@schema, child.id, Place { parent: draft.id, relation })
      }
    }
  }

  var at_fault = List<RowId>()
  for id in family {
    if @before.policy_of(@schema, id) is some(:refuse | :keep)
          and moved.policy_of(@schema, id) is some(:delete | :detach)
        or @before.is_held(@schema, id, root.id) and not moved.is_held(@schema, id, root.id) {
      chain = moved.chain(@schema, id, root.id) else panic("a move stays below the root")
      at_fault += chain.filter(each => @mentioned.has(each)).first_items(1)
    }
  }

  first = drafts.first_where(draft => at_fault.has(draft.id)) else return
  @refusals.add(:cant_remove)
  @path = steps_to(@schema, root, first.id).join(".")
}

fn Model.raise_versions(edit self, root: Draft, drafts: [Draft], family: [RowId]) {
  changed = family.filter(id => @after.records.has(id) and @differs(id))
  for id in changed {
    column = @schema.tables[id.table].version_column else continue
    version = @stored_version(id) else panic("a world's versions are Ints")
    @after.set(id, column, :int(version + 1))
  }

  for draft in drafts {
    if changed.has(draft.id) and @sent_version(draft) != @stored_version(draft.id) {
      return @refuse_version(root, draft.id, :needs_version)
    }
  }
}

// Whether the row, with its links and all that it owns, would be loaded any differently afterward.
fn Model.differs(self, id: RowId) -> Bool {
  table = @schema.tables[id.table]
  @before.records.get(id) != @after.records.get(id)
    or table.shares.any(each => Set.of(@before.linked(id, each)) != Set.of(@after.linked(id, each)))
    or table.owns.any(relation => {
      place = Place { parent: id, relation }
      children = @before.children(place)
      Set.of(children) != Set.of(@after.children(place)) or children.any(child => @differs(child))
    })
}

fn owned_drafts(schema: Schema, draft: Draft) -> List<Draft> {
  children = schema.tables[draft.id.table].owns.flat_map(
    relation => draft.relations.get(relation.field) else []
  )
  [draft] + children.flat_map(child => owned_drafts(schema, child))
}

fn has_forbidden_record(schema: Schema, draft: Draft) -> Bool {
  schema.tables[draft.id.table].shares.any(relation => {
    records = draft.relations.get(relation.field) else return false
    not relation.can_create and records.any(record => record.form == :new)
  })
}

fn Model.save(edit self, draft: Draft, place: Place?, number: Int = 0) {
  table = copy @schema.tables[draft.id.table]
  if draft.form == :new {
    @after.records[draft.id] = Map()
    if table.version_column is some(column) { @after.set(draft.id, column, :int(1)) }
  }

  if place is some(new_place) { @after.move(@schema, draft.id, new_place) }
  if @numbers_lists and place?.relation.position_column is some(column) {
    @after.set(draft.id, column, :int(number))
  }

  for column, value in draft.values {
    if table.columns.has(column) { @after.set(draft.id, column, value) }
  }

  for relation in table.shares {
    @relink(draft.id, relation, draft.relations.get(relation.field) else continue)
  }

  @check_read_only(draft)
  for relation in table.owns {
    children = draft.relations.get(relation.field) else continue
    list = Place { parent: draft.id, relation }
    for at, child in children { @save(child, list, number: at + 1) }
    @remove_unmentioned(list, is_parent_deleted: false)
  }
}

// Whatever was sent has to be what the row held, or what it now holds.
fn Model.check_read_only(edit self, draft: Draft) {
  for column, value in draft.values {
    if column == @schema.tables[draft.id.table].version_column { continue }
    if value != @before.get(draft.id, column) and value != @after.get(draft.id, column) {
      @refusals.add(:read_only)
    }
  }
}

fn Model.remove_unmentioned(edit self, place: Place, is_parent_deleted: Bool) {
  for id in @before.children(place) {
    if @mentioned.has(id) { continue }
    match place.relation.omitted {
      :delete => @delete(id)
      :detach => @after.set(id, place.relation.parent_column, :null)
      :keep => if is_parent_deleted { @refusals.add(:cant_remove) }
      :refuse => { @refusals.add(:cant_remove) }
    }
  }
}

fn Model.delete(edit self, id: RowId) {
  table = copy @schema.tables[id.table]
  for relation in table.shares { @after.set_linked(id, relation, []) }
  for relation in table.owns {
    @remove_unmentioned(Place { parent: id, relation }, is_parent_deleted: true)
  }

  @after.records.swap_remove(id)
}

fn Model.relink(edit self, parent: RowId, relation: SharedRelation, records: [Draft]) {
  for record in records {
    if record.form == :new {
      @save(record, none)
    } else if not @before.records.has(record.id) {
      @refusals.add(:not_found)
    } else if @withheld.has(record.id) {
      if not @before.linked(parent, relation).has(record.id.key) { @refusals.add(:not_found) }
    } else if record.values.any((column, value) => value != @before.get(record.id, column)) {
      @refusals.add(:read_only)
    }
  }

  wanted = records.map(record => record.id.key)
  omitted = @before.linked(parent, relation).filter(key => not wanted.has(key))
  if relation.omitted == :refuse and not omitted.is_empty() { @refusals.add(:cant_remove) }
  @after.set_linked(
    parent,
    relation,
    if relation.omitted == :keep { wanted + omitted } else { wanted },
  )
}

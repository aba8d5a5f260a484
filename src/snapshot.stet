// Reading the data as the office knew it at some time. Every read goes through a Snapshot.
part of state

// The rows that were recorded by `known_at`. That time is sealed, so no more can join them.
pub type Snapshot { state: read State, pub readonly known_at: Moment }
  claim @known_at <= @state.sealed_through

pub fn State.as_known_at(self, known_at: Moment) -> Snapshot {
  require known_at <= @sealed_through
  claim result.known_at == known_at and identical(result.state, self)

  Snapshot { state: self, known_at }
}

pub fn State.latest(self) -> Snapshot {
  claim result.known_at == @sealed_through and identical(result.state, self)

  @as_known_at(@sealed_through)
}

fn Snapshot.column_of(self, name: Str) -> Text { @state.names.column_of(name, @known_at) }

fn Snapshot.name_of(self, column: Str) -> Text { @state.names.name_of(column, @known_at) }

fn Snapshot.sorted_names(self, columns: Set<Text>) -> List<Text> {
  claim if @names_agree() {
    every name: Text { result.has(name) == columns.has(@column_for(name)) }
  }

  columns.keys().map(column => @name_of(column)).sorted()
}

pub fn Snapshot.field(self, name: Str) -> Field? {
  claim result == @definition(name)

  if name == field.employed { return field.employed_field }

  column: Str = @column_of(name)
  for row in @state.fields.all().under(column).through((column, @known_at)).reversed() {
    return row.value()
  }

  none
}

// Returns every field by its name, with `employed` first and the rest in order.
pub fn Snapshot.fields(self) -> Map<Text, Field> {
  claim if @names_agree() {
    every name: Text { result.get(name) == @definition(name) }
  }

  var columns = Set<Text>()
  for row in @state.fields.all() {
    invariant every key: (Text, Moment) {
      if @is_version_of(key, key.0) { columns.has(key.0) or _rest.rows_left().has(key) }
    }

    (column, recorded_at) = row.key()
    if recorded_at <= @known_at { columns.add(column) }
  }

  var found = Map<Text, Field>()
  found[field.employed] = field.employed_field
  defined = @sorted_names(columns)
  for done, name in defined {
    invariant every other: Text {
      found.get(other)
        == if other == field.employed or defined[..done].has(other) {
          @definition(other)
        } else {
          none
        }
    }

    found[name] = @field(name) else panic("a column's name leads back to it")
  }

  found
}

pub fn Snapshot.has_person(self, id: Str) -> Bool {
  claim result == @knows_person(id)

  @state.people.get(id) is some(added_at) and added_at <= @known_at
}

pub fn Snapshot.people(self) -> List<Text> {
  claim every id: Text { result.has(id) == @knows_person(id) }

  // A list of all the keys would grow with records that were added later.
  var ids = List<Text>()
  for row in @state.people.all() {
    invariant every id: Text {
      ids.has(id) == (@knows_person(id) and not _rest.rows_left().has(id))
    }

    if row.value() <= @known_at { ids.push(row.key()) }
  }

  ids
}

// Works out the values of a person's field from its edits. No timeline is stored, so none can
// disagree with the history. It has no values outside `days`.
pub fn Snapshot.timeline(self, person: Str, name: Str, days: Period = all_days) -> Timeline {
  claim every day: Day {
    result.value_on(day) == if days.has(day) { @value(person, name, day) } else { none }
  }

  var values = Timeline()
  spec var last: EditKey? = none
  column: Str = @column_of(name)
  for row in @state.edits.all().under((person, column)) {
    // The edits that are left are those after the last one that was replayed.
    invariant every key: EditKey {
      _rest.rows_left().has(key)
        == (key.0 == person
          and key.1 == column
          and @state.edits.row(key) is not none
          and if last is some(done) { done < key } else { true })
    }

    invariant if last is some(done) {
      done.0 == person and done.1 == column and done.2 <= @known_at
    }

    // A day has its value once the edit that decides it has been replayed.
    invariant every day: Day {
      if days.has(day) and @deciding_edit(person, column, day) is some(key) {
        _rest.rows_left().has(key) or values.value_on(day) == @value(person, name, day)
      } else {
        values.value_on(day) is none
      }
    }

    at = row.key()
    prove at.0 == person and at.1 == column
    prove @state.edits.row(at) == some(row.value())
    if at.2 > @known_at { break }  // A proof can't follow `through` to a key's third part.

    saved = row.value()
    if saved.period.overlap(days) is some(period) { values.set(period, saved.value) }
    spec last = some(at)
  }

  values
}

// Returns the values that a person has on a day, in the order of their fields' names.
pub fn Snapshot.values_on(self, person: Str, day: Day) -> Map<Text, Value> {
  claim if @names_agree() {
    every name: Text { result.get(name) == @value(person, name, day) }
  }

  var values = Map<Text, Value>()
  edited = @sorted_names(@edited_columns(person))
  for done, name in edited {
    invariant every other: Text {
      values.get(other) == if edited[..done].has(other) { @value(person, other, day) } else { none }
    }

    if @timeline(person, name).value_on(day) is some(value) { values[name] = value }
  }

  values
}

// Returns each column in which the person has an edit, known or not. There's no limit on the number
// of edits, so it doesn't make a list of them.
fn Snapshot.edited_columns(self, person: Str) -> Set<Text> {
  claim every key: EditKey {
    if key.0 == person and @state.edits.row(key) is not none { result.has(key.1) }
  }

  var columns = Set<Text>()
  for row in @state.edits.all().under(person) {
    invariant every key: EditKey {
      if key.0 == person and @state.edits.row(key) is not none {
        columns.has(key.1) or _rest.rows_left().has(key)
      }
    }

    columns.add(row.key().1)
  }

  columns
}

// Returns a page of the staff records, in the order of their ids. It leaves out those for which
// `to_item` returns none.
pub fn Snapshot.people_page<Item: Owned>(
  self,
  paging: Paging,
  to_item: fn(Str) -> Item?,
) -> Page<Item> {
  claim every item in result.items {
    any id: Text { @knows_person(id) and identical(some(item), to_item(id)) }
  }

  @state.people.all().page<Item>(paging.cursor, paging.limit, (id, added_at) => {
    if added_at <= @known_at { to_item(id) } else { none }
  })
}

pub data RecordedEdit { recorded_at: Moment, entry: Entry, made: Edit }

// Returns a page of all the edits, in the order in which they were recorded.
pub fn Snapshot.history(self, paging: Paging) -> Page<RecordedEdit> {
  claim every shown in result.items { @knows_edit(shown) }

  rows = @state.edits.all_by(it => it.recorded_order).through(@known_at)
  rows.page(paging.cursor, paging.limit, (key, saved) => @recorded_edit(key, saved))
}

// The same, for one field of one person.
pub fn Snapshot.field_history(self, person: Str, name: Str, paging: Paging) -> Page<RecordedEdit> {
  claim every shown in result.items {
    @knows_edit(shown)
      and shown.made.person == person
      and if @names_agree() { shown.made.field == name }
  }

  column: Str = @column_of(name)
  rows = @state.edits.all().under((person, column)).through((person, column, @known_at))
  prove every key: EditKey {
    if rows.plan.rows.get(key) is some(saved) {
      key.0 == person and key.1 == column and @state.edits.row(key) == some(saved)
    }
  }

  rows.page(paging.cursor, paging.limit, (key, saved) => @recorded_edit(key, saved))
}

// Returns none if the edit wasn't known yet. The walks above stop before those, but only for speed.
fn Snapshot.recorded_edit(self, key: EditKey, saved: SavedEdit) -> RecordedEdit? {
  claim if result is some(shown) {
    shown.made.person == key.0
      and shown.made.field == @name_of(key.1)
      and if @state.edits.row(key) == some(saved) { @knows_edit(shown) }
  }

  (person, column, recorded_at, _) = key
  if recorded_at > @known_at { return none }

  entry = @state.entries.get(recorded_at) else panic("an edit is saved with its change's entry")
  made = Edit { person, field: @name_of(column), period: saved.period, value: saved.value }
  RecordedEdit { recorded_at, entry, made }
}

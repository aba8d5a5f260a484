// Reading the data as the office knew it at some time. Every read goes through a Snapshot.
part of state

// The rows that were recorded by `known_at`. That time is sealed, so no more can join them.
pub type Snapshot { state: read State, pub readonly known_at: Moment }
  claim @known_at <= @state.sealed_through

pub fn State.as_known_at(self, known_at: Moment) -> Snapshot {
  require known_at <= @sealed_through

  Snapshot { state: self, known_at }
}

pub fn State.latest(self) -> Snapshot { @as_known_at(@sealed_through) }

pub fn Snapshot.field(self, name: Str) -> Field? {
  if name == field.employed { return field.employed_field }

  for row in @state.fields.all().under(name).through((name, @known_at)).reversed() {
    return row.value()
  }

  none
}

// Returns every field by its name, with `employed` first and the rest in order.
pub fn Snapshot.fields(self) -> Map<Text, Field> {
  var found = Map<Text, Field>()
  found[field.employed] = field.employed_field
  for row in @state.fields.all() {
    (name, recorded_at) = row.key()
    if recorded_at <= @known_at { found[name] = row.value() }
  }

  found
}

pub fn Snapshot.has_person(self, id: Str) -> Bool {
  @state.people.get(id) is some(added_at) and added_at <= @known_at
}

pub fn Snapshot.people(self) -> List<Text> {
  @state.people.all().keys().filter(id => @has_person(id))
}

// Works out the values of a person's field from its edits. No timeline is stored, so none can
// disagree with the history.
pub fn Snapshot.timeline(self, person: Str, name: Str) -> Timeline {
  var values = Timeline()
  for row in @state.edits.all().under((person, name)).through((person, name, @known_at)) {
    saved = row.value()
    values.set(saved.period, saved.value)
  }

  values
}

// Returns everyone who was ever given a value with this key, even if that was later corrected.
pub fn Snapshot.people_given(self, name: Str, value_key: Str) -> List<Text> {
  keys = @state.edits.all_with_key(it => it.field_and_value, (name, value_key)).keys()
  keys.filter(key => key.2 <= @known_at).map(key => key.0)
}

// Returns the values that a person has on a day, in the order of their fields' names.
pub fn Snapshot.values_on(self, person: Str, day: Day) -> Map<Text, Value> {
  var values = Map<Text, Value>()
  for name in Set.of(@state.edits.all().under(person).map(row => row.key().1)) {
    if @timeline(person, name).value_on(day) is some(value) { values[name] = value }
  }

  values
}

// Which page of a list a client wants. `cursor` is the `next` of the page before it.
pub data Paging is http.Query { cursor: Text = "", limit: PageSize = 50 }
type PageSize = Int where 1 <= it <= 200

// Returns a page of the staff records, in the order of their ids.
pub fn Snapshot.people_page<Item: Owned>(
  self,
  paging: Paging,
  to_item: fn(Str) -> Item,
) -> Page<Item> {
  @state.people.all().page<Item>(paging.cursor, paging.limit, (id, added_at) => {
    if added_at <= @known_at { to_item(id) } else { none }
  })
}

pub data RecordedEdit { recorded_at: Moment, entry: Entry, made: Edit }

// Returns a page of all the edits, in the order in which they were recorded.
pub fn Snapshot.history(self, paging: Paging) -> Page<RecordedEdit> {
  rows = @state.edits.all_by(it => it.recorded_order).through(@known_at)
  rows.page(paging.cursor, paging.limit, (key, saved) => some(@recorded_edit(key, saved)))
}

// The same, for one field of one person.
pub fn Snapshot.field_history(self, person: Str, name: Str, paging: Paging) -> Page<RecordedEdit> {
  rows = @state.edits.all().under((person, name)).through((person, name, @known_at))
  rows.page(paging.cursor, paging.limit, (key, saved) => some(@recorded_edit(key, saved)))
}

fn Snapshot.recorded_edit(self, key: EditKey, saved: SavedEdit) -> RecordedEdit {
  (person, name, recorded_at, _) = key
  entry = @state.entries.get(recorded_at) else panic("an edit is saved with its change's entry")
  made = Edit { person, field: name, period: saved.period, value: saved.value }
  RecordedEdit { recorded_at, entry, made }
}

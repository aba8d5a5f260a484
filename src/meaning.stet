// What the rows mean, for claims. The reads in snapshot.stet are proved to give these answers.
part of state

spec fn Snapshot.column_for(self, name: Str) -> Text { @state.names.column_for(name, @known_at) }

spec fn Snapshot.name_for(self, column: Str) -> Text { @state.names.name_for(column, @known_at) }

// What the field that has this name was called `before`.
pub spec fn Snapshot.former_name(self, before: Snapshot, name: Str) -> Text {
  before.name_for(@column_for(name))
}

// This is true of every state that the routes can save, by `State.is_valid`.
pub spec fn Snapshot.names_agree(self) -> Bool { @state.names.agree() }

// Returns the edit with this key, if it was recorded by then.
spec fn Snapshot.known_edit(self, key: EditKey) -> SavedEdit? {
  if key.2 <= @known_at { @state.edits.row(key) } else { none }
}

spec fn Snapshot.covers(self, key: EditKey, person: Str, column: Str, day: Day) -> Bool {
  key.0 == person and key.1 == column and @known_edit(key) is some(saved) and saved.period.has(day)
}

// Of the known edits to a person's field that cover a day, returns the one that was entered last.
spec fn Snapshot.deciding_edit(self, person: Str, column: Str, day: Day) -> EditKey? {
  opaque

  claim if result is some(key) { @covers(key, person, column, day) }
  claim every other: EditKey {
    if @covers(other, person, column, day) {
      result is some(key) and (other.2, other.3) <= (key.2, key.3)
    }
  }

  rows = @state.edits.entries()
  rows[try rows.find_last_where(row => @covers(row.0, person, column, day))].0
}

// The value that a person's field had on a day, as far as the office knew.
pub spec fn Snapshot.value(self, person: Str, name: Str, day: Day) -> Value? {
  saved = try @known_edit(try @deciding_edit(person, @column_for(name), day))
  saved.value
}

spec fn Snapshot.is_version_of(self, key: (Text, Moment), column: Str) -> Bool {
  key.0 == column and key.1 <= @known_at and @state.fields.row(key) is not none
}

// Of a field's known versions, returns the one that was recorded last.
spec fn Snapshot.last_version(self, column: Str) -> (Text, Moment)? {
  opaque

  claim if result is some(key) { @is_version_of(key, column) }
  claim every other: (Text, Moment) {
    if @is_version_of(other, column) { result is some(key) and other.1 <= key.1 }
  }

  rows = @state.fields.entries()
  rows[try rows.find_last_where(row => @is_version_of(row.0, column))].0
}

// A field's kind and marks, if the office had such a field.
pub spec fn Snapshot.definition(self, name: Str) -> Field? {
  if name == field.employed { return field.employed_field }
  @state.fields.row(try @last_version(@column_for(name)))
}

pub spec fn Snapshot.knows_person(self, id: Text) -> Bool {
  @state.people.row(id) is some(added_at) and added_at <= @known_at
}

// Whether this is a known edit, with the entry of its own change.
spec fn Snapshot.knows_edit(self, shown: RecordedEdit) -> Bool {
  made = shown.made
  @state.entries.row(shown.recorded_at) == some(shown.entry) and any key: EditKey {
    (key.0, @name_for(key.1), key.2) == (made.person, made.field, shown.recorded_at)
      and @known_edit(key) == some(SavedEdit { period: made.period, value: made.value })
  }
}

// Whether this state is `earlier` with more history: no time has been unsealed, and the rows that
// were recorded by then are just the same.
pub spec fn State.continues(self, earlier: State) -> Bool {
  sealed = earlier.sealed_through
  sealed <= @sealed_through
    and @names.match_through(earlier.names, sealed)
    and (every key: (Text, Moment) {
      if key.1 <= sealed { @fields.row(key) == earlier.fields.row(key) }
    })
    and (every at: Moment {
      if at <= sealed { @entries.row(at) == earlier.entries.row(at) }
    })
    and (every key: EditKey {
      if key.2 <= sealed { @edits.row(key) == earlier.edits.row(key) }
    })
    and every id: Text {
      if (@people.row(id) is some(at) and at <= sealed)
          or (earlier.people.row(id) is some(at) and at <= sealed) {
        @people.row(id) == earlier.people.row(id)
      }
    }
}

// `State.rules` proves that each change continues the state before it. So any number of them do.
pub proof fn changes_add_up(first: State, second: State, third: State) {
  require second.continues(first), third.continues(second)
  claim third.continues(first)
}

// Rule 5: a question about a sealed time gets the same answer from every later state.
pub proof fn answers_never_change(
  earlier: State,
  later: State,
  known_at: Moment,
  person: Text,
  name: Text,
  day: Day,
) {
  require known_at <= earlier.sealed_through, later.continues(earlier)

  spec then = earlier.as_known_at(known_at)
  spec now = later.as_known_at(known_at)
  spec names_agree = then.names_agree() and now.names_agree()

  claim now.has_person(person) == then.has_person(person)
  claim now.value(person, name, day) == then.value(person, name, day)
  claim now.field(name) == then.field(name)
  claim if names_agree and now.fields() returns listed_now and then.fields() returns listed_then {
    listed_now.get(name) == listed_then.get(name)
  }

  claim now.values_on(person, day).get(name) == then.values_on(person, day).get(name)
    or not names_agree
  claim now.timeline(person, name).stretches() == then.timeline(person, name).stretches()
  claim every shown: RecordedEdit { now.knows_edit(shown) == then.knows_edit(shown) }

  prove every text: Text {
    now.column_for(text) == then.column_for(text) and now.name_for(text) == then.name_for(text)
  }

  prove every other: Day {
    now.value(person, name, other) == then.value(person, name, other)
  }

  timeline.same_values_same_stretches(now.timeline(person, name), then.timeline(person, name))
}

// Whether no row has a time that isn't sealed yet, so that `latest` sees them all.
pub spec fn State.is_all_known(self) -> Bool {
  @names.end_by(@sealed_through)
    and (every key: (Text, Moment) { @fields.row(key) is none or key.1 <= @sealed_through })
    and (every id: Text {
      if @people.row(id) is some(at) { at <= @sealed_through }
    })
    and every key: EditKey { @edits.row(key) is none or key.2 <= @sealed_through }
}

// What the claims about a change suppose of the rows before it.
pub spec fn State.is_well_formed(self) -> Bool { @is_all_known() and @names.agree() }

// Whether this is `before` with all of the change made, and nothing else.
pub spec fn Snapshot.follows_from(self, before: Snapshot, entered: Change) -> Bool {
  (every name: Text {
    @definition(name) == before.definition(name) and @former_name(before, name) == name
  })
    and (every id: Text {
      @knows_person(id) == (before.knows_person(id) or entered.new_people.has(id))
    })
    and every person: Text {
      every name: Text {
        every day: Day {
          @value(person, name, day)
            == change.applied(entered.edits, person, name, day, before.value(person, name, day))
        }
      }
    }
}

// Whether the rows at this time are just these edits, each under its position.
spec fn has_just(state: State, at: Moment, edits: [Edit]) -> Bool {
  (every position, made in edits {
    state.edits.row((made.person, state.names.column_for(made.field, at), at, position))
      == some(SavedEdit { period: made.period, value: made.value })
  })
    and every key: EditKey {
      if key.2 == at and state.edits.row(key) is not none {
        0 <= key.3 < edits.size and edits[key.3].is_about(key.0, state.names.name_for(key.1, at))
      }
    }
}

proof fn last_edit_decides(edits: [Edit], person: Str, name: Str, day: Day, was: Value?, at: Int) {
  require 0 <= at < edits.size, edits[at].is_about(person, name), edits[at].period.has(day)
  require every later in at + 1..edits.size {
    not (edits[later].is_about(person, name) and edits[later].period.has(day))
  }

  claim change.applied(edits, person, name, day, was) == edits[at].value

  if at < edits.size - 1 {
    last_edit_decides(edits[..edits.size - 1], person, name, day, was, at)
  }
}

// A change's edits come after all the others, so they decide each day that they cover.
proof fn new_edits_decide(
  before: State,
  after: State,
  edits: [Edit],
  person: Text,
  name: Text,
  day: Day,
) {
  require before.is_all_known(), before.sealed_through < after.sealed_through
  require before.names.agree(), identical(after.names, before.names)
  require has_just(after, after.sealed_through, edits)
  require every key: EditKey {
    key.2 == after.sealed_through or after.edits.row(key) == before.edits.row(key)
  }

  spec was = before.latest().value(person, name, day)
  claim after.latest().value(person, name, day) == change.applied(edits, person, name, day, was)

  prove after.latest().column_for(name) == before.latest().column_for(name)
  if after.latest().deciding_edit(person, after.latest().column_for(name), day) is some(key)
      and key.2 == after.sealed_through {
    last_edit_decides(edits, person, name, day, was, key.3)
  }
}

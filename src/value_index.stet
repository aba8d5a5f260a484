// Looks up who may have a value, so that the check for duplicates needn't read everyone's history.
part of state

// Returns everyone who has one of these values on one of its days, and perhaps others. `wanted` has
// the days by the value's key.
pub fn Snapshot.possible_holders(self, name: Str, wanted: Map<Text, Period>) -> Set<Text> {
  claim every person: Text {
    every day: Day {
      if @value(person, name, day) is some(held) and wanted.get(held.key()) is some(days) {
        not days.has(day) or result.has(person)
      }
    }
  }

  // The index fetches its rows one by one. If they're most of the table, it's quicker to take
  // everyone.
  column: Str = @column_of(name)
  row_count =
    wanted.keys().sum(key => @state.edits.count_by(it => it.field_and_value, (column, key)))
  if row_count > @state.edits.size() / 2 { return @people_edited(column) }

  var people = Set<Text>()
  for key, days in wanted {
    invariant every person: Text {
      every day: Day {
        if @value(person, name, day) is some(held) and wanted.get(held.key()) is some(period) {
          not period.has(day) or _rest.has(held.key()) or people.has(person)
        }
      }
    }

    people.add_all(@people_given(name, key, days))
  }

  people
}

// Returns everyone who was given a value with this key for any of these days, even if that was
// later corrected.
fn Snapshot.people_given(self, name: Str, value_key: Str, days: Period) -> Set<Text> {
  claim every person: Text {
    every day: Day {
      if days.has(day) and @value(person, name, day) is some(held) and held.key() == value_key {
        result.has(person)
      }
    }
  }

  var people = Set<Text>()
  column: Str = @column_of(name)
  for row in @state.edits.all_with_key(it => it.field_and_value, (column, value_key)) {
    invariant every person: Text {
      every day: Day {
        if days.has(day) and @value(person, name, day) is some(held) and held.key() == value_key {
          people.has(person)
            or (@deciding_edit(person, column, day) is some(key) and _rest.rows_left().has(key))
        }
      }
    }

    (given_to, _, recorded_at, _) = row.key()
    if recorded_at <= @known_at and row.value().period.meets(days) { people.add(given_to) }
  }

  people
}

// Returns everyone who has an edit in this column, known or not.
fn Snapshot.people_edited(self, column: Str) -> Set<Text> {
  claim every key: EditKey {
    if key.1 == column and @state.edits.row(key) is not none { result.has(key.0) }
  }

  var people = Set<Text>()
  for row in @state.edits.all() {
    invariant every key: EditKey {
      if key.1 == column and @state.edits.row(key) is not none {
        people.has(key.0) or _rest.rows_left().has(key)
      }
    }

    (person, edited, _, _) = row.key()
    if edited == column { people.add(person) }
  }

  people
}

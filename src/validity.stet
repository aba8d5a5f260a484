// What's true of every state that the routes can save, and why each kind of change keeps it true.
part of state

spec fn State.is_valid(self) -> Bool {
  @is_well_formed() and has_no_strangers(@latest()) and field_rules.are_obeyed(@latest())
}

// Only those who have a record have values, so checking each record leaves nobody out. And they
// only have them in fields that are defined, so a new field has none.
spec fn has_no_strangers(known: Snapshot) -> Bool {
  every person: Text {
    every name: Text {
      every day: Day {
        known.value(person, name, day) is none
          or (known.knows_person(person) and known.definition(name) is not none)
      }
    }
  }
}

// Whether a change from `before` leaves the state valid, and gives nobody a duplicate.
spec fn State.validly_follows(self, before: State) -> Bool {
  @is_valid() and field_rules.adds_no_duplicate(before.latest(), @latest())
}

pub proof fn new_state_is_valid() {
  claim State {}.is_valid() and field_rules.has_no_duplicates(State {}.latest())
}

// Rule 2: an office that has no duplicates, as a new one hasn't, never gets one.
pub proof fn duplicates_never_appear(before: State, after: State) {
  require field_rules.has_no_duplicates(before.latest()), after.validly_follows(before)
  claim field_rules.has_no_duplicates(after.latest())
}

// Whether someone has the same values in a field, on all days.
spec fn is_unchanged(before: Snapshot, after: Snapshot, person: Text, name: Text) -> Bool {
  every day: Day {
    after.value(person, name, day) == before.value(person, name, day)
  }
}

spec fn has_same_values(before: Snapshot, after: Snapshot) -> Bool {
  every person: Text {
    every name: Text { is_unchanged(before, after, person, name) }
  }
}

// A gap or a loop among people whose values are unchanged was there before. So if a
// field's marks were obeyed, it's enough to check the values that have changed.
proof fn checking_changes_is_enough(before: Snapshot, after: Snapshot, name: Text, marks: Field) {
  require field_rules.all_obey(before, name, marks)
  require every people: List<Text> {
    every day: Day {
      if marks.reporting_line and field_rules.form_loop(after, name, people, day) {
        every person in people {
          after.value(person, name, day) == before.value(person, name, day)
        }
      }
    }
  }

  require every person: Text {
    not marks.required
      or (is_unchanged(before, after, person, name)
        and is_unchanged(before, after, person, field.employed))
      or field_rules.never_lacks(after, name, person)
  }

  claim field_rules.all_obey(after, name, marks)

  // Any gap or loop that's there now would have been there before.
  prove every person: Text {
    every day: Day {
      if marks.required and field_rules.lacks_value(after, name, person, day) {
        field_rules.lacks_value(before, name, person, day)
      }
    }
  }

  prove every people: List<Text> {
    every day: Day {
      if marks.reporting_line and field_rules.form_loop(after, name, people, day) {
        field_rules.form_loop(before, name, people, day)
      }
    }
  }
}

// Whether someone's value on a day makes no duplicate or loop that its field's marks forbid.
spec fn is_sound(known: Snapshot, name: Text, person: Text, day: Day) -> Bool {
  known.definition(name) is some(marks)
    and (every other: Text {
      not (marks.unique and field_rules.share_value(known, name, person, other, day))
    })
    and every people: List<Text> {
      not (marks.reporting_line
        and people.has(person)
        and field_rules.form_loop(known, name, people, day))
    }
}

// A value that has changed was given by one of the edits, and so was checked.
proof fn changed_value_is_sound(
  before: Snapshot,
  after: Snapshot,
  entered: Change,
  person: Text,
  name: Text,
  day: Day,
) {
  require after.follows_from(before, entered), checks.is_checked(before, after, entered)
  claim after.value(person, name, day) == before.value(person, name, day)
    or is_sound(after, name, person, day)
}

proof fn checked_change_is_valid(before: Snapshot, after: Snapshot, entered: Change) {
  require has_no_strangers(before), field_rules.are_obeyed(before)
  require after.follows_from(before, entered), before.knows_people_in(entered)
  require checks.is_checked(before, after, entered)
  claim has_no_strangers(after) and field_rules.are_obeyed(after)
  claim field_rules.adds_no_duplicate(before, after)

  prove every person: Text {
    every name: Text {
      every day: Day {
        after.value(person, name, day) == before.value(person, name, day)
          or is_sound(after, name, person, day)
      }
    }
  } by {
    changed_value_is_sound(before, after, entered, person, name, day)
  }

  prove every name: Text {
    if after.definition(name) is some(marks) { field_rules.all_obey(after, name, marks) }
  } by {
    if after.definition(name) is some(marks) {
      checking_changes_is_enough(before, after, name, marks)
    }
  }
}

// Whether each edit is about someone who has a record, or whom the change adds.
pub spec fn Snapshot.knows_people_in(self, entered: Change) -> Bool {
  every made in entered.edits {
    @knows_person(made.person) or entered.new_people.has(made.person)
  }
}

// Whether the records obey this version of a field. One that's already unique may keep old
// duplicates.
spec fn Snapshot.admits(self, name: Str, version: Field) -> Bool {
  (every person: Text {
    not @knows_person(person) or field_rules.obeys(self, name, version, person)
  })
    and (not version.unique
      or field_rules.is_unique(self, name)
      or checks.records_share_nothing(self, name))
}

// Sealing more time, or adding a version of a field, leaves the values alone. So it's enough that
// the old values obey the new marks.
proof fn same_edits_stay_valid(before: State, after: State) {
  require before.is_valid(), after.is_all_known(), before.sealed_through <= after.sealed_through
  require identical(after.edits, before.edits), identical(after.people, before.people)
  require identical(after.names, before.names)
  require every name: Text {
    before.latest().definition(name) is none or after.latest().definition(name) is not none
  }

  require every name: Text {
    if after.latest().definition(name) is some(marks) {
      field_rules.all_obey(before.latest(), name, marks)
    }
  }

  claim after.is_valid() and has_same_values(before.latest(), after.latest())
  claim every name: Text {
    after.latest().column_for(name) == before.latest().column_for(name)
  }

  prove every name: Text {
    after.latest().column_for(name) == before.latest().column_for(name)
  }

  prove every person: Text {
    every column: Text {
      every day: Day {
        after.latest().deciding_edit(person, column, day)
          == before.latest().deciding_edit(person, column, day)
      }
    }
  }

  prove has_same_values(before.latest(), after.latest())
  prove every name: Text {
    if after.latest().definition(name) is some(marks) {
      field_rules.all_obey(after.latest(), name, marks)
    }
  } by {
    if after.latest().definition(name) is some(marks) {
      checking_changes_is_enough(before.latest(), after.latest(), name, marks)
    }
  }
}

// Whether everyone has the values under `name` that they had under `former`, on all days.
spec fn has_values_of(after: Snapshot, name: Str, before: Snapshot, former: Str) -> Bool {
  every person: Text {
    every day: Day {
      after.value(person, name, day) == before.value(person, former, day)
    }
  }
}

spec fn Snapshot.is_swap_of(self, before: Snapshot, one: Str, other: Str) -> Bool {
  every name: Text {
    former = names.swapped(name, one, other)
    @column_for(name) == before.column_for(former)
      and @definition(name) == before.definition(former)
      and has_values_of(self, name, before, former)
  }
}

// A field's marks and values move to its new name together, so they're still obeyed.
proof fn swapped_names_stay_valid(before: State, after: State, one: Str, other: Str) {
  require before.is_valid(), after.is_well_formed(), one != field.employed, other != field.employed
  require identical(after, State { ..before, names: after.names })
  require every name: Text {
    after.latest().column_for(name) == before.latest().column_for(names.swapped(name, one, other))
  }

  claim after.is_valid() and after.latest().is_swap_of(before.latest(), one, other)

  prove after.latest().is_swap_of(before.latest(), one, other)
  prove every name: Text {
    if after.latest().definition(name) is some(marks) {
      field_rules.all_obey(after.latest(), name, marks)
    }
  } by {
    if after.latest().definition(name) is some(marks) {
      same_values_obey(
        after.latest(),
        name,
        before.latest(),
        names.swapped(name, one, other),
        marks,
      )
    }
  }
}

proof fn swap_adds_no_duplicate(
  first: Snapshot,
  second: Snapshot,
  third: Snapshot,
  one: Str,
  other: Str,
) {
  require field_rules.adds_no_duplicate(first, second), third.is_swap_of(second, one, other)
  claim field_rules.adds_no_duplicate(first, third)
}

proof fn same_values_obey(after: Snapshot, name: Str, before: Snapshot, former: Str, marks: Field) {
  require field_rules.all_obey(before, former, marks), has_values_of(after, name, before, former)
  require has_values_of(after, field.employed, before, field.employed)
  claim field_rules.all_obey(after, name, marks)

  prove every people: List<Text> {
    every day: Day {
      if field_rules.form_loop(after, name, people, day) {
        field_rules.form_loop(before, former, people, day)
      }
    }
  }
}

// Someone who has no values breaks no rule.
proof fn strangers_obey(known: Snapshot, name: Str, marks: Field) {
  require has_no_strangers(known)
  claim every person: Text {
    known.knows_person(person) or field_rules.obeys(known, name, marks, person)
  }
}

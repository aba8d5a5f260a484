// The rule for a required field: a person has a value on every day that they're employed.
import ./field { employed }
import ./field_rules { is_real, never_lacks }
import ./period { Day, first_day, last_day }
import ./state { Snapshot }
import ./timeline { Timeline }
import ./violation { Violation }

// Fails with a Violation if one of these people lacks a value on any day.
pub fn check(known: Snapshot, name: Str, people: [Text]) {
  claim if succeeds {
    every person in people { never_lacks(known, name, person) }
  }

  claim if fails Violation(refusal) {
    refusal.field == name and refusal.problem == :missing_value and is_real(known, refusal)
  }

  for person in people {
    if first_gap(known.timeline(person, employed), known.timeline(person, name)) is some(on) {
      fail Violation { problem: :missing_value, field: name, on, people: [copy person] }
    }
  }
}

spec fn is_missing(employment: Timeline, values: Timeline, day: Day) -> Bool {
  employment.value_on(day) is some(:boolean(true)) and values.value_on(day) is none
}

// Returns the first day on which the person is employed and has no value, if there is one.
fn first_gap(employment: Timeline, values: Timeline) -> Day? {
  claim if result is some(day) { is_missing(employment, values, day) }
  claim every day: Day {
    if is_missing(employment, values, day) { result is some(first) and first <= day }
  }

  var day: Day = first_day
  loop {
    if employment.value_on(day) == some(:boolean(true)) and values.value_on(day) is none {
      return day
    }

    through = min(employment.steady_through(day), values.steady_through(day))
    if through == last_day { return none }
    day = through + 1
  }
}

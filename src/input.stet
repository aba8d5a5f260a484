// Reads the values, people and periods that both a change and a search send. `place` is where one
// is in the request, for the refusal to name.
import json { RawJson }
import time { Date }
import ./field { Kind }
import ./period { last_day, Period }
import ./refusals { bad_input }
import ./state { Snapshot }
import ./value { Value }

pub fn read_value(kind: Kind, sent: RawJson, place: Str) -> Value {
  Value.from_json(kind, sent) else fail bad_input(place, value.expected_json(kind))
}

pub fn read_value_or_null(kind: Kind, sent: RawJson, place: Str) -> Value? {
  if sent.text() == "null" { none } else { read_value(kind, sent, place) }
}

// Fails unless this person has a record, or is `joining` in the same change.
pub fn check_person(id: Str, known: Snapshot, place: Str, joining: Set<Text> = Set()) {
  if not known.has_person(id) and not joining.has(id) {
    fail bad_input(place, "isn't a known person")
  }
}

// With no `through`, the period has no end. `place` is that of `through`.
pub fn read_period(from: Date, through: Date?, place: Str) -> Period {
  (first, last) = (from.day_number(), through?.day_number() else last_day)
  if last < first { fail bad_input(place, "can't be before `from`") }
  Period { from: first, through: last }
}

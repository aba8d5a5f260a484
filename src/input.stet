// Reads the values, people and periods that both a change and a search send.
import error
import json { RawJson }
import time { Date }
import ./field { Kind }
import ./period { last_day, Period }
import ./refusals { bad_input }
import ./state { Snapshot }
import ./value { Value }

// Where something is in the request, such as `value` in `edits[0]`. A query's name has no path. The
// two are only joined for a refusal, since a change may have thousands of places.
pub data Place { path: Str = "", name: Str }

pub fn Place.refusal(self, problem: Literal) -> error.Error {
  if @path.is_empty() { bad_input(@name, problem) } else { bad_input("{@path}.{@name}", problem) }
}

pub fn read_value(kind: Kind, sent: RawJson, place: Place) -> Value {
  Value.from_json(kind, sent) else fail place.refusal(value.expected_json(kind))
}

pub fn read_value_or_null(kind: Kind, sent: RawJson, place: Place) -> Value? {
  if sent.text() == "null" { none } else { read_value(kind, sent, place) }
}

// Fails unless this person has a record, or is `joining` in the same change.
pub fn check_person(id: Str, known: Snapshot, place: Place, joining: Set<Text> = Set()) {
  if not known.has_person(id) and not joining.has(id) { fail place.refusal("isn't a known person") }
}

// With no `through`, the period has no end. `place` is that of `through`.
pub fn read_period(from: Date, through: Date?, place: Place) -> Period {
  (first, last) = (from.day_number(), through?.day_number() else last_day)
  if last < first { fail place.refusal("can't be before `from`") }
  Period { from: first, through: last }
}

// What a clerk enters.
import ./period { Day, Period }
import ./value { Value }

// Gives a person's field this value, or none, on each day of the period.
pub data Edit { person: Text, field: Text, period: Period, value: Value? }

// Edits that are recorded together or not at all. They apply in order.
pub data Change { new_people: List<Text> = [], edits: List<Edit>, reason: Text? = none }

pub spec fn Edit.is_about(self, id: Str, name: Str) -> Bool { @person == id and @field == name }

// The value of a person's field on a day after these edits, if it `was` this before them.
pub spec fn applied(edits: [Edit], person: Str, name: Str, day: Day, was: Value?) -> Value? {
  // A day is left alone, or has the value of an edit that names it.
  claim result == was or any made in edits {
    made.is_about(person, name) and made.period.has(day) and made.value == result
  }

  last = edits.last() else return was
  if last.is_about(person, name) and last.period.has(day) { return last.value }
  applied(edits[..edits.size - 1], person, name, day, was)
}

pub fn people_in(edits: [Edit]) -> List<Text> {
  claim every made in edits { result.has(made.person) }

  Set.of(edits.map(made => made.person)).keys()
}

// Returns the shortest period that has all of their days.
pub fn days_in(edits: [Edit]) -> Period {
  proved require edits.size > 0
  claim every made in edits { result.includes(made.period) }

  var days = edits[0].period
  for made in edits { days = days.span(made.period) }

  days
}

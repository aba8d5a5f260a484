// Why a change, or a new mark on a field, is refused.
import json { Json }
import time { Date }
import server/http
import ./period { Day }

pub table Problem | message: Str {
  missing_value   | "a required field would have no value on a day when the person is employed"
  duplicate_value | "two people would have the same value of a unique field"
  reporting_loop  | "someone would report to themselves"
}

// `on` is one day on which the rule would be broken, and `people` are those who would break it.
pub data Violation { problem: Problem, field: Text, on: Day, people: List<Text> }

// It begins as the library's errors do. In those, `field` is a place in the request's body.
data Refusal is Json { error: Text, message: Text, field_name: Text, on: Date, people: List<Text> }

pub fn Violation.to_response(self) -> http.Response {
  http.json(409, json.encode(Refusal {
    error: @problem.name,
    message: @problem.message,
    field_name: @field,
    on: Date.from_day_number(@on),
    people: @people,
  }))
}

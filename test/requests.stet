// How the scripts send changes, and read refusals.
import error
import json { Json, RawJson }
import time { Date }
import web

// The most that one change may have.
pub const max_edits = 1_000
const max_new_people = 1_000

pub data Edit is Json { person: Text, field: Text, from: Text, through: Text?, value: RawJson }

pub fn Edit.new<Value: Json>(
  person: Str,
  field: Str,
  from: Str,
  value: Value,
  take through: Text? = none,
) -> Edit {
  Edit { person, field, from, through, value: json.encode_raw(value) }
}

data Change is Json { new_people: List<Text> = [], edits: List<Edit> = [] }
data Recorded is Json { recorded_at: Text }

// Returns the time at which the change was recorded.
pub fn enter(api: web.Client, edits: [Edit]) -> Text {
  api.post_json<Recorded>("/changes", json.encode(Change { edits })).recorded_at
}

pub fn add_people(api: web.Client, ids: [Text]) {
  for new_people in ids.chunks(max_new_people) {
    _ = api.post("/changes", :json(json.encode(Change { new_people })))
  }
}

// Returns the ids p0, p1 and so on.
pub fn numbered_ids(count: Size) -> List<Text> { List.filled_by(count, number => "p{number}") }

// Returns the date that's so many days after Sunday 2017-01-01.
pub fn date(day: Int) -> Text {
  Date.from_day_number((Date.of(2017, 1, 1) else panic("it's a date")).day_number() + day).text()
}

data Refusal is Json { error: Text, message: Text, on: Text?, people: List<Text> = [] }

// Sends a request, and fails unless it has this outcome. That's "STATUS" if it's accepted, "STATUS
// ERROR" if it's refused, or "STATUS ERROR DAY PEOPLE" for a broken rule. A refusal's message has
// to contain `advice`.
pub fn expect_outcome(
  api: web.Client,
  method: Literal,
  path: Url,
  body: json.Whole,
  expected: Str,
  advice: Str = "",
) {
  :response(response) =
    api.send(path, web.Request { method, body: :json(body) }) else panic("there was no response")
  var outcome = "{response.status}"
  if not response.ok() {
    refusal = response.parse_json<Refusal>()
    if not refusal.message.contains(advice) { panic("the refusal lacks its advice") }
    outcome.add(" {refusal.error}")
    if refusal.on is some(day) { outcome.add(" {day} {refusal.people.join(",")}") }
  }

  if outcome != expected { fail error.other("expected {expected}, and got {outcome}") }
}

pub fn expect_change(api: web.Client, edits: [Edit], expected: Str) {
  expect_outcome(api, "POST", "/changes", json.encode(Change { edits }), expected)
}

pub fn expect_amendment(api: web.Client, name: Str, body: Literal, expected: Str) {
  expect_outcome(api, "PATCH", "/fields/{name}", body, expected)
}

// A check of the built server, for what a simulation can't show: real sockets and files, and
// whether a large office and the largest change fit in the limits on a request.
import exec
import json { Json }
import time { Date }
import web
import ./built_server

const staff_count = 50_000
const max_edits = 1_000
const longest_text = 1_000
const long_history = 100_000

data Edit is Json { person: Text, field: Text, from: Text, through: Text? = none, value: Text }
data Change is Json { new_people: List<Text> = [], edits: List<Edit> = [] }
data Recorded is Json { recorded_at: Text }
data Record is Json { values: Map<Text, Text> }

// Returns the time at which the change was recorded.
fn enter(api: web.Client, change: Change) -> Text {
  api.post_json<Recorded>("/changes", json.encode(change)).recorded_at
}

fn expect_refusal(api: web.Client, made: Edit, code: Str) {
  body = json.encode(Change { edits: [made] })
  :response(response) = api.send("/changes", web.Request { method: "POST", body: :json(body) })
    else panic("there was no response")
  if response.json().at("error").text() != code { panic("the change wasn't refused") }
}

// Each year, everyone but p0 gets another manager, whose number is lower than their own.
fn add_staff(api: web.Client) {
  for first in 0..staff_count by max_edits {
    _ = enter(api, Change { new_people: List.filled_by(max_edits, at => "p{first + at}") })
    for year in 0..5 {
      var edits = List<Edit>()
      for id in max(first, 1)..first + max_edits {
        from = "{2025 + year}-{(1 + id % 12).zero_pad(2)}-{(1 + id % 28).zero_pad(2)}"
        edits.push(Edit { person: "p{id}", field: "manager", from, value: "p{id / (4 + year)}" })
      }

      _ = enter(api, Change { edits })
    }
  }
}

fn badge(id: Int, version: Str) -> Text { "{id} {version} ".pad_end(longest_text, 'x') }

fn largest_change(version: Str) -> Change {
  edits = List.filled_by(max_edits, id => {
    Edit { person: "p{id}", field: "badge", from: "2025-01-01", value: badge(id, version) }
  })

  Change { edits }
}

// Loads a long history of one field, newest first, as an export from another system might have it.
// Then it corrects all of that.
fn check_long_history(api: web.Client) {
  _ = api.post("/fields", :json(`{"name":"shift","kind":"text"}`))
  for first in 0..long_history by max_edits {
    edits = List.filled_by(max_edits, at => {
      day = Date.from_day_number(-2 * (first + at)).text()
      Edit { person: "p1", field: "shift", from: day, through: day, value: "night" }
    })

    _ = enter(api, Change { edits })
  }

  correction = Edit { person: "p1", field: "shift", from: "0001-01-01", value: "day" }
  _ = enter(api, Change { edits: [correction] })
  record = api.get_json<Record>("/people/p1?on=1970-01-01")
  if record.values.get("shift") != "day" { panic("the long history wasn't corrected") }
}

fn main() {
  var server = built_server.start()
  api = built_server.sign_in()

  _ = api.post("/fields", :json(`{"name":"manager","kind":"person"}`))
  _ = api.post("/fields", :json(`{"name":"badge","kind":"text","unique":true}`))
  add_staff(api)
  _ = api.request("/fields/manager", web.Request {
    method: "PATCH",
    body: :json(`{"reporting_line":true}`),
  })

  earlier = enter(api, largest_change("first"))
  _ = enter(api, largest_change("second"))

  // The data and its rules are really on the disk.
  _ = exec.stop(server, :kill, 0s)
  server = built_server.start()
  (from, last) = ("2040-01-01", "p{staff_count - 1}")
  expect_refusal(api, Edit { person: "p0", field: "manager", from, value: last }, "reporting_loop")
  expect_refusal(
    api,
    Edit { person: last, field: "badge", from, value: badge(7, "second") },
    "duplicate_value",
  )

  now = api.get_json<Record>("/people/p7?on=2026-01-01")
  then = api.get_json<Record>("/people/p7?on=2026-01-01&known_at={earlier}")
  if now.values.get("badge") != badge(7, "second") { panic("the correction is lost") }
  if then.values.get("badge") != badge(7, "first") { panic("what was known has changed") }

  check_long_history(api)

  if exec.stop(server, :term, 10s) is not :exited(0) { panic("the server didn't stop cleanly") }
}

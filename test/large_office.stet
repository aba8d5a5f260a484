// A check of the built server, for what a simulation can't show: real sockets and files, and
// whether a large office and the largest change fit in the limits on a request.
import exec
import json { Json }
import time { Date }
import web
import ./built_server
import ./requests {
  add_people, Edit, enter, expect_amendment, expect_change, max_edits, numbered_ids,
}

const staff_count = 50_000
const longest_text = 1_000
const long_history = 100_000

data Record is Json { values: Map<Text, Text> }

// Each year, everyone but p0 gets another manager, whose number is lower than their own.
fn add_staff(api: web.Client) {
  add_people(api, numbered_ids(staff_count))
  for first in 0..staff_count by max_edits {
    for year in 0..5 {
      var edits = List<Edit>()
      for id in max(first, 1)..first + max_edits {
        from = "{2025 + year}-{(1 + id % 12).zero_pad(2)}-{(1 + id % 28).zero_pad(2)}"
        edits.push(Edit("p{id}", "manager", from, "p{id / (4 + year)}"))
      }

      _ = enter(api, edits)
    }
  }
}

fn badge(id: Int, version: Str) -> Text { "{id} {version} ".pad_end(longest_text, 'x') }

fn largest_change(version: Str) -> List<Edit> {
  List.filled_by(max_edits, id => Edit("p{id}", "badge", "2025-01-01", badge(id, version)))
}

// Loads a long history of one field, newest first, as an export from another system might have it.
// Then it corrects all of that.
fn check_long_history(api: web.Client) {
  _ = api.post("/fields", :json(`{"name":"shift","kind":"text"}`))
  for first in 0..long_history by max_edits {
    edits = List.filled_by(max_edits, at => {
      day = Date.from_day_number(-2 * (first + at)).text()
      Edit("p1", "shift", day, "night", through: day)
    })

    _ = enter(api, edits)
  }

  _ = enter(api, [Edit("p1", "shift", "0001-01-01", "day")])
  record = api.get_json<Record>("/people/p1?on=1970-01-01")
  if record.values.get("shift") != "day" { panic("the long history wasn't corrected") }
}

fn main() {
  var server = built_server.start()
  api = built_server.sign_in()

  _ = api.post("/fields", :json(`{"name":"manager","kind":"person"}`))
  _ = api.post("/fields", :json(`{"name":"badge","kind":"text","unique":true}`))
  add_staff(api)
  expect_amendment(api, "manager", `{"reporting_line":true}`, "200")

  earlier = enter(api, largest_change("first"))
  _ = enter(api, largest_change("second"))

  // The data and its rules are really on the disk.
  _ = exec.stop(server, :kill, 0s)
  server = built_server.start()
  (from, last) = ("2040-01-01", "p{staff_count - 1}")
  expect_change(
    api,
    [Edit("p0", "manager", from, last)],
    "409 reporting_loop {from} p0,{last},p6249,p781,p97,p12,p1",
  )
  expect_change(
    api,
    [Edit(last, "badge", from, badge(7, "second"))],
    "409 duplicate_value {from} {last},p7",
  )

  now = api.get_json<Record>("/people/p7?on=2026-01-01")
  then = api.get_json<Record>("/people/p7?on=2026-01-01&known_at={earlier}")
  if now.values.get("badge") != badge(7, "second") { panic("the correction is lost") }
  if then.values.get("badge") != badge(7, "first") { panic("what was known has changed") }

  check_long_history(api)

  built_server.stop(server)
}

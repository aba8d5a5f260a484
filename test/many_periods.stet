// A check of the built server on searches that find millions of periods: 20,000 staff report to a
// lead who comes and goes under x.
import exec
import json { Json }
import time { Date }
import web
import ./built_server

const staff_count = 20_000
const max_edits = 1_000

data Edit is Json { person: Text, field: Text, from: Date, through: Date? = none, value: Text }
data Change is Json { new_people: List<Text> = [], edits: List<Edit> = [] }

fn enter(api: web.Client, change: Change) { _ = api.post("/changes", :json(json.encode(change))) }

// Counts from Sunday 2017-01-01.
fn date(day: Int) -> Date {
  Date.from_day_number((Date.of(2017, 1, 1) else panic("it's a date")).day_number() + day)
}

// The lead is under x for one day in every `interval`, so many times.
fn add_line(api: web.Client, name: Str, interval: Int, times: Size) {
  defined = json.object().put("name", name).put("kind", "person").put("reporting_line", true)
  _ = api.post("/fields", :json(defined.finish()))
  for first in 0..staff_count by max_edits {
    edits = List.filled_by(max_edits, at => {
      Edit { person: "p{first + at}", field: name, from: date(0), value: "lead" }
    })

    enter(api, Change { edits })
  }

  visits = List.filled_by(times, at => {
    day = date(at * interval)
    Edit { person: "lead", field: name, from: day, through: day, value: "x" }
  })

  for edits in visits.chunks(max_edits) { enter(api, Change { edits }) }
}

fn ask(api: web.Client, name: Str, through: Str) -> web.Response {
  body: Text = "\{\"where\":[\{\"field\":\"{name}\",\"under\":\"x\"}]}"
  :response(response) = api.send("/search?from=2017-01-01&through={through}", web.Request {
    method: "POST",
    body: :json(body),
  }) else panic("there was no response")

  response
}

data Period { from: Date }
data Match { id: Text, periods: List<Period> }
data MatchesPage is Json { total: Int, people: List<Match> }

fn expect_page(response: web.Response, period_count: Int) {
  if not response.ok() { panic("the search wasn't answered") }
  page = response.parse_json<MatchesPage>()
  if page.total != staff_count + 1
      or page.people[..2].map(found => copy found.id) != ["lead", "p0"]
      or page.people.any(found => found.periods.size != period_count) {
    panic("the page is wrong")
  }
}

fn main() {
  server = built_server.start()
  api = built_server.sign_in()
  enter(api, Change { new_people: ["lead", "x"] })
  for first in 0..staff_count by max_edits {
    enter(api, Change { new_people: List.filled_by(max_edits, at => "p{first + at}") })
  }

  add_line(api, "manager", 7, 520)
  expect_page(ask(api, "manager", "2019-12-31"), 157)
  expect_page(ask(api, "manager", "2021-12-31"), 261)
  expect_page(ask(api, "manager", "2026-12-31"), 520)

  // Every other day for ten years is too much, but the refusal's advice works.
  add_line(api, "mentor", 2, 1_826)
  refused = ask(api, "mentor", "2026-12-31")
  if refused.status != 422
      or refused.json().at("error").text() != "too_many_periods"
      or not refused.json().at("message").text().contains("search fewer days") {
    panic("the search wasn't refused for its periods")
  }

  expect_page(ask(api, "mentor", "2017-12-31"), 183)

  if exec.stop(server, :term, 10s) is not :exited(0) { panic("the server didn't stop cleanly") }
}

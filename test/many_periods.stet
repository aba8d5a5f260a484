// A check of the built server on searches that find millions of periods: 20,000 staff report to a
// lead who comes and goes under x.
import json { Json }
import time { Date }
import web
import ./built_server
import ./requests { add_people, date, Edit, enter, expect_outcome, max_edits, numbered_ids }

const staff_count = 20_000

// The lead is under x for one day in every `interval`, so many times.
fn add_line(api: web.Client, name: Str, interval: Int, times: Size) {
  defined = json.object().put("name", name).put("kind", "person").put("reporting_line", true)
  _ = api.post("/fields", :json(defined.finish()))
  links = numbered_ids(staff_count).map(id => Edit(id, name, date(0), "lead"))
  visits = List.filled_by(times, at => {
    day = date(at * interval)
    Edit("lead", name, day, "x", through: day)
  })

  for edits in (links + visits).chunks(max_edits) { _ = enter(api, edits) }
}

fn search_through(last_date: Str) -> Url { "/search?from=2017-01-01&through={last_date}" }

fn under_x(name: Str) -> Text { "\{\"where\":[\{\"field\":\"{name}\",\"under\":\"x\"}]}" }

data Period { from: Date }
data Match { id: Text, periods: List<Period> }
data MatchesPage is Json { total: Int, people: List<Match> }

fn expect_page(api: web.Client, name: Str, through: Str, period_count: Int) {
  page = api.post_json<MatchesPage>(search_through(through), under_x(name))
  if page.total != staff_count + 1
      or page.people[..2].map(found => copy found.id) != ["lead", "p0"]
      or page.people.any(found => found.periods.size != period_count) {
    panic("the page is wrong")
  }
}

fn main() {
  server = built_server.start()
  api = built_server.sign_in()
  add_people(api, numbered_ids(staff_count) + ["lead", "x"])

  add_line(api, "manager", 7, 520)
  expect_page(api, "manager", "2019-12-31", 157)
  expect_page(api, "manager", "2021-12-31", 261)
  expect_page(api, "manager", "2026-12-31", 520)

  // Every other day for ten years is too much, but the refusal's advice works.
  add_line(api, "mentor", 2, 1_826)
  expect_outcome(
    api,
    "POST",
    search_through("2026-12-31"),
    under_x("mentor"),
    "422 too_many_periods",
    advice: "search fewer days",
  )
  expect_page(api, "mentor", "2017-12-31", 183)

  built_server.stop(server)
}

// A check that the built server searches 20,000 staff, with ten years of changes each, in time, and
// that it marks and renames the deepest of their reporting lines.
import json { Json }
import random
import tasks
import web
import ./built_server
import ./requests { add_people, date, Edit, enter, expect_amendment, max_edits, numbered_ids }

const staff_count = 20_000
const depts: List<Text> = ["Sales", "Legal", "Research and Development", "Opérations"]

// Everyone has values from the first day of 2017, which change on a day of their own each year.
fn add_values<Value: Json>(api: web.Client, name: Str, value_for: fn(Int) -> Value) {
  var rng = random.new(1)
  for first in 1..staff_count by max_edits / 10 {
    var edits = List<Edit>()
    for id in first..min(first + max_edits / 10, staff_count) {
      for year in 0..10 {
        from = date(year * 365 + if year > 0 { rng.below(365) } else { 0 })
        edits.push(Edit("p{id}", name, from, value_for(id)))
      }
    }

    _ = enter(api, edits)
  }
}

// The head of the office is p0. The line `manager` is a tree, and `mentor` is one long chain.
fn add_staff(api: web.Client) {
  add_people(api, numbered_ids(staff_count))
  _ = api.post("/fields", :json(`{"name":"dept","kind":"text"}`))
  _ = api.post("/fields", :json(`{"name":"salary","kind":"number"}`))
  _ = api.post("/fields", :json(`{"name":"manager","kind":"person","reporting_line":true}`))
  var rng = random.new(2)
  add_values(api, "dept", _ => copy depts[rng.below(depts.size)])
  add_values(api, "salary", _ => 30_000 + rng.below(60_000))
  add_values(api, "manager", id => "p{rng.below(1 + id / 8)}")

  // It's linked from the bottom up, so that the check for loops never has far to climb.
  _ = api.post("/fields", :json(`{"name":"mentor","kind":"person","reporting_line":true}`))
  for done in 1..staff_count by 100 {
    edits = List.filled_by(min(100, staff_count - done), at => {
      id = staff_count - done - at
      Edit("p{id}", "mentor", date(0), "p{id - 1}")
    })

    _ = enter(api, edits)
  }
}

data Match { id: Text }
data MatchesPage is Json { total: Int?, people: List<Match>, next: Text? }

fn ask(api: web.Client, conditions: Str, cursor: Str = "") -> MatchesPage {
  body: Text = "\{\"where\":[{conditions}]}"
  api.post_json<MatchesPage>(
    "/search?from=2017-01-01&through=2026-12-31&limit=200&cursor={cursor}",
    body,
  )
}

// Scripts run side by side, so this takes the best of a few tries.
fn expect_in_time(api: web.Client, conditions: Str, total: Int) {
  for _ in 0..5 {
    began = Clock.monotonic()
    if ask(api, conditions).total != total { panic("the total is wrong") }
    if Clock.monotonic() - began < 2s { return }
  }

  panic("a page took over two seconds")
}

data Field { name: Text, unique: Bool, reporting_line: Bool }
data Fields is Json { fields: List<Field> }

fn expect_amended(api: web.Client, name: Str, body: Literal) {
  began = Clock.monotonic()
  expect_amendment(api, name, body, "200")
  if Clock.monotonic() - began >= 1s { panic("amending a field took over a second") }
}

fn main() {
  server = built_server.start()
  api = built_server.sign_in()
  add_staff(api)

  under_head = `{"field":"manager","under":"p0"}`
  expect_in_time(api, under_head, staff_count - 1)
  expect_in_time(api, `{"field":"mentor","under":"p0"}`, staff_count - 1)
  expect_in_time(api, `{"field":"mentor","under":"p19990"}`, 9)
  most = List.filled(4, `{"field":"dept","is_not":"Nowhere"}`)
    + List.filled(3, `{"field":"salary","at_least":30000}`)
    + List.filled(3, under_head)
  expect_in_time(api, most.join(","), staff_count - 1)

  // Several auditors search at once.
  pages = tasks.map_index(8, _ => ask(api, under_head))
  if pages.any(page => page.total != staff_count - 1) { panic("the total is wrong") }

  // None of these checks the line again, which would take too long for one this deep.
  expect_amended(api, "mentor", `{"unique":false}`)
  expect_amended(api, "mentor", `{"unique":true}`)
  expect_amended(api, "mentor", `{"reporting_line":true,"required":true}`)
  expect_amended(api, "mentor", `{"name":"boss","unique":false}`)
  expect_amended(api, "boss", `{"name":"coach"}`)
  coach = api.get_json<Fields>("/fields").fields.first_where(listed => listed.name == "coach")
  if coach != Field { name: "coach", unique: false, reporting_line: true } {
    panic("the marks are wrong")
  }

  expect_in_time(api, `{"field":"coach","under":"p0"}`, staff_count - 1)

  // A page reaches past thousands who don't match.
  juniors = `{"field":"coach","under":"p19699"}`
  first = ask(api, juniors)
  second = ask(api, juniors, first.next else panic("there's a second page"))
  if first.people.size != 200 or second.people.size != 100 or second.next is not none {
    panic("the pages are wrong")
  }

  built_server.stop(server)
}

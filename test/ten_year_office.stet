// An office of 20,000 staff with ten years of changes each, and searches of those years.
import json { Json }
import random
import web
import ./requests { add_people, date, Edit, enter, max_edits, numbered_ids }

pub const staff_count = 20_000
const depts: List<Text> = ["Sales", "Legal", "Research and Development", "Opérations"]

// Everyone has values from the first day of 2017, which change on a day of their own each year.
fn add_values<Value: Json>(api: web.Client, name: Str, value_for: fn(Int) -> Value) {
  var rng = random.new(1)
  for first in 1..staff_count by max_edits / 10 {
    var edits = List<Edit>()
    for id in first..min(first + max_edits / 10, staff_count) {
      for year in 0..10 {
        from = date(year * 365 + if year > 0 { rng.below(365) } else { 0 })
        edits.push(Edit("p{id}", name, from, value_for(id)))
      }
    }

    _ = enter(api, edits)
  }
}

// The head of the office is p0. The line `manager` is a tree, and `mentor` is one long chain.
pub fn add_staff(api: web.Client) {
  add_people(api, numbered_ids(staff_count))
  _ = api.post("/fields", :json(`{"name":"dept","kind":"text"}`))
  _ = api.post("/fields", :json(`{"name":"salary","kind":"number"}`))
  _ = api.post("/fields", :json(`{"name":"manager","kind":"person","reporting_line":true}`))
  var rng = random.new(2)
  add_values(api, "dept", _ => copy depts[rng.below(depts.size)])
  add_values(api, "salary", _ => 30_000 + rng.below(60_000))
  add_values(api, "manager", id => "p{rng.below(1 + id / 8)}")

  // It's linked from the bottom up, so that the check for loops never has far to climb.
  _ = api.post("/fields", :json(`{"name":"mentor","kind":"person","reporting_line":true}`))
  for done in 1..staff_count by 100 {
    edits = List.filled_by(min(100, staff_count - done), at => {
      id = staff_count - done - at
      Edit("p{id}", "mentor", date(0), "p{id - 1}")
    })

    _ = enter(api, edits)
  }
}

pub data Match { id: Text }
pub data MatchesPage is Json { total: Int?, people: List<Match>, next: Text? }

pub fn ask(api: web.Client, conditions: Str, cursor: Str = "") -> MatchesPage {
  body: Text = "\{\"where\":[{conditions}]}"
  api.post_json<MatchesPage>(
    "/search?from=2017-01-01&through=2026-12-31&limit=200&cursor={cursor}",
    body,
  )
}

// Scripts run side by side, so this takes the best of a few tries.
pub fn expect_in_time(api: web.Client, conditions: Str, total: Int) {
  for _ in 0..5 {
    began = Clock.monotonic()
    if ask(api, conditions).total != total { panic("the total is wrong") }
    if Clock.monotonic() - began < 2s { return }
  }

  panic("a page took over two seconds")
}

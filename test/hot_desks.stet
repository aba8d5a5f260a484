// A check of the built server on a unique field whose values go round the staff: 1,000 people are
// dealt 1,000 desks on each of 1,250 weekdays.
import error
import exec
import json { Json }
import random { Rng }
import time { Date }
import web
import ./built_server

const staff_count = 1_000

data Edit is Json { person: Text, field: Text = "desk", from: Text, through: Text, value: Text }
data Change is Json { new_people: List<Text> = [], edits: List<Edit> = [] }
data Refusal is Json { error: Text, on: Text, people: List<Text> }

fn desk(number: Int) -> Text { "Head office, floor {number / 100}, desk {number % 100}" }

fn for_a_day(person: Str, day: Str, value: Str) -> Edit {
  Edit { person, from: day, through: day, value }
}

fn deal(edit rng: Rng, day: Str) -> List<Edit> {
  var desks = List.filled_by(staff_count, number => desk(number))
  rng.shuffle(edit desks)
  List.filled_by(staff_count, id => for_a_day("p{id}", day, desks[id]))
}

// `expected` is "ok", or else "ERROR DAY PEOPLE" for a broken rule.
fn expect_outcome(api: web.Client, edits: [Edit], expected: Str) {
  request = web.Request { method: "POST", body: :json(json.encode(Change { edits })) }
  :response(response) = api.send("/changes", request) else panic("there was no response")
  outcome: Text = match response.status {
    201 => "ok"
    409 => {
      refusal = response.parse_json<Refusal>()
      "{refusal.error} {refusal.on} {refusal.people.join(",")}"
    }
    else => "{response.status}"
  }

  if outcome != expected { fail error.other("expected {expected}, and got {outcome}") }
}

fn expect_at_once(api: web.Client, edits: [Edit], expected: Str) {
  began = Clock.monotonic()
  expect_outcome(api, edits, expected)
  if Clock.monotonic() - began >= 1s { panic("a small change took over a second") }
}

fn main() {
  server = built_server.start()
  api = built_server.sign_in()
  _ = api.post("/fields", :json(`{"name":"desk","kind":"text"}`))
  new_people = List.filled_by(staff_count, id => "p{id}")
  _ = api.post("/changes", :json(json.encode(Change { new_people })))

  monday = (Date.of(2017, 1, 2) else panic("it's a date")).day_number()
  var rng = random.new(1), dealt = List<Edit>()
  for weekday in 0..1_250 {
    dealt = deal(edit rng, Date.from_day_number(monday + weekday / 5 * 7 + weekday % 5).text())
    expect_outcome(api, dealt, "ok")
  }

  _ = api.request("/fields/desk", web.Request { method: "PATCH", body: :json(`{"unique":true}`) })
  expect_at_once(api, [for_a_day("p500", "2030-01-01", desk(342))], "ok")
  expect_outcome(api, deal(edit rng, "2031-01-01"), "ok")

  (last, first_desk, second_desk) = ("2021-10-15", dealt[1].value, dealt[2].value)
  taken = for_a_day("p1", last, second_desk.upper_ascii())
  expect_at_once(api, [taken], "duplicate_value 2021-10-15 p1,p2")
  expect_at_once(api, [for_a_day("p1", last, second_desk), for_a_day("p2", last, first_desk)], "ok")
  for_a_year = Edit { person: "p7", from: "2029-06-01", through: "2030-06-01", value: desk(342) }
  expect_at_once(api, [for_a_year], "duplicate_value 2030-01-01 p500,p7")

  // Days that are far apart don't bring in those between them, and an early day can be dealt again.
  far_apart = [for_a_day("p3", "2016-01-01", desk(1)), for_a_day("p4", "2032-01-01", desk(2))]
  expect_at_once(api, far_apart, "ok")
  dealt = deal(edit rng, "2017-01-02")
  expect_outcome(api, dealt, "ok")

  // These edits name every desk on every day. The last of them decides.
  everywhere = dealt.map(made => Edit { ..made, person: "p0", through: "2032-01-01" })
  expect_outcome(api, everywhere, "duplicate_value 2017-01-02 p0,p999")

  if exec.stop(server, :term, 10s) is not :exited(0) { panic("the server didn't stop cleanly") }
}

// A check of the built server on a unique field whose values go round the staff: 1,000 people are
// dealt 1,000 desks on each of 1,250 weekdays.
import random { Rng }
import web
import ./built_server
import ./requests { add_people, date, Edit, expect_amendment, expect_change, numbered_ids }

const staff_count = 1_000

fn desk(number: Int) -> Text { "Head office, floor {number / 100}, desk {number % 100}" }

fn for_a_day(person: Str, day: Str, value: Text) -> Edit {
  Edit(person, "desk", day, value, through: day)
}

fn deal(edit rng: Rng, day: Str) -> List<Edit> {
  var desks = List.filled_by(staff_count, number => desk(number))
  rng.shuffle(edit desks)
  List.filled_by(staff_count, id => for_a_day("p{id}", day, desks[id]))
}

fn expect_at_once(api: web.Client, edits: [Edit], expected: Str) {
  began = Clock.monotonic()
  expect_change(api, edits, expected)
  if Clock.monotonic() - began >= 1s { panic("a small change took over a second") }
}

fn main() {
  server = built_server.start()
  api = built_server.sign_in()
  _ = api.post("/fields", :json(`{"name":"desk","kind":"text"}`))
  add_people(api, numbered_ids(staff_count))

  var rng = random.new(1), dealt = List<Edit>()
  for weekday in 0..1_250 {
    dealt = deal(edit rng, date(1 + weekday / 5 * 7 + weekday % 5))
    expect_change(api, dealt, "201")
  }

  expect_amendment(api, "desk", `{"unique":true}`, "200")
  expect_at_once(api, [for_a_day("p500", "2030-01-01", desk(342))], "201")
  expect_change(api, deal(edit rng, "2031-01-01"), "201")

  last = "2021-10-15"
  (first_desk, second_desk) = (dealt[1].value.decode<Text>(), dealt[2].value.decode<Text>())
  taken = for_a_day("p1", last, second_desk.upper_ascii())
  expect_at_once(api, [taken], "409 duplicate_value 2021-10-15 p1,p2")
  expect_at_once(
    api,
    [for_a_day("p1", last, second_desk), for_a_day("p2", last, first_desk)],
    "201",
  )
  for_a_year = Edit("p7", "desk", "2029-06-01", desk(342), through: "2030-06-01")
  expect_at_once(api, [for_a_year], "409 duplicate_value 2030-01-01 p500,p7")

  // Days that are far apart don't bring in those between them, and an early day can be dealt again.
  far_apart = [for_a_day("p3", "2016-01-01", desk(1)), for_a_day("p4", "2032-01-01", desk(2))]
  expect_at_once(api, far_apart, "201")
  dealt = deal(edit rng, "2017-01-02")
  expect_change(api, dealt, "201")

  // These edits name every desk on every day. The last of them decides.
  everywhere = dealt.map(made => Edit { ..made, person: "p0", through: "2032-01-01" })
  expect_change(api, everywhere, "409 duplicate_value 2017-01-02 p0,p999")

  built_server.stop(server)
}

// A check that the built server marks and renames a reporting line that's 20,000 deep, in time.
import json { Json }
import web
import ./built_server
import ./requests { expect_amendment }
import ./ten_year_office { add_staff, expect_in_time, staff_count }

data Field { name: Text, unique: Bool, reporting_line: Bool }
data Fields is Json { fields: List<Field> }

fn expect_at_once(api: web.Client, name: Str, body: Literal) {
  began = Clock.monotonic()
  expect_amendment(api, name, body, "200")
  if Clock.monotonic() - began >= 1s { panic("amending a field took over a second") }
}

fn main() {
  server = built_server.start()
  api = built_server.sign_in()
  add_staff(api)

  // None of these checks the line again, which would take too long for one this deep.
  expect_at_once(api, "mentor", `{"unique":false}`)
  expect_at_once(api, "mentor", `{"unique":true}`)
  expect_at_once(api, "mentor", `{"reporting_line":true,"required":true}`)
  expect_at_once(api, "mentor", `{"name":"boss","unique":false}`)
  expect_at_once(api, "boss", `{"name":"coach"}`)
  coach = api.get_json<Fields>("/fields").fields.first_where(listed => listed.name == "coach")
  if coach != Field { name: "coach", unique: false, reporting_line: true } {
    panic("the marks are wrong")
  }

  expect_in_time(api, `{"field":"coach","under":"p0"}`, staff_count - 1)

  built_server.stop(server)
}

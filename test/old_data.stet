// Starts the built server on data that was saved before look-alike texts counted as duplicates.
//
// In golden/look_alikes, `desk` is unique. Ann has "D 1" from 2025. From 2026, Bo has "D 1"
// followed by U+200B, and Cy has "F", U+00A0, "3". The program that wrote it can't be run here, so
// the replies that it gave are written out below.
import json
import time
import web
import ./built_server
import ./requests { Edit, expect_amendment, expect_change }

const saved = embed "golden/look_alikes/"

const known_at = "2027-01-06T11:38:58.521Z"

// The cursor is one that the old program gave.
fn expect_answers(api: web.Client) {
  ann = `{"id":"ann","values":{"desk":"D 1"}}`
  bo = "\{\"id\":\"bo\",\"values\":\{\"desk\":\"D 1\u{200b}\"}}"
  cy = "\{\"id\":\"cy\",\"values\":\{\"desk\":\"F\u{a0}3\"}}"
  for (cursor, people) in [("", "{ann},{bo},{cy}"), ("vzMVo2Fubg", "{bo},{cy}")] {
    reply = api.get("/people?on=2026-01-01&known_at={known_at}&cursor={cursor}")
    if reply.text()
        != "\{\"on\":\"2026-01-01\",\"known_at\":\"{known_at}\",\"people\":[{people}],\"next\":null}" {
      panic("an answer about the old data has changed")
    }
  }
}

fn confirm_clock(api: web.Client) {
  _ = api.post("/clock", :json(json.object().put("today", time.date(Clock.now()).text()).finish()))
}

fn main() {
  server = built_server.start_on(saved)
  api = built_server.sign_in()

  expect_answers(api)

  // The data may be months old by now. The date may change as it's sent, so this tries twice.
  _ = confirm_clock(api) catch _ { confirm_clock(api) }

  look_alike = Edit("ann", "desk", "2026-06-01", "F 3")
  expect_change(api, [look_alike], "409 duplicate_value 2026-06-01 ann,cy")
  expect_change(api, [Edit("bo", "employed", "2026-01-01", true)], "201")

  // The pair doesn't block the field's other marks, but the field isn't called unique again.
  old_pair = "409 duplicate_value 2026-01-01 ann,bo"
  expect_amendment(api, "desk", `{"required":true}`, "200")
  expect_amendment(api, "desk", `{"required":false}`, "200")
  expect_amendment(api, "desk", `{"unique":true}`, old_pair)

  // Nor does it block a rename, after which it's still let be, and still found.
  expect_amendment(api, "desk", `{"name":"seat"}`, "200")
  expect_answers(api)
  expect_change(api, [Edit("ann", "seat", "2026-01-01", "D 1")], "201")
  expect_amendment(api, "seat", `{"name":"desk","unique":true}`, old_pair)
  expect_amendment(api, "seat", `{"name":"desk","required":true}`, "200")
  expect_amendment(api, "desk", `{"required":false}`, "200")

  no_desk: Text? = none
  expect_change(api, [Edit("bo", "desk", "2027-01-01", no_desk)], "201")
  expect_change(api, [Edit("ann", "desk", "2026-01-01", "D 2")], "201")
  expect_amendment(api, "desk", `{"unique":true}`, "200")

  expect_answers(api)
  built_server.stop(server)
}

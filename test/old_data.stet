// Starts the built server on data that was saved before look-alike texts counted as duplicates.
//
// In golden/look_alikes, `desk` is unique. Ann has "D 1" from 2025. From 2026, Bo has "D 1"
// followed by U+200B, and Cy has "F", U+00A0, "3". The program that wrote it can't be run here, so
// the replies that it gave are written out below.
import error
import exec
import io
import json { Json, RawJson }
import time
import web
import ./built_server

const saved = embed "golden/look_alikes/"

const known_at = "2027-01-06T11:38:58.521Z"

// The cursor is one that the old program gave.
fn expect_answers(api: web.Client) {
  ann = `{"id":"ann","values":{"desk":"D 1"}}`
  bo = "\{\"id\":\"bo\",\"values\":\{\"desk\":\"D 1\u{200b}\"}}"
  cy = "\{\"id\":\"cy\",\"values\":\{\"desk\":\"F\u{a0}3\"}}"
  for (cursor, people) in [("", "{ann},{bo},{cy}"), ("vzMVo2Fubg", "{bo},{cy}")] {
    reply = api.get("/people?on=2026-01-01&known_at={known_at}&cursor={cursor}")
    if reply.text()
        != "\{\"on\":\"2026-01-01\",\"known_at\":\"{known_at}\",\"people\":[{people}],\"next\":null}" {
      panic("an answer about the old data has changed")
    }
  }
}

// `expected` is "ok", or else "ERROR DAY PEOPLE" for a broken rule.
fn expect_outcome(api: web.Client, method: Literal, path: Url, body: json.Whole, expected: Str) {
  :response(response) =
    api.send(path, web.Request { method, body: :json(body) }) else panic("there was no response")
  outcome: Text = if response.ok() {
    "ok"
  } else {
    refusal = response.parse_json<Refusal>()
    "{refusal.error} {refusal.on} {refusal.people.join(",")}"
  }

  if outcome != expected { fail error.other("expected {expected}, and got {outcome}") }
}

data Refusal is Json { error: Text, on: Text, people: List<Text> }
data Edit is Json { person: Text, field: Text, from: Text, value: RawJson }
data Change is Json { edits: List<Edit> }

fn expect_edit(api: web.Client, take made: Edit, expected: Str) {
  expect_outcome(api, "POST", "/changes", json.encode(Change { edits: [made] }), expected)
}

fn desk(person: Str, from: Str, value: Text?) -> Edit {
  Edit { person, field: "desk", from, value: json.encode_raw(value) }
}

fn confirm_clock(api: web.Client) {
  _ = api.post("/clock", :json(json.object().put("today", time.date(Clock.now()).text()).finish()))
}

fn main() {
  io.make_folders("data")
  for (name, bytes) in saved { io.save("data/{name}", bytes) }
  server = built_server.start()
  api = built_server.sign_in()

  expect_answers(api)

  // The data may be months old by now. The date may change as it's sent, so this tries twice.
  _ = confirm_clock(api) catch _ { confirm_clock(api) }

  expect_edit(api, desk("ann", "2026-06-01", "F 3"), "duplicate_value 2026-06-01 ann,cy")
  employed = Edit {
    person: "bo",
    field: "employed",
    from: "2026-01-01",
    value: json.encode_raw(true),
  }

  expect_edit(api, employed, "ok")

  // The pair doesn't block the field's other marks, but the field isn't called unique again.
  expect_outcome(api, "PATCH", "/fields/desk", `{"required":true}`, "ok")
  expect_outcome(api, "PATCH", "/fields/desk", `{"required":false}`, "ok")
  expect_outcome(
    api,
    "PATCH",
    "/fields/desk",
    `{"unique":true}`,
    "duplicate_value 2026-01-01 ann,bo",
  )

  // Nor does it block a rename, after which it's still let be, and still found.
  expect_outcome(api, "PATCH", "/fields/desk", `{"name":"seat"}`, "ok")
  expect_answers(api)
  expect_edit(api, Edit { ..desk("ann", "2026-01-01", "D 1"), field: "seat" }, "ok")
  expect_outcome(
    api,
    "PATCH",
    "/fields/seat",
    `{"name":"desk","unique":true}`,
    "duplicate_value 2026-01-01 ann,bo",
  )
  expect_outcome(api, "PATCH", "/fields/seat", `{"name":"desk","required":true}`, "ok")
  expect_outcome(api, "PATCH", "/fields/desk", `{"required":false}`, "ok")

  expect_edit(api, desk("bo", "2027-01-01", none), "ok")
  expect_edit(api, desk("ann", "2026-01-01", "D 2"), "ok")
  expect_outcome(api, "PATCH", "/fields/desk", `{"unique":true}`, "ok")

  expect_answers(api)
  if exec.stop(server, :term, 10s) is not :exited(0) { panic("the server didn't stop cleanly") }
}

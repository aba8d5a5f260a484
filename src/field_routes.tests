import json
import tasks
import time
import server/scenarios { TestClient, anonymous, kill, start, stored_rows }
import ./office {
  ask, enter, new_account, open_marked_office, outcome, periods, rename, set, set_until_next_change,
  signed_in, when, with_server,
}

with scenarios

test "a field is defined once, and survives a crash" {
  with_server(() => {
    admin = signed_in("admin")
    salary = `{"name":"salary","kind":"number"}`
    expect anonymous().post("/fields", salary).status() == 401
    expect admin.post("/fields", salary).status() == 201

    kill()
    start([])
    expect admin.post("/fields", salary).text_at("error") == "field_exists"
  })
}

test "a field needs a plain name and a known kind" {
  with_server(() => {
    admin = signed_in("admin")
    for body in [
      `{"name":"","kind":"text"}`,
      `{"name":"Desk","kind":"text"}`,
      `{"name":"a/b","kind":"text"}`,
      `{"name":"desk","kind":"color"}`,
      `{"name":"desk"}`,
    ] {
      expect admin.post("/fields", body).status() == 400
    }
  })
}

test "fields are listed as they were known, and `employed` is always one" {
  with_server(() => {
    admin = signed_in("admin")
    earlier = admin.post("/fields", `{"name":"salary","kind":"number"}`).text_at("recorded_at")
    _ = admin.post("/fields", `{"name":"desk","kind":"text"}`)
    expect admin.post("/fields", `{"name":"employed","kind":"text"}`).status() == 409

    expect names(admin.get("/fields")) == ["employed", "desk", "salary"]
    expect names(admin.get("/fields?known_at={earlier}")) == ["employed", "salary"]
    expect admin.get("/fields").text_at("fields.0.kind") == "boolean"
  })
}

fn names(reply: scenarios.Reply) -> List<Text> {
  List.filled_by(reply.int_at("fields.size"), at => reply.text_at("fields.{at}.name"))
}

test "a mark can't be null or unsuited, and an empty `PATCH` is recorded but alters nothing" {
  with_server(() => {
    admin = open_marked_office()
    fields = admin.get("/fields").json_at("fields")
    refused = admin.patch("/fields/desk", `{"unique":null}`)
    expect refused.status() == 400 and refused.text_at("field") == "unique"
    expect admin.patch("/fields/desk", `{"reporting_line":true}`).status() == 400

    amended = admin.patch("/fields/desk", "\{}")
    expect amended.status() == 200 and amended.json_at("unique") == "true"
    listed = admin.get("/fields")
    expect listed.json_at("fields") == fields
    expect listed.text_at("known_at") == amended.text_at("recorded_at")
  })
}

// Returns an administrator's client and a clerk's.
fn office_with_a_slip() -> (TestClient, TestClient) {
  (admin, cleo) = (signed_in("admin"), new_account("cleo", "clerk"))
  for defined in [
    `{"name":"deks","kind":"text","unique":true}`,
    `{"name":"grade","kind":"text"}`,
    `{"name":"boss","kind":"person","reporting_line":true}`,
  ] {
    expect admin.post("/fields", defined).status() == 201
  }

  edits = [
    set("ann", "deks", "2025-01-01..2029-12-31", `"A1"`),
    set("ann", "deks", "2030-01-01..", `"A2"`),
    set("bo", "deks", "2025-01-01..", `"B1"`),
    set("ann", "grade", "2025-01-01..", `"seven"`),
    set("bo", "boss", "2025-01-01..", `"ann"`),
  ]

  body = `{"reason":"hires","new_people":["ann","bo"],"edits":[` + edits.join(",") + "]}"
  expect cleo.post("/changes", body).status() == 201
  (admin, cleo)
}

fn anns_values(client: TestClient, on: Str = "2026-01-01") -> Text {
  client.get("/people/ann?on={on}").json_at("values")
}

test "a renamed field keeps its kind, marks, values and edits, even after a restart" {
  with_server(() => {
    (admin, _) = office_with_a_slip()
    history = admin.get("/history")
    expect history.int_at("edits.size") == 5 and history.text_at("edits.2.field") == "deks"

    renamed = rename(admin, "deks", "desk")
    expect renamed.status() == 200
    expect renamed.body
      == `{"name":"desk","kind":"text","required":false,"unique":true,"reporting_line":false,`
        + "\"recorded_at\":{admin.get("/fields").json_at("known_at")}}"

    for _ in 0..2 {
      expect names(admin.get("/fields")) == ["employed", "boss", "desk", "grade"]
      expect anns_values(admin) == `{"desk":"A1","grade":"seven"}`
      expect periods(admin.get("/people/ann/fields/desk"))
        == [`2025-01-01..2029-12-31 "A1"`, `2030-01-01.. "A2"`]
      expect admin.get("/history").json_at("edits")
        == history.json_at("edits").replace("deks", "desk")
      kill()
      start([])
    }
  })
}

test "paths, edits and searches take the new name, and not the old one" {
  with_server(() => {
    (admin, cleo) = office_with_a_slip()
    _ = rename(admin, "deks", "desk")
    found = ask(cleo, "on=2026-01-01", [when("desk", "is", `"b1"`)])
    expect found.int_at("total") == 1 and found.text_at("people.0.id") == "bo"

    for (reply, place) in [
      (ask(cleo, "on=2026-01-01", [when("deks", "is", `"b1"`)]), "where[0].field"),
      (enter(cleo, [set("ann", "deks", "2028-01-01..", `"A3"`)]), "edits[0].field"),
    ] {
      expect reply.status() == 400 and reply.text_at("field") == place
    }

    expect cleo.get("/people/ann/fields/deks").status() == 404
    expect cleo.get("/people/ann/fields/deks/history").status() == 404
    expect rename(admin, "deks", "seat").status() == 404

    moved = set_until_next_change("ann", "desk", "2028-01-01", `"A3"`)
    expect enter(cleo, [moved]).status() == 201
    expect periods(cleo.get("/people/ann/fields/desk"))
      == [`2025-01-01..2027-12-31 "A1"`, `2028-01-01..2029-12-31 "A3"`, `2030-01-01.. "A2"`]
    expect cleo.get("/people/ann/fields/desk/history").int_at("edits.size") == 3
  })
}

test "a renamed field's rules still apply, and its refusals use the new name" {
  with_server(() => {
    (admin, cleo) = office_with_a_slip()
    _ = rename(admin, "deks", "desk")
    _ = rename(admin, "boss", "manager")
    expect outcome(enter(cleo, [set("bo", "desk", "2026-01-01..", `"A2"`)]))
      == "duplicate_value desk 2030-01-01 ann,bo"
    expect outcome(enter(cleo, [set("ann", "manager", "2026-01-01..", `"bo"`)]))
      == "reporting_loop manager 2026-01-01 ann,bo"

    found = ask(cleo, "on=2026-01-01", [when("manager", "under", `"ann"`)])
    expect found.int_at("total") == 1 and found.text_at("people.0.id") == "bo"
    expect found.json_at("people.0.values") == `{"desk":"B1","manager":"ann"}`
  })
}

test "a new field under an old name has no values and no history" {
  with_server(() => {
    (admin, cleo) = office_with_a_slip()
    _ = rename(admin, "grade", "old_grade")
    expect admin.post("/fields", `{"name":"grade","kind":"number"}`).status() == 201
    expect cleo.get("/people/ann/fields/grade").json_at("periods") == "[]"
    expect cleo.get("/people/ann/fields/grade/history").json_at("edits") == "[]"

    expect enter(cleo, [set("ann", "grade", "2026-01-01..", "7")]).status() == 201
    expect anns_values(cleo) == `{"deks":"A1","grade":7,"old_grade":"seven"}`
    expect anns_values(cleo, "2025-06-01") == `{"deks":"A1","old_grade":"seven"}`
  })
}

test "two fields can trade names by way of a third" {
  with_server(() => {
    (admin, _) = office_with_a_slip()
    for (name, new_name) in [("deks", "spare"), ("grade", "deks"), ("spare", "grade")] {
      expect rename(admin, name, new_name).status() == 200
    }

    expect anns_values(admin) == `{"deks":"seven","grade":"A1"}`
    fields = admin.get("/fields")
    expect names(fields) == ["employed", "boss", "deks", "grade"]
    expect fields.json_at("fields.2.unique") == "false"
      and fields.json_at("fields.3.unique") == "true"
  })
}

test "a rename needs an administrator, a plain name that's free, and a field that isn't built in" {
  with_server(() => {
    (admin, cleo) = office_with_a_slip()
    (fields, saved) = (admin.get("/fields").json_at("fields"), stored_rows())
    for sent in [`"Desk"`, `""`, "null", "7", json.quote("a".repeat(65))] {
      reply = admin.patch("/fields/deks", "\{\"name\":{sent}}")
      expect reply.status() == 400 and reply.text_at("field") == "name"
    }

    for (name, new_name, code) in [
      ("deks", "grade", "field_exists"),
      ("deks", "employed", "field_exists"),
      ("employed", "active", "built_in"),
      ("employed", "grade", "built_in"),
      ("employed", "employed", "built_in"),
    ] {
      reply = rename(admin, name, new_name)
      expect reply.status() == 409 and reply.text_at("error") == code
    }

    expect rename(cleo, "deks", "desk").status() == 403
    expect stored_rows() == saved

    expect rename(admin, "deks", "deks").status() == 200
    expect admin.get("/fields").json_at("fields") == fields
  })
}

test "a name and marks are saved together, or not at all" {
  with_server(() => {
    (admin, cleo) = office_with_a_slip()
    expect enter(cleo, [set("bo", "employed", "2025-01-01..", "true")]).status() == 201
    fields = admin.get("/fields").json_at("fields")
    expect outcome(admin.patch("/fields/grade", `{"name":"band","required":true}`))
      == "missing_value grade 2025-01-01 bo"
    expect admin.patch("/fields/grade", `{"name":"band","reporting_line":true}`).status() == 400
    expect admin.patch("/fields/grade", `{"name":"boss","required":true}`).text_at("error")
      == "field_exists"
    expect admin.get("/fields").json_at("fields") == fields

    amended = admin.patch("/fields/grade", `{"name":"band","unique":true}`)
    recorded_at = time.parse(amended.text_at("recorded_at")) else panic("it's a time")
    expect admin.get("/fields?known_at={recorded_at - 1us}").json_at("fields") == fields
    after = admin.get("/fields?known_at={recorded_at}")
    expect names(after) == ["employed", "band", "boss", "deks"]
    expect after.json_at("fields.1.unique") == "true"
  })
}

fn answers(client: TestClient, known_at: Str) -> List<Text> {
  known = "known_at={known_at}"
  var bodies = List<Text>()
  for path in ["/fields", "/people", "/people/ann", "/history"] {
    bodies.push(client.get("{path}?{known}").body)
  }

  for name in ["deks", "desk"] {
    bodies.push(client.get("/people/ann/fields/{name}?{known}").body)
    bodies.push(client.get("/people/ann/fields/{name}/history?limit=1&{known}").body)
    bodies.push(ask(client, "on=2026-01-01&{known}", [when(name, "is", `"b1"`)]).body)
  }

  bodies
}

test "an answer about a time before a rename stands, even once the name is used again" {
  with_server(() => {
    (admin, _) = office_with_a_slip()
    known_at = admin.get("/fields").text_at("known_at")
    earlier = answers(admin, known_at)
    expect rename(admin, "deks", "desk").status() == 200
    expect answers(admin, known_at) == earlier

    expect admin.post("/fields", `{"name":"deks","kind":"number"}`).status() == 201
    expect enter(admin, [set("ann", "deks", "2025-01-01..", "1")]).status() == 201
    expect answers(admin, known_at) == earlier
  })
}

test "whatever fails, one field gets a name that several want, and an edit stays with its field" {
  with_server(() => {
    (admin, cleo) = office_with_a_slip()
    replies = simulate(() => tasks.map_index(4, at => match at {
      0 => admin.patch("/fields/deks", `{"name":"desk","unique":false}`)
      1 => rename(admin, "grade", "desk")
      2 => admin.post("/fields", `{"name":"desk","kind":"text"}`)
      else => enter(cleo, [set("ann", "deks", "2026-01-01..", `"A3"`)])
    }))

    fields = admin.get("/fields")
    winner = ["boss desk grade", "boss deks desk", "boss deks desk grade", "boss deks grade"].find(
      names(fields)[1..].join(" ")
    ) else panic("at most one of them has the name")
    for at in 0..3 {
      expect at == winner or replies[at].end is not :status(200 | 201)
    }

    expect fields.json_at("fields.2.unique") == "{winner != 0}"

    desk =
      admin.get("/people/ann?on=2026-01-01").text_at("values.{fields.text_at("fields.2.name")}")
    is_edited = admin.get("/history").int_at("edits.size") == 6
    expect desk == if is_edited { "A3" } else { "A1" }
    expect is_edited or replies[3].end is not :status(201)
  })
}

// Helpers for tests that run the real server on a simulated network, disk and clock. The clock
// starts on 2027-03-01, just after 09:00.
import json
import server/scenarios { Reply, TestClient, anonymous, as_user, checkpoint }
import ./main

pub fn with_server(scene: fn()) {
  scenarios.run(main.main, settings: ["ADMIN_NAME=admin", "ADMIN_PASSWORD=admin password"], scene)
}

// Returns the time on the server's clock.
pub fn now() -> Moment { Moment.from_ms(checkpoint().at) }

pub fn try_login(name: Str) -> Reply {
  sent = name.percent_encode()
  anonymous().post("/login", "name={sent}&password={sent}+password", :form)
}

pub fn signed_in(name: Str) -> TestClient { as_user(name).with_login(try_login(name)) }

// Has the first administrator create an account, and logs in to it.
pub fn new_account(name: Str, role: Str) -> TestClient {
  body = json.object().put("name", name).put("password", "{name} password").put("role", role)
  expect signed_in("admin").post("/accounts", body.finish()).status() == 201
  signed_in(name)
}

// Returns an administrator's client, after defining these fields, each a name and a kind, and
// adding empty records for ann, bo and cy.
pub fn open_office(fields: [(Str, Str)]) -> TestClient {
  admin = signed_in("admin")
  for (name, kind) in fields { define(admin, name, kind) }
  expect hire(admin, ["ann", "bo", "cy"], []).status() == 201
  admin
}

// Returns an administrator's client, for an office in which `desk` is a unique text, `grade` is a
// number, and `manager` and `mentor` are reporting lines. From 2025, Ann has desk A1, Bo's manager
// is Ann, and Cy's is Bo.
pub fn open_marked_office() -> TestClient {
  admin = open_office([("grade", "number")])
  for defined in [
    `{"name":"desk","kind":"text","unique":true}`,
    `{"name":"manager","kind":"person","reporting_line":true}`,
    `{"name":"mentor","kind":"person","reporting_line":true}`,
  ] {
    expect admin.post("/fields", defined).status() == 201
  }

  expect enter(admin, [
    set("ann", "desk", "2025-01-01..", `"A1"`),
    set("bo", "manager", "2025-01-01..", `"ann"`),
    set("cy", "manager", "2025-01-01..", `"bo"`),
  ]).status() == 201
  admin
}

fn define(admin: TestClient, name: Str, kind: Str) {
  body = json.object().put("name", name).put("kind", kind).finish()
  expect admin.post("/fields", body).status() == 201
}

pub fn rename(admin: TestClient, name: Str, new_name: Str) -> Reply {
  admin.patch("/fields/{name}", json.object().put("name", new_name).finish())
}

// Returns the JSON of an edit. `days` is "FROM..THROUGH", or "FROM.." for no end, and `value` is
// JSON.
pub fn set(person: Str, field: Str, days: Str, value: Str) -> Text {
  (from, rest) = days.cut_text("..")
  through = if rest is some(last) and not last.is_empty() { json.quote(last) } else { "null" }
  edit_json(person, field, from, "\"through\":{through}", value)
}

// The same, for an edit that stops before the next change.
pub fn set_until_next_change(person: Str, field: Str, from: Str, value: Str) -> Text {
  edit_json(person, field, from, `"until_next_change":true`, value)
}

// `end` has the JSON members that say where the edit ends.
pub fn edit_json(person: Str, field: Str, from: Str, end: Str, value: Str) -> Text {
  about = "\"person\":{json.quote(person)},\"field\":{json.quote(field)}"
  "\{{about},\"from\":{json.quote(from)},{end},\"value\":{value}}"
}

pub fn hire(clerk: TestClient, new_people: [Text], edits: [Text]) -> Reply {
  clerk.post(
    "/changes",
    "\{\"new_people\":{json.encode(copy new_people)},\"edits\":[{edits.join(",")}]}",
  )
}

pub fn enter(clerk: TestClient, edits: [Text]) -> Reply { hire(clerk, [], edits) }

// Returns the JSON of a search's condition. `operand` is JSON.
pub fn when(name: Str, test: Str, operand: Str) -> Text {
  "\{\"field\":\"{name}\",\"{test}\":{operand}}"
}

pub fn search_json(conditions: [Text]) -> Text { "\{\"where\":[{conditions.join(",")}]}" }

// Sends a search. `query` is the part of its address after the question mark.
pub fn ask(client: TestClient, query: Str, conditions: [Text]) -> Reply {
  client.post("/search?{query}", search_json(conditions))
}

// Returns the periods in a timeline's reply, each as "FROM..THROUGH VALUE".
pub fn periods(reply: Reply) -> List<Text> {
  List.filled_by(reply.int_at("periods.size"), at => {
    (from, through) = (reply.text_at("periods.{at}.from"), reply.json_at("periods.{at}.through"))
    "{from}..{if through == "null" { "" } else { through.trim_chars(`"`) }} {reply.json_at("periods.{at}.value")}"
  })
}

// Returns "ok" for a write that was accepted, or else "ERROR FIELD DAY PEOPLE" for a broken rule.
pub fn outcome(reply: Reply) -> Text {
  if reply.status() is 200 | 201 { return "ok" }

  expect reply.status() == 409
  people = List.filled_by(reply.int_at("people.size"), at => reply.text_at("people.{at}"))
  "{reply.text_at("error")} {reply.text_at("field_name")} {reply.text_at("on")} {people.join(",")}"
}

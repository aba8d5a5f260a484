import time
import server/scenarios {
  Reply, TestClient, anonymous, day, move_clock, served_routes, stored_rows,
}
import ./office { enter, new_account, open_office, search_json, set, when, with_server }

with scenarios

test "a misspelled question is refused, and a change with an unknown option isn't saved" {
  with_server(() => {
    admin = open_office([("desk", "text")])
    for (path, name) in [
      ("/people/ann?known_date=2020-01-01", "known_date"),
      ("/history?on=2025-01-01", "on"),
      ("/people/ann?on=", "on"),
      ("/people?cursor=zz", "cursor"),
    ] {
      reply = admin.get(path)
      expect reply.status() == 400 and reply.text_at("field") == name
      expect anonymous().get(path).status() == 401
    }

    (path, change) =
      ("/changes?dry_run=true", "\{\"edits\":[{set("ann", "desk", "2025-01-01..", `"D 1"`)}]}")
    reply = admin.post(path, change)
    expect reply.status() == 400 and reply.text_at("field") == "dry_run"
    expect anonymous().post(path, change).status() == 401
    expect new_account("aldo", "auditor").post(path, change).status() == 403
    expect admin.get("/history").int_at("edits.size") == 0

    expect admin.get("/people?cursor=&limit=1&on=2025-01-01").json_at("people")
      == `[{"id":"ann","values":{}}]`
  })
}

// The query names that README.md gives each route. A route that isn't here takes none.
table names_taken(route: Str) -> Str {
  "GET /fields"                          => "known_on known_at"
  "GET /people"                          => "known_on known_at on cursor limit"
  "GET /people/:id"                      => "known_on known_at on"
  "GET /people/:id/fields/:name"         => "known_on known_at"
  "GET /people/:id/fields/:name/history" => "known_on known_at cursor limit"
  "GET /history"                         => "known_on known_at cursor limit"
  "POST /search"                         => "known_on known_at on from through cursor limit"
  else                                   => ""
}

// Ann and Bo each have three edits to their desks, and it's now the next day.
fn office_with_history() -> TestClient {
  admin = open_office([("desk", "text")])
  for desk in [`"A"`, `"B"`, `"C"`] {
    edits = ["ann", "bo"].map(id => set(id, "desk", "2025-01-01..", desk))
    expect enter(admin, edits).status() == 201
  }

  move_clock(day)
  admin
}

fn body_for(method: Str, target: Str) -> Text {
  if target.starts_with("/search") { return search_json([when("employed", "is", "null")]) }
  if method == "GET" { "" } else { "\{}" }
}

// Expects a 400 about this name, and that nothing is saved, not even a seal.
fn expect_refusal(client: TestClient, method: Str, target: Str, name: Str) {
  saved = stored_rows()
  reply = client.call(method, target, body_for(method, target))
  expect reply.status() == 400 and reply.text_at("field") == name
  expect stored_rows() == saved
}

test "every route refuses each name that it doesn't take, and each value that it can't read" {
  with_server(() => {
    (admin, auditor) = (office_with_history(), new_account("aldo", "auditor"))
    expect admin.get("/healthz?probe=1").status() == 200
    for (method, pattern) in served_routes() {
      if pattern == "/healthz" { continue }

      path = pattern.replace(":id", "ann").replace(":name", "desk")
      taken = names_taken("{method} {pattern}").words().list()
      for name in [
        "known_on", "known_at", "on", "from", "through", "cursor", "limit", "known_date", "ON",
        "on[]", "id",
      ] {
        // This asks about a time that isn't sealed yet.
        other = if taken.has("known_on") and not name.starts_with("known_") {
          "known_on=2027-03-01&"
        } else {
          ""
        }

        values: List<Text> = if not taken.has(name) {
          ["=2025-01-01", "=1", "=", ""]
        } else if name == "cursor" {
          ["=zz"]
        } else {
          ["=zz", "=", ""]
        }

        for value in values {
          expect_refusal(admin, method, "{path}?{other}{name.percent_encode()}{value}", name)
        }
      }

      if pattern != "/login" {
        expect anonymous().call(method, "{path}?x=1", "").status() == 401
      }

      if method != "GET" and pattern is not "/login" | "/logout" | "/password" | "/search" {
        expect auditor.call(method, "{path}?x=1", "\{}").status() == 403
      }
    }
  })
}

const lists: List<Text> = [
  "/people", "/history", "/people/ann/fields/desk/history", "/people/bo/fields/desk/history",
  "/search",
]

fn method_for(list: Str) -> Str {
  if list == "/search" { "POST" } else { "GET" }
}

fn get_page(client: TestClient, list: Str, options: Str) -> Reply {
  client.call(method_for(list), "{list}?{options}", body_for(method_for(list), list))
}

test "a list takes each cursor that it gave, at any time of knowledge, and no other" {
  (list, limit) = (each(lists), each(1, 2))
  with_server(() => {
    admin = office_with_history()
    cursor = get_page(admin, list, "limit={limit}").text_at("next")
    for other in lists {
      if other != list {
        expect_refusal(admin, method_for(other), "{other}?cursor={cursor}", "cursor")
      }
    }

    for at in 1..cursor.size {
      mistyped = "{cursor[..at - 1]}{if cursor[at - 1] == 'x' { "y" } else { "x" }}{cursor[at..]}"
      for damaged in [cursor[..at], cursor[at..], mistyped] {
        expect_refusal(admin, method_for(list), "{list}?cursor={damaged}", "cursor")
      }
    }

    // By the first of these times, there were people but no edits.
    first_edit =
      time.parse(admin.get("/history").text_at("edits.0.recorded_at")) else panic("it's a time")
    for known_at in [first_edit - 1us, first_edit, first_edit + 1h] {
      expect get_page(admin, list, "cursor={cursor}&known_at={known_at}").status() == 200
    }
  })
}

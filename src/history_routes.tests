import tasks
import server/scenarios { Reply, TestClient, set_disk_fault, stored_rows, wait }
import ./office { enter, new_account, now, open_office, rename, set, with_server }

with scenarios

fn values(reply: Reply) -> List<Text> {
  List.filled_by(reply.int_at("edits.size"), at => reply.json_at("edits.{at}.value"))
}

test "the history says who entered each edit, when and why" {
  with_server(() => {
    admin = open_office([("salary", "number")])
    body = """
      \{ "reason": "unpaid leave",
        "edits": [\{ "person": "ann", "field": "salary", "from": "2027-01-01", "value": null }] }
      """
    recorded_at = new_account("cleo", "clerk").post("/changes", body).text_at("recorded_at")
    expect admin.get("/history").json_at("edits")
      == `[{"recorded_at":"`
        + recorded_at
        + `","by":"cleo","reason":"unpaid leave","person":"ann","field":"salary",`
        + `"from":"2027-01-01","through":null,"value":null}]`
  })
}

test "the history keeps what was corrected, in order, in pages, and as it was known" {
  with_server(() => {
    admin = open_office([("salary", "number")])
    days = "2027-01-01.."
    first = enter(admin, [set("bo", "salary", days, "1"), set("ann", "salary", days, "2")])
    _ = enter(admin, [set("ann", "salary", days, "3"), set("ann", "salary", days, "4")])

    for (path, all, earlier) in [
      ("/history", "1 2 3 4", "1 2"),
      ("/people/ann/fields/salary/history", "2 3 4", "2"),
    ] {
      page = admin.get("{path}?limit=2")
      rest = admin.get("{path}?limit=2&cursor={page.text_at("next")}")
      expect (values(page) + values(rest)).join(" ") == all and rest.json_at("next") == "null"
      expect values(admin.get("{path}?known_at={first.text_at("recorded_at")}")).join(" ")
        == earlier
    }

    expect admin.get("/people/di/fields/salary/history").status() == 404
    expect admin.get("/people/ann/fields/desk/history").status() == 404
  })
}

fn anns_history(client: TestClient, name: Str, options: Str) -> Reply {
  client.get("/people/ann/fields/{name}/history?{options}")
}

// Returns an administrator's client, and the first of two pages of the history of Ann's `pay`.
fn office_in_mid_history() -> (TestClient, Reply) {
  admin = open_office([("pay", "number"), ("bonus", "number")])
  for (name, value) in [("pay", "1"), ("pay", "2"), ("bonus", "3"), ("bonus", "4")] {
    expect enter(admin, [set("ann", name, "2027-01-01..", value)]).status() == 201
  }

  (admin, anns_history(admin, "pay", "limit=1"))
}

test "a cursor stays with its field through a rename, and not with the name" {
  with_server(() => {
    (admin, page) = office_in_mid_history()
    (cursor, then) = ("cursor={page.text_at("next")}", "known_at={page.text_at("known_at")}")
    _ = rename(admin, "pay", "salary")
    _ = rename(admin, "bonus", "pay")
    expect values(anns_history(admin, "salary", cursor)) == ["2"]
    expect values(anns_history(admin, "pay", "{cursor}&{then}")) == ["2"]

    wait(1s)
    saved = stored_rows()
    for known in ["", "known_at={now()}"] {
      expect anns_history(admin, "pay", "{cursor}&{known}").text_at("field") == "cursor"
    }

    expect stored_rows() == saved
  })
}

test "a cursor is refused if its name goes to another field while the read waits" {
  with_server(() => {
    (admin, page) = office_in_mid_history()
    set_disk_fault(:slow(5s))
    options = "cursor={page.text_at("next")}&known_at={now() + 1s}"
    (_, _, reply) = tasks.all(
      () => rename(admin, "pay", "salary"),
      () => {
        wait(100ms)
        rename(admin, "bonus", "pay")
      },
      () => {
        wait(2s)
        anns_history(admin, "pay", options)
      },
    )

    expect reply.status() == 400 and reply.text_at("field") == "cursor"
  })
}

import server/scenarios { Reply }
import ./office { enter, new_account, open_office, set, with_server }

with scenarios

fn values(reply: Reply) -> List<Text> {
  List.filled_by(reply.int_at("edits.size"), at => reply.json_at("edits.{at}.value"))
}

test "the history says who entered each edit, when and why" {
  with_server(() => {
    admin = open_office([("salary", "number")])
    body = """
      \{ "reason": "unpaid leave",
        "edits": [\{ "person": "ann", "field": "salary", "from": "2027-01-01", "value": null }] }
      """
    recorded_at = new_account("cleo", "clerk").post("/changes", body).text_at("recorded_at")
    expect admin.get("/history").json_at("edits")
      == `[{"recorded_at":"`
        + recorded_at
        + `","by":"cleo","reason":"unpaid leave","person":"ann","field":"salary",`
        + `"from":"2027-01-01","through":null,"value":null}]`
  })
}

test "the history keeps what was corrected, in order, in pages, and as it was known" {
  with_server(() => {
    admin = open_office([("salary", "number")])
    days = "2027-01-01.."
    first = enter(admin, [set("bo", "salary", days, "1"), set("ann", "salary", days, "2")])
    _ = enter(admin, [set("ann", "salary", days, "3"), set("ann", "salary", days, "4")])

    for (path, all, earlier) in [
      ("/history", "1 2 3 4", "1 2"),
      ("/people/ann/fields/salary/history", "2 3 4", "2"),
    ] {
      page = admin.get("{path}?limit=2")
      rest = admin.get("{path}?limit=2&cursor={page.text_at("next")}")
      expect (values(page) + values(rest)).join(" ") == all and rest.json_at("next") == "null"
      expect values(admin.get("{path}?known_at={first.text_at("recorded_at")}")).join(" ")
        == earlier
    }

    expect admin.get("/people/di/fields/salary/history").status() == 404
    expect admin.get("/people/ann/fields/desk/history").status() == 404
  })
}

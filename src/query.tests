import server/scenarios { anonymous }
import ./office { new_account, open_office, set, with_server }

with scenarios

test "a misspelled question is refused, and a change with an unknown option isn't saved" {
  with_server(() => {
    admin = open_office([("desk", "text")])
    for (path, name) in [
      ("/people/ann?known_date=2020-01-01", "known_date"),
      ("/history?on=2025-01-01", "on"),
      ("/people/ann?on=", "on"),
      ("/people?cursor=zz", "cursor"),
    ] {
      reply = admin.get(path)
      expect reply.status() == 400 and reply.text_at("field") == name
      expect anonymous().get(path).status() == 401
    }

    (path, change) =
      ("/changes?dry_run=true", "\{\"edits\":[{set("ann", "desk", "2025-01-01..", `"D 1"`)}]}")
    reply = admin.post(path, change)
    expect reply.status() == 400 and reply.text_at("field") == "dry_run"
    expect anonymous().post(path, change).status() == 401
    expect new_account("aldo", "auditor").post(path, change).status() == 403
    expect admin.get("/history").int_at("edits.size") == 0

    expect admin.get("/people?cursor=&limit=1&on=2025-01-01").json_at("people")
      == `[{"id":"ann","values":{}}]`
  })
}

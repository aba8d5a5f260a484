import server/scenarios { anonymous, kill, start }
import ./office { signed_in, with_server }

with scenarios

test "a field is defined once, and survives a crash" {
  with_server(() => {
    admin = signed_in("admin")
    salary = `{"name":"salary","kind":"number"}`
    expect anonymous().post("/fields", salary).status() == 401
    expect admin.post("/fields", salary).status() == 201

    kill()
    start([])
    expect admin.post("/fields", salary).text_at("error") == "field_exists"
  })
}

test "a field needs a plain name and a known kind" {
  with_server(() => {
    admin = signed_in("admin")
    for body in [
      `{"name":"","kind":"text"}`,
      `{"name":"Desk","kind":"text"}`,
      `{"name":"a/b","kind":"text"}`,
      `{"name":"desk","kind":"color"}`,
      `{"name":"desk"}`,
    ] {
      expect admin.post("/fields", body).status() == 400
    }
  })
}

test "fields are listed as they were known, and `employed` is always one" {
  with_server(() => {
    admin = signed_in("admin")
    earlier = admin.post("/fields", `{"name":"salary","kind":"number"}`).text_at("recorded_at")
    _ = admin.post("/fields", `{"name":"desk","kind":"text"}`)
    expect admin.post("/fields", `{"name":"employed","kind":"text"}`).status() == 409

    expect names(admin.get("/fields")) == ["employed", "desk", "salary"]
    expect names(admin.get("/fields?known_at={earlier}")) == ["employed", "salary"]
    expect admin.get("/fields").text_at("fields.0.kind") == "boolean"
  })
}

fn names(reply: scenarios.Reply) -> List<Text> {
  List.filled_by(reply.int_at("fields.size"), at => reply.text_at("fields.{at}.name"))
}

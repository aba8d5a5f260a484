import server/scenarios { anonymous, kill, start }
import ./office { signed_in, with_server }

with scenarios

test "a field is defined once, and survives a crash" {
  with_server(() => {
    admin = signed_in("admin")
    salary = `{"name":"salary","kind":"number"}`
    expect anonymous().post("/fields", salary).status() == 401
    expect admin.post("/fields", salary).status() == 201

    kill()
    start([])
    expect admin.post("/fields", salary).text_at("error") == "field_exists"
  })
}

test "a field needs a plain name and a known kind" {
  with_server(() => {
    admin = signed_in("admin")
    for body in [
      `{"name":"","kind":"text"}`,
      `{"name":"Desk","kind":"text"}`,
      `{"name":"a/b","kind":"text"}`,
      `{"name":"desk","kind":"color"}`,
      `{"name":"desk"}`,
    ] {
      expect admin.post("/fields", body).status() == 400
    }
  })
}

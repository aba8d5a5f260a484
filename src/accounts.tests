import json
import tasks
import server/scenarios { anonymous, kill, start }
import ./office {
  enter, try_login, new_account, open_marked_office, open_office, set, signed_in, with_server,
}

with scenarios

const desk = `{"name":"desk","kind":"text"}`

test "only an administrator manages accounts and defines fields" {
  with_server(() => {
    eve = `{"name":"eve","password":"eve password","role":"administrator"}`
    for client in [new_account("cleo", "clerk"), new_account("aldo", "auditor")] {
      expect client.post("/accounts", eve).status() == 403
      expect client.patch("/accounts/cleo", `{"role":"administrator"}`).status() == 403
      expect client.post("/fields", desk).status() == 403
    }

    expect anonymous().post("/accounts", eve).status() == 401
    expect new_account("ada", "administrator").post("/fields", desk).status() == 201
  })
}

test "a new role applies at once" {
  with_server(() => {
    (admin, cleo) = (signed_in("admin"), new_account("cleo", "clerk"))
    expect admin.patch("/accounts/cleo", `{"role":"administrator"}`).body
      == `{"name":"cleo","role":"administrator","disabled":false}`
    expect cleo.post("/fields", desk).status() == 201
    expect admin.patch("/accounts/nobody", `{"role":"clerk"}`).status() == 404
  })
}

test "a disabled account is shut out until it's enabled" {
  with_server(() => {
    (admin, cleo) = (signed_in("admin"), new_account("cleo", "clerk"))
    login = `{"name":"cleo","password":"cleo password"}`
    expect admin.patch("/accounts/cleo", `{"disabled":true}`).body
      == `{"name":"cleo","role":"clerk","disabled":true}`
    expect cleo.post("/fields", desk).status() == 401
    expect anonymous().post("/login", login).status() == 403

    expect admin.patch("/accounts/cleo", `{"disabled":false}`).status() == 200
    expect anonymous().post("/login", login).status() == 200
  })
}

test "logging out ends just that session, even after a restart" {
  with_server(() => {
    (first, second) = (open_marked_office(), signed_in("admin"))
    expect second.post("/logout", "").status() == 204
    for _ in 0..2 {
      expect second.get("/fields").status() == 401 and first.get("/fields").status() == 200
      kill()
      start([])
    }
  })
}

test "a new password replaces the one that the administrator chose" {
  with_server(() => {
    cleo = new_account("cleo", "clerk")
    change = `{"password":"cleo password","new_password":"known only to cleo"}`
    expect cleo.post("/password", change).status() == 200
    expect anonymous().post("/login", `{"name":"cleo","password":"cleo password"}`).status() == 401
    expect anonymous().post("/login", `{"name":"cleo","password":"known only to cleo"}`).status()
      == 200
  })
}

test "when two administrators shut each other out at once, one remains" {
  with_server(() => {
    (admin, ada) = (signed_in("admin"), new_account("ada", "administrator"))
    disable = `{"disabled":true}`
    expect ada.patch("/accounts/ada", disable).text_at("error") == "own_account"

    (first, second) = simulate(
      only: [],
      () => tasks.all(
        () => admin.patch("/accounts/ada", disable).status(),
        () => ada.patch("/accounts/admin", disable).status(),
      ),
    )
    expect [first, second].sorted() == [200, 401]
  })
}

test "an account that's named by an email address can be demoted and shut out" {
  with_server(() => {
    (admin, cleo) = (open_office([]), new_account("cleo@example.com", "clerk"))
    hired = [set("ann", "employed", "2025-01-01..", "true")]
    expect enter(cleo, hired).status() == 201

    expect admin.patch("/accounts/cleo@example.com", `{"role":"auditor"}`).status() == 200
    expect enter(cleo, hired).status() == 403

    expect admin.patch("/accounts/CLEO%40example.com", `{"disabled":true}`).status() == 200
    for _ in 0..2 {
      expect cleo.get("/fields").status() == 401
      refused = try_login("cleo@example.com")
      expect refused.status() == 403 and refused.text_at("error") == "shut_out"
      kill()
      start([])
    }

    expect admin.patch("/accounts/cleo@example.com", `{"disabled":false}`).status() == 200
    expect try_login("cleo@example.com").status() == 200
    expect admin.get("/history").text_at("edits.0.by") == "cleo@example.com"
    expect admin.patch("/accounts/nobody@example.com", `{"disabled":true}`).status() == 404
  })
}

test "whatever an account's name, another administrator can change it, and its owner can't" {
  name = each(
    "a@b",
    "cleo@",
    "@cleo",
    "a+b@example.com",
    "Zoë@Müller.de",
    `"a b"@example.com`,
    "a%2f?#;\\@example.com",
    "...",
    "cleo*",
    "İß",
    "x".repeat(52) + "@example.com",
  )

  with_server(() => {
    (admin, owner) = (signed_in("admin"), new_account(name, "administrator"))
    path = "/accounts/{name.upper_ascii().percent_encode()}"
    expect owner.patch(path, `{"disabled":true}`).text_at("error") == "own_account"

    expect admin.patch(path, `{"role":"clerk"}`).text_at("name") == name
    expect owner.post("/fields", desk).status() == 403
    expect admin.patch(path, `{"disabled":true}`).status() == 200
    expect owner.get("/fields").status() == 401
  })
}

test "a name that no path could reach is refused" {
  with_server(() => {
    admin = signed_in("admin")
    for name in ["", ".", "..", "a/b", "a/b@example.com"] {
      body = json.object().put("name", name).put("password", "a long password").put("role", "clerk")
      expect admin.post("/accounts", body.finish()).status() == 400
    }
  })
}

import tasks
import server/scenarios { anonymous }
import ./office { signed_in, new_account, with_server }

with scenarios

const desk = `{"name":"desk","kind":"text"}`

test "only an administrator manages accounts and defines fields" {
  with_server(() => {
    eve = `{"name":"eve","password":"eve password","role":"administrator"}`
    for client in [new_account("cleo", "clerk"), new_account("aldo", "auditor")] {
      expect client.post("/accounts", eve).status() == 403
      expect client.patch("/accounts/cleo", `{"role":"administrator"}`).status() == 403
      expect client.post("/fields", desk).status() == 403
    }

    expect anonymous().post("/accounts", eve).status() == 401
    expect new_account("ada", "administrator").post("/fields", desk).status() == 201
  })
}

test "a new role applies at once" {
  with_server(() => {
    (admin, cleo) = (signed_in("admin"), new_account("cleo", "clerk"))
    expect admin.patch("/accounts/cleo", `{"role":"administrator"}`).body
      == `{"name":"cleo","role":"administrator","disabled":false}`
    expect cleo.post("/fields", desk).status() == 201
    expect admin.patch("/accounts/nobody", `{"role":"clerk"}`).status() == 404
  })
}

test "a disabled account is shut out until it's enabled" {
  with_server(() => {
    (admin, cleo) = (signed_in("admin"), new_account("cleo", "clerk"))
    login = `{"name":"cleo","password":"cleo password"}`
    expect admin.patch("/accounts/cleo", `{"disabled":true}`).body
      == `{"name":"cleo","role":"clerk","disabled":true}`
    expect cleo.post("/fields", desk).status() == 401
    expect anonymous().post("/login", login).status() == 403

    expect admin.patch("/accounts/cleo", `{"disabled":false}`).status() == 200
    expect anonymous().post("/login", login).status() == 200
  })
}

test "a new password replaces the one that the administrator chose" {
  with_server(() => {
    cleo = new_account("cleo", "clerk")
    change = `{"password":"cleo password","new_password":"known only to cleo"}`
    expect cleo.post("/password", change).status() == 200
    expect anonymous().post("/login", `{"name":"cleo","password":"cleo password"}`).status() == 401
    expect anonymous().post("/login", `{"name":"cleo","password":"known only to cleo"}`).status()
      == 200
  })
}

test "when two administrators shut each other out at once, one remains" {
  with_server(() => {
    (admin, ada) = (signed_in("admin"), new_account("ada", "administrator"))
    disable = `{"disabled":true}`
    expect ada.patch("/accounts/ada", disable).text_at("error") == "own_account"

    (first, second) = simulate(
      only: [],
      () => tasks.all(
        () => admin.patch("/accounts/ada", disable).status(),
        () => ada.patch("/accounts/admin", disable).status(),
      ),
    )
    expect [first, second].sorted() == [200, 401]
  })
}

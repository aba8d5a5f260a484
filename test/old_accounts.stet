// Starts the built server on golden/email_account, in which an earlier program made the
// administrator eve@example.com by `POST /accounts`.
import error
import exec
import io
import web
import ./built_server

const saved = embed "golden/email_account/"

// `expected` is the status, and then a refusal's code.
fn expect_reply(api: web.Client, method: Literal, path: Url, body: Literal, expected: Str) {
  :response(response) =
    api.send(path, web.Request { method, body: :json(body) }) else panic("there was no response")
  got = "{response.status} {response.json().at("error").opt_text() else ""}"
  if got.trim() != expected { fail error.other("expected {expected}, and got {got}") }
}

fn main() {
  io.make_folders("data")
  for (name, bytes) in saved { io.save("data/{name}", bytes) }
  server = built_server.start()
  (admin, eve) = (built_server.sign_in(), built_server.sign_in("eve@example.com"))

  expect_reply(eve, "PATCH", "/accounts/eve@example.com", `{"disabled":true}`, "403 own_account")
  expect_reply(admin, "PATCH", "/accounts/eve@example.com", `{"disabled":true}`, "200")
  expect_reply(eve, "PATCH", "/accounts/admin", `{"disabled":true}`, "401 bad_key")
  login: Literal = `{"name":"eve@example.com","password":"a long password"}`
  expect_reply(admin, "POST", "/login", login, "403 shut_out")

  if exec.stop(server, :term, 10s) is not :exited(0) { panic("the server didn't stop cleanly") }
}

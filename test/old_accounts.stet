// Starts the built server on golden/email_account, in which an earlier program made the
// administrator eve@example.com by `POST /accounts`.
import ./built_server
import ./requests { expect_outcome }

const saved = embed "golden/email_account/"

fn main() {
  server = built_server.start_on(saved)
  (admin, eve) = (built_server.sign_in(), built_server.sign_in("eve@example.com"))

  expect_outcome(eve, "PATCH", "/accounts/eve@example.com", `{"disabled":true}`, "403 own_account")
  expect_outcome(admin, "PATCH", "/accounts/eve@example.com", `{"disabled":true}`, "200")
  expect_outcome(eve, "PATCH", "/accounts/admin", `{"disabled":true}`, "401 bad_key")
  login: Literal = `{"name":"eve@example.com","password":"a long password"}`
  expect_outcome(admin, "POST", "/login", login, "403 shut_out")

  built_server.stop(server)
}

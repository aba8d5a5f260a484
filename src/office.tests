// Helpers for tests that run the real server on a simulated network, disk and clock. The clock
// starts on 2027-03-01, just after 09:00.
import json
import server/scenarios { TestClient, anonymous, as_user }
import ./main

pub fn with_server(scene: fn()) {
  scenarios.run(main.main, settings: ["ADMIN_NAME=admin", "ADMIN_PASSWORD=admin password"], scene)
}

pub fn signed_in(name: Str) -> TestClient {
  as_user(name)
    .with_login(anonymous().post("/login", "name={name}&password={name}+password", :form))
}

// Has the first administrator create an account, and logs in to it.
pub fn new_account(name: Str, role: Str) -> TestClient {
  body = json.object().put("name", name).put("password", "{name} password").put("role", role)
  expect signed_in("admin").post("/accounts", body.finish()).status() == 201
  signed_in(name)
}

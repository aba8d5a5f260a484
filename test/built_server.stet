// How the scripts start and stop the server. Each is run in an empty folder, with the program's
// path in PROGRAM, a free port in PORT, and its address in URL.
import exec
import io
import json { Json }
import settings
import web

// Starts the server, and waits until it says that it's ready.
pub fn start() -> exec.Child {
  program = settings.program("PROGRAM") else panic("PROGRAM isn't set")
  options = exec.Start {
    output: :pipe,
    error: :inherit,
    overrides: exec.any_environment(),
    settings: [
      exec.EnvVar { name: "ADMIN_NAME", value: "admin" },
      exec.EnvVar { name: "ADMIN_PASSWORD", value: "a long password" },
    ],
  }

  :started(server) = exec.start(program, options) else panic("the server didn't start")
  if Exec.stream(server, :output)?.next() is none { panic("the server didn't start") }
  server
}

// Starts it on the files that an earlier program saved, each with its name.
pub fn start_on(saved: [(Str, [u8])]) -> exec.Child {
  io.make_folders("data")
  for (name, bytes) in saved { io.save("data/{name}", bytes) }
  start()
}

pub fn stop(take server: exec.Child) {
  if exec.stop(server, :term, 10s) is not :exited(0) { panic("the server didn't stop cleanly") }
}

data Session is Json { token: Text }

// Returns an account's client. Every account has the same password.
pub fn sign_in(name: Str = "admin") -> web.Client {
  url = settings.url("URL") else panic("URL isn't set")
  var api = web.Client { site: web.site(url), timeout: 60s }
  login = json.object().put("name", name).put("password", "a long password").finish()
  token = api.post_json<Session>("/login", login).token
  api.auth = web.bearer_from_secret(copy token, url)
  api
}

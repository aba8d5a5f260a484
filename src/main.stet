// A service for staff records whose values have effective dates. NOTES.md lists its rules.
//
// - period, value, field, change and violation are the vocabulary.
// - timeline holds the values of one person's field over all days.
// - required, uniqueness and reporting each check one rule, and checks says which of them a change
//   or a mark needs. holdings compares timelines for uniqueness.
// - state stores every edit, and never alters one. Its part snapshot reads them as they were known
//   at some time, value_index looks up who may have a value, and paging has the lists' cursors.
//   names says what each field was called at each time.
// - knowledge makes sure that the time that a read asks about is settled, and clock says how far a
//   clock is believed.
// - search finds people by their values in a snapshot. days is a set of days, and chart works out
//   who is under someone.
// - Four files are only for proofs. meaning says what the rows mean, field_rules states the three
//   rules for a whole office, and validity shows that each kind of change keeps them.
//   search_meaning says what a search should find.
// - accounts and the *_routes modules are the API. access has its roles, query refuses the names
//   that a route doesn't take, and input reads what both a change and a search send. refusals
//   turns every failure and violation into a reply.

import cores
import error
import settings
import system
import server/auth
import server/config
import server/http
import server/members
import server/saved_state
import ./access { Role }
import ./accounts
import ./change_routes
import ./clock_routes
import ./field_routes
import ./history_routes
import ./record_routes
import ./refusals
import ./search_routes
import ./state { database }

fn add_routes(edit router: http.Router<Text>) {
  // A stranger can only log in, or ask whether the server is up.
  claim before http.Router.adds(_, route, _) {
    route.entry is :credential | :staff
      or route.text == "POST /login"
      or route.text == "GET /healthz"
  }

  accounts.add_routes(edit router)
  field_routes.add_routes(edit router)
  change_routes.add_routes(edit router)
  clock_routes.add_routes(edit router)
  record_routes.add_routes(edit router)
  search_routes.add_routes(edit router)
  history_routes.add_routes(edit router)
  router.health("/healthz", () => true)
}

fn sign_in(request: http.SignInRequest) -> auth.SignIn<Text> {
  members.identify_caller(request, database.members())
}

fn error_response(request: http.Request, failure: error.Error) -> http.Response {
  is_read = request.method is "GET" | "HEAD" or search_routes.is_search(request)
  refusals.of_failure(request, is_read, failure)
}

// HOST and PORT say where to listen, and DATA is the folder for the data. ADMIN_NAME and
// ADMIN_PASSWORD make the first administrator.
pub fn main() {
  system.private_file_modes()  // so that this machine's other users can't read what it saves
  host = settings.host("HOST") else "127.0.0.1"
  port = settings.port("PORT") else 8080
  http_config = http.Config { max_body: 65_536, staff_role: Role.administrator.rank }

  // Check the settings first, since opening the data may upgrade it, and that can't be undone.
  http_config.validate(host)
  with saved_state.Store = database.open() {
    members.add_admin_from_env("ADMIN_NAME", "ADMIN_PASSWORD", database, Role.administrator.rank)
    cores.each(config.core_count(port), _ => {
      http.serve(
        host,
        port,
        http_config,
        sign_in,
        error_response,
        add_routes,
        store: database.upkeep(),
      )
    })
  }
}

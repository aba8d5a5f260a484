// Starts the built server on golden/renamed_field, and expects the very pages that an earlier
// program gave for it. Each second page is asked for with that program's cursor.
//
// In that data, `desk` was renamed to `seat`, and then Ann was given another one. Bo's manager is
// Ann, and Cy's is Bo.
import error
import json { Json }
import web
import ./built_server

const saved = embed "golden/renamed_field/"

// There's a line for each of the first two pages of each list.
const replies: Str = embed "golden/renamed_field.replies"

const known_at = "2027-01-07T09:19:23.466Z"

type PagedList = people | history | seat_history | search

fn get_page(api: web.Client, list: PagedList, cursor: Str) -> web.Response {
  match list {
    :people => api.get("/people?on=2026-01-01&known_at={known_at}&limit=1&cursor={cursor}")
    :history => api.get("/history?known_at={known_at}&limit=1&cursor={cursor}")
    :seat_history => {
      api.get("/people/ann/fields/seat/history?known_at={known_at}&limit=1&cursor={cursor}")
    }
    :search => api.post(
      "/search?on=2026-01-01&known_at={known_at}&limit=1&cursor={cursor}",
      :json(`{"where":[{"field":"manager","under":"ann"}]}`),
    )
  }
}

fn expect_page(api: web.Client, list: PagedList, cursor: Str, expected: Str) {
  reply = get_page(api, list, cursor)
  if reply.text() != expected {
    fail error.other("expected {expected}, and got {reply.text()}")
  }
}

data FirstPage is Json { next: Text }

fn main() {
  server = built_server.start_on(saved)
  api = built_server.sign_in()

  pages = replies.lines()
  for at, list in PagedList.all {
    (first, second) = (pages[2 * at], pages[2 * at + 1])
    expect_page(api, list, "", first)
    expect_page(api, list, json.decode<FirstPage>(first).next, second)
  }

  built_server.stop(server)
}

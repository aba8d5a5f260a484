// A check that the built server searches 20,000 staff, with ten years of changes each, in time.
import tasks
import ./built_server
import ./ten_year_office { add_staff, ask, expect_in_time, staff_count }

fn main() {
  server = built_server.start()
  api = built_server.sign_in()
  add_staff(api)

  under_head = `{"field":"manager","under":"p0"}`
  expect_in_time(api, under_head, staff_count - 1)
  expect_in_time(api, `{"field":"mentor","under":"p0"}`, staff_count - 1)
  expect_in_time(api, `{"field":"mentor","under":"p19990"}`, 9)
  most = List.filled(4, `{"field":"dept","is_not":"Nowhere"}`)
    + List.filled(3, `{"field":"salary","at_least":30000}`)
    + List.filled(3, under_head)
  expect_in_time(api, most.join(","), staff_count - 1)

  // Several auditors search at once.
  pages = tasks.map_index(8, _ => ask(api, under_head))
  if pages.any(page => page.total != staff_count - 1) { panic("the total is wrong") }

  // A page reaches past thousands who don't match.
  juniors = `{"field":"mentor","under":"p19699"}`
  first = ask(api, juniors)
  second = ask(api, juniors, first.next else panic("there's a second page"))
  if first.people.size != 200 or second.people.size != 100 or second.next is not none {
    panic("the pages are wrong")
  }

  built_server.stop(server)
}

import tasks
import server/scenarios { TestClient }
import ./office { enter, new_account, open_office, outcome, periods, set, with_server }

with scenarios

fn office_with_managers() -> TestClient {
  admin = open_office([])
  manager = `{"name":"manager","kind":"person","reporting_line":true}`
  expect admin.post("/fields", manager).status() == 201
  admin
}

fn under(person: Str, manager: Str, days: Str) -> Text {
  set(person, "manager", days, "\"{manager}\"")
}

test "nobody is their own manager" {
  with_server(() => {
    expect outcome(enter(office_with_managers(), [under("ann", "ann", "2027-01-01..")]))
      == "reporting_loop manager 2027-01-01 ann"
  })
}

test "a change is refused if it meets scheduled ones in a loop, even for one day" {
  with_server(() => {
    admin = office_with_managers()
    expect outcome(enter(admin, [under("bo", "cy", "2029-01-01..2030-06-01")])) == "ok"
    expect outcome(enter(admin, [under("cy", "ann", "2030-06-01..")])) == "ok"
    expect outcome(enter(admin, [under("ann", "bo", "2020-01-01..")]))
      == "reporting_loop manager 2030-06-01 ann,bo,cy"
    expect periods(admin.get("/people/ann/fields/manager")).is_empty()

    // The three links no longer share a day, though each two of them still do.
    expect outcome(enter(admin, [set("cy", "manager", "2030-06-01..2030-06-01", "null")])) == "ok"
    expect outcome(enter(admin, [under("cy", "ann", "2029-01-01..2029-01-31")])) == "ok"
    expect outcome(enter(admin, [under("ann", "bo", "2029-02-01..")])) == "ok"
  })
}

test "two people can trade places in one change" {
  with_server(() => {
    admin = office_with_managers()
    _ = enter(admin, [under("bo", "ann", "2020-01-01..")])
    trade = [under("ann", "bo", "2028-01-01.."), set("bo", "manager", "2028-01-01..", "null")]
    expect outcome(enter(admin, trade[..1])) == "reporting_loop manager 2028-01-01 ann,bo"
    expect outcome(enter(admin, trade)) == "ok"
  })
}

test "a loop is named without those who are only below it" {
  with_server(() => {
    days = "9999-12-31.."
    edits = [under("ann", "bo", days), under("bo", "cy", days), under("cy", "bo", days)]
    expect outcome(enter(office_with_managers(), edits))
      == "reporting_loop manager 9999-12-31 bo,cy"
  })
}

test "only a field of people with no loop on any date can become a reporting line" {
  with_server(() => {
    admin = open_office([("manager", "person"), ("desk", "text")])
    mark = `{"reporting_line":true}`
    expect admin.patch("/fields/desk", mark).status() == 400
    expect admin.post("/fields", `{"name":"a","kind":"text","reporting_line":true}`).status() == 400

    edits = [under("bo", "cy", "1990-01-01.."), under("cy", "bo", "1980-01-01..1990-01-01")]
    expect outcome(enter(admin, edits)) == "ok"
    expect outcome(admin.patch("/fields/manager", mark))
      == "reporting_loop manager 1990-01-01 bo,cy"

    _ = enter(admin, [under("bo", "ann", "1990-01-01..1990-01-01")])
    expect outcome(admin.patch("/fields/manager", mark)) == "ok"
  })
}

test "when two clerks each enter half of a loop at once, only one succeeds" {
  with_server(() => {
    clerks = [office_with_managers(), new_account("cleo", "clerk")]
    halves = [under("ann", "bo", "2028-01-01.."), under("bo", "ann", "2029-01-01..")]
    statuses =
      simulate(only: [], () => tasks.map_index(2, at => enter(clerks[at], [halves[at]]).status()))
    expect statuses.sorted() == [201, 409]
  })
}

test "a required reporting line ends with a record that is never employed" {
  with_server(() => {
    admin = office_with_managers()
    expect outcome(admin.patch("/fields/manager", `{"required":true}`)) == "ok"

    head = set("ann", "employed", "2027-01-01..", "true")
    expect outcome(enter(admin, [head])) == "missing_value manager 2027-01-01 ann"
    expect outcome(office.hire(admin, ["board"], [head, under("ann", "board", "2027-01-01..")]))
      == "ok"
  })
}

test "a mark that's put on is checked, whatever happens to the others" {
  with_server(() => {
    admin = open_office([("manager", "person")])
    expect outcome(admin.patch("/fields/manager", `{"reporting_line":true}`)) == "ok"
    under_ann = ["bo", "cy"].map(id => set(id, "manager", "2025-01-01..", `"ann"`))
    expect outcome(enter(admin, under_ann)) == "ok"
    expect outcome(admin.patch("/fields/manager", `{"unique":true}`))
      == "duplicate_value manager 2025-01-01 bo,cy"

    expect outcome(admin.patch("/fields/manager", `{"reporting_line":false}`)) == "ok"
    cleo = new_account("cleo", "clerk")
    expect outcome(enter(cleo, [set("ann", "manager", "2026-01-01..", `"bo"`)])) == "ok"
    expect outcome(admin.patch("/fields/manager", `{"reporting_line":true,"unique":false}`))
      == "reporting_loop manager 2026-01-01 ann,bo"
  })
}

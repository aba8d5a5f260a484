import tasks
import server/scenarios {
  Reply, TestClient, day, move_clock, power_loss, set_disk_fault, start, wait,
}
import ./office { ask, enter, hire, now, open_office, periods, set, when, with_server }

with scenarios

fn set_salary(clerk: TestClient, days: Str, salary: Int) -> Reply {
  enter(clerk, [set("ann", "salary", days, "{salary}")])
}

test "an auditor asks what was true on one date, as the office knew it on another" {
  with_server(() => {
    admin = open_office([("salary", "number")])
    _ = set_salary(admin, "2026-01-01..", 50_000)
    move_clock(day * 2)
    _ = set_salary(admin, "2027-02-01..", 55_000)
    _ = hire(admin, ["di"], [])
    move_clock(day)

    for (query, values) in [
      ("on=2027-02-15&known_on=2027-03-01", `{"salary":50000}`),
      ("on=2027-02-15&known_on=2027-03-02", `{"salary":50000}`),
      ("on=2027-02-15&known_on=2027-03-03", `{"salary":55000}`),
      ("on=2027-01-31&known_on=2027-03-03", `{"salary":50000}`),
      ("on=2027-02-15&known_at=2027-03-03T09:30:00%2B01:00", `{"salary":50000}`),
      ("on=2027-02-15&known_at=2027-03-03T09:30:00Z", `{"salary":55000}`),
    ] {
      expect admin.get("/people/ann?{query}").json_at("values") == values
      expect admin.get("/people?{query}").json_at("people.0.values") == values
    }

    expect periods(admin.get("/people/ann/fields/salary?known_on=2027-03-02"))
      == ["2026-01-01.. 50000"]
    expect admin.get("/people/di?known_on=2027-03-02").status() == 404
    expect admin.get("/people?known_on=2027-03-02").int_at("people.size") == 3
    expect admin.get("/people?known_on=2027-03-03").int_at("people.size") == 4
    expect admin.get("/people?known_on=0000-01-01").int_at("people.size") == 0
  })
}

test "a day of knowledge includes its last instant, and not the next day's first" {
  known = Known { known_on: Date.of(2027, 3, 1), known_at: none }
  expect known.moment() == time.parse("2027-03-01T23:59:59.999999Z")
}

test "a time that hasn't come, or isn't clear, is refused" {
  with_server(() => {
    admin = open_office([])
    expect admin.get("/people?known_on=2027-03-01").text_at("error") == "not_yet_known"
    expect admin.get("/people?known_on=9999-12-31").text_at("error") == "not_yet_known"
    expect admin.get("/people?known_at={now() + 1s}").text_at("error") == "not_yet_known"
    expect admin.get("/people?known_on=2027-02-01&known_at={now()}").status() == 400
    expect admin.get("/people?known_on=").status() == 400
  })
}

test "the time of each change tells it from the others, even when they come together" {
  with_server(() => {
    admin = open_office([("salary", "number")])
    replies = tasks.map_index(4, salary => set_salary(admin, "2026-01-01..", salary))
    power_loss()
    start([])
    for salary, reply in replies {
      expect admin.get("/people/ann?known_at={reply.text_at("recorded_at")}")
          .int_at("values.salary")
        == salary
    }
  })
}

test "an answer stands even if the power fails and the clock is set back" {
  with_server(() => {
    admin = open_office([("salary", "number")])
    move_clock(day)
    question = "/people/ann?on=2027-01-01&known_on=2027-03-01"
    answer = admin.get(question).body

    power_loss()
    move_clock(-20h)
    start([])
    expect set_salary(admin, "2026-01-01..", 50_000).status() == 201
    expect admin.get(question).body == answer
    expect admin.get("/people/ann").int_at("values.salary") == 50_000
  })
}

test "a read while the clock is ahead doesn't misdate the changes that follow" {
  with_server(() => {
    admin = open_office([("salary", "number")])
    move_clock(day * 20)
    expect admin.get("/people/ann?known_on=2027-03-01").status() == 200

    move_clock(day * -19)  // It's really March 2.
    expect set_salary(admin, "2026-01-01..", 50_000).status() == 201
    move_clock(day)
    expect admin.get("/people/ann?known_on=2027-03-02").json_at("values") == `{"salary":50000}`
    expect admin.get("/people/ann?known_on=2027-03-10").text_at("error") == "not_yet_known"
  })
}

test "an answer includes a change that was still on its way to the disk" {
  with_server(() => {
    admin = open_office([("salary", "number")])
    set_disk_fault(:slow(5s))
    question = "/people/ann?known_at={now() + 1s}"
    (_, answer) = tasks.all(
      () => set_salary(admin, "2026-01-01..", 50_000),
      () => {
        wait(2s)
        admin.get(question)
      },
    )

    expect answer.int_at("values.salary") == 50_000
    expect admin.get(question).body == answer.body
  })
}

test "whatever fails, an answer that was given is given again" {
  with_server(() => {
    admin = open_office([("salary", "number")])
    wait(1s)
    (_, answers) = simulate(
      () => tasks.all(
        () => tasks.map_index(2, salary => set_salary(admin, "2026-01-01..", salary)),
        () => [admin.get("/people/ann?known_at={now()}"), admin.get("/people/ann")],
      )
    )

    expect set_salary(admin, "2026-01-01..", 99).status() == 201
    for answer in answers {
      if answer.end is :status(200) {
        expect admin.get("/people/ann?known_at={answer.text_at("known_at")}").body == answer.body
      }
    }
  })
}

// The library takes these routes for writes, since they may seal a time.
test "whatever fails, a read or a search never says that it may have been done" {
  path = each("/fields", "/people", "/people/ann/fields/salary", "/history", "/search")
  with_server(() => {
    admin = open_office([("salary", "number")])
    wait(1s)
    known = "known_at={now()}"
    answer = simulate(() => if path == "/search" {
      ask(admin, known, [when("salary", "is", "null")])
    } else {
      admin.get("{path}?{known}")
    })

    if answer.end is :status(_) {
      expect not answer.contains("unsure") and not answer.contains("may have been done")
    }
  })
}

import random
import tasks
import time
import server/scenarios { Reply, TestClient, day, kill, move_clock, power_loss, start, stored_rows }
import ./office { ask, enter, hire, new_account, open_office, set, signed_in, when, with_server }

with scenarios

fn at(text: Str) -> Moment { time.parse(text) else panic("the test gives a time") }

fn set_clock(to: Moment) { move_clock(to - office.now()) }

// Returns an administrator's client, since a session doesn't last for months.
fn restart_at(now: Str) -> TestClient {
  kill()
  set_clock(at(now))
  start([])
  signed_in("admin")
}

// Its latest time is 2027-01-06T12:00:00Z.
fn open_january_office() {
  _ = restart_at("2027-01-06T11:00:00Z")
  admin = open_office([("desk", "text")])
  move_clock(2h)
  expect admin.get("/people?known_at=2027-01-06T12:00:00Z").status() == 200
  expect latest_time(admin) == at("2027-01-06T12:00:00Z")
}

fn latest_time(client: TestClient) -> Moment { at(client.get("/fields").text_at("known_at")) }

fn give_desk(clerk: TestClient) -> Reply {
  enter(clerk, [set("ann", "desk", "2025-01-01..", `"D 1"`)])
}

test "a change that's sent while the clock is years ahead doesn't misdate the ones that follow" {
  with_server(() => {
    open_january_office()
    _ = give_desk(restart_at("2037-01-06T12:00:00Z"))

    admin = restart_at("2027-01-07T12:00:00Z")
    expect give_desk(admin).text_at("recorded_at").starts_with("2027-01-07T")
    move_clock(day)
    expect admin.get("/people/ann?known_on=2027-01-07").text_at("values.desk") == "D 1"
  })
}

// Returns "STATUS", or "ERROR TODAY" for a refusal that gives the clock's date.
fn verdict(reply: Reply) -> Text {
  if not reply.contains(`"today"`) { return "{reply.status()}" }

  expect reply.status() == 409
  "{reply.text_at("error")} {reply.text_at("today")}"
}

fn confirm(admin: TestClient, today: Str) -> Reply {
  admin.post("/clock", "\{\"today\":\"{today}\"}")
}

test "a change is refused once the clock is over 60 days past the latest time" {
  (now, expected) =
    each(("2027-03-07T11:59:59Z", "201"), ("2027-03-07T12:00:01Z", "clock_unconfirmed 2027-03-07"))
  with_server(() => {
    open_january_office()
    expect verdict(give_desk(restart_at(now))) == expected
  })
}

test "a clock that's years ahead stops only what would move the latest time" {
  with_server(() => {
    open_january_office()
    admin = restart_at("2037-01-06T12:00:00Z")
    (saved, without_desk) = (stored_rows(), [when("desk", "is", "null")])
    for reply in [
      give_desk(admin),
      admin.post("/fields", `{"name":"room","kind":"text"}`),
      admin.patch("/fields/desk", `{"unique":true}`),
      admin.patch("/fields/desk", `{"name":"seat"}`),
      admin.get("/people/ann?known_on=2030-01-01"),
      ask(admin, "known_at=2030-01-01T00:00:00Z", without_desk),
    ] {
      expect verdict(reply) == "clock_unconfirmed 2037-01-06"
    }

    expect verdict(confirm(admin, "2027-01-07")) == "clock_differs 2037-01-06"
    expect stored_rows() == saved

    expect ask(admin, "", without_desk).int_at("total") == 3
    expect admin.get("/people/ann").status() == 200
    expect admin.get("/people/ann?known_at=2027-01-06T12:00:00Z").status() == 200
    expect admin.get("/people/ann?known_on=2038-01-01").text_at("error") == "not_yet_known"
    expect new_account("aldo", "auditor").get("/history").status() == 200

    // With no restart, this time.
    set_clock(at("2027-01-07T12:00:00Z"))
    expect give_desk(signed_in("admin")).text_at("recorded_at").starts_with("2027-01-07T")
  })
}

test "what would be refused anyway is refused for its own fault, and not for the clock" {
  with_server(() => {
    open_january_office()
    admin = signed_in("admin")
    expect admin.patch("/fields/desk", `{"unique":true}`).status() == 200
    expect enter(admin, [
      set("bo", "desk", "2025-01-01..", `"D 1"`),
      set("cy", "employed", "2025-01-01..", "true"),
    ]).status() == 201

    later = restart_at("2037-01-06T12:00:00Z")
    expect give_desk(later).text_at("error") == "duplicate_value"
    expect hire(later, ["ann"], []).text_at("error") == "person_exists"
    expect later.post("/fields", `{"name":"desk","kind":"text"}`).text_at("error") == "field_exists"
    expect later.patch("/fields/desk", `{"required":true}`).text_at("error") == "missing_value"
    expect later.patch("/fields/desk", `{"name":"employed"}`).text_at("error") == "field_exists"
    expect later.patch("/fields/room", `{"required":true}`).status() == 404
  })
}

test "after a quiet spell an administrator confirms the clock, and the same change goes through" {
  with_server(() => {
    open_january_office()
    admin = restart_at("2027-06-01T12:00:00Z")
    clerk = new_account("cleo", "clerk")
    retrying = clerk.with_header("idempotency-key", "desk")
    expect verdict(give_desk(retrying)) == "clock_unconfirmed 2027-06-01"
    expect confirm(clerk, "2027-06-01").status() == 403

    known_at = at(confirm(admin, "2027-06-01").text_at("known_at"))
    expect time.date(known_at).text() == "2027-06-01"
    power_loss()
    start([])
    expect latest_time(admin) == known_at
    expect give_desk(retrying).status() == 201
  })
}

test "a change or a read that races a confirmation is refused, or else comes after it" {
  with_server(() => {
    open_january_office()
    admin = restart_at("2027-06-01T12:00:00Z")
    (confirmed, changed, answer) = simulate(
      only: [],
      () => tasks.all(
        () => confirm(admin, "2027-06-01"),
        () => give_desk(admin),
        () => admin.get("/people/ann?known_on=2027-05-01"),
      ),
    )

    known_at = at(confirmed.text_at("known_at"))
    refused = "clock_unconfirmed 2027-06-01"
    expect verdict(changed) == refused or at(changed.text_at("recorded_at")) > known_at
    expect verdict(answer) == refused or answer.json_at("values") == "\{}"
  })
}

// The model is just the latest time, and whether the office has records. The clock moves by whole
// days, and requests take a moment, so no time is within a millisecond of the limit.
test "however the clock moves, the latest time only jumps when an administrator confirms it" {
  var rng = random.new(each(0..12))
  with_server(() => {
    var admin = signed_in("admin"), latest = Moment.epoch(), has_records = false, fields = 0
    for step in 0..40 {
      now = office.now()
      (today, limit) = (time.date(now), latest + day * 60)
      unconfirmed = "clock_unconfirmed {today}"
      match rng.below(7) {
        0 | 1 => {
          admin = restart_at(
            "{now + day * [-3_650, -61, -1, 0, 1, 30, 59, 61, 61, 3_650][rng.below(10)]}"
          )
        }
        2 | 3 => {
          (reply, saved) = match rng.below(if fields > 0 { 3 } else { 2 }) {
            0 => (hire(admin, ["p{step}"], []), "201")
            1 => (admin.post("/fields", "\{\"name\":\"f{fields}\",\"kind\":\"text\"}"), "201")
            else => (admin.patch("/fields/f0", `{"unique":true}`), "200")
          }

          is_refused = has_records and now > limit
          expect verdict(reply) == if is_refused { unconfirmed } else { saved }
          if not is_refused {
            recorded_at = at(reply.text_at("recorded_at"))
            expect max(now, latest + 1us) <= recorded_at <= max(now + 1s, latest + 1us)
            (latest, has_records) = (recorded_at, true)
            fields = admin.get("/fields").int_at("fields.size") - 1
          }
        }
        4 | 5 => {
          asked = [now - day * 70, now - 1h, now + 1h, limit, limit + 1us, latest][rng.below(6)]
          path = ["/fields", "/people", "/history"][rng.below(3)]
          expected: Text = if asked <= latest {
            "200"
          } else if asked > now {
            "400"
          } else if has_records and asked > limit {
            unconfirmed
          } else {
            "200"
          }

          expect verdict(admin.get("{path}?known_at={asked}")) == expected
          if expected == "200" { latest = max(latest, asked) }
        }
        else => {
          named = time.date(now + day * (rng.below(3) - 1))
          reply = confirm(admin, named.text())
          expect verdict(reply) == if named == today { "200" } else { "clock_differs {today}" }
          if named == today {
            known_at = at(reply.text_at("known_at"))
            expect max(now, latest) <= known_at <= max(now + 1s, latest)
            latest = known_at
          }
        }
      }

      expect latest_time(admin) == latest
    }
  })
}

import time { Date }
import server/scenarios { Reply, TestClient, checkpoint, day, kill, move_clock, start }
import ./office { enter, open_office, set, signed_in, with_server }

with scenarios

fn at(text: Str) -> Moment { time.parse(text) else panic("the test gives a time") }

fn set_clock(to: Moment) { move_clock(to - Moment.from_ms(checkpoint().at)) }

// Returns an administrator's client, since a session doesn't last for months.
fn restart_at(now: Str) -> TestClient {
  kill()
  set_clock(at(now))
  start([])
  signed_in("admin")
}

// Its latest time is 2027-01-06T12:00:00Z.
fn open_january_office() {
  _ = restart_at("2027-01-06T11:00:00Z")
  admin = open_office([("desk", "text")])
  move_clock(2h)
  expect admin.get("/people?known_at=2027-01-06T12:00:00Z").status() == 200
  expect latest_time(admin) == at("2027-01-06T12:00:00Z")
}

fn latest_time(client: TestClient) -> Moment { at(client.get("/fields").text_at("known_at")) }

fn give_desk(clerk: TestClient) -> Reply {
  enter(clerk, [set("ann", "desk", "2025-01-01..", `"D 1"`)])
}

test "a change that's sent while the clock is years ahead doesn't misdate the ones that follow" {
  with_server(() => {
    open_january_office()
    _ = give_desk(restart_at("2037-01-06T12:00:00Z"))

    admin = restart_at("2027-01-07T12:00:00Z")
    expect give_desk(admin).text_at("recorded_at").starts_with("2027-01-07T")
    move_clock(day)
    expect admin.get("/people/ann?known_on=2027-01-07").text_at("values.desk") == "D 1"
  })
}

// Tests of the server as a whole. Each feature's own are beside its module.
import json
import random
import tasks
import server/access_test { Customer }
import server/request_search
import server/scenarios { Reply, TestClient }
import ./model { Model }
import ./model_answers { expect_answers }
import ./model_search { expect_search }
import ./office {
  ask, hire, new_account, open_office, set, set_until_next_change, when, with_server,
}

with scenarios

// Runs are long and drawn by hand, since short ones seldom build up enough to break a rule.
test "the server agrees with the model, now and as known at each earlier time" {
  set_time_limit(120s)
  var rng = random.new(each(0..16))
  grows = each(false, true)
  with_server(() => {
    admin = open_office([("boss", "person"), ("buddy", "person")])
    var expected = Model {}, versions = List<Model>()
    for _ in 0..150 {
      if expected.act(admin, expected.draw_action(edit rng, grows)) { versions.push(expected) }
    }

    expect_answers(expected, admin, "")
    for _ in 0..20 { expect_search(expected, admin, "", edit rng) }
    for at, was in versions {
      known = "known_at={expected.times[at]}"
      expect_answers(was, admin, known)
      for _ in 0..5 { expect_search(was, admin, known, edit rng) }
    }
  })
}

fn hire_with_desk(clerk: TestClient, id: Str) -> Reply {
  days = "2027-04-01.."
  edits = [set(id, "employed", days, "true"), set(id, "desk", days, json.quote(id))]
  hire(clerk.with_header("idempotency-key", id), [id], edits)
}

// This runs many times, each with a different fault inside `simulate`: a crash, a power loss, a
// full disk or a failed sync, at each write and sync in turn.
test "whatever fails, a change is whole, is kept if acknowledged, and isn't repeated by a retry" {
  with_server(() => {
    admin = open_office([("desk", "text")])
    ids = ["di", "ed"]
    replies = simulate(() => tasks.map_index(2, at => hire_with_desk(admin, ids[at])))

    for at, id in ids {
      record = admin.get("/people/{id}?on=2027-04-01")
      if replies[at].end is :status(201) or record.status() != 404 {
        expect record.json_at("values") == "\{\"desk\":\"{id}\",\"employed\":true}"
      }
    }

    for id in ids { expect hire_with_desk(admin, id).status() == 201 }
    expect admin.get("/history").int_at("edits.size") == 4
  })
}

// Everyone works for the one office, so these "customers" share its data. The next two tests find
// each route by themselves. If they can't make a request work, send that route one here.
fn set_up_customer(name: Str) -> Customer {
  admin = new_account("{name}-admin", "administrator")
  clerk = new_account("{name}-clerk", "clerk")
  auditor = new_account("{name}-auditor", "auditor")
  (field, boss) = ("{name}_manager", "{name}-boss")

  _ = admin.patch("/accounts/{name}-clerk", `{"role":"clerk"}`)
  _ = admin.post("/clock", `{"today":"2027-03-01"}`)
  marked = json.object().put("required", true).put("reporting_line", true)
  _ = admin.post("/fields", marked.put("name", field).put("kind", "person").finish())
  _ = admin.patch("/fields/{field}", `{"unique":true,"required":false}`)
  for kind in ["number", "date", "boolean"] {
    plain = json.object().put("required", false).put("unique", true)
    _ = admin.post("/fields", plain.put("name", "{name}_{kind}").put("kind", kind).finish())
  }

  unmarked = json.object().put("unique", false).put("reporting_line", false)
  _ = admin.patch("/fields/{name}_date", unmarked.put("name", "{name}_day").finish())
  _ = hire(clerk, [name, boss], [set(name, field, "2027-01-01..2027-12-31", json.quote(boss))])
  away = set_until_next_change(name, "employed", "2027-01-01", "false")
  _ = clerk.post("/changes", "\{\"reason\":\"{name} is away\",\"edits\":[{away}]}")
  for path in ["", "/fields/{field}", "/fields/{field}/history"] {
    _ = auditor.get("/people/{name}{path}")
  }

  _ = ask(auditor, "", [when(field, "is_not", json.quote(boss))])

  Customer {
    people: [admin, clerk, auditor],
    refused: [
      (clerk, "POST PATCH /* except /changes /login /logout /password /search"),
      (auditor, "POST PATCH /* except /login /logout /password /search"),
    ],
  }
}

test "each route refuses strangers, and roles that may not use it" {
  set_time_limit(5m)
  access_test.run(with_server, set_up_customer, [:shared("/*")])
}

// This sends thousands of generated requests, and fails if one breaks a rule in state.stet, causes
// a panic or gets a 500.
test "no sequence of requests breaks a rule" (seed: request_search.Seed) {
  set_time_limit(120s)
  request_search.run(with_server, seed, set_up_customer, except: ["POST /search"])
}

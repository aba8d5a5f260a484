import server/scenarios { anonymous, wait }
import ./office {
  edit_json, hire, new_account, open_marked_office, open_office, outcome, periods, set,
  set_until_next_change, with_server,
}

with scenarios

test "changes can be entered early and late, and each alters only its own days" {
  with_server(() => {
    admin = open_office([("salary", "number")])
    for made in [
      set("ann", "salary", "2026-01-01..", "50000"),
      set("ann", "salary", "2028-01-01..", "60000"),
      set("ann", "salary", "2026-03-01..2027-12-31", "55000.5"),
      set("ann", "salary", "2026-08-01..2026-08-01", "null"),
    ] {
      expect office.enter(admin, [made]).status() == 201
    }

    expect periods(admin.get("/people/ann/fields/salary")) == [
      "2026-01-01..2026-02-28 50000",
      "2026-03-01..2026-07-31 55000.5",
      "2026-08-02..2027-12-31 55000.5",
      "2028-01-01.. 60000",
    ]
    expect periods(admin.get("/people/bo/fields/salary")).is_empty()
    expect admin.get("/people/di/fields/salary").status() == 404
    expect admin.get("/people/ann/fields/desk").status() == 404
  })
}

test "a change's edits apply in order, and can name the people that it adds" {
  with_server(() => {
    admin = open_office([("buddy", "person")])
    edits = [
      set("di", "buddy", "2027-01-01..", `"ed"`),
      set("di", "buddy", "2027-02-01..", `"ann"`),
    ]
    expect hire(admin, ["di", "ed"], edits).status() == 201
    expect periods(admin.get("/people/di/fields/buddy"))
      == [`2027-01-01..2027-01-31 "ed"`, `2027-02-01.. "ann"`]
  })
}

test "one bad edit refuses the whole change, and the reply says which" {
  with_server(() => {
    admin = open_office([("buddy", "person")])
    good = set("di", "buddy", "2027-01-01..", `"ann"`)
    for (bad, part) in [
      (set("zed", "buddy", "2027-01-01..", `"bo"`), "person"),
      (set("ann", "desk", "2027-01-01..", `"bo"`), "field"),
      (set("ann", "buddy", "2027-02-30..", `"bo"`), "from"),
      (set("ann", "buddy", "2027-01-02..2027-01-01", `"bo"`), "through"),
      (set("ann", "buddy", "2027-01-01..", `"zed"`), "value"),
      (set("ann", "buddy", "2027-01-01..", "7"), "value"),
      (`{"person":"ann","field":"buddy","from":"2027-01-01"}`, "value"),
    ] {
      reply = hire(admin, ["di"], [good, bad])
      expect reply.status() == 400 and reply.text_at("field") == "edits[1].{part}"
    }

    expect admin.get("/people/di/fields/buddy").status() == 404
    expect office.enter(admin, []).status() == 400
    expect hire(admin, ["ann"], []).text_at("error") == "person_exists"
    expect hire(admin, ["di", "di"], []).text_at("error") == "person_exists"
  })
}

test "a change with several mistakes is refused for the first, in a fixed order" {
  with_server(() => {
    (admin, backward) = (open_marked_office(), "2026-01-01..2025-01-01")
    all_wrong = set("zed", "room", backward, "7")
    for (bad, part) in [
      (all_wrong, "field"),
      (set("zed", "desk", backward, "7"), "value"),
      (set("zed", "desk", backward, `"B1"`), "through"),
      (set("zed", "desk", "2026-01-01..", `"B1"`), "person"),
      (set_until_next_change("zed", "desk", "2026-01-01", `"B1"`), "person"),
      (set("zed", "manager", backward, `"zed"`), "through"),
      (set("zed", "manager", "2026-01-01..", `"zed"`), "person"),
    ] {
      reply = office.enter(admin, [bad])
      expect reply.status() == 400 and reply.text_at("field") == "edits[0].{part}"
    }

    reply = hire(admin, ["ann"], [all_wrong])
    expect reply.status() == 409 and reply.text_at("error") == "person_exists"
  })
}

test "a change that breaks rules in two fields is refused for the one that it edits first" {
  with_server(() => {
    admin = open_marked_office()
    duplicate = set("bo", "desk", "2027-01-01..", `"a1"`)
    looped = set("ann", "manager", "2026-01-01..", `"cy"`)
    expect outcome(office.enter(admin, [duplicate, looped]))
      == "duplicate_value desk 2027-01-01 ann,bo"
    expect outcome(office.enter(admin, [looped, duplicate]))
      == "reporting_loop manager 2026-01-01 ann,cy,bo"
  })
}

test "a clerk enters changes, an auditor only reads, and a stranger does neither" {
  with_server(() => {
    _ = open_office([("desk", "text")])
    (clerk, auditor) = (new_account("cleo", "clerk"), new_account("aldo", "auditor"))
    edits = [set("ann", "desk", "2027-01-01..", `"A1"`)]
    expect [anonymous(), auditor, clerk].map(client => office.enter(client, edits).status())
      == [401, 403, 201]
    expect [anonymous(), auditor, clerk].map(
      client => client.get("/people/ann/fields/desk").status()
    ) == [401, 200, 200]
  })
}

test "a backdated edit replaces what's scheduled, unless it stops at the next change" {
  with_server(() => {
    admin = open_office([("salary", "number")])
    changes: [[Text]] = [
      [set_until_next_change("ann", "salary", "2026-01-01", "50")],
      [set("ann", "salary", "2028-01-01..", "60")],
      [set_until_next_change("ann", "salary", "2027-03-01", "55")],
      [
        set("ann", "salary", "2025-06-01..2025-06-30", "45"),
        set_until_next_change("ann", "salary", "2025-01-01", "40"),
      ],
    ]
    for edits in changes { expect office.enter(admin, edits).status() == 201 }

    expect periods(admin.get("/people/ann/fields/salary")) == [
      "2025-01-01..2025-05-31 40",
      "2025-06-01..2025-06-30 45",
      "2026-01-01..2027-02-28 50",
      "2027-03-01..2027-12-31 55",
      "2028-01-01.. 60",
    ]

    _ = office.enter(admin, [set("ann", "salary", "2025-06-01..", "40")])
    expect periods(admin.get("/people/ann/fields/salary")) == ["2025-01-01.. 40"]

    ends = `"through":"2027-02-01","until_next_change":true`
    both_ends = edit_json("ann", "salary", "2027-01-01", ends, "1")
    expect office.enter(admin, [both_ends]).text_at("field") == "edits[0].through"
  })
}

test "an edit until the next change counts the earlier edits of its own change" {
  with_server(() => {
    admin = open_marked_office()
    edits = [
      set("di", "grade", "2027-01-01..", "3"),
      set_until_next_change("di", "grade", "2026-01-01", "2"),
      set_until_next_change("di", "grade", "2026-07-01", "null"),
    ]
    expect hire(admin, ["di"], edits).status() == 201
    expect periods(admin.get("/people/di/fields/grade"))
      == ["2026-01-01..2026-06-30 2", "2027-01-01.. 3"]

    history = admin.get("/people/di/fields/grade/history")
    for at in [1, 2] { expect history.text_at("edits.{at}.through") == "2026-12-31" }
  })
}

test "a change has at most 1,000 edits and 1,000 new people" {
  with_server(() => {
    admin = open_office([])
    ids = List.filled_by(1_001, number => "p{number}")
    edits = ids.map(id => set(id, "employed", "2027-01-01..", "true"))
    expect hire(admin, ids, []).text_at("field") == "new_people"
    expect hire(admin, ids[..1_000], edits).text_at("field") == "edits"
    expect hire(admin, ids[..1_000], edits[..1_000]).status() == 201
  })
}

test "a retry doesn't undo a later correction, for as long as its key lasts" {
  with_server(() => {
    admin = open_office([("salary", "number")])
    retrying = admin.with_header("idempotency-key", "raise")
    raise = [set("ann", "salary", "2027-01-01..", "5")]
    first = office.enter(retrying, raise)
    _ = office.enter(admin, [set("ann", "salary", "2027-01-01..", "50")])

    wait(23h)
    expect office.enter(retrying, raise).body == first.body
    expect admin.get("/people/ann").int_at("values.salary") == 50

    wait(2h)
    expect office.enter(retrying, raise).status() == 201
    expect admin.get("/people/ann").int_at("values.salary") == 5
  })
}

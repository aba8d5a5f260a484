import tasks
import server/scenarios { TestClient }
import ./office {
  enter, new_account, open_marked_office, open_office, outcome, periods, set, with_server,
}

with scenarios

fn office_with_unique_desk(kind: Str = "text") -> TestClient {
  admin = open_office([("desk", kind)])
  expect admin.patch("/fields/desk", `{"unique":true}`).status() == 200
  admin
}

fn give_desk(clerk: TestClient, person: Str, days: Str, desk: Str = `"A1"`) -> Text {
  outcome(enter(clerk, [set(person, "desk", days, desk)]))
}

test "a value can pass from one person to the next, but not be shared for even a day" {
  with_server(() => {
    admin = office_with_unique_desk()
    expect give_desk(admin, "ann", "2030-01-01..2030-12-31") == "ok"
    expect give_desk(admin, "bo", "2020-01-01..") == "duplicate_value desk 2030-01-01 ann,bo"
    expect give_desk(admin, "bo", "2020-01-01..2030-01-01")
      == "duplicate_value desk 2030-01-01 ann,bo"
    expect give_desk(admin, "bo", "2030-12-31..") == "duplicate_value desk 2030-12-31 ann,bo"
    expect periods(admin.get("/people/bo/fields/desk")).is_empty()

    expect give_desk(admin, "bo", "2020-01-01..2029-12-31") == "ok"
    expect give_desk(admin, "cy", "2031-01-01..") == "ok"
    expect give_desk(admin, "ann", "2030-06-01..2030-06-30") == "ok"
    expect give_desk(admin, "bo", "9999-12-31..") == "duplicate_value desk 9999-12-31 bo,cy"
  })
}

test "a value that was corrected away is free, and two people can swap in one change" {
  with_server(() => {
    admin = office_with_unique_desk()
    expect give_desk(admin, "ann", "2020-01-01..") == "ok"
    expect give_desk(admin, "ann", "2020-01-01..", `"B2"`) == "ok"
    expect give_desk(admin, "bo", "2020-01-01..") == "ok"

    swapped = [
      set("ann", "desk", "2028-01-01..", `"A1"`),
      set("bo", "desk", "2028-01-01..", `"B2"`),
    ]
    expect outcome(enter(admin, swapped[..1])) == "duplicate_value desk 2028-01-01 ann,bo"
    expect outcome(enter(admin, swapped)) == "ok"

    both = [set("ann", "desk", "2029-01-01..", `"C3"`), set("cy", "desk", "2029-05-01..", `"C3"`)]
    expect outcome(enter(admin, both)) == "duplicate_value desk 2029-05-01 ann,cy"
  })
}

test "a value isn't taken to last through the days between a change's edits" {
  with_server(() => {
    edits = [
      set("bo", "desk", "2024-01-01..2024-12-31", `"A1"`),
      set("bo", "desk", "2030-01-01..", `"B1"`),
    ]
    expect enter(open_marked_office(), edits).status() == 201
  })
}

test "a duplicate isn't hidden by how it's spelled" {
  (kind, value, same, different) = each(
    ("text", `"Café"`, `" CAFE\u0301 "`, `"Cafe"`),
    ("number", "10", "1.00e1", "10.0001"),
    ("date", `"2027-01-02"`, `"2027-01-02"`, `"2027-02-01"`),
    ("boolean", "true", "true", "false"),
    ("person", `"cy"`, `"\u0063y"`, `"ann"`),
  )

  with_server(() => {
    admin = office_with_unique_desk(kind)
    expect give_desk(admin, "ann", "2020-01-01..", value) == "ok"
    expect give_desk(admin, "bo", "2020-01-01..", same) == "duplicate_value desk 2020-01-01 ann,bo"
    expect give_desk(admin, "bo", "2020-01-01..", different) == "ok"
  })
}

test "a duplicate isn't hidden by unseen characters or by spacing" {
  with_server(() => {
    admin = office_with_unique_desk()
    expect give_desk(admin, "ann", "2025-01-01..", `"D 1"`) == "ok"
    for desk in [`"D\u00a01"`, `"D 1\u200b"`, `"\ufeffd 1"`, `"D\t1"`, `"D \u200b 1"`, `"D  1"`] {
      expect give_desk(admin, "bo", "2026-01-01..", desk)
        == "duplicate_value desk 2026-01-01 ann,bo"
    }

    // An unseen character isn't a space.
    expect give_desk(admin, "bo", "2026-01-01..", `"D1"`) == "ok"
    expect give_desk(admin, "bo", "2026-01-01..", `"D\u200b1"`) == "ok"
    expect give_desk(admin, "cy", "2026-01-01..", `"D1"`) == "duplicate_value desk 2026-01-01 bo,cy"
  })
}

test "a text is shown as it was sent, and its look-alike is free on other days" {
  with_server(() => {
    admin = office_with_unique_desk()
    expect give_desk(admin, "bo", "2026-01-01..", `"E\u00a02"`) == "ok"
    expect admin.get("/people/bo").text_at("values.desk") == "E\u{a0}2"
    expect give_desk(admin, "ann", "2025-06-01..2025-12-31", `"E 2"`) == "ok"
    expect give_desk(admin, "ann", "2025-06-01..2026-01-01", `"E 2"`)
      == "duplicate_value desk 2026-01-01 ann,bo"
  })
}

test "a field can't become unique while it has a duplicate on any date" {
  with_server(() => {
    admin = open_office([("desk", "text")])
    expect give_desk(admin, "ann", "2020-01-01..") == "ok"
    expect give_desk(admin, "cy", "2090-01-01..") == "ok"
    expect outcome(admin.patch("/fields/desk", `{"unique":true}`))
      == "duplicate_value desk 2090-01-01 ann,cy"

    expect give_desk(admin, "ann", "2090-01-01..", "null") == "ok"
    expect outcome(admin.patch("/fields/desk", `{"unique":true}`)) == "ok"
  })
}

test "when two clerks give out the same value at once, only one succeeds" {
  with_server(() => {
    clerks = [office_with_unique_desk(), new_account("cleo", "clerk")]
    outcomes = simulate(only: [], () => {
      tasks.map_index(2, at => give_desk(clerks[at], ["ann", "bo"][at], "2028-01-01.."))
    })

    expect outcomes.sorted() == ["duplicate_value desk 2028-01-01 ann,bo", "ok"]
  })
}

test "when a duplicate is entered just as the field is marked, only one succeeds" {
  with_server(() => {
    admin = open_office([("desk", "text")])
    expect give_desk(admin, "ann", "2028-01-01..") == "ok"
    (marked, given) = simulate(
      only: [],
      () => tasks.all(
        () => outcome(admin.patch("/fields/desk", `{"unique":true}`)),
        () => give_desk(admin, "bo", "2028-01-01.."),
      ),
    )

    expect [marked, given].sorted() == ["duplicate_value desk 2028-01-01 ann,bo", "ok"]
  })
}

test "when a change gives a taken value to several people, the refusal names the one who has it" {
  with_server(() => {
    admin = office_with_unique_desk()
    expect give_desk(admin, "cy", "2020-01-01..") == "ok"
    edits = ["ann", "bo"].map(id => set(id, "desk", "2028-01-01..2028-01-01", `"A1"`))
    expect outcome(enter(admin, edits)) == "duplicate_value desk 2028-01-01 ann,cy"
  })
}

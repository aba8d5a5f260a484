import server/scenarios { TestClient }
import ./office { enter, hire, open_office, outcome, periods, set, with_server }

with scenarios

fn office_with_required_grade() -> TestClient {
  admin = open_office([("grade", "number")])
  expect admin.patch("/fields/grade", `{"required":true}`).status() == 200
  admin
}

test "a hire needs a value for each day of employment, in the same change or before it" {
  with_server(() => {
    admin = office_with_required_grade()
    employ = set("di", "employed", "2027-04-01..", "true")
    for (days, result) in [
      ("2027-04-02..", "missing_value grade 2027-04-01 di"),
      ("2027-04-01..2040-12-31", "missing_value grade 2041-01-01 di"),
      ("2027-04-01..9999-12-30", "missing_value grade 9999-12-31 di"),
      ("2027-04-01..", "ok"),
    ] {
      expect outcome(hire(admin, ["di"], [employ, set("di", "grade", days, "1")])) == result
    }
  })
}

test "a value can't be cleared while someone is employed, nor their employment outgrow it" {
  with_server(() => {
    admin = office_with_required_grade()
    year = "2020-01-01..2020-12-31"
    _ = enter(admin, [set("ann", "employed", year, "true"), set("ann", "grade", year, "1")])

    clear_june = set("ann", "grade", "2020-06-01..2020-06-30", "null")
    expect outcome(enter(admin, [clear_june])) == "missing_value grade 2020-06-01 ann"
    expect outcome(enter(admin, [set("ann", "employed", "2019-12-31..2020-01-05", "true")]))
      == "missing_value grade 2019-12-31 ann"
    expect periods(admin.get("/people/ann/fields/grade")) == ["{year} 1"]

    away = set("ann", "employed", "2020-06-01..2020-06-30", "false")
    expect outcome(enter(admin, [clear_june, away])) == "ok"
  })
}

test "a field can't become required while anyone lacks it, even in the past" {
  with_server(() => {
    admin = open_office([("grade", "number")])
    _ = enter(admin, [set("cy", "employed", "1990-01-01..1990-12-31", "true")])
    expect outcome(admin.patch("/fields/grade", `{"required":true}`))
      == "missing_value grade 1990-01-01 cy"
    expect outcome(admin.post("/fields", `{"name":"desk","kind":"text","required":true}`))
      == "missing_value desk 1990-01-01 cy"

    _ = enter(admin, [set("cy", "grade", "1990-01-01..", "1")])
    marked_at = admin.patch("/fields/grade", `{"required":true}`).text_at("recorded_at")
    expect admin.patch("/fields/grade", "\{}").json_at("required") == "true"

    expect outcome(admin.patch("/fields/grade", `{"required":false}`)) == "ok"
    expect outcome(enter(admin, [set("cy", "grade", "1990-01-01..", "null")])) == "ok"
    expect admin.get("/fields?known_at={marked_at}").json_at("fields.1.required") == "true"
  })
}

test "only a field that an administrator defined can be marked, and its kind is fixed" {
  with_server(() => {
    admin = open_office([("grade", "number")])
    expect admin.patch("/fields/desk", `{"required":true}`).status() == 404
    expect admin.patch("/fields/employed", `{"required":true}`).text_at("error") == "built_in"
    expect admin.patch("/fields/grade", `{"kind":"text"}`).status() == 400
  })
}

test "a text that can't be seen doesn't pass for a required value" {
  with_server(() => {
    admin = open_office([("name", "text")])
    expect admin.patch("/fields/name", `{"required":true}`).status() == 200

    // A zero-width space, a byte-order mark and a mark of direction, which come with pasted text.
    for unseen in [`"\u200b"`, `"\ufeff"`, `" \u200e "`] {
      days = "2027-04-01.."
      reply = enter(admin, [set("ann", "employed", days, "true"), set("ann", "name", days, unseen)])
      expect reply.status() == 400 and reply.text_at("field") == "edits[1].value"
    }
  })
}

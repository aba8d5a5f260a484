import server/scenarios { day, move_clock }
import ./office { enter, open_office, set, with_server }

with scenarios

test "a record shows the values of one day, which is today unless another is named" {
  with_server(() => {
    admin = open_office([("salary", "number"), ("desk", "text")])
    _ = enter(admin, [
      set("ann", "salary", "2027-01-01..", "50000"),
      set("ann", "desk", "2027-02-01..2027-03-01", `"A1"`),
      set("ann", "salary", "2027-03-02..", "55000"),
    ])

    expect admin.get("/people/ann").json_at("values") == `{"desk":"A1","salary":50000}`
    expect admin.get("/people/ann?on=2026-12-31").json_at("values") == "\{}"
    expect admin.get("/people/ann?on=2027-01-01").json_at("values") == `{"salary":50000}`
    expect admin.get("/people/ann?on=9999-12-31").json_at("values") == `{"salary":55000}`
    expect admin.get("/people/ann?on=soon").status() == 400
    expect admin.get("/people/an").status() == 404

    // A scheduled change takes effect with nobody doing anything.
    move_clock(day)
    expect admin.get("/people/ann").json_at("values") == `{"salary":55000}`
  })
}

test "all records are listed in pages" {
  with_server(() => {
    admin = open_office([("desk", "text")])
    _ = enter(admin, [set("bo", "desk", "2030-01-01..", `"A1"`)])

    first = admin.get("/people?on=2030-01-01&limit=2")
    expect first.json_at("people")
      == `[{"id":"ann","values":{}},{"id":"bo","values":{"desk":"A1"}}]`

    second = admin.get("/people?on=2030-01-01&limit=2&cursor={first.text_at("next")}")
    expect second.json_at("people") == `[{"id":"cy","values":{}}]`
    expect second.json_at("next") == "null"
  })
}

import server/scenarios { day, move_clock }
import ./office { enter, hire, open_office, set, with_server }

with scenarios

test "a record shows the values of one day, which is today unless another is named" {
  with_server(() => {
    admin = open_office([("salary", "number"), ("desk", "text")])
    _ = enter(admin, [
      set("ann", "salary", "2027-01-01..", "50000"),
      set("ann", "desk", "2027-02-01..2027-03-01", `"A1"`),
      set("ann", "salary", "2027-03-02..", "55000"),
    ])

    expect admin.get("/people/ann").json_at("values") == `{"desk":"A1","salary":50000}`
    expect admin.get("/people/ann?on=2026-12-31").json_at("values") == "\{}"
    expect admin.get("/people/ann?on=2027-01-01").json_at("values") == `{"salary":50000}`
    expect admin.get("/people/ann?on=9999-12-31").json_at("values") == `{"salary":55000}`
    expect admin.get("/people/ann?on=soon").status() == 400
    expect admin.get("/people/an").status() == 404

    // A scheduled change takes effect with nobody doing anything.
    move_clock(day)
    expect admin.get("/people/ann").json_at("values") == `{"salary":55000}`
  })
}

test "all records are listed in pages" {
  with_server(() => {
    admin = open_office([("desk", "text")])
    _ = enter(admin, [set("bo", "desk", "2030-01-01..", `"A1"`)])

    first = admin.get("/people?on=2030-01-01&limit=2")
    expect first.json_at("people")
      == `[{"id":"ann","values":{}},{"id":"bo","values":{"desk":"A1"}}]`

    second = admin.get("/people?on=2030-01-01&limit=2&cursor={first.text_at("next")}")
    expect second.json_at("people") == `[{"id":"cy","values":{}}]`
    expect second.json_at("next") == "null"
  })
}

test "large records end a page early, and the later pages leave nobody out" {
  with_server(() => {
    names = List.filled_by(50, at => "note_{at}")
    admin = open_office(names.map(name => (name[..], "text")))
    ids = List.filled_by(30, at => "p{at.zero_pad(2)}")
    note = json.quote("x".repeat(1_000))
    for id in ids {
      edits = names.map(name => set(id, name, "2027-01-01..", note))
      expect hire(admin, [id], edits).status() == 201
    }

    var listed = List<Text>(), cursor = ""
    loop {
      page = json.decode<PageOfIds>(admin.get("/people?limit=200&cursor={cursor}").body)
      expect page.people.size < ids.size
      listed.append(page.people.map(record => record.id))
      cursor = page.next else break
    }

    expect listed == ["ann", "bo", "cy"] + ids
  })
}

data JustId { id: Text }
data PageOfIds is Json { people: List<JustId>, next: Text? }

import sim
import tasks
import server/scenarios {
  Reply, TestClient, anonymous, day, kill, move_clock, start, stored_rows, wait,
}
import ./office {
  ask, enter, hire, new_account, now, open_marked_office, open_office, set, signed_in, when,
  with_server,
}

with scenarios

const in_2026 = "from=2026-01-01&through=2026-12-31"
const in_july = "on=2026-07-01"

// Returns an administrator's client, and the time at which the five people were recorded.
fn office_of_five() -> (TestClient, Text) {
  admin = signed_in("admin")
  for defined in [
    `{"name":"dept","kind":"text"}`,
    `{"name":"salary","kind":"number"}`,
    `{"name":"manager","kind":"person","reporting_line":true}`,
  ] {
    expect admin.post("/fields", defined).status() == 201
  }

  hired = hire(
    admin,
    ["ann", "bo", "cy", "di", "ed"],
    [
      set("ann", "employed", "2025-01-01..", "true"),
      set("ann", "dept", "2025-01-01..", `"Sales"`),
      set("ann", "salary", "2025-01-01..", "90000"),
      set("bo", "employed", "2025-01-01..", "true"),
      set("bo", "dept", "2025-01-01..2026-03-31", `"sales"`),
      set("bo", "dept", "2026-04-01..2026-08-31", `"Legal"`),
      set("bo", "dept", "2026-09-01..", `"Sales"`),
      set("bo", "salary", "2025-01-01..2026-05-31", "50000"),
      set("bo", "salary", "2026-06-01..", "60000"),
      set("bo", "manager", "2025-01-01..2026-03-31", `"ann"`),
      set("cy", "employed", "2025-01-01..", "true"),
      set("cy", "dept", "2025-01-01..", `"Legal"`),
      set("cy", "salary", "2025-01-01..", "60000.5"),
      set("cy", "manager", "2026-02-01..", `"bo"`),
      set("di", "employed", "2025-01-01..2026-06-30", "true"),
      set("di", "dept", "2025-01-01..", `"Sales"`),
      set("di", "salary", "2025-01-01..", "40000"),
      set("di", "manager", "2025-01-01..2026-03-31", `"cy"`),
      set("di", "manager", "2026-04-01..", `"ann"`),
    ],
  )

  (admin, hired.text_at("recorded_at"))
}

fn ids(reply: Reply) -> List<Text> {
  List.filled_by(reply.int_at("people.size"), at => reply.text_at("people.{at}.id"))
}

// Returns each person on the page, as "ID FROM..THROUGH FROM..THROUGH".
fn matches(reply: Reply) -> List<Text> {
  List.filled_by(reply.int_at("people.size"), at => {
    var line = reply.text_at("people.{at}.id")
    for place in 0..reply.int_at("people.{at}.periods.size") {
      path = "people.{at}.periods.{place}"
      through = reply.json_at("{path}.through").replace("null", "")
      line.add(" {reply.text_at("{path}.from")}..{through.trim_chars(`"`)}")
    }

    line
  })
}

fn refused_at(reply: Reply) -> Text {
  expect reply.status() == 400
  reply.text_at("field")
}

test "a search on one day finds people by a value, or by having none" {
  with_server(() => {
    (_, known_at) = office_of_five()
    auditor = new_account("aldo", "auditor")
    in_sales = when("dept", "is", `" SALES"`)
    reply = ask(auditor, in_july, [in_sales])
    expect matches(reply) == ["ann 2026-07-01..2026-07-01", "di 2026-07-01..2026-07-01"]
    expect reply.int_at("total") == 2

    expect ids(ask(auditor, in_july, [in_sales, when("employed", "is", "true")])) == ["ann"]
    expect ids(ask(auditor, in_july, [when("employed", "is", "null")])) == ["di", "ed"]
    expect ids(ask(auditor, in_july, [when("dept", "is_not", `"Legal"`)])) == ["ann", "di", "ed"]
    leavers = [when("employed", "is_not", "true"), when("dept", "is_not", "null")]
    expect ids(ask(auditor, in_july, leavers)) == ["di"]

    expect ask(auditor, in_july, [when("employed", "is", "false")]).body
      == "\{\"known_at\":\"{known_at}\","
        + `"from":"2026-07-01","through":"2026-07-01","total":0,"people":[],"next":null}`

    // With no day named, it's today.
    expect matches(ask(auditor, "", [when("salary", "is", "6.0e4")]))
      == ["bo 2027-03-01..2027-03-01"]
  })
}

test "a search over a period gives the days that match, and the record on the first of them" {
  with_server(() => {
    (admin, _) = office_of_five()
    reply = ask(admin, in_2026, [when("dept", "is", `"Sales"`)])
    expect matches(reply) == [
      "ann 2026-01-01..2026-12-31",
      "bo 2026-01-01..2026-03-31 2026-09-01..2026-12-31",
      "di 2026-01-01..2026-12-31",
    ]
    expect reply.json_at("people.1.values")
      == `{"dept":"sales","employed":true,"manager":"ann","salary":50000}`

    // Bo had each of these in that year, but never both at once.
    apart = [when("dept", "is", `"Legal"`), when("manager", "is", `"ann"`)]
    expect ids(ask(admin, in_2026, apart)).is_empty()

    endless = ask(admin, "from=0000-01-01", [when("manager", "is", "null")])
    expect endless.json_at("through") == "null"
    expect matches(endless)[..2] == ["ann 0000-01-01..", "bo 0000-01-01..2024-12-31 2026-04-01.."]
  })
}

test "a bound is included, and holds on the same days as the other conditions" {
  with_server(() => {
    (admin, _) = office_of_five()
    paid = ask(admin, in_2026, [when("dept", "is", `"Sales"`), when("salary", "at_least", "60000")])
    expect matches(paid) == ["ann 2026-01-01..2026-12-31", "bo 2026-09-01..2026-12-31"]
    expect paid.int_at("people.1.values.salary") == 60_000

    in_legal = [when("dept", "is", `"Legal"`), when("salary", "at_most", "60000")]
    expect matches(ask(admin, in_2026, in_legal)) == ["bo 2026-04-01..2026-08-31"]

    expect admin.post("/fields", `{"name":"review","kind":"date"}`).status() == 201
    expect enter(admin, [
      set("ann", "review", "2025-01-01..", `"1969-12-31"`),
      set("bo", "review", "2025-01-01..", `"2026-05-01"`),
      set("cy", "review", "2025-01-01..", `"2026-05-02"`),
    ]).status() == 201
    expect ids(ask(admin, in_july, [when("review", "at_most", `"2026-05-01"`)])) == ["ann", "bo"]
    expect ids(ask(admin, in_july, [when("review", "at_least", `"2026-05-01"`)])) == ["bo", "cy"]
  })
}

test "a text is looked for inside a value as it's seen" {
  with_server(() => {
    (admin, _) = office_of_five()
    expect ids(ask(admin, in_july, [when("dept", "contains", `"LEG"`)])) == ["bo", "cy"]

    dept = json.quote("Le\u{a0} Ca\u{200b}fe\u{301} ΟΔΟΣΑ Straße")
    expect enter(admin, [set("ed", "dept", "2025-01-01..", dept)]).status() == 201
    for part in [" E CAFÉ ", "f\u{feff}é\tο", "ΟΔΟΣ", "STRASSE"] {
      expect ids(ask(admin, in_july, [when("dept", "contains", json.quote(part))])) == ["ed"]
    }

    for part in ["cafe", "leca", "ca fé"] {
      expect ids(ask(admin, in_july, [when("dept", "contains", json.quote(part))])).is_empty()
    }
  })
}

const under_ann_in_2026: List<Text> = [
  "bo 2026-01-01..2026-03-31",
  "cy 2026-02-01..2026-03-31",
  "di 2026-02-01..2026-12-31",
]

test "someone is under another on the days when every link between them is in force" {
  with_server(() => {
    (admin, _) = office_of_five()
    under_ann = when("manager", "under", `"ann"`)
    expect matches(ask(admin, in_2026, [under_ann])) == under_ann_in_2026
    expect ids(ask(admin, "on=2025-06-01", [under_ann])) == ["bo"]

    endless = ask(admin, "from=2026-01-01", [under_ann])
    expect endless.json_at("through") == "null" and matches(endless)[2] == "di 2026-02-01.."

    // Cy's link counts though cy isn't employed, and doesn't match.
    expect enter(admin, [set("cy", "employed", "2025-01-01..", "false")]).status() == 201
    both = [when("employed", "is", "true"), under_ann, when("manager", "under", `"bo"`)]
    expect matches(ask(admin, in_2026, both)) == ["di 2026-02-01..2026-03-31"]
  })
}

test "each reporting line is checked and followed by itself" {
  with_server(() => {
    admin = open_marked_office()
    expect enter(admin, [
      set("ann", "mentor", "2026-03-01..2026-05-31", `"cy"`),
      set("bo", "mentor", "2026-05-01..", `"ann"`),
    ]).status() == 201

    reply =
      ask(admin, in_2026, [when("manager", "under", `"ann"`), when("mentor", "under", `"cy"`)])
    expect reply.int_at("total") == 1 and matches(reply) == ["bo 2026-05-01..2026-05-31"]
    expect reply.json_at("people.0.values") == `{"manager":"ann","mentor":"ann"}`
  })
}

test "fields, marks and people count as they were known at the time asked about" {
  with_server(() => {
    (admin, known_at) = office_of_five()
    expect admin.patch("/fields/manager", `{"reporting_line":false}`).status() == 200
    expect admin.post("/fields", `{"name":"grade","kind":"number"}`).status() == 201
    clerk = new_account("cleo", "clerk")
    expect enter(clerk, [set("ann", "manager", "2026-01-01..", `"bo"`)]).status() == 201

    (earlier, under_ann) = ("{in_2026}&known_at={known_at}", [when("manager", "under", `"ann"`)])
    expect refused_at(ask(admin, in_2026, under_ann)) == "where[0].under"
    expect matches(ask(admin, earlier, under_ann)) == under_ann_in_2026

    ungraded = [when("grade", "is", "null")]
    expect ids(ask(admin, in_2026, ungraded)) == ["ann", "bo", "cy", "di", "ed"]
    expect refused_at(ask(admin, earlier, ungraded)) == "where[0].field"

    expect hire(clerk, ["al"], []).status() == 201
    for test in ["is", "is_not", "under"] {
      expect refused_at(ask(admin, earlier, [when("manager", test, `"al"`)])) == "where[0].{test}"
    }
  })
}

test "the pages of a search about an earlier time leave out what was entered later" {
  with_server(() => {
    (admin, known_at) = office_of_five()
    in_sales = [when("dept", "is", `"Sales"`)]
    joining = ["cy", "al"].map(id => set(id, "dept", "2026-01-01..", `"Sales"`))
    expect hire(new_account("cleo", "clerk"), ["al"], joining).status() == 201

    for _ in 0..2 {
      expect ids(ask(admin, in_july, in_sales)) == ["al", "ann", "cy", "di"]

      earlier = "{in_july}&known_at={known_at}&limit=1"
      first = ask(admin, earlier, in_sales)
      expect ids(first) == ["ann"] and first.int_at("total") == 2
      second = ask(admin, "{earlier}&cursor={first.text_at("next")}", in_sales)
      expect ids(second) == ["di"] and second.json_at("next") == "null"
      expect not second.contains("total")

      kill()
      start([])
    }
  })
}

test "a search saves nothing, but for the seal on a time that it's the first to ask about" {
  with_server(() => {
    (admin, _) = office_of_five()
    move_clock(day)
    (saved, under_ann) = (stored_rows(), [when("manager", "under", `"ann"`)])
    expect ask(admin, in_2026, under_ann).status() == 200
    expect refused_at(ask(admin, "known_on=2027-03-01", [`{"field":"dept"}`])) == "where[0]"
    expect stored_rows() == saved

    expect ask(admin, "known_on=2027-03-01", under_ann).text_at("known_at")
      == admin.get("/fields").text_at("known_at")
  })
}

test "whatever fails, a search that races changes gives its answer again" {
  with_server(() => {
    (admin, _) = office_of_five()
    wait(1s)
    (known_at, under_ann) = (now(), [when("manager", "under", `"ann"`)])
    moves = ["cy", "ed"].map(id => set(id, "manager", "2026-06-01..", `"di"`))
    (_, answers) = simulate(
      () => tasks.all(
        () => tasks.map_index(2, at => enter(admin, [moves[at]])),
        () => [
          ask(admin, "{in_2026}&known_at={known_at}", under_ann),
          ask(admin, in_2026, under_ann),
        ],
      )
    )

    expect enter(admin, [set("di", "manager", "2025-01-01..", "null")]).status() == 201
    for answer in answers {
      if answer.end is :status(200) {
        again = ask(admin, "{in_2026}&known_at={answer.text_at("known_at")}", under_ann)
        expect again.body == answer.body
      }
    }
  })
}

test "large records end a page early, and the later pages leave nobody out" {
  with_server(() => {
    names = List.filled_by(50, at => "note_{at}")
    admin = open_office(names.map(name => (name[..], "text")))
    hired = List.filled_by(30, at => "p{at.zero_pad(2)}")
    for id in hired {
      edits = names.map(name => set(id, name, "2027-01-01..", json.quote("x".repeat(1_000))))
      expect hire(admin, [id], edits).status() == 201
    }

    var listed = List<Text>(), cursor = ""
    loop {
      page = ask(admin, "limit=200&cursor={cursor}", [when("note_0", "contains", `"x"`)])
      expect page.int_at("people.size") < hired.size
      listed.append(ids(page))
      if page.json_at("next") == "null" { break }
      cursor = page.text_at("next")
    }

    expect listed == hired
  })
}

test "a cursor only continues a search with the same conditions" {
  with_server(() => {
    (admin, _) = office_of_five()
    cursor = ask(admin, "limit=1", [when("dept", "is", `"Sales"`)]).text_at("next")
    reworded = `{ "is": "Sales", "field": "dept" }`
    expect ids(ask(admin, "cursor={cursor}", [reworded])) == ["bo", "di"]

    for other in [when("dept", "is", `"Legal"`), when("dept", "is_not", `"Sales"`)] {
      expect refused_at(ask(admin, "cursor={cursor}", [other])) == "cursor"
    }
  })
}

test "a mistake is refused, with its place" {
  with_server(() => {
    (admin, _) = office_of_five()
    fine = when("dept", "is", `"Sales"`)
    mistakes: List<(Text, List<Text>, Text)> = [
      ("", [when("salary", "is", `"60000"`)], "where[0].is"),
      ("", [fine, when("dept", "is_not", `" "`)], "where[1].is_not"),
      ("", [when("dept", "at_least", `"A"`)], "where[0].at_least"),
      ("", [when("employed", "at_most", "true")], "where[0].at_most"),
      ("", [when("salary", "at_most", "null")], "where[0].at_most"),
      ("", [when("salary", "at_least", `"2026-01-01"`)], "where[0].at_least"),
      ("", [when("salary", "contains", "6")], "where[0].contains"),
      ("", [when("manager", "contains", `"ann"`)], "where[0].contains"),
      ("", [when("dept", "contains", "null")], "where[0].contains"),
      ("", [when("dept", "contains", `" \u200b"`)], "where[0].contains"),
      ("", [when("manager", "under", `"zed"`)], "where[0].under"),
      ("", [when("manager", "under", "null")], "where[0].under"),
      ("", [when("dept", "under", `"ann"`)], "where[0].under"),
      ("", [when("manager", "is", `"zed"`)], "where[0].is"),
      ("", [when("manager", "is_not", `"zed"`)], "where[0].is_not"),
      ("", [when("employed", "is", "false"), when("room", "is", "null")], "where[1].field"),
      ("", [`{"is":null}`], "where[0].field"),
      ("", [`{"field":"dept","is":"Sales","is_not":null}`], "where[0]"),
      ("", [`{"field":"dept","is":"Sales","is":"Legal"}`], "where[0].is"),
      ("", [fine, `{"field":"dept"}`], "where[1]"),
      ("", [when("dept", "equals", `"Sales"`)], "where[0].equals"),
      ("", [], "where"),
      ("", List.filled(11, fine), "where"),
      ("on=2026-01-01&from=2026-01-01", [fine], "on"),
      ("on=2026-01-01&through=2026-01-01", [fine], "on"),
      ("through=2026-01-01", [fine], "through"),
      ("from=2026-02-01&through=2026-01-31", [fine], "through"),
    ]

    for (target, conditions, place) in mistakes {
      expect refused_at(ask(admin, target, conditions)) == place
      expect ask(anonymous(), target, conditions).status() == 401
    }

    expect refused_at(admin.post("/search", "\{}")) == "where"
    expect ask(admin, "from=2026-02-01&through=2026-02-01", List.filled(10, fine)).status() == 200
  })
}

// Returns the number of periods, after holding them all in a megabyte.
fn hold_periods(count: Size) -> Size {
  within_memory(1 << 20, () => {
    var found = Days()
    for at in 0..count { found.push(Period { from: 2 * at, through: 2 * at }) }
    found.periods.size
  })
}

test "a search is refused for its periods only when they don't fit" {
  sim.allow_panics(2)
  expect hold_periods(10_000) == 10_000
  expect hold_periods(1_000_000) fails error.Error { status: 422, code: "too_many_periods", .. }
  expect within_memory<Int>(1 << 20, () => panic("a bug")) fails error.Error { status: 500, .. }
}

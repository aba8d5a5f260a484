// Compares the answer of each route that reads with what the model has.
import json { Json, RawJson }
import server/scenarios { TestClient }
import ./model { dates, Logged, Mark, Model, Name, Person }
import ./office { periods }

// `known` is the part of each query that says which time of knowledge it's about.
pub fn expect_answers(expected: Model, client: TestClient, known: Str) {
  expect_fields(expected, client, known)
  expect_records(expected, client, known)
  expect history(client, "/history?limit=70&{known}") == edits_of(expected, expected.log)
  for person in Person.all {
    for name in Name.all { expect_timeline(expected, client, person, name, known) }
  }

  for label in model.all_labels.filter(label => not expected.is_in_use(label)) {
    expect client.get("/people/ann/fields/{label}?{known}").status() == 404
  }
}

data FieldShown { name: Text, kind: Text, required: Bool, unique: Bool, reporting_line: Bool }
data FieldsShown is Json { fields: List<FieldShown> }

fn expect_fields(expected: Model, client: TestClient, known: Str) {
  fields = Name.all.filter(name => expected.fields.has(name)).map(name => FieldShown {
    name: expected.label(name),
    kind: name.kind,
    required: expected.marks.has((name, Mark.required)),
    unique: expected.marks.has((name, Mark.unique)),
    reporting_line: expected.marks.has((name, Mark.reporting_line)),
  })

  expect json.decode<FieldsShown>(client.get("/fields?{known}").body).fields
    == fields.sorted_by(shown => (shown.name != "employed", shown.name[..]))
}

pub data Record is Json { id: Text, values: Map<Text, RawJson> }
data RecordsPage is Json { people: List<Record>, next: Text? }

pub fn Record.text(self) -> Text {
  "{@id} {@values.map((name, value) => "{name}={value.text()}")}"
}

pub fn record_of(expected: Model, person: Person, day: Int) -> Text {
  values = Name.all
    .sorted_by(name => expected.label(name))
    .filter_map(name => "{expected.label(name)}={try expected.shown(person, name, day)}")
  "{person.name} {values}"
}

fn expect_records(expected: Model, client: TestClient, known: Str) {
  people = Person.all.filter(person => expected.people.has(person))
  for day, date in dates {
    // Each day has another size of page, so that some pages end just before someone unknown.
    var listed = List<Text>(), cursor = ""
    loop {
      reply = client.get("/people?on={date}&limit={day + 1}&cursor={cursor}&{known}")
      page = json.decode<RecordsPage>(reply.body)
      expect page.people.size == min(day + 1, people.size - listed.size) and page.people.size > 0
      listed.append(page.people.map(record => record.text()))
      cursor = page.next else break
    }

    expect listed == people.map(person => record_of(expected, person, day))
  }

  for at, person in Person.all {
    day = (at + expected.times.size) % dates.size  // Each version asks about another day.
    reply = client.get("/people/{person.name}?on={dates[day]}&{known}")
    if people.has(person) {
      expect json.decode<Record>(reply.body).text() == record_of(expected, person, day)
    } else {
      expect reply.status() == 404
    }
  }
}

fn expect_timeline(expected: Model, client: TestClient, person: Person, name: Name, known: Str) {
  path = "/people/{person.name}/fields/{expected.label(name)}"
  if not expected.people.has(person) or not expected.fields.has(name) {
    expect client.get("{path}?{known}").status() == 404
    expect client.get("{path}/history?{known}").status() == 404
    return
  }

  var runs = List<Text>(), from = 0
  while from < dates.size {
    last_day = expected.end_of_run(person, name, from)
    if expected.shown(person, name, from) is some(value) {
      runs.push("{dates[from]}..{end_date(last_day) else ""} {value}")
    }

    from = last_day + 1
  }

  expect periods(client.get("{path}?{known}")) == runs

  own = expected.log.filter(made => made.stroke.person == person and made.stroke.name == name)
  expect history(client, "{path}/history?limit=10&{known}") == edits_of(expected, own)
}

// The calendar's last day stands for no end.
fn end_date(day: Int) -> Text? {
  if day == dates.size - 1 { none } else { dates[day] }
}

data EditShown {
  recorded_at: Text,
  person: Text,
  field: Text,
  from: Text,
  through: Text?,
  value: RawJson,
}

data EditsPage is Json { edits: List<EditShown>, next: Text? }

// Returns the edits on all of a history's pages.
fn history(client: TestClient, path: Str) -> List<Text> {
  var edits = List<Text>(), cursor = ""
  loop {
    page = json.decode<EditsPage>(client.get("{path}&cursor={cursor}").body)
    expect cursor.is_empty() or not page.edits.is_empty()
    for made in page.edits {
      days = "{made.from}..{made.through else ""}"
      edits.push("{made.recorded_at} {made.person} {made.field} {days} {made.value.text()}")
    }

    cursor = page.next else return edits
  }
}

fn edits_of(expected: Model, log: [Logged]) -> List<Text> {
  log.map((Logged { step, stroke, last_day }) => {
    days = "{dates[stroke.from]}..{end_date(last_day) else ""}"
    "{expected.times[step]} {stroke.person.name} {expected.label(stroke.name)} {days} {stroke.value?.shown else "null"}"
  })
}

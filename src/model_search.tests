// Draws searches, and compares their pages with what the model finds by reading each day.
import json { Json }
import random { Rng }
import server/scenarios { TestClient }
import ./model { dates, Mark, Model, Name, Person, Sample }
import ./model_answers { Record, record_of }
import ./office { ask, when }

// `operand` is none for a null.
data Asked { name: Name, test: Text, operand: Sample? }

fn Asked.to_json(self, expected: Model) -> Text {
  when(expected.label(@name), @test, @operand?.sent else "null")
}

table tests_for(name: Name) -> Str {
  :employed       => "is is_not"
  :boss or :buddy => "is is_not under under"
  :desk           => "is is_not contains"
  :grade          => "is is_not at_least at_most"
}

fn Asked.draw(edit rng: Rng, expected: Model) -> Asked {
  name = model.pick(edit rng, expected.fields.keys(), Name.all, true)
  tests = tests_for(name).words().list()
  test = tests[rng.below(tests.size)]
  named = model.pick(edit rng, expected.people.keys(), Person.all, true)
  operand: Sample? = if test == "contains" {
    (sent, meaning) =
      [(" CA", "ca"), ("E\u{301}", "é"), ("fe", "fe"), ("a\tf", "a f")][rng.below(4)]
    Sample(json.quote(sent), meaning)
  } else if test.starts_with("is") and rng.below(3) == 0 {
    none
  } else {
    Sample.draw(edit rng, name, named)
  }

  Asked { name, test, operand }
}

// Returns the part of the condition that's wrong, if any is.
fn Asked.mistake(self, expected: Model) -> Text? {
  if not expected.fields.has(@name) { return "field" }
  if @test == "under" and not expected.marks.has((@name, Mark.reporting_line)) { return @test }

  named = try Person.from_name(try @operand?.meaning)
  if expected.people.has(named) { none } else { @test }
}

fn Asked.holds(self, expected: Model, person: Person, day: Int) -> Bool {
  (own, wanted) = (expected.meaning(person, @name, day), @operand?.meaning)
  if @test.starts_with("is") { return (own == wanted) == (@test == "is") }

  (some(held), some(operand)) = (own, wanted) else return false
  match @test {
    "contains" => held.contains(operand)
    "at_least" => number(held) >= number(operand)
    "at_most" => number(held) <= number(operand)
    else => {
      manager = Person.from_name(held) else panic("a line holds people")
      held == operand or @holds(expected, manager, day)
    }
  }
}

fn number(text: Str) -> F64 { text.to_float() else panic("a grade is a number") }

// Day -1 is before any value, and the calendar's last day stands for no end.
fn first_date(day: Int) -> Text {
  if day < 0 { "2020-02-27" } else { dates[day] }
}

fn last_date(day: Int) -> Text {
  if day == dates.size - 1 { "" } else { first_date(day) }
}

// Returns none unless the person matches on one of the days.
fn match_of(
  expected: Model,
  person: Person,
  conditions: [Asked],
  from: Int,
  through: Int,
) -> Text? {
  matching = List
    .filled_by(through - from + 1, at => from + at)
    .filter(day => conditions.all(asked => asked.holds(expected, person, day)))
  var line = record_of(expected, person, try matching.first())
  for day in matching {
    if not matching.has(day - 1) { line.add(" {first_date(day)}..") }
    if not matching.has(day + 1) { line.add(last_date(day)) }
  }

  line
}

data PeriodShown { from: Text, through: Text? }
data MatchShown { id: Text, periods: List<PeriodShown>, values: Map<Text, json.RawJson> }
data MatchesPage is Json { total: Int?, people: List<MatchShown>, next: Text? }

fn MatchShown.text(self) -> Text {
  periods = @periods.map(period => " {period.from}..{period.through else ""}")
  Record { id: @id, values: @values }.text() + periods.join("")
}

// `known` is the part of the query that says which time of knowledge it's about.
pub fn expect_search(expected: Model, client: TestClient, known: Str, edit rng: Rng) {
  conditions = List.filled_by(1 + rng.below(3), _ => Asked.draw(edit rng, expected))
  sent = conditions.map(asked => asked.to_json(expected))
  from = rng.below(4) - 1
  through = if rng.below(2) == 0 { dates.size - 1 } else { from + rng.below(4 - from) }
  end = if through == dates.size - 1 { "" } else { "&through={last_date(through)}" }
  limit = 1 + rng.below(4)
  query = "from={first_date(from)}{end}&limit={limit}&{known}"

  for at, asked in conditions {
    if asked.mistake(expected) is some(part) {
      reply = ask(client, query, sent)
      expect reply.status() == 400 and reply.text_at("field") == "where[{at}].{part}"
      return
    }
  }

  wanted = Person.all
    .filter(person => expected.people.has(person))
    .filter_map(person => match_of(expected, person, conditions, from, through))
  var listed = List<Text>(), cursor = ""
  loop {
    page = json.decode<MatchesPage>(ask(client, "{query}&cursor={cursor}", sent).body)
    expect page.total == if cursor.is_empty() { some(wanted.size) } else { none }
    expect page.people.size == min(limit, wanted.size - listed.size)
    listed.append(page.people.map(shown => shown.text()))
    expect (page.next is none) == (listed.size == wanted.size)
    cursor = page.next else break
  }

  expect listed == wanted
}

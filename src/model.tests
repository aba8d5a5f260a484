// A plain model of the server, which is written from the rules in NOTES.md and shares no code with
// it. It keeps a value for every day of a short calendar, and tests every rule on every day.
import json { Json, RawJson }
import random { Rng }
import server/scenarios { Reply, TestClient, kill, move_clock, start }
import ./office { enter, set }

const dates: List<Text> = ["2020-02-28", "2020-02-29", "2020-03-01", "2020-03-02", "2020-03-03"]

// Edits name only the first four days, so the last stands for every later one.
pub type EditDay = Int where 0 <= it < 4
pub type Person = ann | bo | cy

// Both `boss` and `buddy` hold people, so that each can have any of the marks.
pub type Name = boss | buddy | employed
pub type Mark = required | unique | reporting_line

// For `employed`, ann and bo stand for true, and cy for false.
pub data Stroke { person: Person, name: Name, from: EditDay, through: EditDay?, value: Person? }

fn Stroke.last_day(self) -> Int { @through else dates.size - 1 }

fn value_json(name: Name, value: Person?) -> Text {
  given = value else return "null"
  if name == :employed { "{given != :cy}" } else { json.quote(given.name) }
}

fn Stroke.to_json(self) -> Text {
  through: Str = if @through is none { "" } else { dates[@last_day()] }
  set(@person.name, @name.name, "{dates[@from]}..{through}", value_json(@name, @value))
}

pub data Model {
  cells: Map<(Person, Name, Int), Person?> = Map(),
  marks: Set<(Name, Mark)> = Set(),
}

fn Model.value(self, person: Person, name: Name, day: Int) -> Person? {
  try @cells.get((person, name, day))
}

fn Model.breaks(self, name: Name, mark: Mark, day: Int, person: Person) -> Bool {
  own = @value(person, name, day)
  match mark {
    :required => own is none and @value(person, :employed, day) is some(:ann | :bo)
    :unique => own is not none and Person.all.count(other => @value(other, name, day) == own) > 1
    :reporting_line => {
      var above = person
      for _ in Person.all {
        above = @value(above, name, day) else return false
        if above == person { return true }
      }

      false
    }
  }
}

fn Model.is_valid(self) -> Bool {
  for (name, mark) in @marks {
    for day in 0..dates.size {
      if Person.all.any(person => @breaks(name, mark, day, person)) { return false }
    }
  }

  true
}

// Expects the refusal to name a rule, a day and people that the model agrees with.
fn Model.expect_refusal(self, reply: Reply) {
  expect reply.status() == 409
  mark: Mark = match reply.text_at("error") {
    "missing_value" => :required
    "duplicate_value" => :unique
    "reporting_loop" => :reporting_line
    else => panic("the refusal names a rule")
  }

  name = Name.from_name(reply.text_at("field_name")) else panic("the refusal names a field")
  day = dates.find(reply.text_at("on")) else panic("the refusal names a day")
  expect @marks.has((name, mark)) and reply.int_at("people.size") > 0
  for at in 0..reply.int_at("people.size") {
    person = Person.from_name(reply.text_at("people.{at}")) else panic("the refusal names people")
    expect @breaks(name, mark, day, person)
  }
}

data Listed { values: Map<Text, RawJson> }
data Listing is Json { people: List<Listed> }

// `known` is added to each request's query.
pub fn Model.expect_records(self, client: TestClient, known: Str) {
  for day, date in dates {
    people = json.decode<Listing>(client.get("/people?on={date}{known}").body).people
    for at, person in Person.all {
      for name in Name.all {
        shown = people[at].values.get(name.name)?.json() else "null"
        expect shown == value_json(name, @value(person, name, day))
      }
    }
  }
}

pub type Action = change(List<Stroke>) | mark(Name, Mark, is_on: Bool) | crash | set_clock_back

pub fn Action.draw(edit rng: Rng) -> Action {
  match rng.below(50) {
    0 => :crash
    1 => :set_clock_back
    2..=13 => :mark(Name.all[rng.below(2)], Mark.all[rng.below(3)], rng.below(4) > 0)
    else => :change(List.filled_by(1 + rng.below(3), _ => Stroke.draw(edit rng)))
  }
}

fn Stroke.draw(edit rng: Rng) -> Stroke {
  from = rng.below(4)
  Stroke {
    person: Person.all[rng.below(3)],
    name: Name.all[rng.below(3)],
    from,
    through: if rng.below(3) == 0 { none } else { from + rng.below(4 - from) },
    value: if rng.below(3) == 0 { none } else { Person.all[rng.below(3)] },
  }
}

// Takes a step on the model and on the server. If it's recorded, returns the time of that.
pub fn Model.act(edit self, admin: TestClient, action: Action) -> Text? {
  var next = copy self
  reply = match action {
    :change(strokes) => {
      for stroke in strokes {
        for day in stroke.from..=stroke.last_day() {
          next.cells[(stroke.person, stroke.name, day)] = stroke.value
        }
      }

      enter(admin, strokes.map(stroke => stroke.to_json()))
    }
    :mark(name, mark, is_on) => {
      if is_on { next.marks.add((name, mark)) } else { next.marks.swap_remove((name, mark)) }
      admin.patch("/fields/{name.name}", json.object().put(mark.name, is_on).finish())
    }
    :crash => {
      kill()
      start([])
      return none
    }
    :set_clock_back => {
      move_clock(-5m)
      return none
    }
  }

  if not next.is_valid() {
    next.expect_refusal(reply)
    return none
  }

  self = next
  reply.text_at("recorded_at")
}

// A plain model of the server, which is written from the rules in NOTES.md and README.md, and
// shares no code with it. It keeps a value for every day of a short calendar, and tests every rule
// on every day.
import json
import random { Rng }
import server/scenarios { Reply, TestClient, kill, move_clock, start }
import ./office

pub const dates: List<Text> = ["2020-02-28", "2020-02-29", "2020-03-01", "2020-03-02", "2020-03-03"]

// Edits name only the first four days, so the last stands for every later one.
pub type EditDay = Int where 0 <= it < 4

// Al and Di have no record at first. They come at either end of the list of people.
pub type Person = al | ann | bo | cy | di

// The model's own name for each field. The server knows it by `Model.label`. Both `boss` and
// `buddy` hold people, so that each can have any of the marks. The last two aren't defined at
// first.
pub table Name | kind: Str {
  employed     | "boolean"
  boss         | "person"
  buddy        | "person"
  desk         | "text"
  grade        | "number"
}

// There's one more than there are fields, so that one is always free.
pub const all_labels: List<Text> = ["boss", "buddy", "desk", "grade", "aide", "employed"]

pub type Mark = required | unique | reporting_line

// A value, as the JSON that's `sent` and that's `shown`. Duplicates have the same `meaning`.
pub data Sample { sent: Text, shown: Text, meaning: Text }

pub fn Sample.new(sent: Str, meaning: Str) -> Sample { Sample { sent, shown: sent, meaning } }

pub fn Sample.draw(edit rng: Rng, name: Name, person: Person) -> Sample {
  match name {
    :employed => if rng.below(3) > 0 { Sample("true", "true") } else { Sample("false", "false") }
    :boss | :buddy => Sample(json.quote(person.name), person.name)
    :desk => match rng.below(8) {
      0 => Sample(`"Café"`, "café")
      1 => Sample(`" café "`, "café")
      2 => Sample("\"CAFE\u{301}\"", "café")
      3 => Sample(`"Cafe"`, "cafe")
      4 => Sample("\"Ca\u{200b}fe\"", "cafe")
      5 => Sample(`"Ca fe"`, "ca fe")
      6 => Sample("\"Ca\u{a0}fe\"", "ca fe")
      else => Sample("\"\u{feff} ca \u{200b} fe\"", "ca fe")
    }
    :grade => {
      (sent, shown) =
        [("10", "10"), ("1.00e1", "10"), ("10.0001", "10.0001"), ("-10", "-10")][rng.below(4)]
      Sample { sent, shown, meaning: shown }
    }
  }
}

pub type End = never_ends | through(EditDay) | until_next_change
pub data Stroke { person: Person, name: Name, from: EditDay, end: End, value: Sample? }

fn Stroke.to_json(self, label: Str) -> Text {
  end: Text = match @end {
    :never_ends => ""
    :through(day) => ",\"through\":\"{dates[day]}\""
    :until_next_change => `,"until_next_change":true`
  }

  about = "\"person\":\"{@person.name}\",\"field\":\"{label}\""
  "\{{about},\"from\":\"{dates[@from]}\"{end},\"value\":{@value?.sent else "null"}}"
}

// An edit that was accepted. `step` is the position of its change in `Model.times`.
pub data Logged { step: Int, stroke: Stroke, last_day: Int }

pub data Model {
  people: Set<Person> = Set.of([Person.ann, :bo, :cy]),
  fields: Map<Name, Text> = Map.of([Name.employed, :boss, :buddy], name => (name, Text(name.name))),
  marks: Set<(Name, Mark)> = Set(),
  cells: Map<(Person, Name, Int), Sample?> = Map(),
  log: List<Logged> = [],
  times: List<Text> = [],  // when each accepted step was recorded
}

pub fn Model.is_in_use(self, label: Str) -> Bool { @fields.any((_, used) => used == label) }

// A field that isn't defined yet goes by the first free label, which may be another's old one.
pub fn Model.label(self, name: Name) -> Text {
  @fields.get(name)
    else all_labels.first_where(label => not @is_in_use(label))
    else panic("one is free")
}

pub fn Model.shown(self, person: Person, name: Name, day: Int) -> Text? {
  (try @cells.get((person, name, day)))?.shown
}

pub fn Model.meaning(self, person: Person, name: Name, day: Int) -> Text? {
  (try @cells.get((person, name, day)))?.meaning
}

// Returns the last day of the run of equal values that begins on `from`.
pub fn Model.end_of_run(self, person: Person, name: Name, from: Int) -> Int {
  var day = from
  while day + 1 < dates.size and @shown(person, name, day + 1) == @shown(person, name, from) {
    day += 1
  }

  day
}

fn Model.paint(edit self, stroke: Stroke) {
  last_day = match stroke.end {
    :never_ends => dates.size - 1
    :through(day) => day
    :until_next_change => @end_of_run(stroke.person, stroke.name, stroke.from)
  }

  for day in stroke.from..=last_day { @cells[(stroke.person, stroke.name, day)] = stroke.value }
  @log.push(Logged { step: @times.size, stroke, last_day })
}

// Whether the stroke's field exists, and so do the people whom it names.
fn Model.knows(self, stroke: Stroke) -> Bool {
  named = Person.from_name(stroke.value?.meaning else "") else stroke.person
  @fields.has(stroke.name) and @people.has(stroke.person) and @people.has(named)
}

fn Model.breaks(self, name: Name, mark: Mark, day: Int, person: Person) -> Bool {
  own = @meaning(person, name, day)
  match mark {
    :required => own is none and @meaning(person, :employed, day) == "true"
    :unique => own is not none and Person.all.count(other => @meaning(other, name, day) == own) > 1
    :reporting_line => {
      var above = person
      for _ in Person.all {
        above = Person.from_name(@meaning(above, name, day) else return false) else return false
        if above == person { return true }
      }

      false
    }
  }
}

fn Model.is_valid(self) -> Bool {
  for (name, mark) in @marks {
    for day in 0..dates.size {
      if Person.all.any(person => @breaks(name, mark, day, person)) { return false }
    }
  }

  true
}

// Expects the refusal to name a rule, a day and people that the model agrees with.
fn Model.expect_refusal(self, reply: Reply) {
  expect reply.status() == 409
  mark: Mark = match reply.text_at("error") {
    "missing_value" => :required
    "duplicate_value" => :unique
    "reporting_loop" => :reporting_line
    else => panic("the refusal names a rule")
  }

  name = @fields.keys().first_where(name => @label(name) == reply.text_at("field_name"))
    else panic("the refusal names a field")
  day = dates.find(reply.text_at("on")) else panic("the refusal names a day")
  expect @marks.has((name, mark)) and reply.int_at("people.size") > 0
  for at in 0..reply.int_at("people.size") {
    person = Person.from_name(reply.text_at("people.{at}")) else panic("the refusal names people")
    expect @breaks(name, mark, day, person)
  }
}

pub type Action =
  | change(new_people: List<Person>, strokes: List<Stroke>)
  | define(Name, marks: List<Mark>)
  | mark(Name, Mark, is_on: Bool)
  | rename(Name, label: Text, marks: List<Mark>)
  | crash
  | set_clock_back

// An office that doesn't grow stays crowded, so its edits meet each other more often.
pub fn Model.draw_action(self, edit rng: Rng, grows: Bool) -> Action {
  match rng.below(if grows { 62 } else { 50 }) {
    0 => :crash
    1 => :set_clock_back
    2..=13 => {
      name = pick(edit rng, @fields.keys()[1..], Name.all[1..], grows)
      :mark(name, Mark.all[rng.below(3)], rng.below(4) > 0)
    }
    14..=49 => :change([], draw_strokes(edit rng, @people.keys(), @fields.keys(), grows))
    50..=52 => {
      hired = Person.all[rng.below(Person.all.size)]
      :change([hired], draw_strokes(edit rng, @people.keys() + [hired], @fields.keys(), grows))
    }
    53..=58 => :rename(
      pick(edit rng, @fields.keys()[1..], Name.all, grows),
      all_labels[rng.below(all_labels.size)],
      Mark.all.filter(_ => rng.below(6) == 0),
    )
    else => :define(Name.all[2 + rng.below(3)], Mark.all.filter(_ => rng.below(3) == 0))
  }
}

// Picks one that's `known`, or in an office that grows, now and then one that may not be yet.
pub fn pick<T: Copy>(edit rng: Rng, known: [T], all: [T], grows: Bool) -> T {
  if grows and rng.below(30) == 0 { all[rng.below(all.size)] } else { known[rng.below(known.size)] }
}

fn draw_strokes(edit rng: Rng, people: [Person], fields: [Name], grows: Bool) -> List<Stroke> {
  var strokes = List<Stroke>()
  for _ in 0..1 + rng.below(3) {
    var person = pick(edit rng, people, Person.all, grows)
    var name = pick(edit rng, fields, Name.all, grows)
    if strokes.last() is some(last) and rng.below(4) == 0 {
      (person, name) = (last.person, last.name)
    }

    from = rng.below(4)
    end: End = match rng.below(4) {
      0 => :never_ends
      1 => :until_next_change
      else => :through(from + rng.below(4 - from))
    }

    named = pick(edit rng, people, Person.all, grows)
    value: Sample? = if rng.below(3) == 0 { none } else { Sample.draw(edit rng, name, named) }
    strokes.push(Stroke { person, name, from, end, value })
  }

  strokes
}

// Takes a step on the model and on the server, and returns whether it was recorded.
pub fn Model.act(edit self, admin: TestClient, action: Action) -> Bool {
  var next = copy self
  var refused_with: Int? = none  // for a request that's wrong whatever the values are
  reply = match action {
    :change(new_people, strokes) => {
      next.people.extend(new_people)
      if not strokes.all(stroke => next.knows(stroke)) { refused_with = 400 }
      if new_people.any(person => @people.has(person)) { refused_with = 409 }
      for stroke in strokes { next.paint(stroke) }
      ids = new_people.map(person => Text(person.name))
      office.hire(admin, ids, strokes.map(stroke => stroke.to_json(@label(stroke.name))))
    }
    :define(name, marks) => {
      if marks.has(:reporting_line) and name.kind != "person" { refused_with = 400 }
      if @fields.has(name) { refused_with = 409 }
      next.fields[name] = @label(name)
      var body = json.object().put("name", @label(name)).put("kind", name.kind)
      for mark in marks {
        next.marks.add((name, mark))
        body = body.put(mark.name, true)
      }

      admin.post("/fields", body.finish())
    }
    :mark(name, mark, is_on) => {
      if is_on and mark == :reporting_line and name.kind != "person" { refused_with = 400 }
      if not @fields.has(name) { refused_with = 404 }
      if is_on { next.marks.add((name, mark)) } else { next.marks.swap_remove((name, mark)) }
      admin.patch("/fields/{@label(name)}", json.object().put(mark.name, is_on).finish())
    }
    :rename(name, label, marks) => {
      if marks.has(:reporting_line) and name.kind != "person" { refused_with = 400 }
      if name == :employed or (@is_in_use(label) and label != @label(name)) { refused_with = 409 }
      if not @fields.has(name) { refused_with = 404 }
      next.fields[name] = label
      var body = json.object().put("name", label)
      for mark in marks {
        next.marks.add((name, mark))
        body = body.put(mark.name, true)
      }

      admin.patch("/fields/{@label(name)}", body.finish())
    }
    :crash => {
      kill()
      start([])
      return false
    }
    :set_clock_back => {
      move_clock(-5m)
      return false
    }
  }

  if refused_with is some(status) {
    expect reply.status() == status and not reply.contains("field_name")
    return false
  }

  if not next.is_valid() {
    if action is :rename(_, _, _) { next.fields = @fields }  // The field keeps its name.
    next.expect_refusal(reply)
    return false
  }

  next.times.push(reply.text_at("recorded_at"))
  self = next
  true
}

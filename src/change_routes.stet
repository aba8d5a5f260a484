// The route by which clerks enter changes.
import error
import json { Json, RawJson }
import time { Date }
import server/http { Created, Reply, Request, Response }
import server/verbs { Verbs }
import ./access { Clerk }
import ./change { Change, Edit }
import ./field { FieldName }
import ./input { Place }
import ./period { Day, last_day, Period }
import ./query { NoQuery }
import ./refusals
import ./state { database, Snapshot }
import ./timeline { Timeline }
import ./value { PersonId, Value, Words }
import ./violation { Violation }

const max_edits = 1_000
const max_new_people = 1_000

pub fn add_routes(edit router: http.Router<Text>) {
  // There's room for the most edits, each with the longest text, and time to check them.
  limits = http.Options { max_body: 2_000_000, cpu: 5s }
  router.with(limits, group => group.write("POST /changes", enter))
}

// `value` can't be left out, so that a value is only ever cleared by an explicit null.
data NewEdit is Json {
  person: PersonId,
  field: FieldName,
  from: Date,
  through: Date?,
  until_next_change: Bool = false,
  value: RawJson,
}

type NewPeople = List<PersonId> where it.size <= max_new_people, "must have at most 1,000 ids"
type NewEdits = List<NewEdit> where it.size <= max_edits, "must have at most 1,000 edits"
data NewChange is Json { new_people: NewPeople = [], edits: NewEdits = [], reason: Words? }

data Recorded is Json { recorded_at: Moment }

fn enter(clerk: Clerk, _: NoQuery, request: Request, new: NewChange) -> Response {
  error.check(new.edits.size + new.new_people.size > 0, "a change needs an edit or a new person")
  database.write(request, clerk.caller, (state, tx) => {
    author = tx.members.get(tx.user_id) else panic("a caller has an account")
    recorded_at = state.record(
      tx.now,
      author.name,
      new.to_change(state.latest()),
    ) catch Violation(broken) {
      return refusals.of_violation(broken)
    }

    Created(Recorded { recorded_at }).respond()
  })
}

// Whether an edit covers just the days that were asked for. `earlier` has the change's edits before
// it, which count as changes on record.
spec fn NewEdit.asks_for(self, made: Edit, latest: Snapshot, earlier: [Edit]) -> Bool {
  (from, through) = (made.period.from, made.period.through)
  made.is_about(@person, @field)
    and from == @from.day_number()
    and if @until_next_change {
      was = value_so_far(latest, earlier, @person, @field, from)
      (every day: Day {
        if from <= day <= through { value_so_far(latest, earlier, @person, @field, day) == was }
      })
        and (through == last_day
          or value_so_far(latest, earlier, @person, @field, through + 1) != was)
    } else {
      through == if @through is some(date) { date.day_number() } else { last_day }
    }
}

// Whether an edit has the value that was sent, as its field's kind reads it. Only a null clears
// one.
spec fn NewEdit.gives(self, made: Edit, latest: Snapshot) -> Bool {
  latest.definition(@field) is some(defined)
    and if @value.text() == "null" {
      made.value is none
    } else {
      made.value is not none and made.value == Value.from_json(defined.kind, @value)
    }
}

spec fn value_so_far(
  latest: Snapshot,
  earlier: [Edit],
  person: Str,
  name: Str,
  day: Day,
) -> Value? {
  change.applied(earlier, person, name, day, latest.value(person, name, day))
}

// Fails unless each edit is about a person and a field that exist, with a value of the right kind.
fn NewChange.to_change(self, latest: Snapshot) -> Change {
  claim if succeeds { latest.knows_people_in(result) }
  claim if succeeds {
    every id: Text {
      result.new_people.has(id) == any sent in @new_people { sent == id }
    }
  }

  claim if succeeds {
    result.edits.size == @edits.size
      and every at, made in result.edits { @edits[at].asks_for(made, latest, result.edits[..at]) }
  }

  claim if succeeds {
    result.reason == @reason and every at, made in result.edits { @edits[at].gives(made, latest) }
  }

  // A history may be long, and an edit that names its own days has no need of it.
  claim before Snapshot.timeline(_, person, name, _) {
    any sent in @edits {
      sent.until_next_change and sent.person == person and sent.field == name
    }
  }

  joining = @admit_people(latest)
  edits = @read_edits(latest, joining)
  Change { new_people: joining.keys(), edits, reason: @reason }
}

// Returns the new people's ids, and fails if one is in use.
fn NewChange.admit_people(self, latest: Snapshot) -> Set<Text> {
  claim if succeeds {
    every id: Text {
      result.has(id) == any sent in @new_people { sent == id }
    }
  }

  var joining = Set<Text>()
  for id in @new_people {
    if latest.has_person(id) or not joining.add(id) {
      fail error.with_field(
        error.conflict("has an id that's in use", code: "person_exists"),
        "new_people",
      )
    }
  }

  joining
}

// Reads the edits in order, since one with `until_next_change` depends on those before it.
fn NewChange.read_edits(self, latest: Snapshot, joining: Set<Text>) -> List<Edit> {
  claim if succeeds {
    every made in result { latest.knows_person(made.person) or joining.has(made.person) }
  }

  claim if succeeds {
    result.size == @edits.size
      and every at, made in result { @edits[at].asks_for(made, latest, result[..at]) }
  }

  claim if succeeds {
    every at, made in result { @edits[at].gives(made, latest) }
  }

  var timelines = @load_timelines(latest), edits = List<Edit>()
  for at, sent in @edits {
    invariant edits.size == at
    invariant every done, made in edits { @edits[done].asks_for(made, latest, edits[..done]) }
    invariant every done, made in edits { @edits[done].gives(made, latest) }
    invariant are_up_to_date(timelines, latest, edits)
    invariant every other in @edits { other.has_timeline_in(timelines) }

    path = "edits[{at}]"
    parsed = sent.to_edit(latest, timelines, path)
    prove sent.asks_for(parsed, latest, edits)
    check_people(parsed, latest, joining, path)
    if edit timelines.get((parsed.person, parsed.field)) is some(so_far) {
      so_far.set(parsed.period, parsed.value)
    }

    edits.push(parsed)
  }

  edits
}

// The values that `until_next_change` is measured against, by person and field.
type Timelines = Map<(Text, Text), Timeline>

spec fn are_up_to_date(timelines: Timelines, latest: Snapshot, earlier: [Edit]) -> Bool {
  every key, values in timelines {
    every day: Day {
      values.value_on(day) == value_so_far(latest, earlier, key.0, key.1, day)
    }
  }
}

// Only an edit with `until_next_change` needs one.
spec fn NewEdit.has_timeline_in(self, timelines: Timelines) -> Bool {
  not @until_next_change or timelines.has((@person, @field))
}

fn NewChange.load_timelines(self, latest: Snapshot) -> Timelines {
  claim are_up_to_date(result, latest, [])
  claim every sent in @edits { sent.has_timeline_in(result) }

  var timelines: Timelines = Map()
  for sent in @edits {
    key: (Text, Text) = (sent.person, sent.field)
    if sent.until_next_change and not timelines.has(key) {
      timelines[key] = latest.timeline(sent.person, sent.field)
    }
  }

  timelines
}

// `path` is where this edit is in the request's body.
fn NewEdit.to_edit(self, latest: Snapshot, so_far: Timelines, path: Str) -> Edit {
  proved require @has_timeline_in(so_far)

  kind = latest.field(@field)?.kind
    else fail Place { path, name: "field" }.refusal("isn't a known field")
  given = input.read_value_or_null(kind, @value, Place { path, name: "value" })
  Edit { person: @person, field: @field, period: @to_period(so_far, path), value: given }
}

fn NewEdit.to_period(self, so_far: Timelines, path: Str) -> Period {
  proved require @has_timeline_in(so_far)

  if not @until_next_change {
    return input.read_period(@from, @through, Place { path, name: "through" })
  }

  if @through is not none {
    fail Place { path, name: "through" }.refusal("can't go with `until_next_change`")
  }

  from = @from.day_number()
  Period { from, through: so_far[(@person, @field)].steady_through(from) }
}

// Fails unless the edit's person is known, and so is anyone whom its value names.
fn check_people(made: Edit, latest: Snapshot, joining: Set<Text>, path: Str) {
  input.check_person(made.person, latest, Place { path, name: "person" }, joining)
  if made.value is some(:person(id)) {
    input.check_person(id, latest, Place { path, name: "value" }, joining)
  }
}

// The route by which clerks enter changes.
import error
import json { Json, RawJson }
import time { Date }
import server/http { Created, Reply, Request, Response }
import server/verbs { Verbs }
import ./access { Clerk }
import ./change { Change, Edit }
import ./field { FieldName }
import ./period { last_day, Period }
import ./state { database, Snapshot }
import ./value { PersonId, Value, Words }
import ./violation { Violation }

const max_edits = 1_000

pub fn add_routes(edit router: http.Router<Text>) {
  router.with(http.Options { max_body: 2_000_000 }, group => group.write("POST /changes", enter))
}

// `value` can't be left out, so that a value is only ever cleared by an explicit null.
data NewEdit is Json {
  person: PersonId,
  field: FieldName,
  from: Date,
  through: Date?,
  value: RawJson,
}

type NewPeople = List<PersonId> where it.size <= max_edits, "must have at most 1,000 ids"
type NewEdits = List<NewEdit> where it.size <= max_edits, "must have at most 1,000 edits"
data NewChange is Json { new_people: NewPeople = [], edits: NewEdits = [], reason: Words? }

data Recorded is Json { recorded_at: Moment }

fn enter(clerk: Clerk, request: Request, new: NewChange) -> Response {
  error.check(new.edits.size + new.new_people.size > 0, "a change needs an edit or a new person")
  database.write(request, clerk.caller, (state, tx) => {
    author = tx.members.get(tx.user_id) else panic("a caller has an account")
    recorded_at = state.record(
      tx.now,
      author.name,
      new.to_change(state.latest()),
    ) catch Violation(broken) {
      return broken.to_response()
    }

    Created(Recorded { recorded_at }).respond()
  })
}

// Fails unless each edit is about a person and a field that exist, with a value of the right kind.
fn NewChange.to_change(self, latest: Snapshot) -> Change {
  var joining = Set<Text>()
  for id in @new_people {
    if latest.has_person(id) or not joining.add(id) {
      fail error.with_field(
        error.conflict("has an id that's in use", code: "person_exists"),
        "new_people",
      )
    }
  }

  var edits = List<Edit>()
  for at, sent in @edits {
    parsed = sent.to_edit(latest, "edits[{at}]")
    if not latest.has_person(parsed.person) and not joining.has(parsed.person) {
      fail bad_input("edits[{at}].person", "isn't a known person")
    }

    if parsed.value is some(:person(id)) and not latest.has_person(id) and not joining.has(id) {
      fail bad_input("edits[{at}].value", "isn't a known person")
    }

    edits.push(parsed)
  }

  Change { new_people: joining.keys(), edits, reason: @reason }
}

// `path` is where this edit is in the request's body.
fn NewEdit.to_edit(self, latest: Snapshot, path: Str) -> Edit {
  kind = latest.field(@field)?.kind else fail bad_input("{path}.field", "isn't a known field")
  given: Value? = if @value.text() == "null" {
    none
  } else {
    Value.from_json(kind, @value) else fail bad_input("{path}.value", value.expected_json(kind))
  }

  (from, through) = (@from.day_number(), @through?.day_number() else last_day)
  if through < from { fail bad_input("{path}.through", "can't be before `from`") }

  Edit { person: @person, field: @field, period: Period { from, through }, value: given }
}

fn bad_input(path: Str, problem: Literal) -> error.Error {
  error.with_field(error.bad_request("{problem}"), path)
}

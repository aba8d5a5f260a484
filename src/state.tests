// These tests break each rule in `State.rules` on purpose. The routes never do, so nothing else
// would notice if a rule were weakened or removed.
import ./bare_office { desk_for }
import ./field { FieldName }
import ./violation { Problem }

// Other modules' tests can't see inside a State, so they make one by these two.
pub fn empty_state() -> State { State {} }

pub fn with_unchecked_change(state: State, entered: Change) -> State {
  state.with_change(Moment.epoch(), "cleo", entered)
}

fn at(seconds: u8) -> Moment { Moment.from_seconds(seconds) }

const text_field = Field { kind: :text }

const no_value = SavedEdit { period: Period { from: 0, through: 0 }, value: none }

type ClerksTable = people | entries | edits

fn add_row(edit state: State, table_of: ClerksTable, id: Str, recorded_at: Moment) {
  match table_of {
    :people => state.people.put(id, recorded_at)
    :entries => state.entries.put(recorded_at, Entry { by: id, reason: none })
    :edits => state.edits.put((id, "desk", recorded_at, 0), no_value)
  }
}

// Returns whether the rules let someone in this role make the edit. The State that it starts from
// has a row from second 5 in each table, and is sealed through second 10. The edit seals second 20.
fn is_allowed(role: Role, make_edit: fn(edit State)) -> Bool {
  var before = State { sealed_through: at(10) }
  before.fields.put(("desk", at(5)), text_field)
  before.names.swap("deks", "desk", at(5))
  for table_of in ClerksTable.all { add_row(edit before, table_of, "ann", at(5)) }

  var after = copy before, tx = saved_state.fake_tx("someone", at(20), role.rank)
  after.sealed_through = at(20)
  make_edit(edit after)
  saved_state.run_rules(before, after, edit tx)
  tx.broken_rule is none
}

test "a time that is sealed stays sealed" {
  expect is_allowed(:auditor, state => state.sealed_through = at(10))
  expect not is_allowed(:administrator, state => state.sealed_through = at(9))
}

test "what was known of the fields never changes" {
  expect is_allowed(:administrator, state => state.fields.put(("desk", at(20)), text_field))
  expect not is_allowed(:administrator, state => state.fields.put(("desk", at(10)), text_field))
  expect not is_allowed(:administrator, state => state.fields.put(("desk", at(21)), text_field))
  expect not is_allowed(:administrator, state => state.fields.remove(("desk", at(5))))
  expect not is_allowed(:administrator, state => state.fields.put(("desk", at(5)), Field {
    kind: :date,
  }))
}

test "only an administrator defines fields" {
  expect not is_allowed(:clerk, state => state.fields.put(("desk", at(20)), text_field))
}

test "what was known of the names never changes, and only an administrator adds to it" {
  expect is_allowed(:administrator, state => state.names.swap("desk", "seat", at(20)))
  expect not is_allowed(:clerk, state => state.names.swap("desk", "seat", at(20)))
  expect not is_allowed(:administrator, state => state.names.swap("desk", "seat", at(10)))
  expect not is_allowed(:administrator, state => state.names.swap("desk", "seat", at(21)))
  expect not is_allowed(:administrator, state => state.names = Names())
  expect not is_allowed(:administrator, state => {
    state.sealed_through = at(11) + 24h * 60
    state.names.swap("desk", "seat", state.sealed_through)
  })
}

test "nothing is entered at a sealed time, or left unsealed" {
  table_of = each(ClerksTable.all)
  expect is_allowed(:clerk, state => add_row(edit state, table_of, "bo", at(20)))
  expect not is_allowed(:clerk, state => add_row(edit state, table_of, "bo", at(10)))
  expect not is_allowed(:clerk, state => add_row(edit state, table_of, "bo", at(21)))
}

test "nothing that was entered is edited or removed" {
  key = ("ann", "desk", at(5), 0)
  expect not is_allowed(:clerk, state => state.people.remove("ann"))
  expect not is_allowed(:clerk, state => state.people.put("ann", at(20)))
  expect not is_allowed(:clerk, state => state.entries.remove(at(5)))
  expect not is_allowed(:clerk, state => add_row(edit state, :entries, "bo", at(5)))
  expect not is_allowed(:clerk, state => state.edits.remove(key))
  expect not is_allowed(:clerk, state => state.edits.put(key, SavedEdit {
    ..no_value,
    value: :text("a"),
  }))
}

test "an auditor enters nothing" {
  table_of = each(ClerksTable.all)
  expect not is_allowed(:auditor, state => add_row(edit state, table_of, "bo", at(20)))
}

test "the latest time jumps by over 60 days only for an administrator, who records nothing then" {
  (near, far) = (at(10) + 24h * 60, at(10) + 24h * 60 + 1us)
  expect is_allowed(:auditor, state => state.sealed_through = near)
  expect not is_allowed(:clerk, state => state.sealed_through = far)
  expect is_allowed(:administrator, state => state.sealed_through = far)

  table_of = each<ClerksTable?>(none, ClerksTable.people, ClerksTable.entries, ClerksTable.edits)
  expect not is_allowed(:administrator, state => {
    state.sealed_through = far
    match table_of {
      some(named) => add_row(edit state, named, "bo", far)
      none => state.fields.put(("desk", far), text_field)
    }
  })
}

test "each stamp is later than the last, whatever the clock says" {
  var state = State {}
  expect state.next_stamp(at(10)) == at(10)
  expect state.next_stamp(at(10)) == at(10) + 1us
  expect state.next_stamp(at(3)) == at(10) + 2us
}

test "a clock is believed for exactly 60 days" {
  var state = State {}
  latest = state.define_field(at(10), "desk", text_field)
  hired = Change { new_people: ["ann"], edits: [] }
  expect state.record(latest + 24h * 60 + 1us, "cleo", hired) fails error.Error { status: 409, .. }
  expect state.record(latest + 24h * 60, "cleo", hired) == latest + 24h * 60
}

test "an office has at most 1,000 fields, counting `employed`" {
  var state = State { sealed_through: at(5) }
  for number in 0..998 { state.fields.put(("f{number}", at(5)), text_field) }
  _ = state.define_field(at(6), "last", text_field)
  _ = state.amend_field(at(6), "last", Amendment { name: "renamed" })
  expect state.define_field(at(7), "extra", text_field) fails error.Error { status: 409, .. }
}

// Returns "ok", or else the day and the people of a duplicate. Ann has "D 1" on days 0 to 30, and
// Bo has a look-alike on days 10 to 20, which was saved with no check. Cy once had Ann's desk.
fn outcome_beside_old_pair(take edits: List<Edit>) -> Text {
  var state = State {}
  _ = state.define_field(at(1), "desk", Field { kind: :text, unique: true })
  state = state.with_change(at(2), "cleo", Change {
    new_people: ["ann", "bo", "cy"],
    edits: [
      desk_for("ann", 0, 30, "D 1"),
      desk_for("bo", 10, 20, "D  1"),
      desk_for("cy", -9, -1, "D 1"),
    ],
  })

  _ = state.record(at(3), "cleo", Change { edits }) catch Violation(refusal) {
    return "{refusal.on} {refusal.people.join(",")}"
  }

  "ok"
}

test "either value of an old pair can be ended or corrected, on all of its days or on some" {
  (person, from, desk) = (each("ann", "bo"), each(0, 15), each<Text?>(none, "E 2"))
  expect outcome_beside_old_pair([desk_for(person, from, 99, desk)]) == "ok"
}

test "an old pair blocks no edit that leaves its days as they are" {
  expect outcome_beside_old_pair([desk_for("cy", 0, 99, "E 2")]) == "ok"
  expect outcome_beside_old_pair([desk_for("ann", 0, 99, "D 1")]) == "ok"
  expect outcome_beside_old_pair([desk_for("bo", 0, 99, none), desk_for("bo", 10, 12, "D  1")])
    == "ok"
}

test "an old pair can't be lengthened, respelled, joined or used to hide another" {
  expect outcome_beside_old_pair([desk_for("bo", 10, 21, "D  1")]) == "21 ann,bo"
  expect outcome_beside_old_pair([desk_for("bo", 15, 20, "D 1")]) == "15 ann,bo"
  expect outcome_beside_old_pair([desk_for("cy", 15, 15, "d 1")]) == "15 ann,cy"
  expect outcome_beside_old_pair([desk_for("cy", 25, 25, "D 1")]) == "25 ann,cy"
  expect outcome_beside_old_pair([desk_for("ann", 10, 20, "E 2"), desk_for("bo", 10, 20, "E 2")])
    == "10 ann,bo"
}

fn marked(problems: [Problem]) -> Field {
  Field {
    kind: :person,
    required: problems.has(:missing_value),
    unique: problems.has(:duplicate_value),
    reporting_line: problems.has(:reporting_loop),
  }
}

// The records break all three rules, and were saved with no check. So a refusal shows each check
// that's made, however quick it is.
test "only a mark that's put on is checked, or `unique` when it's asked for again" {
  was = Problem.all.filter(_ => each(false, true))
  sent = Problem.all.map(_ => each<Bool?>(none, false, true))

  var state = State {}
  _ = state.define_field(at(1), "boss", marked(was))
  period = Period { from: 0, through: 0 }
  state = state.with_change(at(2), "cleo", Change {
    new_people: ["ann", "bo", "cy"],
    edits: [
      Edit { person: "ann", field: "boss", period, value: :person("ann") },
      Edit { person: "bo", field: "boss", period, value: :person("ann") },
      Edit { person: "cy", field: "employed", period, value: :boolean(true) },
    ],
  })

  checked = Problem.all.filter(problem => {
    sent[Int(problem)] == true and (not was.has(problem) or problem == :duplicate_value)
  })

  amendment = Amendment {
    name: each<FieldName?>(none, "boss", "lead"),
    required: sent[Int(Problem.missing_value)],
    unique: sent[Int(Problem.duplicate_value)],
    reporting_line: sent[Int(Problem.reporting_loop)],
  }

  _ = state.amend_field(at(3), "boss", amendment) catch Violation(refusal) {
    expect checked.first() == refusal.problem
    return
  }

  expect checked.is_empty()
}

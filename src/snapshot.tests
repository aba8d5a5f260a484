// A request has a limit on its memory, and the history has none on its length. These tests use a
// small limit, so that a short history is enough.
import random
import tasks
import ./search { Search }

fn within_memory<Answer: Copy + Owned>(ask: concurrent fn() -> Answer fails Violation) -> Answer {
  tasks.isolated(limits: tasks.Limits { memory: 256 << 10 }, ask)
}

fn desk_for(person: Str, desk: Str) -> Edit {
  Edit { person, field: "desk", period: Period { from: 0, through: 9 }, value: :text(desk) }
}

// Ann has desk A1.
fn small_office() -> State {
  var state = State {}
  _ = state.define_field(Moment.epoch(), "desk", Field { kind: :text, unique: true })
  hired = Change { new_people: ["ann", "bo"], edits: [desk_for("ann", "A1")] }
  _ = state.record(Moment.epoch(), "cleo", hired)
  state
}

test "an earlier record can still be read after many corrections" {
  var state = small_office()
  known_at = state.sealed_through
  corrections = Change { edits: List.filled(1_000, desk_for("ann", "B2")) }
  for _ in 0..20 { _ = state.record(Moment.epoch(), "cleo", corrections) }

  expect within_memory(() => state.as_known_at(known_at).values_on("ann", 0)).values()
    == [Value.text("A1")]
}

type Growth = same_value | new_values | new_days | other_person | new_people | new_marks | new_names

// Adds 20,000 rows.
fn grow(edit state: State, growth: Growth) {
  for first in 0..20_000 by 1_000 {
    var entered = Change { edits: [] }
    for row in first..first + 1_000 {
      match growth {
        :same_value => entered.edits.push(desk_for("ann", "A1"))
        :new_values => entered.edits.push(desk_for("ann", "desk {row}"))
        :new_days => entered.edits.push(Edit {
          ..desk_for("ann", "desk {row}"),
          period: Period { from: row, through: row },
        })
        :other_person => entered.edits.push(desk_for("bo", "B2"))
        :new_people => entered.new_people.push("p{row}")
        :new_marks => {
          _ = state.amend_field(Moment.epoch(), "desk", "desk", Field { kind: :text })
        }
        :new_names => {
          (name, new_name): (Text, Text) = if row % 2 == 0 {
            ("desk", "d{row}")
          } else {
            ("d{row - 1}", "desk")
          }

          _ = state.amend_field(Moment.epoch(), name, new_name, Field { kind: :text })
        }
      }
    }

    _ = state.record(Moment.epoch(), "cleo", entered)
  }
}

// Asks what each route does.
fn answers(known: Snapshot) -> List<Text> {
  paging = Paging {}
  var at_desk = Search {}
  at_desk.tests["desk"] = [:has_key("a1")]
  [
    "{at_desk.find(known, Period { from: 0, through: 20_000 }).map((id, found) => (copy id, copy found.periods))}",
    "{known.fields()}",
    "{known.field("desk") == Field { kind: :text, unique: true }}",
    "{known.people_page(paging, id => (copy id, known.values_on(id, 0).size)).items}",
    "{known.values_on("ann", 0).get("desk")?.key() else ""}",
    "{known.timeline("ann", "desk").stretches().map(stretch => stretch.value.key())}",
    "{known.history(paging).items.map(shown => shown.recorded_at)}",
    "{known.field_history("ann", "desk", paging).items.map(shown => shown.recorded_at)}",
  ]
}

test "whatever is recorded later, an earlier answer is the same and fits in a little memory" {
  var state = small_office()
  (known_at, earlier) = (state.sealed_through, answers(state.latest()))
  grow(edit state, each(Growth.all))
  expect within_memory(() => answers(state.as_known_at(known_at))) == earlier
}

test "a change is checked in a little memory, however often its values were corrected" {
  var state = small_office()
  grow(edit state, each(Growth.same_value, :new_values, :other_person))
  swap = Change { edits: [desk_for("ann", "B2"), desk_for("bo", "A1")] }
  next = state.with_change(Moment.epoch(), "cleo", swap)
  within_memory(() => checks.check_change(state.latest(), next.latest(), swap))
}

const crowd = 50
const dealt_days = 400

// Puts everyone in one line under the board, in a drawn order, so that every mark is obeyed.
fn deal(edit rng: random.Rng, day: Day) -> List<Edit> {
  var line = List.filled_by(crowd, id => "p{id}")
  rng.shuffle(edit line)
  List.filled_by(crowd, at => Edit {
    person: line[at],
    field: "boss",
    period: Period { from: day, through: day },
    value: :person(if at == 0 { "board" } else { line[at - 1] }),
  })
}

// The values of `boss` go round everyone, each day anew. They're saved with no check, for speed.
fn crowded_office(edit rng: random.Rng, marks: Field) -> State {
  var state = State {}
  _ = state.define_field(Moment.epoch(), "boss", marks)
  new_people = List.filled_by(crowd, id => "p{id}") + ["board"]
  var edits = List<Edit>()
  for day in 0..dealt_days { edits.append(deal(edit rng, day)) }
  state.with_change(Moment.epoch(), "cleo", Change { new_people, edits })
}

test "under any mark, a day's edits are checked in a little memory, whatever other days hold" {
  var rng = random.new(1)
  state = crowded_office(
    edit rng,
    each(
      Field { kind: :person, required: true },
      Field { kind: :person, unique: true },
      Field { kind: :person, reporting_line: true },
    ),
  )

  day = each(-1, 0, dealt_days / 2, dealt_days - 1, dealt_days)
  count = if 0 <= day < dealt_days { crowd } else { each(1, crowd) }
  entered = Change { edits: deal(edit rng, day)[..count] }
  next = state.with_change(Moment.epoch(), "cleo", entered)
  expect within_memory(() => checks.check_change(state.latest(), next.latest(), entered)) == ()
}

test "a field is marked as unique in 100 bytes for each period" {
  var rng = random.new(1)
  state = crowded_office(edit rng, Field { kind: :person })
  tasks.isolated(limits: tasks.Limits { memory: 100 * crowd * dealt_days }, () => {
    known = state.latest()
    checks.check_marks(known, "boss", Field { kind: :person, unique: true }, known.people())
  })
}

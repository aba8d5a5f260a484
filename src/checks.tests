// What the checks cost. What they find is tested beside each rule, and against the model.
import random
import tasks
import ./bare_office { desk_for, grow, Growth, small_office, within_memory }
import ./period { Period }
import ./state { empty_state, State, with_unchecked_change }

test "a change is checked in a little memory, however often its values were corrected" {
  var state = small_office()
  grow(edit state, each(Growth.same_value, :new_values, :other_person))
  swap = Change { edits: [desk_for("ann", 0, 9, "B2"), desk_for("bo", 0, 9, "A1")] }
  next = with_unchecked_change(state, swap)
  within_memory(() => check_change(state.latest(), next.latest(), swap))
}

const crowd = 50
const dealt_days = 400

// Puts everyone in one line under the board, in a drawn order, so that every mark is obeyed.
fn deal(edit rng: random.Rng, day: Day) -> List<Edit> {
  var line = List.filled_by(crowd, id => "p{id}")
  rng.shuffle(edit line)
  List.filled_by(crowd, at => Edit {
    person: line[at],
    field: "boss",
    period: Period { from: day, through: day },
    value: :person(if at == 0 { "board" } else { line[at - 1] }),
  })
}

// The values of `boss` go round everyone, each day anew. They're saved with no check, for speed.
fn crowded_office(edit rng: random.Rng, marks: Field) -> State {
  var state = empty_state()
  _ = state.define_field(Moment.epoch(), "boss", marks)
  new_people = List.filled_by(crowd, id => "p{id}") + ["board"]
  var edits = List<Edit>()
  for day in 0..dealt_days { edits.append(deal(edit rng, day)) }
  with_unchecked_change(state, Change { new_people, edits })
}

test "under any mark, a day's edits are checked in a little memory, whatever other days hold" {
  var rng = random.new(1)
  state = crowded_office(
    edit rng,
    each(
      Field { kind: :person, required: true },
      Field { kind: :person, unique: true },
      Field { kind: :person, reporting_line: true },
    ),
  )

  day = each(-1, 0, dealt_days / 2, dealt_days - 1, dealt_days)
  count = if 0 <= day < dealt_days { crowd } else { each(1, crowd) }
  entered = Change { edits: deal(edit rng, day)[..count] }
  next = with_unchecked_change(state, entered)
  expect within_memory(() => check_change(state.latest(), next.latest(), entered)) == ()
}

test "a field is marked as unique in 100 bytes for each period" {
  var rng = random.new(1)
  state = crowded_office(edit rng, Field { kind: :person })
  tasks.isolated(limits: tasks.Limits { memory: 100 * crowd * dealt_days }, () => {
    check_marks(state.latest(), "boss", Marks { unique: true })
  })
}

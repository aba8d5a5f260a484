// Helpers for tests that work on a State, with no server around it.
import tasks
import ./change { Change, Edit }
import ./field { Amendment, Field }
import ./period { Day, Period }
import ./state { empty_state, State }
import ./value { Value }
import ./violation { Violation }

pub fn desk_for(person: Str, from: Day, through: Day, desk: Text?) -> Edit {
  Edit {
    person,
    field: "desk",
    period: Period { from, through },
    value: desk.map(text => Value.text(text)),
  }
}

// Ann has desk A1.
pub fn small_office() -> State {
  var state = empty_state()
  _ = state.define_field(Moment.epoch(), "desk", Field { kind: :text, unique: true })
  hired = Change { new_people: ["ann", "bo"], edits: [desk_for("ann", 0, 9, "A1")] }
  _ = state.record(Moment.epoch(), "cleo", hired)
  state
}

pub type Growth =
  | same_value
  | new_values
  | new_days
  | other_person
  | new_people
  | new_marks
  | new_names

// Adds 20,000 rows.
pub fn grow(edit state: State, growth: Growth) {
  for first in 0..20_000 by 1_000 {
    var entered = Change { edits: [] }
    for row in first..first + 1_000 {
      match growth {
        :same_value => entered.edits.push(desk_for("ann", 0, 9, "A1"))
        :new_values => entered.edits.push(desk_for("ann", 0, 9, "desk {row}"))
        :new_days => entered.edits.push(desk_for("ann", row, row, "desk {row}"))
        :other_person => entered.edits.push(desk_for("bo", 0, 9, "B2"))
        :new_people => entered.new_people.push("p{row}")
        :new_marks => {
          _ = state.amend_field(Moment.epoch(), "desk", Amendment { unique: false })
        }
        :new_names => {
          (name, new_name): (Text, Text) = if row % 2 == 0 {
            ("desk", "d{row}")
          } else {
            ("d{row - 1}", "desk")
          }

          _ = state.amend_field(Moment.epoch(), name, Amendment { name: new_name, unique: false })
        }
      }
    }

    _ = state.record(Moment.epoch(), "cleo", entered)
  }
}

// A request has a limit on its memory, and the history has none on its length. This is a small
// limit, so that a short history is enough to test that.
pub fn within_memory<Answer: Copy + Owned>(
  ask: concurrent fn() -> Answer fails Violation,
) -> Answer {
  tasks.isolated(limits: tasks.Limits { memory: 256 << 10 }, ask)
}

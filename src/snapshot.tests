// A request has a limit on its memory, and the history has none on its length. These tests use a
// small limit, so that a short history is enough.
import tasks

fn within_memory<Answer: Copy + Owned>(ask: concurrent fn() -> Answer) -> Answer {
  tasks.isolated(limits: tasks.Limits { memory: 256 << 10 }, ask)
}

fn desk_for(person: Str, desk: Str) -> Edit {
  Edit { person, field: "desk", period: Period { from: 0, through: 9 }, value: :text(desk) }
}

// Ann has desk A1.
fn small_office() -> State {
  var state = State {}
  _ = state.define_field(Moment.epoch(), "desk", Field { kind: :text, unique: true })
  hired = Change { new_people: ["ann", "bo"], edits: [desk_for("ann", "A1")] }
  _ = state.record(Moment.epoch(), "cleo", hired)
  state
}

test "an earlier record can still be read after many corrections" {
  var state = small_office()
  known_at = state.sealed_through
  corrections = Change { edits: List.filled(1_000, desk_for("ann", "B2")) }
  for _ in 0..20 { _ = state.record(Moment.epoch(), "cleo", corrections) }

  expect within_memory(() => state.as_known_at(known_at).values_on("ann", 0)).values()
    == [Value.text("A1")]
}

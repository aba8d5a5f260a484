import ./bare_office { desk_for, grow, Growth, small_office, within_memory }
import ./search { Search }

test "an earlier record can still be read after many corrections" {
  var state = small_office()
  known_at = state.sealed_through
  corrections = Change { edits: List.filled(1_000, desk_for("ann", 0, 9, "B2")) }
  for _ in 0..20 { _ = state.record(Moment.epoch(), "cleo", corrections) }

  expect within_memory(() => state.as_known_at(known_at).values_on("ann", 0)).values()
    == [Value.text("A1")]
}

// Asks what each route does.
fn answers(known: Snapshot) -> List<Text> {
  paging = Paging {}
  var at_desk = Search {}
  at_desk.tests["desk"] = [:has_key("a1")]
  [
    "{at_desk.find(known, Period { from: 0, through: 20_000 }).map((id, found) => (copy id, copy found.periods))}",
    "{known.fields()}",
    "{known.field("desk") == Field { kind: :text, unique: true }}",
    "{known.people_page(paging, id => (copy id, known.values_on(id, 0).size)).items}",
    "{known.values_on("ann", 0).get("desk")?.key() else ""}",
    "{known.timeline("ann", "desk").stretches().map(stretch => stretch.value.key())}",
    "{known.history(paging).items.map(shown => shown.recorded_at)}",
    "{known.field_history("ann", "desk", paging).items.map(shown => shown.recorded_at)}",
  ]
}

test "whatever is recorded later, an earlier answer is the same and fits in a little memory" {
  var state = small_office()
  (known_at, earlier) = (state.sealed_through, answers(state.latest()))
  grow(edit state, each(Growth.all))
  expect within_memory(() => answers(state.as_known_at(known_at))) == earlier
}

import ./period { first_day }

fn days(from: Day, through: Day) -> Period { Period { from, through } }

fn stretch(from: Day, through: Day, text: Str) -> Stretch {
  Stretch { period: days(from, through), value: :text(text) }
}

test "a change in the middle of a value splits it, and undoing that joins it again" {
  var timeline = Timeline()
  timeline.set(days(1, 9), :text("a"))
  timeline.set(days(4, 5), :text("b"))
  expect timeline.stretches() == [stretch(1, 3, "a"), stretch(4, 5, "b"), stretch(6, 9, "a")]

  timeline.set(days(4, 5), :text("a"))
  expect timeline.stretches() == [stretch(1, 9, "a")]
}

test "a value can reach both ends of the calendar" {
  var timeline = Timeline()
  timeline.set(days(first_day, last_day), :text("a"))
  expect timeline.stretches() == [stretch(first_day, last_day, "a")]

  timeline.set(days(first_day, first_day), none)
  timeline.set(days(last_day, last_day), none)
  expect timeline.stretches() == [stretch(first_day + 1, last_day - 1, "a")]
}

type FewDays = Int where 0 <= it < 8
data Stroke { one_end: FewDays, other_end: FewDays, value: Bool? }

test "a timeline agrees with a list of days, and its stretches are as long as they can be" (
  strokes: List<Stroke>,
) {
  var timeline = Timeline(), model = List<Value?>.filled(9, none)
  for Stroke { one_end, other_end, value } in strokes {
    period = days(min(one_end, other_end), max(one_end, other_end))
    given = value.map(flag => Value.boolean(flag))
    timeline.set(period, given)
    for day in period.from..=period.through { model[day] = given }
  }

  for day in 0..9 {
    expect timeline.value_on(day) == model[day]
    next_change = model[day..].find_where(value => value != model[day])
    expect timeline.steady_through(day) == (next_change.map(wait => day + wait - 1) else last_day)
  }

  expect timeline.stretches().size
    == model.chunks_by(value => value).count(run => run[0] is not none)
}

import random
import tasks
import ./strokes { Stroke, timeline_of }

fn days(from: Day, through: Day) -> Period { Period { from, through } }

fn stretch(from: Day, through: Day, text: Str) -> Stretch {
  Stretch { period: days(from, through), value: :text(text) }
}

test "a change in the middle of a value splits it, and undoing that joins it again" {
  var timeline = Timeline()
  timeline.set(days(1, 9), :text("a"))
  timeline.set(days(4, 5), :text("b"))
  expect timeline.stretches() == [stretch(1, 3, "a"), stretch(4, 5, "b"), stretch(6, 9, "a")]

  timeline.set(days(4, 5), :text("a"))
  expect timeline.stretches() == [stretch(1, 9, "a")]
}

test "a value can reach both ends of the calendar" {
  var timeline = Timeline()
  timeline.set(days(first_day, last_day), :text("a"))
  expect timeline.stretches() == [stretch(first_day, last_day, "a")]

  timeline.set(days(first_day, first_day), none)
  timeline.set(days(last_day, last_day), none)
  expect timeline.stretches() == [stretch(first_day + 1, last_day - 1, "a")]
}

test "a timeline agrees with a list of days, and its stretches are as long as they can be" (
  drawn: List<Stroke>,
) {
  timeline = timeline_of(drawn)
  var model = List<Value?>.filled(9, none)
  for stroke in drawn {
    for day in stroke.period().from..=stroke.period().through { model[day] = stroke.value() }
  }

  for day in 0..9 {
    expect timeline.value_on(day) == model[day]
    next_change = model[day..].find_where(value => value != model[day])
    expect timeline.steady_through(day) == (next_change.map(wait => day + wait - 1) else last_day)
  }

  expect timeline.stretches().size
    == model.chunks_by(value => value).count(run => run[0] is not none)
}

type Order = oldest_first | newest_first | inward | outward | shuffled

fn in_order(order: Order, count: Size) -> List<Int> {
  var places = List.filled_by(count, place => place), rng = random.new(1)
  match order {
    :oldest_first => {}
    :newest_first => places.reverse()
    :inward => places.sort_by(place => -(place - count / 2).abs())
    :outward => places.sort_by(place => (place - count / 2).abs())
    :shuffled => rng.shuffle(edit places)
  }

  places
}

// Every read and check replays a field's edits, and nothing limits how many there are. This takes a
// small part of its limit, and minutes if the time for each edit grows with the timeline.
test "a long history is quick to replay, in whatever order it's entered and corrected" {
  set_time_limit(120s)
  places = in_order(each(Order.all), 200_000)
  tasks.isolated(limits: tasks.Limits { cpu: :total(10s) }, () => {
    var timeline = Timeline()
    for place in places { timeline.set(days(place * 4, place * 4 + 1), :boolean(true)) }
    expect timeline.stretches().size == places.size

    for place in places {
      timeline.set(days(place * 4, place * 4 + 3), :boolean(false))
    }

    expect timeline.stretches().size == 1
  })
}

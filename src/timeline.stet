// The values that one field of one person has, over all days.
import sorted { SortedMap }
import ./period { Day, first_day, last_day, Period }
import ./value { Value }

// From each step's day until the next one's, the field has that step's value, or has none. A step
// has no end of its own, so two values can't overlap. Before the first there is no value.
//
// Edits come in any order of days, so in a list each could have to move all of the steps.
pub type Timeline { steps: SortedMap<Int, Value?> = SortedMap() }
  claim @steps.is_valid()
  claim every step in @steps.entries() { first_day <= step.key <= last_day }
  // Each step changes the value, so equal neighbors are always merged.
  claim every step in @steps.entries() { step.value != value_in(@steps.entries(), step.key - 1) }

type Step = sorted.Entry<Int, Value?>

// Returns the last step that begins on or before the day.
spec fn step_on(steps: [Step], day: Int) -> Step? {
  opaque

  claim if result is some(step) { steps.has(step) and step.key <= day }
  claim every other in steps {
    if other.key <= day { result is some(step) and other.key <= step.key }
  }

  steps.filter(step => step.key <= day).max_by(step => step.key)
}

spec fn value_in(steps: [Step], day: Int) -> Value? { (try step_on(steps, day)).value }

pub fn Timeline.new() -> Timeline {
  claim every day: Day { result.value_on(day) is none }

  Timeline {}
}

// This takes the days just outside the calendar too.
fn Timeline.value_at(self, day: Int) -> Value? {
  claim result == value_in(@steps.entries(), day)

  (try @steps.iter().at_most(day).descending().first()).value
}

pub fn Timeline.value_on(self, day: Day) -> Value? { @value_at(day) }

// Returns the last day before the value next changes after `day`, or `last_day` if it never does.
pub fn Timeline.steady_through(self, day: Day) -> Day {
  claim day <= result
  claim every later: Day {
    if day <= later <= result { @value_on(later) == @value_on(day) }
  }

  claim result == last_day or @value_on(result + 1) != @value_on(day)

  next = @steps.iter().greater_than(day).first() else return last_day
  prove step_on(@steps.entries(), next.key - 1) == step_on(@steps.entries(), day)
  next.key - 1
}

// Gives the field this value, or none, on each day of the period.
pub fn Timeline.set(edit self, period: Period, value: Value?) {
  claim every day: Day {
    @value_on(day) == if period.has(day) { value } else { (old self).value_on(day) }
  }

  (preceding, following) = (@value_at(period.from - 1), @value_at(period.through + 1))

  spec before = @steps.entries()
  remove_steps(edit @steps, period.from, period.through + 1)

  // A step is left out if it would repeat the value before it, so equal neighbors merge.
  if period.through < last_day and following != value {
    _ = @steps.put(period.through + 1, following)
  }

  if preceding != value { _ = @steps.put(period.from, value) }
  proof new_steps_are_right(before, @steps.entries(), period, value)
}

// `SortedMap.remove_range` would take time for the whole map, even if it removed nothing.
fn remove_steps(edit steps: SortedMap<Int, Value?>, from: Int, through: Int) {
  proved require steps.is_valid()
  claim steps.is_valid()
  claim every step: Step {
    steps.entries().has(step)
      == ((old steps).entries().has(step) and not (from <= step.key <= through))
  }

  while steps.iter().at_least(from).first()?.key is some(day) and day <= through {
    invariant steps.is_valid()
    invariant every step in steps.entries() { (old steps).entries().has(step) }
    invariant every step in (old steps).entries() {
      steps.entries().has(step) or from <= step.key <= through
    }

    _ = steps.remove(day)
  }
}

spec fn one_a_day(steps: [Step]) -> Bool {
  every one in steps {
    every other in steps { one.key != other.key or one == other }
  }
}

// The steps that `set` leaves give the period its value, and every other day the one that it had.
proof fn new_steps_are_right(before: [Step], after: [Step], period: Period, value: Value?) {
  require one_a_day(before)
  require every step: Step {
    after.has(step)
      == if step.key == period.from {
        step.value == value and value != value_in(before, period.from - 1)
      } else if step.key == period.through + 1 {
        period.through < last_day
          and step.value == value_in(before, step.key)
          and step.value != value
      } else {
        before.has(step) and not (period.from <= step.key <= period.through)
      }
  }

  claim every day: Int {
    if day <= last_day {
      value_in(after, day)
        == if period.from <= day <= period.through { value } else { value_in(before, day) }
    }
  } by {
    prove value == value_in(before, period.from - 1) or after.has(Step { key: period.from, value })
    spec following = value_in(before, period.through + 1)
    prove period.through == last_day
      or value == following
      or after.has(Step { key: period.through + 1, value: following })
  }
}

// A value, and a period in which the field has it.
pub data Stretch { period: Period, value: Value }

// Returns all of the field's values, in the order of their days.
pub fn Timeline.stretches(self) -> List<Stretch> {
  // No day is in two of them.
  claim every later in 0..result.size {
    every earlier in 0..later { result[earlier].period.through < result[later].period.from }
  }

  // They show each value that the field has, and no other.
  claim every stretch in result {
    every day: Day {
      if stretch.period.has(day) { @value_on(day) == some(stretch.value) }
    }
  }

  claim every day: Day {
    if @value_on(day) is not none {
      any stretch in result { stretch.period.has(day) }
    }
  }

  // Each is as long as it can be.
  claim every stretch in result {
    every day: Day {
      if day == stretch.period.from - 1 or day == stretch.period.through + 1 {
        @value_on(day) != some(stretch.value)
      }
    }
  }

  var found = List<Stretch>(), from: Day = first_day
  loop {
    invariant every day: Day {
      if day < from and @value_on(day) is not none {
        any stretch in found { stretch.period.has(day) }
      }
    }

    through = @steady_through(from)
    if @value_on(from) is some(value) {
      found.push(Stretch { period: Period { from, through }, value })
    }

    if through == last_day { return found }
    from = through + 1
  }
}

// There's only one way to show given values, so how a timeline was arrived at never shows.
pub proof fn same_values_same_stretches(one: Timeline, other: Timeline) {
  require every day: Day { one.value_on(day) == other.value_on(day) }
  claim one.stretches() == other.stretches()

  spec mine = one.stretches()
  spec theirs = other.stretches()

  // Each list has the other's stretches, and both are in order.
  prove every stretch in mine { theirs.has(stretch) } by { stretch_is_shared(one, other, stretch) }

  // The same argument works the other way round.
  prove every stretch in theirs { mine.has(stretch) } by { stretch_is_shared(other, one, stretch) }
  prove every at in 0..min(mine.size, theirs.size) { mine[at] == theirs[at] }
}

// Both stretches through its first day are as long as they can be, so neither outlasts the other.
proof fn stretch_is_shared(one: Timeline, other: Timeline, stretch: Stretch) {
  require every day: Day { one.value_on(day) == other.value_on(day) }
  require one.stretches().has(stretch)
  claim other.stretches().has(stretch)

  spec (from, through) = (stretch.period.from, stretch.period.through)
  prove every found in other.stretches() {
    if found.period.has(from) { found == stretch }
  } by {
    prove not (found.period.from < from) by {
      prove if found.period.from < from { other.value_on(from - 1) == some(found.value) }
    }

    prove not (found.period.through < through) by {
      prove if found.period.through < through {
        one.value_on(found.period.through + 1) == some(found.value)
      }
    }

    prove not (found.period.through > through) by {
      prove if found.period.through > through { other.value_on(through + 1) == some(found.value) }
    }
  }
}

// The values that one field of one person has, over all days.
import ./period { Day, last_day, Period }
import ./value { Value }

// From this day until the next step, the field has this value, or has none.
data Step { from: Day, value: Value? }

// A step has no end of its own, so two values can't overlap. Before the first there is no value.
pub type Timeline { steps: List<Step> = [] }
  claim every later in 0..@steps.size {
    every earlier in 0..later { @steps[earlier].from < @steps[later].from }
  }
  // Each step changes the value, so equal neighbors are always merged.
  claim every at, step in @steps {
    step.value != if at == 0 { none } else { @steps[at - 1].value }
  }

pub fn Timeline.new() -> Timeline {
  claim every day: Day { result.value_on(day) is none }

  Timeline {}
}

// Returns how many of the steps begin on or before the day.
fn Timeline.begun_by(self, day: Int) -> Int {
  claim 0 <= result <= @steps.size
  claim every at, step in @steps { (at < result) == (step.from <= day) }

  @steps.partition_point(step => step.from <= day)
}

// Returns the value once this many steps have begun.
fn Timeline.value_after(self, count: Int) -> Value? {
  require 0 <= count <= @steps.size

  if count == 0 { none } else { @steps[count - 1].value }
}

// Returns the last day before the step at this position begins.
fn Timeline.day_before(self, position: Int) -> Day {
  if position < @steps.size { @steps[position].from - 1 } else { last_day }
}

pub fn Timeline.value_on(self, day: Day) -> Value? { @value_after(@begun_by(day)) }

// Returns the last day before the value next changes after `day`, or `last_day` if it never does.
pub fn Timeline.steady_through(self, day: Day) -> Day {
  claim day <= result
  claim every later: Day {
    if day <= later <= result { @value_on(later) == @value_on(day) }
  }

  claim result == last_day or @value_on(result + 1) != @value_on(day)

  @day_before(@begun_by(day))
}

// Gives the field this value, or none, on each day of the period.
pub fn Timeline.set(edit self, period: Period, value: Value?) {
  claim every day: Day {
    @value_on(day) == if period.has(day) { value } else { (old self).value_on(day) }
  }

  first = @begun_by(period.from - 1)
  end = @begun_by(period.through + 1)
  (preceding, following) = (@value_after(first), @value_after(end))

  // A step is left out if it would repeat the value before it, so equal neighbors merge.
  @steps.remove_range(first, end)
  if period.through < last_day and following != value {
    @steps.insert(first, Step { from: period.through + 1, value: following })
  }

  if preceding != value { @steps.insert(first, Step { from: period.from, value }) }
}

// A value, and a period in which the field has it.
pub data Stretch { period: Period, value: Value }

// Returns all of the field's values, in the order of their days.
pub fn Timeline.stretches(self) -> List<Stretch> {
  // No day is in two of them.
  claim every later in 0..result.size {
    every earlier in 0..later { result[earlier].period.through < result[later].period.from }
  }

  // They show each value that the field has, and no other.
  claim every stretch in result {
    every day: Day {
      if stretch.period.has(day) { @value_on(day) == some(stretch.value) }
    }
  }

  claim every day: Day {
    if @value_on(day) is not none {
      any stretch in result { stretch.period.has(day) }
    }
  }

  // Each is as long as it can be.
  claim every stretch in result {
    every day: Day {
      if day == stretch.period.from - 1 or day == stretch.period.through + 1 {
        @value_on(day) != some(stretch.value)
      }
    }
  }

  var found = List<Stretch>()
  for at, step in @steps {
    invariant every day: Day {
      if @begun_by(day) <= at and @value_on(day) is not none {
        any stretch in found { stretch.period.has(day) }
      }
    }

    value = step.value else continue
    found.push(Stretch { period: Period { from: step.from, through: @day_before(at + 1) }, value })
  }

  found
}

// There's only one way to hold given values, so how a timeline was arrived at never shows.
pub proof fn same_values_same_timeline(one: Timeline, other: Timeline) {
  require every day: Day { one.value_on(day) == other.value_on(day) }
  claim identical(one, other)

  // The first step that differed would give them different values on the day that it begins.
  prove every step in one.steps { one.value_on(step.from) == other.value_on(step.from) }
  prove every at in 0..min(one.steps.size, other.steps.size) { one.steps[at] == other.steps[at] }
}

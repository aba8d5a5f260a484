// A set of days, such as those on which someone matches a search.
import ./period { Day, last_day, Period }

pub type Days { pub readonly periods: List<Period> = [] }
  // The periods are in order, and each is as long as it can be.
  claim are_apart(@periods)

spec fn are_apart(periods: [Period]) -> Bool {
  every later in 0..periods.size {
    every earlier in 0..later { periods[earlier].through + 1 < periods[later].from }
  }
}

spec fn covers(periods: [Period], day: Day) -> Bool {
  any period in periods { period.has(day) }
}

pub spec fn Days.has(self, day: Day) -> Bool { covers(@periods, day) }

pub spec fn Days.end_before(self, day: Int) -> Bool {
  every period in @periods { period.through < day }
}

pub fn Days.new() -> Days {
  claim result.periods.is_empty()

  Days {}
}

pub fn Days.of(period: Period) -> Days {
  claim result.periods == [period]
  claim every day: Day { result.has(day) == period.has(day) }

  Days { periods: [period] }
}

// Adds a period that's later than all of these days.
pub fn Days.push(edit self, period: Period) {
  proved require @end_before(period.from)
  claim @end_before(period.through + 1)
  claim every day: Day { @has(day) == ((old self).has(day) or period.has(day)) }

  if @periods.last() is some(last) and last.through + 1 == period.from {
    @periods[@periods.size - 1] = Period { from: last.from, through: period.through }
  } else {
    @periods.push(period)
  }
}

pub fn Days.has_no_end(self) -> Bool {
  claim result == @has(last_day)

  @periods.last()?.through == last_day
}

// Makes this day and all later ones part of the set, or not.
pub fn Days.set_from(edit self, day: Day, is_in: Bool) {
  claim every other: Day {
    @has(other) == if other < day { (old self).has(other) } else { is_in }
  }

  while @periods.last() is some(last) and last.through >= day {
    invariant every other: Day {
      other >= day or covers(@periods, other) == (old self).has(other)
    }

    _ = @periods.pop()
    if last.from < day { @periods.push(Period { from: last.from, through: day - 1 }) }
  }

  if is_in { @push(Period { from: day, through: last_day }) }
}

pub fn Days.intersection(self, other: Days) -> Days {
  claim every day: Day { result.has(day) == (@has(day) and other.has(day)) }

  var shared = Days(), at = 0, other_at = 0
  while at < @periods.size and other_at < other.periods.size {
    invariant if at < @periods.size and other_at < other.periods.size {
      shared.end_before(max(@periods[at].from, other.periods[other_at].from))
    }

    invariant every day: Day { not shared.has(day) or (@has(day) and other.has(day)) }
    invariant every one in 0..@periods.size {
      every two in 0..other.periods.size {
        every day: Day {
          if (one < at or two < other_at)
              and @periods[one].has(day)
              and other.periods[two].has(day) {
            shared.has(day)
          }
        }
      }
    }

    (mine, theirs) = (@periods[at], other.periods[other_at])
    (from, through) = (max(mine.from, theirs.from), min(mine.through, theirs.through))
    if from <= through { shared.push(Period { from, through }) }
    if mine.through == through { at += 1 } else { other_at += 1 }
  }

  shared
}

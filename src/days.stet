// A set of days, such as those on which someone matches a search.
import ./period { Day, last_day, Period }

// The periods are in order, and each is as long as it can be.
pub type Days { pub readonly periods: List<Period> = [] }

pub fn Days.new() -> Days { Days {} }

pub fn Days.of(period: Period) -> Days { Days { periods: [period] } }

// Adds a period that's later than all of these days.
pub fn Days.push(edit self, period: Period) {
  if @periods.last() is some(last) and last.through + 1 == period.from {
    @periods[@periods.size - 1] = Period { from: last.from, through: period.through }
  } else {
    @periods.push(period)
  }
}

pub fn Days.has_no_end(self) -> Bool { @periods.last()?.through == last_day }

// Makes this day and all later ones part of the set, or not.
pub fn Days.set_from(edit self, day: Day, is_in: Bool) {
  while @periods.last() is some(last) and last.through >= day {
    _ = @periods.pop()
    if last.from < day { @periods.push(Period { from: last.from, through: day - 1 }) }
  }

  if is_in { @push(Period { from: day, through: last_day }) }
}

pub fn Days.intersection(self, other: Days) -> Days {
  var shared = Days(), at = 0, other_at = 0
  while at < @periods.size and other_at < other.periods.size {
    (mine, theirs) = (@periods[at], other.periods[other_at])
    (from, through) = (max(mine.from, theirs.from), min(mine.through, theirs.through))
    if from <= through { shared.push(Period { from, through }) }
    if mine.through == through { at += 1 } else { other_at += 1 }
  }

  shared
}

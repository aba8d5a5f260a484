// A set of days, such as those on which someone matches a search.
import ./period { Day, Period }

// The periods are in order, and each is as long as it can be.
pub type Days { pub readonly periods: List<Period> = [] }

pub fn Days.new() -> Days { Days {} }

pub fn Days.of(period: Period) -> Days { Days { periods: [period] } }

// Adds a period that's later than all of these days.
pub fn Days.push(edit self, period: Period) {
  if @periods.last() is some(last) and last.through + 1 == period.from {
    @periods[@periods.size - 1] = Period { from: last.from, through: period.through }
  } else {
    @periods.push(period)
  }
}

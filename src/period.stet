// Days, and runs of them.
import time { Date }

// A day is kept as a number, so that the days next to it are one more and one less.
pub type Day = time.DayNumber

pub const first_day: Day = -719_528  // 0000-01-01
pub const last_day: Day = 2_932_896  // 9999-12-31, which stands for "no end"

// The days from one through another, with both included.
pub data Period { from: Day, through: Day } where from <= through

pub fn Period.has(self, day: Day) -> Bool { @from <= day <= @through }

pub spec fn Period.includes(self, other: Period) -> Bool {
  @has(other.from) and @has(other.through)
}

pub const all_days = Period { from: first_day, through: last_day }

pub fn Period.meets(self, other: Period) -> Bool {
  @from <= other.through and other.from <= @through
}

// Returns the days that are in both periods, if there are any.
pub fn Period.overlap(self, other: Period) -> Period? {
  if not @meets(other) { return none }
  Period { from: max(@from, other.from), through: min(@through, other.through) }
}

// Returns the shortest period that has the days of both.
pub fn Period.span(self, other: Period) -> Period {
  Period { from: min(@from, other.from), through: max(@through, other.through) }
}

pub fn Period.first_date(self) -> Date { Date.from_day_number(@from) }

// Returns none if the period has no end.
pub fn Period.last_date(self) -> Date? {
  if @through == last_day { none } else { Date.from_day_number(@through) }
}

expect Date.from_day_number(first_day).text() == "0000-01-01"
expect Date.from_day_number(last_day).text() == "9999-12-31"

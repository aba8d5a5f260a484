// What the service does about a clock that may be wrong. A time that's sealed can't be unsealed, so
// a clock that's years ahead would misdate every change until then.
import error
import ./refusals { with_today }

// A quiet office looks just like a wrong clock, so this is how far past the latest time one is
// believed.
pub const max_gap = 24h * 60

pub fn unconfirmed(now: Moment) -> error.Error {
  with_today(
    error.conflict("an administrator has to confirm the clock's date", code: "clock_unconfirmed"),
    now,
  )
}

pub fn differs(now: Moment) -> error.Error {
  with_today(error.conflict("the clock has another date", code: "clock_differs"), now)
}

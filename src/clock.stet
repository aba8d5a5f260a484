// What the service does about a clock that may be wrong. A time that's sealed can't be unsealed, so
// a clock that's years ahead would misdate every change until then.
import error
import json { Json }
import time { Date }
import server/http

// A quiet office looks just like a wrong clock, so this is how far past the latest time one is
// believed.
pub const max_gap = 24h * 60

pub fn unconfirmed(now: Moment) -> error.Error {
  with_today(
    error.conflict("an administrator has to confirm the clock's date", code: "clock_unconfirmed"),
    now,
  )
}

pub fn differs(now: Moment) -> error.Error {
  with_today(error.conflict("the clock has another date", code: "clock_differs"), now)
}

fn with_today(take refusal: error.Error, now: Moment) -> error.Error {
  error.with_attachment(refusal, "today", time.date(now).text().into_bytes())
}

data Refusal is Json { error: Text, message: Text, today: Text }

// Makes the response for any failure as the library does, and adds `today` to those above.
pub fn coded_errors(request: http.Request, failure: error.Error) -> http.Response {
  [("today", date)] = failure.attachments() else return http.coded_errors(request, failure)
  http.json(failure.status, json.encode(Refusal {
    error: failure.client_code(),
    message: failure.public_message(),
    today: date.utf8_lossy(),
  }))
}

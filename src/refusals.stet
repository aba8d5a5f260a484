// How a failure becomes a reply. Each has a code in `error` and a `message`, as the library's do.
import error
import json { Json }
import time { Date }
import server/http
import ./violation { Violation }

// `place` is a query's name, or a place in the request's body. The reply has it in `field`.
pub fn bad_input(place: Str, problem: Literal) -> error.Error {
  error.with_field(error.bad_request("{problem}"), place)
}

// Has the reply give the clock's date, in `today`.
pub fn with_today(take refusal: error.Error, now: Moment) -> error.Error {
  error.with_attachment(refusal, "today", time.date(now).text().into_bytes())
}

data ClockRefusal is Json { error: Text, message: Text, today: Text }

// Makes the reply to any failure. `is_read` says that the request could change no record.
pub fn of_failure(request: http.Request, is_read: Bool, failure: error.Error) -> http.Response {
  // The library takes a read for a write, since it may seal a time. So of one that's cut short, it
  // would say "it may have been done", though there's nothing for its caller to check.
  if is_read and not failure.had_no_effect() {
    return http.coded_errors(request, unanswered(failure))
  }

  [("today", date)] = failure.attachments() else return http.coded_errors(request, failure)
  http.json(failure.status, json.encode(ClockRefusal {
    error: failure.client_code(),
    message: failure.public_message(),
    today: date.utf8_lossy(),
  }))
}

fn unanswered(failure: error.Error) -> error.Error {
  plain = error.new(if failure.status == 500 { 500 } else { 503 }, code: "unanswered")
  error.with_client_message(plain, "this couldn't be answered, and it changed no record")
}

// The field is in `field_name`, since other refusals have a place in `field`.
data RuleRefusal is Json {
  error: Text,
  message: Text,
  field_name: Text,
  on: Date,
  people: List<Text>,
}

pub fn of_violation(broken: Violation) -> http.Response {
  http.json(409, json.encode(RuleRefusal {
    error: broken.problem.name,
    message: broken.problem.message,
    field_name: broken.field,
    on: Date.from_day_number(broken.on),
    people: broken.people,
  }))
}

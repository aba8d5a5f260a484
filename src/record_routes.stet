// The routes that read staff records.
import error
import json { Json, RawJson }
import time { Date }
import server/http { Request }
import server/verbs { Verbs }
import ./access { Auditor }
import ./knowledge { Known }
import ./query { Only }
import ./state { database, State, Paging }
import ./value { values_json }

// These are added with `write` because of `Known.seal`.
pub fn add_routes(edit router: http.Router<Text>) {
  router.write("GET /people", list_records)
  router.write("GET /people/:id", show_record)
  router.write("GET /people/:id/fields/:name", show_timeline)
}

data OnDay { on: Date? }
OnDay is http.Query { null_is_none = false }

fn OnDay.date(self) -> Date { @on else time.date(Clock.now()) }

data RecordReply is Json { id: Text, on: Date, known_at: Moment, values: Map<Text, RawJson> }

fn show_record(
  caller: Auditor,
  _: Only<OnDay, Known>,
  request: Request,
  id: Str,
  day: OnDay,
  known: Known,
) -> RecordReply {
  claim before State.as_known_at(_, at) { last Known.seal returned sealed and at == sealed }

  (on, known_at) = (day.date(), known.seal(caller))
  database.read(request, state => {
    snapshot = state.as_known_at(known_at)
    if not snapshot.has_person(id) { fail error.not_found() }
    RecordReply { id, on, known_at, values: values_json(snapshot.values_on(id, on.day_number())) }
  })
}

data ListedRecord { id: Text, values: Map<Text, RawJson> }
data RecordsReply { on: Date, known_at: Moment, people: List<ListedRecord>, next: Text? }
RecordsReply is Json { writes_null = true }

fn list_records(
  caller: Auditor,
  _: Only<OnDay, Known, Paging>,
  request: Request,
  day: OnDay,
  known: Known,
  paging: Paging,
) -> RecordsReply {
  claim before State.as_known_at(_, at) { last Known.seal returned sealed and at == sealed }

  database.state().check_cursor(:people, paging)
  (on, known_at) = (day.date(), known.seal(caller))
  database.read(request, state => {
    snapshot = state.as_known_at(known_at)
    page = snapshot.people_page(paging, id => {
      ListedRecord { id, values: values_json(snapshot.values_on(id, on.day_number())) }
    })

    RecordsReply { on, known_at, people: page.items, next: page.next }
  })
}

data StretchReply { from: Date, through: Date?, value: RawJson }
StretchReply is Json { writes_null = true }

data TimelineReply is Json { known_at: Moment, periods: List<StretchReply> }

fn show_timeline(
  caller: Auditor,
  _: Only<Known>,
  request: Request,
  id: Str,
  name: Str,
  known: Known,
) -> TimelineReply {
  claim before State.as_known_at(_, at) { last Known.seal returned sealed and at == sealed }

  known_at = known.seal(caller)
  database.read(request, state => {
    snapshot = state.as_known_at(known_at)
    if not snapshot.has_person(id) or snapshot.field(name) is none { fail error.not_found() }

    periods = snapshot.timeline(id, name).stretches().map(stretch => StretchReply {
      from: stretch.period.first_date(),
      through: stretch.period.last_date(),
      value: stretch.value.to_json(),
    })

    TimelineReply { known_at, periods }
  })
}

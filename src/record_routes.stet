// The routes that read staff records.
import error
import json { Json, RawJson }
import time { Date }
import server/http { Request }
import server/verbs { Verbs }
import ./access { Auditor }
import ./state { database, Paging, State }

pub fn add_routes(edit router: http.Router<Text>) {
  router.read("GET /people", list_records)
  router.read("GET /people/:id", show_record)
  router.read("GET /people/:id/fields/:name", show_timeline)
}

data OnDay is http.Query { on: Date? }

fn OnDay.date(self) -> Date { @on else time.date(Clock.now()) }

fn values_json(state: State, id: Str, on: Date) -> Map<Text, RawJson> {
  Map.of_pairs(
    state.values_on(id, on.day_number()).map((name, value) => (copy name, value.to_json()))
  )
}

data RecordReply is Json { id: Text, on: Date, values: Map<Text, RawJson> }

fn show_record(_: Auditor, request: Request, id: Str, day: OnDay) -> RecordReply {
  on = day.date()
  database.read(request, state => {
    if not state.has_person(id) { fail error.not_found() }
    RecordReply { id, on, values: values_json(state, id, on) }
  })
}

data ListedRecord { id: Text, values: Map<Text, RawJson> }
data RecordsReply { on: Date, people: List<ListedRecord>, next: Text? }
RecordsReply is Json { writes_null = true }

fn list_records(_: Auditor, request: Request, day: OnDay, paging: Paging) -> RecordsReply {
  on = day.date()
  database.read(request, state => {
    page = state.people_page(paging, id => ListedRecord { id, values: values_json(state, id, on) })
    RecordsReply { on, people: page.items, next: page.next }
  })
}

data StretchReply { from: Date, through: Date?, value: RawJson }
data TimelineReply { periods: List<StretchReply> }
TimelineReply is Json
StretchReply is Json { writes_null = true }

fn show_timeline(_: Auditor, request: Request, id: Str, name: Str) -> TimelineReply {
  database.read(request, state => {
    if not state.has_person(id) or state.field(name) is none { fail error.not_found() }

    periods = state.timeline(id, name).stretches().map(stretch => StretchReply {
      from: stretch.period.first_date(),
      through: stretch.period.last_date(),
      value: stretch.value.to_json(),
    })

    TimelineReply { periods }
  })
}

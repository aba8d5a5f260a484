// The routes that read staff records.
import error
import json { Json, RawJson }
import time { Date }
import server/http { Request }
import server/verbs { Verbs }
import ./access { Auditor }
import ./state { database }

pub fn add_routes(edit router: http.Router<Text>) {
  router.read("GET /people/:id/fields/:name", show_timeline)
}

data StretchReply { from: Date, through: Date?, value: RawJson }
data TimelineReply { periods: List<StretchReply> }
TimelineReply is Json
StretchReply is Json { writes_null = true }

fn show_timeline(_: Auditor, request: Request, id: Str, name: Str) -> TimelineReply {
  database.read(request, state => {
    if not state.has_person(id) or state.field(name) is none { fail error.not_found() }

    periods = state.timeline(id, name).stretches().map(stretch => StretchReply {
      from: stretch.period.first_date(),
      through: stretch.period.last_date(),
      value: stretch.value.to_json(),
    })

    TimelineReply { periods }
  })
}

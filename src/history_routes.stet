// The routes that show who entered what, and when.
import error
import json { Json, RawJson }
import time { Date }
import server/http { Request }
import server/store { Page }
import server/verbs { Verbs }
import ./access { Auditor }
import ./knowledge { Known }
import ./query { Only }
import ./state { database, State, Paging, RecordedEdit }

// These are added with `write` because of `Known.seal`.
pub fn add_routes(edit router: http.Router<Text>) {
  router.write("GET /history", list_all)
  router.write("GET /people/:id/fields/:name/history", list_for_field)
}

data EditReply {
  recorded_at: Moment,
  by: Text,
  reason: Text?,
  person: Text,
  field: Text,
  from: Date,
  through: Date?,
  value: RawJson?,
}

EditReply is Json { writes_null = true }

data HistoryReply { known_at: Moment, edits: List<EditReply>, next: Text? }
HistoryReply is Json { writes_null = true }

fn HistoryReply.new(known_at: Moment, page: Page<RecordedEdit>) -> HistoryReply {
  edits = page.items.map((RecordedEdit { recorded_at, entry, made }) => EditReply {
    recorded_at,
    by: entry.by,
    reason: entry.reason,
    person: made.person,
    field: made.field,
    from: made.period.first_date(),
    through: made.period.last_date(),
    value: made.value?.to_json(),
  })

  HistoryReply { known_at, edits, next: page.next }
}

fn list_all(
  caller: Auditor,
  _: Only<Known, Paging>,
  request: Request,
  known: Known,
  paging: Paging,
) -> HistoryReply {
  claim before State.as_known_at(_, at) { last Known.seal returned sealed and at == sealed }

  database.state().check_cursor(:history, paging)
  known_at = known.seal(caller)
  database.read(
    request,
    state => HistoryReply(known_at, state.as_known_at(known_at).history(paging)),
  )
}

fn list_for_field(
  caller: Auditor,
  _: Only<Known, Paging>,
  request: Request,
  id: Str,
  name: Str,
  known: Known,
  paging: Paging,
) -> HistoryReply {
  claim before State.as_known_at(_, at) { last Known.seal returned sealed and at == sealed }

  database.state().check_cursor(:field_history(id, name, known.moment()), paging)
  known_at = known.seal(caller)
  database.read(request, state => {
    // A rename may have given the name to another field since the check above.
    state.check_cursor(:field_history(id, name, known_at), paging)

    snapshot = state.as_known_at(known_at)
    if not snapshot.has_person(id) or snapshot.field(name) is none { fail error.not_found() }
    HistoryReply(known_at, snapshot.field_history(id, name, paging))
  })
}

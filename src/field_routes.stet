// The routes that define and list fields.
import json { Json }
import server/http { Created, Reply, Request, Response }
import server/verbs { Verbs }
import ./access { Administrator, Auditor }
import ./field { Field, FieldName, Kind }
import ./knowledge { Known }
import ./state { database }

pub fn add_routes(edit router: http.Router<Text>) {
  router.write("GET /fields", list)  // It's a `write` because of `Known.seal`.
  router.write("POST /fields", define)
}

// `recorded_at` is only in the reply to a write.
data FieldReply is Json { name: Text, kind: Kind, recorded_at: Moment? }

fn FieldReply.new(name: Str, defined: Field, recorded_at: Moment? = none) -> FieldReply {
  FieldReply { name, kind: defined.kind, recorded_at }
}

data FieldsReply is Json { known_at: Moment, fields: List<FieldReply> }

fn list(caller: Auditor, request: Request, known: Known) -> FieldsReply {
  known_at = known.seal(caller)
  database.read(request, state => {
    fields = state.as_known_at(known_at).fields()
    FieldsReply { known_at, fields: fields.map((name, defined) => FieldReply(name, defined)) }
  })
}

data NewField is Json { name: FieldName, kind: Kind }

fn define(caller: Administrator, request: Request, new: NewField) -> Response {
  database.write(request, caller, (state, tx) => {
    defined = Field { kind: new.kind }
    recorded_at = state.define_field(tx.now, new.name, defined)
    Created(FieldReply(new.name, defined, recorded_at)).respond()
  })
}

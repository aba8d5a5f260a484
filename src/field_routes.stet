// The routes that define, mark, rename and list fields.
import json { Json }
import server/http { Created, Reply, Request, Response }
import server/verbs { Verbs }
import ./access { Administrator, Auditor }
import ./field { Amendment, Field, FieldName, Kind }
import ./knowledge { Known }
import ./query { NoQuery, Only }
import ./refusals
import ./state { database, State }
import ./violation { Violation }

pub fn add_routes(edit router: http.Router<Text>) {
  router.write("GET /fields", list)  // It's a `write` because of `Known.seal`.

  // These check every record in one change, which the caller can't split into smaller ones.
  router.with(http.Options { cpu: 20s }, group => {
    group.write("POST /fields", define)
    group.write("PATCH /fields/:name", amend)
  })
}

// `recorded_at` is only in the reply to a write.
data FieldReply is Json {
  name: Text,
  kind: Kind,
  required: Bool,
  unique: Bool,
  reporting_line: Bool,
  recorded_at: Moment?,
}

fn FieldReply.new(name: Str, defined: Field, recorded_at: Moment? = none) -> FieldReply {
  FieldReply {
    name,
    kind: defined.kind,
    required: defined.required,
    unique: defined.unique,
    reporting_line: defined.reporting_line,
    recorded_at,
  }
}

data FieldsReply is Json { known_at: Moment, fields: List<FieldReply> }

fn list(caller: Auditor, _: Only<Known>, request: Request, known: Known) -> FieldsReply {
  claim before State.as_known_at(_, at) { last Known.seal returned sealed and at == sealed }

  known_at = known.seal(caller)
  database.read(request, state => {
    fields = state.as_known_at(known_at).fields()
    FieldsReply { known_at, fields: fields.map((name, defined) => FieldReply(name, defined)) }
  })
}

data NewField is Json {
  name: FieldName,
  kind: Kind,
  required: Bool = false,
  unique: Bool = false,
  reporting_line: Bool = false,
}

fn define(caller: Administrator, _: NoQuery, request: Request, new: NewField) -> Response {
  database.write(request, caller, (state, tx) => {
    defined = Field {
      kind: new.kind,
      required: new.required,
      unique: new.unique,
      reporting_line: new.reporting_line,
    }

    recorded_at = state.define_field(tx.now, new.name, defined) catch Violation(broken) {
      return refusals.of_violation(broken)
    }

    Created(FieldReply(new.name, defined, recorded_at)).respond()
  })
}

fn amend(
  caller: Administrator,
  _: NoQuery,
  request: Request,
  name: Str,
  sent: Amendment,
) -> Response {
  database.write(request, caller, (state, tx) => {
    recorded_at = state.amend_field(tx.now, name, sent) catch Violation(broken) {
      return refusals.of_violation(broken)
    }

    new_name = sent.name_after(name)
    amended = state.latest().field(new_name) else panic("it has just been saved")
    http.json_of(200, FieldReply(new_name, amended, recorded_at))
  })
}

// The routes that define fields.
import json { Json }
import server/http { Created, Reply, Request, Response }
import server/verbs { Verbs }
import ./access { Administrator }
import ./field { Field, FieldName, Kind }
import ./state { database }

pub fn add_routes(edit router: http.Router<Text>) { router.write("POST /fields", define) }

data FieldReply is Json { name: Text, kind: Kind, recorded_at: Moment }

data NewField is Json { name: FieldName, kind: Kind }

fn define(caller: Administrator, request: Request, new: NewField) -> Response {
  database.write(request, caller, (state, tx) => {
    recorded_at = state.define_field(tx.now, new.name, Field { kind: new.kind })
    Created(FieldReply { name: new.name, kind: new.kind, recorded_at }).respond()
  })
}

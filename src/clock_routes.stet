// The route by which an administrator confirms the clock.
import json { Json }
import time { Date }
import server/http { Request, Response }
import server/verbs { Verbs }
import ./access { Administrator }
import ./query { NoQuery }
import ./state { database }

pub fn add_routes(edit router: http.Router<Text>) { router.write("POST /clock", confirm) }

data Confirmation is Json { today: Date }
data Confirmed is Json { known_at: Moment }

fn confirm(caller: Administrator, _: NoQuery, request: Request, sent: Confirmation) -> Response {
  database.write(request, caller, (state, tx) => {
    state.confirm_clock(tx.now, sent.today)
    http.json_of(200, Confirmed { known_at: state.sealed_through })
  })
}

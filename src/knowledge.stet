// Which time of knowledge a read asks about.
import error
import time { Date }
import server/http
import server/saved_state
import ./access { Auditor }
import ./state { database, State }

// `known_on` means the end of that day. With neither, a read gets all that is known so far.
pub data Known { known_on: Date?, known_at: Moment? }
pub Known is http.Query { null_is_none = false }

// Returns the time that's asked about, after making sure that nothing more can be recorded by then.
//
// That a time is past isn't enough. A change that was stamped before it may still be on its way to
// the disk, and the clock may be set back. So the first read of a time that isn't yet sealed seals
// it, in a change that comes after any that are under way. Its route has to be a `router.write`.
pub fn Known.seal(self, caller: Auditor) -> Moment {
  claim if succeeds and @known_at is some(asked) { result == asked }
  claim if succeeds and @known_on is some(date) { result + 1us == date.start_of_day() + 24h }
  claim if succeeds and @known_at is none and @known_on is none {
    last saved_state.Database<State>.state returned saved and result == saved.sealed_through
  }

  // Later changes are recorded after the seal, so one that went further could misdate them.
  claim before State.seal_through(_, _, moment) {
    (@known_at is some(asked) and moment <= asked)
      or (@known_on is some(date) and moment < date.start_of_day() + 24h)
  }

  error.check(@known_on is none or @known_at is none, "give known_on or known_at, and not both")
  sealed_through = database.state().sealed_through
  asked = @moment() else return sealed_through
  if asked <= sealed_through { return asked }

  if asked > Clock.now() {
    fail error.bad_request(
      "what the office will know by then isn't settled yet",
      code: "not_yet_known",
    )
  }

  database.change(caller, (state, tx) => {
    tx.allow_when_full()
    state.seal_through(tx.now, asked)
  })

  asked
}

pub fn Known.moment(self) -> Moment? {
  @known_at else @known_on.map(date => date.start_of_day() + 24h - 1us)
}

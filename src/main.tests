// Tests of the server as a whole. Each feature's own are beside its module.
import random
import server/scenarios
import ./model { Action, Mark, Model }
import ./office { open_office, with_server }

with scenarios

// Runs are long and drawn by hand, since short ones seldom build up enough to break a rule.
test "the server agrees with the model, now and as known at each earlier time" {
  set_time_limit(120s)
  var rng = random.new(each(0..16))
  with_server(() => {
    admin = open_office([("boss", "person"), ("buddy", "person")])
    var expected = Model {}, versions = List<(Text, Model)>()
    for _ in 0..150 {
      if expected.act(admin, Action.draw(edit rng)) is some(recorded_at) {
        versions.push((recorded_at, expected))
      }
    }

    expected.expect_records(admin, "")
    for (recorded_at, was) in versions { was.expect_records(admin, "&known_at={recorded_at}") }
  })
}

// The rule for a unique field: no two people have the same value on the same day.
//
// Saved data may hold texts that weren't duplicates when they were entered. So there are two
// checks: a mark is refused for any duplicate, and a change only for one that it makes or alters.
import ./change { days_in, Edit, people_in }
import ./field_rules { is_old_duplicate, is_real, keeps_value, share_value }
import ./holdings { Clash, Holdings }
import ./period { all_days, Day, last_day, Period }
import ./state { Snapshot }
import ./timeline { Timeline }
import ./violation { Violation }

// Fails with a Violation if two of these people share a value on any day.
pub fn check_mark(known: Snapshot, name: Str, people: [Text]) {
  claim if succeeds {
    every person in people {
      every other in people {
        every day: Day { not share_value(known, name, person, other, day) }
      }
    }
  }

  claim if fails Violation(refusal) {
    refusal.field == name and refusal.problem == :duplicate_value and is_real(known, refusal)
  }

  ids = Set.of(people).keys()
  if clashes_among(known, name, ids, all_days).first() is some(clash) {
    fail duplicate(name, ids[clash.one], ids[clash.other], clash.period.from)
  }
}

// Whether the edit's value stands on that day, and someone else has it too.
spec fn is_shared(after: Snapshot, made: Edit, other: Text, day: Day) -> Bool {
  made.period.has(day)
    and after.value(made.person, made.field, day) == made.value
    and share_value(after, made.field, made.person, other, day)
}

// Whether the edit's person shares its value only on days when they already had it.
pub spec fn gives_no_duplicate(before: Snapshot, after: Snapshot, made: Edit) -> Bool {
  every other: Text {
    every day: Day {
      if is_shared(after, made, other, day) {
        keeps_value(before, after, made.field, made.person, day)
      }
    }
  }
}

// Fails with a Violation if these edits to one field, which `after` includes, have made a
// duplicate. One is let be on the days when both of its values are just as they were `before`.
pub fn check_edits(before: Snapshot, after: Snapshot, name: Str, edits: [Edit]) {
  proved require edits.size > 0 and every made in edits { made.field == name }
  claim if succeeds {
    every made in edits { gives_no_duplicate(before, after, made) }
  }

  claim if fails Violation(refusal) {
    refusal.field == name
      and refusal.problem == :duplicate_value
      and is_real(after, refusal)
      and not is_old_duplicate(before, after, refusal)
  }

  ids = possible_sharers(after, name, edits).keys()
  clashes = clashes_among(after, name, ids, days_in(edits))
  var revisions = Map<Text, Revision>()  // Someone may be in many clashes.
  for done, clash in clashes {
    invariant every id, revision in revisions { revision.is_of(before, after, name, id) }
    invariant every earlier in clashes[..done] {
      every at, id in ids {
        every day: Day {
          if earlier.has(at, day) { keeps_value(before, after, name, id, day) }
        }
      }
    }

    (one, other) = (ids[clash.one], ids[clash.other])
    if not revisions.has(one) { revisions[one] = Revision(before, after, name, one) }
    if not revisions.has(other) { revisions[other] = Revision(before, after, name, other) }

    mine = revisions[one].first_new_day(clash.period)
    theirs = revisions[other].first_new_day(clash.period)
    if mine is not none or theirs is not none {
      fail duplicate(name, one, other, min(mine else last_day, theirs else last_day))
    }
  }
}

fn duplicate(name: Str, one: Text, other: Text, on: Day) -> Violation {
  Violation { problem: :duplicate_value, field: name, on, people: [one, other].sorted() }
}

// Returns the edits' people, and then anyone else who may have one of their values on the same
// days.
fn possible_sharers(after: Snapshot, name: Str, edits: [Edit]) -> Set<Text> {
  proved require every made in edits { made.field == name }
  claim every made in edits {
    result.has(made.person) and every other: Text {
      every day: Day {
        if is_shared(after, made, other, day) { result.has(other) }
      }
    }
  }

  var given = Map<Text, Period>()  // the days of each value, by its key
  for done, made in edits {
    invariant every earlier in edits[..done] {
      if earlier.value is some(value) {
        given.get(value.key()) is some(days) and days.includes(earlier.period)
      }
    }

    key = made.value?.key() else continue
    given[key] = made.period.span(given.get(key) else made.period)
  }

  Set.of(people_in(edits)).union(after.possible_holders(name, given))
}

// Returns clashes that cover each of `days` on which one of these people shares a value with
// another. It knows them by their places in `ids`.
fn clashes_among(known: Snapshot, name: Str, ids: [Text], days: Period) -> List<Clash> {
  proved require every later in 0..ids.size {
    every earlier in 0..later { ids[earlier] != ids[later] }
  }

  claim every clash in result {
    clash.one < ids.size and clash.other < ids.size and every day: Day {
      if clash.period.has(day) {
        share_value(known, name, ids[clash.one], ids[clash.other], day)
      }
    }
  }

  claim every one, person in ids {
    every sharer in ids {
      every day: Day {
        if days.has(day) and share_value(known, name, person, sharer, day) {
          any clash in result { clash.has(one, day) }
        }
      }
    }
  }

  holdings_of(known, name, ids, days).find_clashes()
}

// This replays one timeline at a time, since all of them together may not fit in memory.
//
// It replays all of their days, so that a period that reaches into `days` keeps its real first day.
// That's how a refusal comes to name whoever had the value first. Cut to `days`, their period would
// tie with those of the people who are being given it.
fn holdings_of(known: Snapshot, name: Str, ids: [Text], days: Period) -> Holdings {
  claim result.days == days and are_timelines_of(known, name, ids, result.timelines)

  var holdings = Holdings(days)
  for id in ids { holdings.add(known.timeline(id, name)) }

  holdings
}

spec fn are_timelines_of(known: Snapshot, name: Str, ids: [Text], timelines: [Timeline]) -> Bool {
  timelines.size == ids.size and every at, id in ids {
    every day: Day { timelines[at].value_on(day) == known.value(id, name, day) }
  }
}

// One person's values, before a change and after it.
data Revision { before: Timeline, after: Timeline }

fn Revision.new(before: Snapshot, after: Snapshot, name: Str, id: Str) -> Revision {
  claim result.is_of(before, after, name, id)

  Revision { before: before.timeline(id, name), after: after.timeline(id, name) }
}

spec fn Revision.is_of(self, before: Snapshot, after: Snapshot, name: Str, id: Str) -> Bool {
  every day: Day {
    @before.value_on(day) == before.value(id, name, day)
      and @after.value_on(day) == after.value(id, name, day)
  }
}

fn Revision.is_new(self, day: Day) -> Bool { @before.value_on(day) != @after.value_on(day) }

// Returns the first day of the period on which the value isn't what it was.
fn Revision.first_new_day(self, period: Period) -> Day? {
  claim if result is some(day) { period.has(day) and @is_new(day) }
  claim if result is none {
    every day: Day { not (period.has(day) and @is_new(day)) }
  }

  var day = period.from
  loop {
    invariant every done: Day { not (period.from <= done < day and @is_new(done)) }

    if @is_new(day) { return day }

    through = min(@before.steady_through(day), @after.steady_through(day))
    if through >= period.through { return none }
    day = through + 1
  }
}

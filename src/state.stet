// The stored data, and the rules that every change to it follows.
//
// Rows are only ever added, and each is stamped with the time at which it was recorded. So what the
// office knew at some time is just the rows that were recorded by then.
part meaning, paging, snapshot, validity, value_index

import crc
import error
import time { Date }
import server/http
import server/saved_state { Tx }
import server/store { Page }
import ./access { Role }
import ./change { Change, Edit }
import ./checks
import ./clock
import ./field { Amendment, Field }
import ./field_rules
import ./names { Names }
import ./period { all_days, Day, Period }
import ./refusals { bad_input }
import ./timeline { Timeline }
import ./value { Value }
import ./violation { Violation }

// Who entered a change, and why.
pub data Entry { by: Text, reason: Text? }

// An edit's person and column, the time of its change, and its position in that change. So the
// edits to one field of one person are next to each other, in the order in which they apply.
type EditKey = (Text, Text, Moment, Int)
data SavedEdit { period: Period, value: Value? }

data EditIndexes {
  recorded_order: store.Index<(Moment, Int)>,

  // This covers every field, since any of them may be marked as unique later.
  field_and_value: store.Index<(Text, Text)>,
}

EditIndexes is store.Indexes<EditKey, SavedEdit> {
  fn add_keys(edit self, key: EditKey, saved: SavedEdit) {
    (_, column, recorded_at, position) = key
    @recorded_order.add((recorded_at, position))
    if saved.value is some(given) { @field_and_value.add((column, given.key())) }
  }
}

pub type State {
  // The office's latest time. Whatever is recorded from now on gets a later one.
  pub readonly sealed_through: Moment = Moment.epoch(),

  // The other tables know a field by its column. Other modules only ever see its name.
  names: Names = Names(),

  // Each version of each field, by its column and the time when that version was recorded.
  fields: store.Table<(Text, Moment), Field> = store.Table(),

  people: store.Table<Text, Moment> = store.Table(),  // when each record was added, by its id
  entries: store.Table<Moment, Entry> = store.Table(),
  edits: store.Table<EditKey, SavedEdit, store.InMemory, EditIndexes> = store.Table(),
}

pub State is store.Tables

pub const database = saved_state.Database<State>.new()

// Fails if only a wrong clock, or a long silence, could move the latest time up to `moment`.
fn State.check_clock(self, now: Moment, moment: Moment) {
  claim fails == jumps(self, moment)

  is_new = @fields.size() == 0 and @entries.size() == 0
  if not is_new and moment > @sealed_through + clock.max_gap { fail clock.unconfirmed(now) }
}

// Seals a time that a read asks about.
pub fn State.seal_through(edit self, now: Moment, moment: Moment) {
  claim identical(self, State { ..old self, sealed_through: @sealed_through })
  claim not jumps(old self, @sealed_through)
  claim if (old self).is_valid() { @validly_follows(old self) }

  @check_clock(now, moment)
  @advance_to(moment)
}

// Seals the present, however far off it is, if `today` is the clock's date.
pub fn State.confirm_clock(edit self, now: Moment, today: Date) {
  claim succeeds == (today == time.date(now))
  claim @sealed_through
    == if succeeds { max(old @sealed_through, now) } else { old @sealed_through }
  claim if (old self).is_valid() { @validly_follows(old self) }

  if today != time.date(now) { fail clock.differs(now) }
  @advance_to(now)
}

fn State.advance_to(edit self, moment: Moment) {
  claim if (old self).is_valid() { @validly_follows(old self) }

  @sealed_through = max(@sealed_through, moment)
  prove if (old self).is_valid() { @validly_follows(old self) } by {
    same_edits_stay_valid(old self, self)
  }
}

// Returns the time at which to record a change. Each is later than the last, even if the clock
// stands still or is set back.
fn State.next_stamp(edit self, now: Moment) -> Moment {
  stamp = max(now, @sealed_through + 1us)
  if stamp <= @sealed_through { panic("there is no later time") }
  @sealed_through = stamp
  stamp
}

// This bounds the size of a record, and of the list of fields.
const max_fields = 1_000

fn State.check_name_is_free(self, name: Str) {
  if @latest().field(name) is not none {
    fail error.conflict("that field exists", code: "field_exists")
  }
}

// Each of the next three returns the time at which its change was recorded. If that would break one
// of a field's rules, it fails with a Violation and changes nothing. The clock is
// checked last, so that nobody confirms it for a change that would be refused anyway.

pub fn State.define_field(edit self, now: Moment, name: Str, defined: Field) -> Moment {
  claim if succeeds and (old self).is_well_formed() {
    (old self).latest().definition(name) is none and @latest().definition(name) == some(defined)
  }

  // It has no values, even if another field once had its name.
  claim if succeeds and (old self).is_valid() {
    every person: Text {
      every day: Day { @latest().value(person, name, day) is none }
    }
  }

  claim if (old self).is_valid() { @validly_follows(old self) }
  claim not jumps(old self, @sealed_through)
  claim if fails { identical(self, old self) }
  claim if fails Violation(refusal) {
    refusal.field == name
      and field_rules.forbids(defined, refusal.problem)
      and field_rules.is_real(@latest(), refusal)
  }

  @check_name_is_free(name)
  if @latest().fields().size >= max_fields {
    fail error.conflict("an office has at most {max_fields} fields", code: "too_many_fields")
  }

  defined.check_kind()
  checks.check_marks(@latest(), name, defined.marks())
  @check_clock(now, now)
  @add_field_version(now, name, defined)
}

// Changes a field's name and marks together. Marks apply to all days, so every record has to obey
// those that are put on.
pub fn State.amend_field(edit self, now: Moment, name: Str, sent: Amendment) -> Moment {
  // The field keeps its kind, and each mark that isn't sent.
  claim if succeeds and (old self).is_well_formed() {
    (old self).latest().definition(name) is some(earlier)
      and @latest().definition(sent.name_after(name)) == some(sent.applied_to(earlier))
  }

  // A rename never takes another field's name, and it frees the old one.
  claim if succeeds and (old self).is_well_formed() and sent.name_after(name) != name {
    (old self).latest().definition(sent.name_after(name)) is none
      and @latest().definition(name) is none
  }

  // Rule 11: the field keeps its values, and every other field stays just as it was.
  claim if succeeds and (old self).is_valid() {
    has_values_of(@latest(), sent.name_after(name), (old self).latest(), name)
      and every other: Text {
        if other != name and other != sent.name_after(name) {
          @latest().definition(other) == (old self).latest().definition(other)
            and has_values_of(@latest(), other, (old self).latest(), other)
        }
      }
  }

  claim identical(@edits, old @edits) and identical(@people, old @people)
  claim if (old self).is_valid() { @validly_follows(old self) }
  claim not jumps(old self, @sealed_through)
  claim if fails { identical(self, old self) }
  claim if fails Violation(refusal) {
    refusal.field == name
      and @latest().definition(name) is some(earlier)
      and field_rules.forbids(sent.applied_to(earlier), refusal.problem)
      and field_rules.is_real(@latest(), refusal)
  }

  was = error.found(@latest().field(name))
  if name == field.employed {
    fail error.conflict("that field is built in", code: "built_in")
  }

  new_name = sent.name_after(name)
  if new_name != name { @check_name_is_free(new_name) }

  amended = sent.applied_to(was)
  amended.check_kind()
  checks.check_marks(@latest(), name, sent.marks_to_check(was))
  @check_clock(now, now)
  recorded_at = @add_field_version(now, name, amended)
  if new_name != name {
    spec unrenamed = self
    @names.swap(name, new_name, recorded_at)
    prove if (old self).is_valid() {
      @validly_follows(old self) and @latest().is_swap_of(unrenamed.latest(), name, new_name)
    } by {
      swapped_names_stay_valid(unrenamed, self, name, new_name)
      swap_adds_no_duplicate((old self).latest(), unrenamed.latest(), @latest(), name, new_name)
    }
  }

  recorded_at
}

pub fn State.record(edit self, now: Moment, by: Str, entered: Change) -> Moment {
  proved require @latest().knows_people_in(entered)
  claim if (old self).is_valid() { @validly_follows(old self) }
  claim if fails { identical(self, old self) }
  claim if succeeds {
    @entries.row(result) is some(entry) and entry.by == by and entry.reason == entered.reason
  }

  claim if succeeds and (old self).is_well_formed() {
    result == @sealed_through and @latest().follows_from((old self).latest(), entered)
  }

  // A refusal names a rule that the change would really break.
  claim if fails Violation(refusal) {
    field_rules.is_real(@with_change(now, by, entered).latest(), refusal)
      and @with_change(now, by, entered).latest().definition(refusal.field) is some(marks)
      and field_rules.forbids(marks, refusal.problem)
      and not field_rules.is_old_duplicate(
        @latest(),
        @with_change(now, by, entered).latest(),
        refusal,
      )
  }

  next = @with_change(now, by, entered)
  checks.check_change(@latest(), next.latest(), entered)
  prove if @is_valid() { next.validly_follows(self) } by {
    checked_change_is_valid(@latest(), next.latest(), entered)
  }

  @check_clock(now, now)
  self = next
  @sealed_through
}

// Returns the state that the change would make, whether or not it's allowed.
fn State.with_change(self, now: Moment, by: Str, entered: Change) -> State {
  claim result.entries.row(result.sealed_through) is some(entry)
    and entry.by == by
    and entry.reason == entered.reason
  claim if @is_well_formed() {
    result.is_well_formed() and result.latest().follows_from(@latest(), entered)
  }

  var next = copy self  // This shares the tables' rows, so it's cheap.
  recorded_at = next.next_stamp(now)
  next.entries.insert(recorded_at, Entry { by, reason: entered.reason })
  for done, id in entered.new_people {
    invariant every key: Text {
      if entered.new_people[..done].has(key) {
        @people.row(key) is none and next.people.row(key) == some(recorded_at)
      } else {
        next.people.row(key) == @people.row(key)
      }
    }

    next.people.insert(id, recorded_at)
  }

  for position, made in entered.edits {
    invariant every other: EditKey {
      next.edits.row(other) == @edits.row(other)
        or (@edits.row(other) is none and other.2 == recorded_at)
    }

    invariant if @is_well_formed() { has_just(next, recorded_at, entered.edits[..position]) }

    key = (made.person, @latest().column_of(made.field), recorded_at, position)
    next.edits.insert(key, SavedEdit { period: made.period, value: made.value })
  }

  prove every person: Text {
    every name: Text {
      every day: Day {
        if @is_well_formed() {
          next.latest().value(person, name, day)
            == change.applied(entered.edits, person, name, day, @latest().value(person, name, day))
        }
      }
    }
  } by {
    new_edits_decide(self, next, entered.edits, person, name, day)
  }

  prove if @is_well_formed() {
    every name: Text { next.latest().definition(name) == @latest().definition(name) }
  }

  next
}

// Saves a version of a field that has been checked.
fn State.add_field_version(edit self, now: Moment, name: Str, version: Field) -> Moment {
  proved require if @is_valid() { @latest().admits(name, version) }
  proved require not jumps(self, now)
  claim if (old self).is_valid() { @validly_follows(old self) }
  claim result == @sealed_through
  claim if (old self).is_valid() { has_same_values((old self).latest(), @latest()) }
  claim not jumps(old self, @sealed_through)
  claim identical(@edits, old @edits) and identical(@people, old @people)
  claim if (old self).is_well_formed() and name != field.employed {
    @latest().definition(name) == some(version)
  }

  claim if (old self).is_well_formed() {
    every other: Text {
      other == name or @latest().definition(other) == (old self).latest().definition(other)
    }
  }

  column = @latest().column_of(name)
  recorded_at = @next_stamp(now)
  @fields.insert((column, recorded_at), version)
  prove if (old self).is_well_formed() {
    every other: Text {
      @latest().column_for(other) == (old self).latest().column_for(other)
    }
  }

  prove if (old self).is_valid() { @validly_follows(old self) } by {
    // Only those with a record were checked.
    strangers_obey((old self).latest(), name, version)
    prove every other: Text {
      other == name or @latest().definition(other) == (old self).latest().definition(other)
    }

    same_edits_stay_valid(old self, self)
  }

  recorded_at
}

pub State is saved_state.Stored {
  keeps_members = true

  // This runs after every change, whichever route made it. If a rule is broken, nothing is saved.
  fn rules(before: State, after: State, edit tx: Tx) {
    // A new table won't compile until it's listed here.
    State { sealed_through, names, fields, people, entries, edits } = after

    stays_sealed = before.sealed_through <= sealed_through
    kept_seal = tx.keeps_rule("a time that is sealed stays sealed", stays_sealed)
    proved require kept_seal

    // No row is edited or removed, and none is added at a time that was already sealed.
    names_added = names.all_changes(before.names, ((_, at), was, _) => {
      was is none and seals(before, after, at)
    })

    fields_added = fields.all_changes(before.fields, ((_, at), was, _) => {
      was is none and seals(before, after, at)
    })

    people_added = people.all_changes(before.people, (_, was, added) => {
      was is none and added is some(at) and seals(before, after, at)
    })

    entries_added = entries.all_changes(before.entries, (at, was, _) => {
      was is none and seals(before, after, at)
    })

    edits_added = edits.all_changes(before.edits, ((_, _, at, _), was, _) => {
      was is none and seals(before, after, at)
    })

    only_added = names_added and fields_added and people_added and entries_added and edits_added
    kept_history = tx.keeps_rule("what was known earlier never changes", only_added)
    proved require kept_history

    // The latest time only jumps in a change that records nothing, as a confirmation doesn't.
    is_jump = jumps(before, sealed_through)
    records_nothing = names.all_changes(before.names, (_, _, _) => false)
      and fields.all_changes(before.fields, (_, _, _) => false)
      and people.all_changes(before.people, (_, _, _) => false)
      and entries.all_changes(before.entries, (_, _, _) => false)
      and edits.all_changes(before.edits, (_, _, _) => false)
    kept_clock =
      tx.keeps_rule("nothing is recorded by an unconfirmed clock", not is_jump or records_nothing)
    proved require kept_clock

    if not tx.skips_proof {
      // So no answer changes, by `answers_never_change`.
      proved require after.continues(before)

      // Nobody lacks a required value, is in a loop or gains a duplicate, on any day.
      proved require if before.is_valid() { after.validly_follows(before) }
    }

    is_administrator = tx.role >= Role.administrator.rank
    by_administrator = names.all_changes(before.names, (_, _, _) => is_administrator)
      and fields.all_changes(before.fields, (_, _, _) => is_administrator)
    tx.guard_rule("only an administrator defines or renames fields", by_administrator)
    tx.guard_rule("only an administrator confirms the clock", not is_jump or is_administrator)

    is_clerk = tx.role >= Role.clerk.rank
    by_clerk = people.all_changes(before.people, (_, _, _) => is_clerk)
      and entries.all_changes(before.entries, (_, _, _) => is_clerk)
      and edits.all_changes(before.edits, (_, _, _) => is_clerk)
    tx.guard_rule("only a clerk or an administrator enters changes", by_clerk)
  }
}

// Returns whether the change from `before` to `after` is the one that seals this time.
fn seals(before: State, after: State, at: Moment) -> Bool {
  before.sealed_through < at <= after.sealed_through
}

// Returns whether an office that has records has its latest time moved on by more than 60 days.
fn jumps(before: State, to: Moment) -> Bool {
  (before.fields.size() > 0 or before.entries.size() > 0) and to > before.sealed_through + 24h * 60
}

// The stored data, and the rules that every change to it follows.
//
// Rows are only ever added, and each is stamped with the time at which it was recorded. So what the
// office knew at some time is just the rows that were recorded by then.
import error
import server/saved_state { Tx }
import server/store
import ./access { Role }
import ./field { Field }

pub type State {
  // Whatever is recorded from now on gets a later time than this.
  pub readonly sealed_through: Moment = Moment.epoch(),

  // Each version of each field, by its name and the time when that version was recorded.
  fields: store.Table<(Text, Moment), Field> = store.Table(),
}

pub State is store.Tables

pub const database = saved_state.Database<State>.new()

// Returns the field as it's defined now.
pub fn State.field(self, name: Str) -> Field? {
  for row in @fields.all().under(name).reversed() { return row.value() }
  none
}

// Returns the time at which to record a change. Each is later than the last, even if the clock
// stands still or is set back.
fn State.next_stamp(edit self, now: Moment) -> Moment {
  stamp = max(now, @sealed_through + 1us)
  if stamp <= @sealed_through { panic("there is no later time") }
  @sealed_through = stamp
  stamp
}

// Adds a field, and returns the time at which that was recorded.
pub fn State.define_field(edit self, tx: Tx, name: Str, take field: Field) -> Moment {
  if @field(name) is not none {
    fail error.conflict("that field exists", code: "field_exists")
  }

  recorded_at = @next_stamp(tx.now)
  @fields.insert((name, recorded_at), field)
  recorded_at
}

pub State is saved_state.Stored {
  keeps_members = true

  // This runs after every change, whichever route made it. If a rule is broken, nothing is saved.
  fn rules(before: State, after: State, edit tx: Tx) {
    State { sealed_through, fields } = after  // A new table won't compile until it's listed here.

    stays_sealed = before.sealed_through <= sealed_through
    kept_seal = tx.keeps_rule("a time that is sealed stays sealed", stays_sealed)
    proved require kept_seal

    fields_only_added = fields.all_changes(before.fields, ((_, recorded_at), was, _) => {
      was is none and before.sealed_through < recorded_at <= sealed_through
    })

    kept_fields = tx.keeps_rule("what was known of the fields never changes", fields_only_added)
    proved require kept_fields

    by_administrator =
      fields.all_changes(before.fields, (_, _, _) => tx.role >= Role.administrator.rank)
    tx.guard_rule("only an administrator defines fields", by_administrator)
  }
}

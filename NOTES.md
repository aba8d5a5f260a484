# Notes

## Rules that must always hold
1. A field has at most one value on any day, and a change alters only the days that it names.
2. No change or mark gives two people the same value of a unique field on the same day, past or
   future. Texts are the same if they differ only in unseen characters or spacing.
3. Nobody reports to themselves, directly or through others, on any day, past or future.
4. Nobody lacks a required value on a day when they're employed, past or future.
5. The answer to a read or a search about what the office knew at some time never changes, whatever
   is entered, defined, marked or renamed later.
6. A change is saved whole or not at all, and one that was acknowledged is never lost.
7. Only administrators define or rename fields, only clerks and administrators enter changes, and
   nobody reads a record without signing in.
8. Once the office has records, its latest time never jumps by more than 60 days unless an
   administrator confirms the date.
9. A search's pages give exactly the people and days that reading every record, day by day at the
   same `known_at`, would give.
10. A search alters no record, value or field.
11. A rename alters nobody's value on any day, and no field's kind or marks.
12. No two fields have the same name at once.
13. An administrator can disable any other account, or change its role, whatever its name.

## Other rules
These are the ones that neither SPEC.md nor README.md gives.

### Fields and marks
- A field's name is 1 to 64 lower-case letters, digits or underscores. An office has at most 1,000
  fields. A field can't be removed or given another kind.
- A mark can be taken off again. Only one that's being put on is checked, except that
  `"unique": true` always looks for duplicates. So taking a mark off, or leaving it as it is, is as
  quick as a rename.
- Any `PATCH` of `employed` gets `built_in`. For another field, a name that's in use gets
  `field_exists` ahead of any refusal of the marks. Sending its own name is like leaving it out.
- Unique fields and reporting lines are checked on all days, whether or not someone is employed, and
  leaving ends none of a person's other values. So a leaver keeps a desk until a clerk ends it, and
  may still be named as someone's manager. Each reporting line is checked by itself.
- Saved data may hold a pair of texts that weren't duplicates when they were entered. The pair is let
  be on each day when neither value changes, even if an edit repeats one. It can be ended or
  corrected, but not lengthened, respelled as another look-alike or joined by a third person. It
  blocks only a `PATCH` of its field with `"unique": true`, which is how to find one.

### People, values and changes
- A person's id is 1 to 64 letters, digits, hyphens or underscores, and its case counts. A record
  can't be removed or renamed, and nothing in it can be erased.
- A `person` value has to name a record that exists, or that the same change adds.
- A text or a reason has at most 1,000 bytes, and isn't blank: it has a character that can be seen.
- A number has at most 14 digits before the point and 4 after it, and one with more is refused
  instead of rounded.
- Dates run from 0000-01-01 to 9999-12-31. A period through that last day is shown as having no end.
- A change has at most 1,000 edits and 1,000 new people, in 2 MB, and at least one of either.

### Reads and searches
- "Today" is the date in UTC.
- A record leaves out the fields that have no value on the day. Neighboring periods with the same
  value are shown as one, and `until_next_change` treats them as one.
- The history shows only edits, and not who defined, marked or renamed a field, or added a record.
- A `cursor` from another list can't be read, even if that's the history of another person or field,
  or a search with other conditions. A search's conditions include the names that it sent.
- A history's cursor stays with its field through a rename, and not with the name. Sent with the old
  name, it gets 400 ahead of the 404, as for any unknown field.
- What a search looks for has the same limits as a value.
- A search's refusal names `through` if that comes without `from`, and a condition's unknown name
  itself, as in `where[0].equals`.
- A read about a time since the last change may have to save that it was asked. It then waits for
  other writes, and fails if the disk can't be written.
- A read or a search that's cut short, as by a failing disk, gets 500 or 503 `unanswered`. It never
  says that it may have been done.

### The clock
- Every change gets a later `recorded_at` than the last, and than any time that a read has asked
  about. So if the clock is set back, even by years, those times run ahead of it until it catches up.
- A change, a new field, a mark or a rename that's wrong in itself gets that refusal, and not
  `clock_unconfirmed`. A read gets `clock_unconfirmed` ahead of a 404, and a search ahead of any
  refusal that depends on the fields and people that were known.

### Time and memory
- A change whose checks take over 5 s of CPU, or a mark's over 20 s, gets 422 and saves nothing.
  Other writes wait meanwhile. One that needs over 256 MiB of memory gets 413. Putting
  `reporting_line` on a line that's 20,000 deep is too much work.
- The speeds that README.md gives for desks that are dealt daily apply to a reporting line too.
- A search that takes over 30 s gets 503. If the whole server is short of memory, a large one may get
  503, or `too_many_periods` below the limit in README.md.
- A clerk has no quota, and can fill the server's memory. Over about 200 MB of text in one field of
  one person is too much for a request, so its periods can't be listed as known at that time.

### Accounts
- Everyone who is signed in can read every field of every record.
- An administrator chooses an account's first password, and can't reset it. Nobody can disable
  their own account, or change its role. Accounts are never removed or renamed.
- An account's name has at most 64 bytes and no slash, and its case doesn't count. It may look like
  an email address, but nothing is sent there.

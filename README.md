# Fields with effective dates

This is an HTTP service that keeps a personnel office's staff records, in which each value has a
period of validity. An office learns of changes both early and late: a transfer starts next month,
or a raise should have begun in March. The service takes both, and remembers when it was told.

Administrators define fields, and mark them as required, unique or forming a reporting line. Clerks
enter changes for any period, and one that would break a rule on any date is refused. Auditors ask
what was true on one date, as the office knew it on another, and search for people by their values.

## Running it

Build the server and start it:

    stet build
    ADMIN_NAME=ada ADMIN_PASSWORD='a long password' tmp/main

That makes the first administrator, listens on 127.0.0.1:8080 and keeps its data in data/. Set
`HOST`, `PORT` and `DATA` to change those. Then run this in another shell. It signs in, defines two
fields, enters a hire and a late raise, and asks about them.

```sh
token=$(curl -s 127.0.0.1:8080/login --json '{"name": "ada", "password": "a long password"}' |
  sed 's/.*"token":"\([^"]*\)".*/\1/')
api() { path=$1; shift; curl -s "127.0.0.1:8080$path" -H "Authorization: Bearer $token" "$@"; echo; }

api /fields --json '{"name": "salary", "kind": "number", "required": true}'
api /fields --json '{"name": "manager", "kind": "person", "reporting_line": true}'

# Ann is hired, and will report to Bo from 2030.
hired=$(api /changes --json '{"new_people": ["ann", "bo"], "edits": [
  {"person": "ann", "field": "employed", "from": "2025-01-01", "value": true},
  {"person": "ann", "field": "salary", "from": "2025-01-01", "value": 50000},
  {"person": "ann", "field": "manager", "from": "2030-01-01", "value": "bo"}]}' | cut -d'"' -f4)

# Her raise should have begun in March.
api /changes --json '{"reason": "late raise", "edits": [
  {"person": "ann", "field": "salary", "from": "2026-03-01", "until_next_change": true, "value": 55000}]}'

api '/people/ann?on=2026-04-01'                  # Her salary was 55000,
api "/people/ann?on=2026-04-01&known_at=$hired"  # but the office used to think 50000.

# Who will be under Bo, and when?
api '/search?from=2026-01-01' --json '{"where": [{"field": "manager", "under": "bo"}]}'

# This is refused, since it would make a loop on 2030-01-01.
api /changes --json '{"edits": [{"person": "bo", "field": "manager", "from": "2026-01-01", "value": "ann"}]}'
```

The two reads of Ann's record give these replies, with your own times in `known_at`:

    {"id":"ann","on":"2026-04-01","known_at":"…","values":{"employed":true,"salary":55000}}
    {"id":"ann","on":"2026-04-01","known_at":"…","values":{"employed":true,"salary":50000}}

The search finds Ann from 2030-01-01, and the last change gets 409 `reporting_loop`.

## The API

Requests and replies are JSON. A clerk may also do what an auditor may, and an administrator may do
everything. NOTES.md has the finer rules, such as the limits on names and values.

| Route | Who | What it takes or gives |
|-|-|-|
| `POST /login` | anyone | `name`, `password`. Gives a bearer `token` |
| `POST /logout`, `POST /password` | auditor | The second takes `password` and `new_password` |
| `POST /accounts` | administrator | `name`, `password`, and `role`: `auditor`, `clerk` or `administrator` |
| `PATCH /accounts/:name` | administrator | `role`, `disabled` |
| `POST /fields` | administrator | `name`, `kind`, and the marks `required`, `unique` and `reporting_line` |
| `PATCH /fields/:name` | administrator | A new `name`, and any of the marks. Every record has to obey those that are put on, on all dates |
| `POST /clock` | administrator | `today`, to confirm the clock's date. Gives `known_at` |
| `POST /changes` | clerk | `edits`, `new_people`, `reason`. Gives `recorded_at` |
| `GET /fields` | auditor | The fields and their marks |
| `GET /people`, `GET /people/:id` | auditor | The values on the date `on`, or else today |
| `POST /search` | auditor | `where`. Gives the people who match, and on which days |
| `GET /people/:id/fields/:name` | auditor | Each value of the field, with its period |
| `GET /history`, `GET /people/:id/fields/:name/history` | auditor | The edits, with who entered them, when and why |

**Fields.** A `kind` is `text`, `number`, `date`, `boolean` or `person`, and only the last can be a
reporting line. The built-in boolean field `employed` says on which days required fields are
required. So a field can't be marked as required until former staff have values too. If a reporting
line is required, the head of the office needs a manager as well. So end the line at the top with a
record, such as the board, that is never employed.

**Renames.** A renamed field keeps its kind, marks, values and edits, and goes by its new name
everywhere, even in the history of earlier edits. But a read or a search about a time before the
rename takes and shows the name of that time, since earlier answers never change. The old name is
free for a rename, or for a new field, which has no values or history. A name that's in use gets 409
`field_exists`, and renaming `employed` gets 409 `built_in`. A name and marks that are sent together
are saved together or not at all, and a refusal uses the name that the field keeps.

**Edits.** Each has a `person`, a `field`, a `from` date and a `value`, which is null to clear it.
It covers the days from `from` to `through`, both included. With `"until_next_change": true` it
stops before the next change on record. With neither it has no end, and replaces whatever was
scheduled. A change's edits apply in order and are checked together, so two people can swap a unique
value.

**Duplicates.** Texts are compared without the characters that can't be seen, and with any run of
white space as one space. Case, spaces at the ends and how an accent was typed don't count either. A
value is still stored and shown just as it was sent. That comparison has limits:
- Case follows Unicode's default rules, and not one language's, so "YILMAZ" isn't "Yılmaz".
- Letters of different scripts are different, even if they look alike, as Latin "c" and Cyrillic "с"
  do. That goes for account names too.
- A symbol that's drawn empty, such as U+2800, counts as seen. So it makes two texts differ, and a
  text of just that isn't blank.

**Refusals.** A broken rule gets 409, and nothing is saved. `error` is `missing_value`,
`duplicate_value` or `reporting_loop`, and `field_name`, `on` and `people` give one case of it.

**Searches.** A search is a read. It covers the day `on`, or else today, or the days `from` and
`through`, both included. `from` alone has no end. `where` has 1 to 10 conditions, each with a
`field` and one test, and a person matches on a day when they all hold. Leavers and empty records
count too.

| Test | For | Holds when |
|-|-|-|
| `is` | any field | The value would be a duplicate of this one, or for null, there's no value |
| `is_not` | any field | `is` doesn't |
| `contains` | text | This text is inside the value, with both compared as for duplicates |
| `at_least`, `at_most` | number, date | There's a value, and it's this one or on that side of it |
| `under` | reporting line | That day's links lead up to the person with this id, whoever is employed |

The reply has the `from` and `through` that were searched, and `people` in the order of their ids.
Each has an `id`, the `periods` in which they match, cut to the days searched, and their `values` on
the first of those days. The first page also has `total`. A mistake gets 400, with its place in
`field`, such as `where[0].is`. That includes a field, a mark or a person that wasn't known at the
time asked about.

Each page works out everyone's periods, and has 512 MiB for them. If they don't fit, it gets 422
`too_many_periods`. A smaller `limit` doesn't help, so search fewer days. There's room for 15
million periods with one condition, and for 7 million with several. So 20,000 staff can match on one
day a week for ten years. The limit applies to the periods that each condition finds by itself. With
`under`, each period in which someone has the same manager, or none, counts as five more.

**What was known.** A search and each `GET` above take `known_on`, a date, for the end of that day
in UTC, or `known_at`, an RFC 3339 time. A time that hasn't come is refused. With neither, it
answers from all that's known. Every reply has a `known_at`. Send that, and the same days, to get
the same answer again.

**The clock.** The office's *latest time* is the `known_at` of a read that names no time. While the
clock is more than 60 days past it, a change, a new field, a mark or a rename gets 409
`clock_unconfirmed`, with the clock's date in `today`, and nothing is saved. So does a read about a
time that has come, and is more than 60 days past it. If the clock is wrong, set it right. If the
office was just quiet, an administrator sends today's date in UTC to `POST /clock`, which moves the
latest time up to now, and never back. Any date but the clock's gets 409 `clock_differs`, also with
`today`. An office with no field and no change is never refused. So a clock that's ahead by 60 days
or less, or wrong from the first day, isn't caught. And each read may move the latest time by up to
60 days. So while the clock says 2037, an auditor who asks about one month after another can take it
there for good, with no confirmation.

**Lists** of people, matches and edits take `limit`, up to 200, and `cursor`, the last page's
`next`. Send the first page's `known_at` and days too, and all the pages agree. Large records end a
page early, so go on until `next` is null.

**Queries.** On every route but `GET /healthz`, a query name that the route doesn't take gets 400,
with that name in `field`, and nothing is saved. So does a value that's empty or can't be read,
except that an empty `cursor` means the first page.

**Retries.** To retry a change safely, give it an `Idempotency-Key` header. A key lasts for a day.
After that, the change would be entered again, over any corrections.

## What's proved, and what's tested

`stet prove --thorough` checks the proofs, and `stet test --thorough --scripts` runs the tests. What's
proved holds for every input, within three limits that apply to all of the proofs:
- They don't cover getting from a request to the proved code, or from its answer to the reply. So
  it's only tested that a route passes on the person, field, days, time of knowledge, marks or change
  that it was sent, records the caller as the author, and replies with the result.
- They take the store's word for its own operations, and don't cover a request that panics or runs
  out of time or memory. So a change that breaks no rule may still be refused as too much work.
- They start from data that obeys rules 3, 4 and 12. A new office does, and every route keeps it so,
  but saved data isn't checked again when the server starts.

Two kinds of test cut across the rules. One compares the routes with a plain day-by-day model, in
what they accept and in what they show at every earlier time, including drawn searches and renames.
Its office has five days, and up to five people and five fields. The other tries the rules and
earlier answers with concurrent clerks and renames, crashes, power failures, a slow disk and a clock
that's set back.

The numbered headings below are the rules in NOTES.md that must always hold.

### 1. One value a day, and a change alters only its own days
It's proved that each edit covers the days that were asked for, and that only a null clears a value.
`until_next_change` stops on the day before the value next differs, counting the change's earlier
edits. Once a change is accepted, each day has the value of the last edit that covers it, and but
for its new people, nothing else in any record or field has changed. A field's periods match its
values, never overlap, and are as long as they can be.

Reading a value from JSON is only tested. So is that it has its field's kind, that a `person` value
names a record, and which texts are blank.

### 2. No duplicates in a unique field
It's proved that an office that has no duplicates, such as a new one, never gets one, whatever any
route saves. Older data may hold look-alike texts from before those counted as duplicates. There,
two people share a value on a day only if both already had those very values, and the field was
already unique. When a change or a mark is refused, the two people that it names really would share
a value on the day that it names. A change is never refused for a day when it leaves both values as
they were.

Which values count as the same is only tested. So is that the older data still opens with the same
values, and that its fields can be renamed.

### 3. No reporting loops
It's proved that whatever any route saves, nobody is in a loop on any date. When a change or a mark
is refused, the people that it names really would form a loop on the day that it names.

### 4. No missing required values
It's proved that whatever any route saves, nobody lacks a required value on a day when they're
employed. When a change or a mark is refused, the person that it names really would lack one on the
day that it names.

### 5. Earlier answers never change
A time is *sealed* once it's no later than the office's latest time. A read seals the time that it
asks about before it answers.

It's proved that no route alters or removes what was recorded, records anything at a sealed time, or
unseals a time. So after any number of changes, a sealed time has the same people, fields, names,
marks, values, periods and edits, and a search's conditions hold of the same people and days.

It's also proved that a read shows what was known at the time asked about, and seals no later time.
A value comes from the last edit that covers its day, among those recorded by then. A field has the
name and marks that it had then, and a record exists if it had been added. A page has no person or
edit that wasn't known yet.

That a read only uses a sealed time is checked on every call. It's only tested that a list's pages
leave nothing out and come in order, that fields come in order, and that an earlier program's data
and cursors give the same pages.

### 6. A change is saved whole, and never lost
It's proved that a refused change alters nothing, and that an accepted one makes all of its edits
and gives its new people records. That it's on the disk, whole, once it's acknowledged, and so
survives a crash, is only tested.

### 7. Who may do what
It's proved that every route asks for a sign-in, except `POST /login` and `GET /healthz`. That only
administrators save fields, and only clerks and administrators save changes, is checked on every
call. Checking the password or token, and which role each route asks for, is only tested.

### 8. The latest time doesn't jump
It's proved that no one request moves the latest time by more than 60 days, once a field has been
defined or a change entered, unless it confirms the clock. But several reads can, by 60 days each.
Confirming succeeds just when the date is the clock's, and moves the latest time up to now, never
back.

That only an administrator moves it by more than 60 days at once is checked on every call. It's only
tested that the clock stops nothing else, and what its refusals say.

### 9. A search finds just the right people and days
It's proved that someone is found on a day just when they had a record, the day was searched, and
every condition holds of that day's values. Their periods are in order and as long as they can be,
and nobody is found with none. With `under`, the proof supposes that the line had no loop at the
time asked about. Rule 3 is proved of each state as it's saved, but no proof joins the two.

Reading a search's conditions and days, and which values count as the same, is only tested. So are
its refusals, its `total`, which day's `values` it shows, and cutting what's found into pages.

### 10. A search alters nothing
It's proved that a search alters no record, value or field. It may seal a time, as any read does.

### 11. A rename alters no value, kind or mark
It's proved that renaming or marking a field alters no value on any day, and no other field. The
field keeps its kind, and each mark that wasn't sent. No edit is added. If it's refused, nothing has
changed, and a refused mark is reported under the name that the field keeps.

It's only tested that a field's history and its cursors follow it to the new name.

### 12. No two fields have the same name
It's proved that a rename takes only a free name, and frees the old one. Defining a field never
replaces one, and a new field has no values, even if another once had its name. That it has no
history is only tested.

### 13. Any account can be shut out
It's only tested that an administrator can disable or demote any other account, whatever its name,
in saved data too.

### Requests and replies
All of this is only tested:
- A well-formed request isn't refused as a bad one, marks are read as they were sent, and replies
  are written as described above.
- Each route refuses the query names that it doesn't take, and each list refuses a damaged cursor or
  another list's.
- A `PATCH` checks only the marks that it puts on, and `unique` whenever that's sent as true.
- A read or a search that's cut short never says that it may have been done.

### Size and speed
All of this is only tested too:
- A long history is quick to replay in any order, and an earlier answer still takes little memory
  after many later changes.
- The built server handles 50,000 staff with five managers each, the largest change, and 100,000
  edits to one field.
- It gives a page of a search within two seconds, for 20,000 staff with ten changes to each field
  over ten years. That includes ten conditions at once, and a reporting line 20,000 deep. It renames
  that line, and changes its other marks, each within a second.
- After 1,250 days of dealing 1,000 desks to 1,000 staff, it puts on `unique`, accepts a whole day's
  change, and answers an edit for one day within a second.
- It gives the page of a search with 10 million periods, and refuses one with 36 million. The limits
  under Searches are worked out from the size of a period.

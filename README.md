# Fields with effective dates

An HTTP service for custom staff records in which each value has a period of validity.
Administrators define fields, and mark them as required, unique or forming a reporting line. Clerks
enter changes for any period, and one that would break a rule on any date is refused. Auditors ask
what was true on one date, as the office knew it on another.

## Running it

    stet build
    ADMIN_NAME=ada ADMIN_PASSWORD='a long password' tmp/main

That makes the first administrator, listens on 127.0.0.1:8080 and keeps its data in data/. Set
`HOST`, `PORT` and `DATA` to change those. In another shell:

```sh
token=$(curl -s 127.0.0.1:8080/login --json '{"name": "ada", "password": "a long password"}' |
  sed 's/.*"token":"\([^"]*\)".*/\1/')
api() { path=$1; shift; curl -s "127.0.0.1:8080$path" -H "Authorization: Bearer $token" "$@"; echo; }

api /fields --json '{"name": "salary", "kind": "number", "required": true}'
api /fields --json '{"name": "manager", "kind": "person", "reporting_line": true}'

# Ann is hired, and will report to Bo from 2030.
hired=$(api /changes --json '{"new_people": ["ann", "bo"], "edits": [
  {"person": "ann", "field": "employed", "from": "2025-01-01", "value": true},
  {"person": "ann", "field": "salary", "from": "2025-01-01", "value": 50000},
  {"person": "ann", "field": "manager", "from": "2030-01-01", "value": "bo"}]}' | cut -d'"' -f4)

# Her raise should have begun in March.
api /changes --json '{"reason": "late raise", "edits": [
  {"person": "ann", "field": "salary", "from": "2026-03-01", "until_next_change": true, "value": 55000}]}'

api '/people/ann?on=2026-04-01'                  # Her salary was 55000,
api "/people/ann?on=2026-04-01&known_at=$hired"  # but the office used to think 50000.

# This is refused, since it would make a loop on 2030-01-01.
api /changes --json '{"edits": [{"person": "bo", "field": "manager", "from": "2026-01-01", "value": "ann"}]}'
```

## The API

A clerk may also do what an auditor may, and an administrator may do everything.

| Route | Who | What it takes or gives |
|-|-|-|
| `POST /login` | anyone | `name`, `password`. Gives a bearer `token` |
| `POST /logout`, `POST /password` | auditor | The second takes `password` and `new_password` |
| `POST /accounts` | administrator | `name`, `password`, and `role`: `auditor`, `clerk` or `administrator` |
| `PATCH /accounts/:name` | administrator | `role`, `disabled` |
| `POST /fields` | administrator | `name`, `kind`, and the marks `required`, `unique` and `reporting_line` |
| `PATCH /fields/:name` | administrator | Any of the marks. Every record has to obey them already, on all dates |
| `POST /changes` | clerk | `edits`, `new_people`, `reason`. Gives `recorded_at` |
| `GET /fields` | auditor | The fields and their marks |
| `GET /people`, `GET /people/:id` | auditor | The values on the date `on`, or else today |
| `GET /people/:id/fields/:name` | auditor | Each value of the field, with its period |
| `GET /history`, `GET /people/:id/fields/:name/history` | auditor | The edits, with who entered them, when and why |

**Fields.** A `kind` is `text`, `number`, `date`, `boolean` or `person`, and only the last can be a
reporting line. The built-in boolean field `employed` says on which days required fields are
required.

**Edits.** Each has a `person`, a `field`, a `from` date and a `value`, which is null to clear it. It
covers the days from `from` to `through`, both included. With `"until_next_change": true` it stops
before the next change on record. With neither it has no end, and replaces whatever was scheduled. A
change's edits apply in order and are checked together, so two people can swap a unique value.

**Refusals.** A broken rule gets 409, and nothing is saved. `error` is `missing_value`,
`duplicate_value` or `reporting_loop`, and `field_name`, `on` and `people` give one case of it.

**What was known.** Each `GET` above takes `known_on`, a date, for the end of that day in UTC, or
`known_at`, an RFC 3339 time. A time that hasn't come is refused. With neither, it answers from all
that's known. Every reply has a `known_at`. Send that, and the same `on`, to get the same answer
again.

**Lists** of people and edits take `limit`, up to 200, and `cursor`, the last page's `next`. Send the
first page's `known_at` too, and all the pages agree. To retry a change safely, give it an
`Idempotency-Key` header.

## What's proved, and what's tested

Proved:
- An edit gives its value to each day of its period, and alters no other day. The periods that are
  worked out for a field never overlap, and match its value on every day.
- Given people's values over time, the three checks miss nothing on any date: no day of employment
  without a value, no duplicate among those people, and no loop through the person being checked.
  Nor do they report one that isn't there.
- No route alters or removes anything that was recorded. Nor does one record anything at a time that
  was already sealed, or unseal a time. This takes the store's word for its own operations.

Checked at run time: a read only uses a time that is sealed, only administrators save fields, and
only clerks and administrators save changes.

Only tested:
- That each change is put through the right checks, with the right people's values, and that a read
  uses just the edits that were known by then. These are compared with a plain day-by-day model.
- Which values count as duplicates, where `until_next_change` stops, sign-in, and all of the JSON.
- That the rules and earlier answers hold through concurrent clerks, crashes, power failures, a slow
  disk and a clock that's set back, and that an acknowledged change is kept.
- That the built server handles 50,000 staff, with five managers each, and the largest change.

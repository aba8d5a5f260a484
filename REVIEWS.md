# Reviews

## 2027-01-07, at c7f459e
This one looked where the review below didn't, at the same code. It found one more bug.

### Bug: an account that's named by an email address can never be disabled or given another role
- **Input.** An administrator sends `POST /accounts` with `{"name": "cleo@example.com", "password":
  "a long password", "role": "clerk"}`, which gets 201. When Cleo leaves, they send
  `PATCH /accounts/cleo@example.com` with `{"disabled": true}`, or with `{"role": "auditor"}`.
- **Right answer.** 200, and Cleo is shut out or demoted. NOTES.md says that an administrator "can
  disable any account, or change its role, except their own", and nothing rules out such a name.
- **What it did.** 404 `not_found`, also with `%40` for the `@`, with her id, and after a restart. Cleo
  could still sign in, read Ann's salary and change it. No route removes an account or resets its
  password, so nothing can shut her out. An administrator who was made this way, `eve@example.com`,
  disabled the first one, and a new one from `ADMIN_NAME` got 404 for her too. So did `a@b` and
  `cleo@`. But `@cleo`, `c.d`, and an address that came from `ADMIN_NAME` could all be disabled.

### For the owner to decide
- **Case does count for the Turkish ı and İ,** though README.md says that case doesn't. In a unique
  field, "IŞIK" gets 201 beside "Işık", and "ipek" beside "İpek". A search for "ipek" doesn't find
  "İpek". These are Unicode's default rules, and Turkish ones would part "I" from "i".
- **Two accounts can look alike.** "сleo", with a Cyrillic first letter, gets 201 beside "Cleo". The
  history names an author by that name alone. Only an administrator can make such an account.

### What was tried, on the built server
- About 35 odd account names, odd passwords, wrong logins, logging out, and restarts with a disabled
  or a new `ADMIN_NAME`.
- An `Idempotency-Key` on reads, from two callers, with another body, and after a kill, a rename and
  a demotion. No retry was saved twice.
- 6,000 pairs of letters that differ in case or in how an accent is typed, in a unique field. All but
  ı and I were duplicates. Searches in Greek, Korean, German and Turkish.
- `known_at` with offsets, with more digits than are kept, at a leap second and at the calendar's ends.
- Full memory, and a limit on file size, each followed by a kill. Changes got 507, while reads,
  signing in and disabling an account went on, and every acknowledged edit was kept.
- A data folder that's replaced while in use, after which writes get 503. One flipped bit in the
  journal, after which it refuses to start. SIGTERM during a rename with a mark, which saved both.
- Reporting lines that change often: 20,000 staff in eight levels with 40 moves each, and 1,000 with a
  new shift lead every day for 2,440 days. A mark took up to 6 s, a change of 1,000 edits 3.3 s, a
  single edit 0.1 s and a search 1.5 s.
- Twelve searches at once about the present moment, beside large changes and marks on those 20,000.
  They took up to 17 s, and one mark got 503. The 25 that were asked again had the same answers.

## 2027-01-07, at f6975cf
No wrong answer, lost change or panic was found. There is one bug, which takes a large history.

### Bug: a unique field whose values go round the staff ends up refusing single edits
- **Input.** 1,000 staff share 1,000 hot desks, named like "Head office, floor 3, desk 42". `desk` is
  a unique text field. On each working day from 2017-01-01 everyone gets a desk at random, by an edit
  for that day alone. After about 1,220 days (under five years, 1.2 million edits), a clerk sends one
  edit: p500 gets a desk from and through 2030-01-01, when nobody holds any. To save time, most of
  the history was loaded before the field was marked.
- **Right answer.** 201, promptly, since it breaks no rule and touches one day. A search of that day
  takes 0.6 s, and the same kind of edit takes under 0.01 s with the mark off. NOTES.md allows 422 for
  a change that's slow to check, but this one can't be made smaller, and no history can be erased.
- **What it did.** 422 `over_cpu`, "ask for less at once", after 5 s. That happened to two of six
  single edits, and the other four took 4.5 to 4.9 s each, during which no other write can run. A
  change of 1,000 edits got 413. At 1,240 days `PATCH` with `"unique": true` gets 413 too, so once the
  mark is taken off to get work done, it can't be put back. The cost grows steadily: with shorter
  names, one edit took 0.5 s after one year and 2 s after three.

### For the owner to decide
NOTES.md or README.md gives each of these, and each could hurt a user.
- **An earlier time takes the earlier name,** though the ticket says "everywhere". After `desk` is
  renamed to `seat`, `GET /people/ann/fields/seat?known_on=` yesterday gets 404. If the name is used
  again, such a read answers about the field that had it then. No reply tells an auditor that a
  field was renamed, when or by whom. This is the open question in NOTES.md.
- **An auditor can misdate the office for good while the clock is wrong.** With a simulated clock at
  2037, 120 reads, each a month later than the last, all got 200. With the clock set right again, the
  next change was recorded in 2037, and `known_on=2027-01-07` left it out.
- **Two extreme reporting lines fail.** On one that's 20,000 deep, `{"name": "n", "unique": false}`
  holds up writes for 20 s and gets 422, though it changes no mark. The name alone is saved at once.
  A ten-year search in which 20,000 staff come and go under someone each week gets 500, with a
  message that "it may have been done".

### What was tried, on the built server
- 12,500 random changes, definitions, marks and renames, with restarts, against a separate day-by-day
  model. Records, periods, histories, searches and their pages agreed, now and at earlier times.
- Odd numbers, dates, times, texts, paths and queries, and repeated or misspelled JSON names. Each
  was refused or read rightly. A text of just U+2800, the blank Braille pattern, isn't taken as blank.
- Twelve callers renaming, editing and reading through four kills. No acknowledged change was lost,
  and 20,000 answers were the same when asked again. A key that was sent ten times at once saved once.
- Strangers and lower roles on the routes, a disabled account, and two administrators who demote each
  other at once.
- 20,000 staff with ten years in five fields: a search on those and `employed` took 1.1 s, and 100
  searches at once all got their answer. The most fields, each with the longest text, in pages.
- Renaming in the old saved data. A second server on a link to the data is refused. So is a journal
  that was cut after a clean stop. One cut after a kill starts without its end, and logs that.

# Notes

## Open questions
SPEC.md is silent on these. Each has the answer that the service gives today.

- **On which days is a required field required?** On every day that the person is employed, past or
  future, which the built-in dated field `employed` says. So a field can't be marked as required
  until former staff have values too. Should the mark have a start date?
- **Does leaving end a person's other values?** No. A leaver keeps a unique value, such as a desk,
  until a clerk ends it, and may still be named as someone's manager.
- **Does a change with no end replace changes that are scheduled after it?** Yes, since it covers
  every later day. A clerk who wants to keep them sends `until_next_change`.
- **When are two texts duplicates?** When they differ only in case, in spaces at either end, or in
  how an accent was typed.
- **Which time zone is the office in?** UTC, for "today" and for the end of a day of knowledge.
- **Can anything be erased?** No, since that would alter what was known earlier. A law that
  requires erasure would need an exception to rule 5.

## Rules that must always hold
1. A field has at most one value on any day, and a change alters only the days that it names.
2. No two people have the same value of a unique field on the same day, past or future.
3. Nobody reports to themselves, directly or through others, on any day, past or future.
4. Nobody lacks a required value on a day when they're employed.
5. An answer about what the office knew at some time never changes afterward.
6. A change is saved whole or not at all, and one that was acknowledged is never lost.
7. Only administrators define fields, only clerks and administrators enter changes, and nobody
   reads a record without signing in.

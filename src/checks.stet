// Chooses which rules a change or a mark is checked by, and for which people. Each rule's own
// module makes the check.
//
// Values may have gone round everyone, for years. So a change is checked for duplicates and loops
// only on the days that it spans, and among those whom its values lead to then.
import ./change { Change, days_in, Edit, people_in }
import ./field { employed, Field, Marks }
import ./field_rules {
  forbids, is_old_duplicate, is_real, never_lacks, never_loops, never_loops_during, share_value,
}
import ./period { all_days, Day }
import ./reporting
import ./required
import ./state { Snapshot }
import ./uniqueness
import ./violation { Violation }

// Whether an edit obeys these marks, apart from any duplicate that its person already had.
spec fn passes(before: Snapshot, after: Snapshot, marks: Field, made: Edit) -> Bool {
  (not marks.required or never_lacks(after, made.field, made.person))
    and (not marks.reporting_line
      or never_loops_during(after, made.field, made.person, made.period))
    and (not marks.unique or uniqueness.gives_no_duplicate(before, after, made))
}

// Whether each edit passes the marks of its field, and those whose employment was edited
// have all of the required values.
pub spec fn is_checked(before: Snapshot, after: Snapshot, change: Change) -> Bool {
  (every made in change.edits {
    after.definition(made.field) is some(marks) and passes(before, after, marks, made)
  })
    and every made in change.edits {
      every name: Text {
        if made.field == employed and after.definition(name) is some(marks) and marks.required {
          never_lacks(after, name, made.person)
        }
      }
    }
}

// Fails with a Violation if the change, which `after` includes, has broken a rule.
pub fn check_change(before: Snapshot, after: Snapshot, change: Change) {
  claim if succeeds and after.names_agree() { is_checked(before, after, change) }
  claim if fails Violation(refusal) {
    after.definition(refusal.field) is some(marks)
      and forbids(marks, refusal.problem)
      and is_real(after, refusal)
      and not is_old_duplicate(before, after, refusal)
  }

  edited = change.edits.group_by(made => made.field)
  for name, edits in edited {
    invariant every made in change.edits {
      _rest.has(made.field)
        or (after.definition(made.field) is some(marks) and passes(before, after, marks, made))
    }

    defined = after.field(name) else panic("an edit's field exists")
    check_edits(before, after, name, defined, edits)
  }

  // More days of employment need more values, in fields that the change may not mention.
  if edited.get(employed) is some(edits) {
    (people, fields) = (people_in(edits), after.fields())

    // These are all of the people whose employment was edited.
    prove every made in change.edits { made.field != employed or people.has(made.person) }
    for name, defined in fields {
      invariant every done: Text {
        if not _rest.has(done) and fields.get(done) is some(marks) and marks.required {
          every person in people { never_lacks(after, done, person) }
        }
      }

      if defined.required { required.check(after, name, people) }
    }
  }
}

// Fails with a Violation if these edits to one field break one of its rules.
fn check_edits(before: Snapshot, after: Snapshot, name: Str, marks: Field, edits: [Edit]) {
  proved require edits.size > 0 and every made in edits { made.field == name }
  claim if succeeds {
    every made in edits { passes(before, after, marks, made) }
  }

  claim if fails Violation(refusal) {
    refusal.field == name
      and forbids(marks, refusal.problem)
      and is_real(after, refusal)
      and not is_old_duplicate(before, after, refusal)
  }

  people = people_in(edits)
  if marks.required { required.check(after, name, people) }
  if marks.unique { uniqueness.check_edits(before, after, name, edits) }

  // A new loop has to pass through someone whose line was edited, on a day that was.
  if marks.reporting_line { reporting.check(after, name, people, days_in(edits)) }
}

// Fails with a Violation if anyone's record breaks one of these marks, on any day.
pub fn check_marks(known: Snapshot, name: Str, marks: Marks) {
  claim if succeeds and marks.required {
    every person: Text {
      not known.knows_person(person) or never_lacks(known, name, person)
    }
  }

  claim if succeeds and marks.unique { records_share_nothing(known, name) }
  claim if succeeds and marks.reporting_line {
    every person: Text {
      not known.knows_person(person) or never_loops(known, name, person)
    }
  }

  claim if fails Violation(refusal) {
    refusal.field == name and is_real(known, refusal) and match refusal.problem {
      :missing_value => marks.required
      :duplicate_value => marks.unique
      :reporting_loop => marks.reporting_line
    }
  }

  if marks == Marks {} { return }

  people = known.people()
  if marks.required { required.check(known, name, people) }
  if marks.unique { uniqueness.check_mark(known, name, people) }
  if marks.reporting_line { reporting.check(known, name, people, all_days) }
}

// Whether no two people who have records ever share a value of this field.
pub spec fn records_share_nothing(known: Snapshot, name: Str) -> Bool {
  every one: Text {
    every other: Text {
      every day: Day {
        not (known.knows_person(one)
          and known.knows_person(other)
          and share_value(known, name, one, other, day))
      }
    }
  }
}

// Rules 2, 3 and 4 of NOTES.md, as they apply to the whole office. These are only for claims.
import ./field { employed, Field }
import ./period { Day, Period }
import ./state { Snapshot }
import ./violation { Problem, Violation }

pub spec fn lacks_value(known: Snapshot, name: Str, person: Str, day: Day) -> Bool {
  known.value(person, employed, day) is some(:boolean(true))
    and known.value(person, name, day) is none
}

pub spec fn share_value(known: Snapshot, name: Str, one: Str, other: Str, day: Day) -> Bool {
  one != other
    and known.value(one, name, day) is some(mine)
    and known.value(other, name, day) is some(theirs)
    and mine.is_duplicate_of(theirs)
}

pub spec fn reports_to(known: Snapshot, name: Str, person: Str, manager: Str, day: Day) -> Bool {
  known.value(person, name, day) is some(:person(id)) and id == manager
}

// Whether each of these people reports to the next, and the last to the first.
pub spec fn form_loop(known: Snapshot, name: Str, people: [Text], day: Day) -> Bool {
  people.size > 0
    and (every at in 1..people.size { reports_to(known, name, people[at - 1], people[at], day) })
    and reports_to(known, name, people[people.size - 1], people[0], day)
}

pub spec fn never_lacks(known: Snapshot, name: Str, person: Text) -> Bool {
  every day: Day { not lacks_value(known, name, person, day) }
}

// Whether someone already had this very value on that day.
pub spec fn keeps_value(
  before: Snapshot,
  after: Snapshot,
  name: Str,
  person: Str,
  day: Day,
) -> Bool {
  before.value(person, name, day) == after.value(person, name, day)
}

// Whether someone is in no loop on these days.
pub spec fn never_loops_during(known: Snapshot, name: Str, person: Text, days: Period) -> Bool {
  every people: List<Text> {
    every day: Day {
      not (days.has(day) and people.has(person) and form_loop(known, name, people, day))
    }
  }
}

// The same, on all days.
pub spec fn never_loops(known: Snapshot, name: Str, person: Text) -> Bool {
  every people: List<Text> {
    every day: Day {
      not (people.has(person) and form_loop(known, name, people, day))
    }
  }
}

// Whether a person's values in a field obey these marks, on all days. This leaves out `unique`,
// since saved data may hold texts that weren't duplicates when they were entered.
pub spec fn obeys(known: Snapshot, name: Str, marks: Field, person: Text) -> Bool {
  (not marks.required or never_lacks(known, name, person))
    and (not marks.reporting_line or never_loops(known, name, person))
}

pub spec fn all_obey(known: Snapshot, name: Str, marks: Field) -> Bool {
  every person: Text { obeys(known, name, marks, person) }
}

// Whether everyone obeys the marks of every field.
pub spec fn are_obeyed(known: Snapshot) -> Bool {
  every name: Text {
    if known.definition(name) is some(marks) { all_obey(known, name, marks) }
  }
}

pub spec fn is_unique(known: Snapshot, name: Str) -> Bool {
  known.definition(name) is some(marks) and marks.unique
}

// Whether everyone who shares a value of a unique field already had that value, under that mark.
pub spec fn adds_no_duplicate(before: Snapshot, after: Snapshot) -> Bool {
  every name: Text {
    every person: Text {
      every other: Text {
        every day: Day {
          if is_unique(after, name) and share_value(after, name, person, other, day) {
            former = after.former_name(before, name)
            is_unique(before, former)
              and before.value(person, former, day) == after.value(person, name, day)
          }
        }
      }
    }
  }
}

pub spec fn has_no_duplicates(known: Snapshot) -> Bool {
  every name: Text {
    every one: Text {
      every other: Text {
        every day: Day {
          not (is_unique(known, name) and share_value(known, name, one, other, day))
        }
      }
    }
  }
}

pub spec fn forbids(marks: Field, problem: Problem) -> Bool {
  match problem {
    :missing_value => marks.required
    :duplicate_value => marks.unique
    :reporting_loop => marks.reporting_line
  }
}

// Whether the people in a refusal really have its problem, on the day that it names.
pub spec fn is_real(known: Snapshot, refusal: Violation) -> Bool {
  (name, people, day) = (refusal.field, refusal.people, refusal.on)
  match refusal.problem {
    :missing_value => people.size == 1 and lacks_value(known, name, people[0], day)
    :duplicate_value => people.size == 2 and share_value(known, name, people[0], people[1], day)
    :reporting_loop => form_loop(known, name, people, day)
  }
}

// Whether a refusal is for a duplicate that was there before, just as it is.
pub spec fn is_old_duplicate(before: Snapshot, after: Snapshot, refusal: Violation) -> Bool {
  refusal.problem == :duplicate_value and every person in refusal.people {
    keeps_value(before, after, refusal.field, person, refusal.on)
  }
}

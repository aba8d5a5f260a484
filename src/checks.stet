// Finds the timelines that a change affects, and has each rule's own module judge them.
//
// Values may have gone round everyone, for years. So a change is checked for duplicates and loops
// only on the days that it spans, and among those whom its values lead to then.
import ./change { Change, days_in, Edit, people_in }
import ./field { employed, Field }
import ./field_rules {
  avoids_loops, forbids, form_loop, is_old_duplicate, is_real, lacks_value, never_lacks, obeys,
  share_value,
}
import ./period { all_days, Day, Period }
import ./reporting { Lines }
import ./required
import ./state { Snapshot }
import ./timeline { Timeline }
import ./uniqueness
import ./violation { Violation }

// Whether an edit obeys these marks, apart from any duplicate that its person already had.
spec fn passes(before: Snapshot, after: Snapshot, marks: Field, made: Edit) -> Bool {
  (not marks.required or never_lacks(after, made.field, made.person))
    and (not marks.reporting_line or avoids_loops(after, made.field, made.person, made.period))
    and (not marks.unique or uniqueness.gives_no_duplicate(before, after, made))
}

// Whether each edit passes the marks of its field, and those whose employment was edited
// have all of the required values.
pub spec fn is_checked(before: Snapshot, after: Snapshot, change: Change) -> Bool {
  (every made in change.edits {
    after.definition(made.field) is some(marks) and passes(before, after, marks, made)
  })
    and every made in change.edits {
      every name: Text {
        if made.field == employed and after.definition(name) is some(marks) and marks.required {
          never_lacks(after, name, made.person)
        }
      }
    }
}

// Fails with a Violation if the change, which `after` includes, has broken a rule.
pub fn check_change(before: Snapshot, after: Snapshot, change: Change) {
  claim if succeeds and after.names_agree() { is_checked(before, after, change) }
  claim if fails Violation(refusal) {
    after.definition(refusal.field) is some(marks)
      and forbids(marks, refusal.problem)
      and is_real(after, refusal)
      and not is_old_duplicate(before, after, refusal)
  }

  edited = change.edits.group_by(made => made.field)
  for name, edits in edited {
    invariant every made in change.edits {
      _rest.has(made.field)
        or (after.definition(made.field) is some(marks) and passes(before, after, marks, made))
    }

    defined = after.field(name) else panic("an edit's field exists")
    check_edits(before, after, name, defined, edits)
  }

  // More days of employment need more values, in fields that the change may not mention.
  if edited.get(employed) is some(edits) {
    (people, fields) = (people_in(edits), after.fields())

    // These are all of the people whose employment was edited.
    prove every made in change.edits { made.field != employed or people.has(made.person) }
    for name, defined in fields {
      invariant every done: Text {
        if not _rest.has(done) and fields.get(done) is some(marks) and marks.required {
          every person in people { never_lacks(after, done, person) }
        }
      }

      if defined.required { check_required(after, name, people) }
    }
  }
}

// Fails with a Violation if these edits to one field break one of its rules.
fn check_edits(before: Snapshot, after: Snapshot, name: Str, marks: Field, edits: [Edit]) {
  proved require edits.size > 0 and every made in edits { made.field == name }
  claim if succeeds {
    every made in edits { passes(before, after, marks, made) }
  }

  claim if fails Violation(refusal) {
    refusal.field == name
      and forbids(marks, refusal.problem)
      and is_real(after, refusal)
      and not is_old_duplicate(before, after, refusal)
  }

  (people, days) = (people_in(edits), days_in(edits))
  if marks.required { check_required(after, name, people) }
  if marks.unique { uniqueness.check_edits(before, after, name, edits) }
  if marks.reporting_line { check_reporting_line(after, name, people, days) }
}

// Fails with a Violation if these people break one of the marks among themselves, on any day.
pub fn check_marks(known: Snapshot, name: Str, marks: Field, people: [Text]) {
  claim if succeeds {
    every person in people {
      obeys(known, name, marks, person) and every other in people {
        every day: Day {
          not (marks.unique and share_value(known, name, person, other, day))
        }
      }
    }
  }

  claim if fails Violation(refusal) {
    refusal.field == name and forbids(marks, refusal.problem) and is_real(known, refusal)
  }

  if marks.required { check_required(known, name, people) }
  if marks.unique { uniqueness.check_mark(known, name, people) }
  if marks.reporting_line { check_reporting_line(known, name, people, all_days) }
}

fn check_required(after: Snapshot, name: Str, people: [Text]) {
  claim if succeeds {
    every person in people { never_lacks(after, name, person) }
  }

  claim if fails Violation(refusal) {
    refusal.field == name and refusal.problem == :missing_value and is_real(after, refusal)
  }

  for person in people {
    if required.first_gap(after.timeline(person, employed), after.timeline(person, name))
        is some(on) {
      fail Violation { problem: :missing_value, field: name, on, people: [copy person] }
    }
  }
}

// A new loop has to pass through someone whose line was edited, on a day that was.
fn check_reporting_line(after: Snapshot, name: Str, people: [Text], days: Period) {
  claim if succeeds {
    every person in people { avoids_loops(after, name, person, days) }
  }

  claim if fails Violation(refusal) {
    refusal.field == name and refusal.problem == :reporting_loop and is_real(after, refusal)
  }

  lines = lines_above(after, name, people, days)
  for person in people {
    if reporting.find_loop(lines, person) is some(found) {
      fail Violation { problem: :reporting_loop, field: name, on: found.on, people: found.people }
    }

    prove every ring: List<Text> {
      every day: Day {
        if days.has(day) and ring.has(person) and form_loop(after, name, ring, day) {
          reporting.is_loop(lines, ring, day)
        }
      }
    } by {
      loop_is_in_lines(after, name, days, lines, person, ring, day)
    }
  }
}

// Returns the timelines of these people, of everyone that they report to, and so on up, on these
// days.
fn lines_above(after: Snapshot, name: Str, people: [Text], days: Period) -> Lines {
  claim every person in people { result.has(person) }
  claim are_true_lines(after, name, days, result, [])

  var lines = Map<Text, Timeline>(), waiting: List<Text> = copy people
  while waiting.pop() is some(person) {
    invariant every id in people { lines.has(id) or waiting.has(id) }
    invariant are_true_lines(after, name, days, lines, waiting)

    if lines.has(person) { continue }

    line = after.timeline(person, name, days)
    waiting.append(managers_in(line))
    lines[person] = line
  }

  lines
}

fn managers_in(line: Timeline) -> List<Text> {
  claim every day: Day {
    if line.value_on(day) is some(:person(manager)) { result.has(manager) }
  }

  var managers = List<Text>()
  for stretch in line.stretches() {
    if stretch.value is :person(manager) { managers.push(manager) }
  }

  managers
}

// Whether each line has its person's values on these days, and each of their managers has a line or
// is waiting.
spec fn are_true_lines(
  after: Snapshot,
  name: Str,
  days: Period,
  lines: Lines,
  waiting: [Text],
) -> Bool {
  every person, line in lines {
    every day: Day {
      line.value_on(day) == (if days.has(day) { after.value(person, name, day) } else { none })
        and if line.value_on(day) is some(:person(manager)) {
          lines.has(manager) or waiting.has(manager)
        }
    }
  }
}

// A loop that passes through one of the lines stays among them.
proof fn loop_is_in_lines(
  after: Snapshot,
  name: Str,
  days: Period,
  lines: Lines,
  person: Text,
  people: [Text],
  day: Day,
) {
  require are_true_lines(after, name, days, lines, []), lines.has(person)
  require days.has(day), people.has(person), form_loop(after, name, people, day)
  claim reporting.is_loop(lines, people, day)

  if people.find(person) is some(start) {
    prove every at in start..people.size { lines.has(people[at]) }
    prove lines.has(people[people.size - 1])
    prove every at in 0..people.size { lines.has(people[at]) }
  }
}

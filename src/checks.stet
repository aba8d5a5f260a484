// Finds the timelines that a change affects, and has each rule's own module judge them.
//
// A timeline is checked over all of its days, and not just the ones that were edited. Working it
// out takes about as long as that does, and so no rule has to reason about the edges of an edit.
import ./change { Change }
import ./field { employed, Field }
import ./field_rules {
  forbids, form_loop, gains_no_duplicate, is_old_duplicate, is_real, keeps_value, lacks_value,
  never_lacks, never_loops, obeys, share_value,
}
import ./period { Day }
import ./reporting { Lines }
import ./required
import ./state { Snapshot }
import ./timeline { Timeline }
import ./uniqueness
import ./violation { Violation }

// Whether a person obeys these marks, apart from any duplicate that they already had.
pub spec fn passes(
  before: Snapshot?,
  after: Snapshot,
  name: Str,
  marks: Field,
  person: Text,
) -> Bool {
  obeys(after, name, marks, person)
    and (not marks.unique or gains_no_duplicate(before, after, name, person))
}

// Whether each edit's person passes the marks of its field, and those whose employment was edited
// have all of the required values.
pub spec fn is_checked(before: Snapshot, after: Snapshot, change: Change) -> Bool {
  (every made in change.edits {
    after.definition(made.field) is some(marks)
      and passes(before, after, made.field, marks, made.person)
  })
    and every made in change.edits {
      every name: Text {
        if made.field == employed and after.definition(name) is some(marks) and marks.required {
          never_lacks(after, name, made.person)
        }
      }
    }
}

// Fails with a Violation if the change, which `after` includes, has broken a rule.
pub fn check_change(before: Snapshot, after: Snapshot, change: Change) {
  claim if succeeds and after.names_agree() { is_checked(before, after, change) }
  claim if fails Violation(refusal) {
    after.definition(refusal.field) is some(marks)
      and forbids(marks, refusal.problem)
      and is_real(after, refusal)
      and not is_old_duplicate(before, after, refusal)
  }

  var edited = Map<Text, Set<Text>>()  // the people whose values were edited, by field
  for done, made in change.edits {
    invariant every earlier in change.edits[..done] {
      edited.get(earlier.field) is some(people) and people.has(earlier.person)
    }

    edited.get_or_insert(made.field, Set()).add(made.person)
  }

  for name, people in edited {
    invariant every made in change.edits {
      _rest.has(made.field)
        or (after.definition(made.field) is some(marks)
          and passes(before, after, made.field, marks, made.person))
    }

    defined = after.field(name) else panic("an edit's field exists")
    check_field(before, after, name, defined, people.keys())
  }

  // More days of employment need more values, in fields that the change may not mention.
  if edited.get(employed) is some(people) {
    fields = after.fields()
    for name, defined in fields {
      invariant every done: Text {
        if not _rest.has(done) and fields.get(done) is some(marks) and marks.required {
          every person in people { never_lacks(after, done, person) }
        }
      }

      if defined.required { check_required(after, name, people.keys()) }
    }
  }
}

// Fails with a Violation if any of these people break one of the field's rules. A duplicate is let
// be on the days when both of its values are just as they were `before`.
pub fn check_field(before: Snapshot?, after: Snapshot, name: Str, defined: Field, people: [Text]) {
  claim if succeeds {
    every person in people { passes(before, after, name, defined, person) }
  }

  claim if fails Violation(refusal) {
    refusal.field == name
      and forbids(defined, refusal.problem)
      and is_real(after, refusal)
      and not is_old_duplicate(before, after, refusal)
  }

  if defined.required { check_required(after, name, people) }
  if defined.unique { check_unique(before, after, name, people) }
  if defined.reporting_line { check_reporting_line(after, name, people) }
}

fn check_required(after: Snapshot, name: Str, people: [Text]) {
  claim if succeeds {
    every person in people { never_lacks(after, name, person) }
  }

  claim if fails Violation(refusal) {
    refusal.field == name and refusal.problem == :missing_value and is_real(after, refusal)
  }

  for person in people {
    if required.first_gap(after.timeline(person, employed), after.timeline(person, name))
        is some(on) {
      fail Violation { problem: :missing_value, field: name, on, people: [copy person] }
    }
  }
}

// Compares these people with each other, and with anyone who may have one of their values.
fn check_unique(before: Snapshot?, after: Snapshot, name: Str, people: [Text]) {
  claim if succeeds {
    every person in people { gains_no_duplicate(before, after, name, person) }
  }

  claim if fails Violation(refusal) {
    refusal.field == name
      and refusal.problem == :duplicate_value
      and is_real(after, refusal)
      and not is_old_duplicate(before, after, refusal)
  }

  ids = possible_sharers(after, name, people).keys()
  timelines = ids.map(id => after.timeline(id, name))
  clashes = uniqueness.find_clashes(timelines)
  earlier = if clashes.is_empty() {
    []
  } else {
    ids.map(id => before?.timeline(id, name) else Timeline())
  }

  for clash in clashes {
    if clash.first_new_day(earlier, timelines) is some(on) {
      pair = [ids[clash.one], ids[clash.other]]
      fail Violation { problem: :duplicate_value, field: name, on, people: pair.sorted() }
    }
  }

  prove every one, person in ids {
    every other, sharer in ids {
      every day: Day {
        if share_value(after, name, person, sharer, day) {
          keeps_value(before, after, name, person, day)
        }
      }
    }
  } by {
    prove uniqueness.is_clash(timelines, one, other, day)
  }
}

// Returns these people, and anyone who was ever given one of their values.
fn possible_sharers(after: Snapshot, name: Str, people: [Text]) -> Set<Text> {
  claim every person in people { result.has(person) }
  claim every person in people {
    every other: Text {
      every day: Day {
        if share_value(after, name, person, other, day) { result.has(other) }
      }
    }
  }

  var value_keys = Set<Text>(), involved = Set.of(people)
  for done, person in people {
    invariant every earlier in people[..done] {
      every day: Day {
        if after.value(earlier, name, day) is some(held) { value_keys.has(held.key()) }
      }
    }

    stretches = after.timeline(person, name).stretches()
    value_keys.extend(stretches.map(stretch => stretch.value.key()))
  }

  for key in value_keys {
    invariant every person in people { involved.has(person) }
    invariant every other: Text {
      every day: Day {
        if after.value(other, name, day) is some(held) and value_keys.has(held.key()) {
          _rest.has(held.key()) or involved.has(other)
        }
      }
    }

    involved.add_all(after.people_given(name, key))
  }

  involved
}

// A new loop has to pass through someone whose line was edited.
fn check_reporting_line(after: Snapshot, name: Str, people: [Text]) {
  claim if succeeds {
    every person in people { never_loops(after, name, person) }
  }

  claim if fails Violation(refusal) {
    refusal.field == name and refusal.problem == :reporting_loop and is_real(after, refusal)
  }

  lines = lines_above(after, name, people)
  for person in people {
    if reporting.find_loop(lines, person) is some(found) {
      fail Violation { problem: :reporting_loop, field: name, on: found.on, people: found.people }
    }

    prove every ring: List<Text> {
      every day: Day {
        if ring.has(person) and form_loop(after, name, ring, day) {
          reporting.is_loop(lines, ring, day)
        }
      }
    } by {
      loop_is_in_lines(after, name, lines, person, ring, day)
    }
  }
}

// Returns the timelines of these people, of everyone that they ever report to, and so on up.
fn lines_above(after: Snapshot, name: Str, people: [Text]) -> Lines {
  claim every person in people { result.has(person) }
  claim are_true_lines(after, name, result, [])

  var lines = Map<Text, Timeline>(), waiting: List<Text> = copy people
  while waiting.pop() is some(person) {
    invariant every id in people { lines.has(id) or waiting.has(id) }
    invariant are_true_lines(after, name, lines, waiting)

    if lines.has(person) { continue }

    line = after.timeline(person, name)
    waiting.append(managers_in(line))
    lines[person] = line
  }

  lines
}

fn managers_in(line: Timeline) -> List<Text> {
  claim every day: Day {
    if line.value_on(day) is some(:person(manager)) { result.has(manager) }
  }

  var managers = List<Text>()
  for stretch in line.stretches() {
    if stretch.value is :person(manager) { managers.push(manager) }
  }

  managers
}

// Whether each line has its person's values, and each of their managers has a line or is waiting.
spec fn are_true_lines(after: Snapshot, name: Str, lines: Lines, waiting: [Text]) -> Bool {
  every person, line in lines {
    every day: Day {
      line.value_on(day) == after.value(person, name, day)
        and if line.value_on(day) is some(:person(manager)) {
          lines.has(manager) or waiting.has(manager)
        }
    }
  }
}

// A loop that passes through one of the lines stays among them.
proof fn loop_is_in_lines(
  after: Snapshot,
  name: Str,
  lines: Lines,
  person: Text,
  people: [Text],
  day: Day,
) {
  require are_true_lines(after, name, lines, []), lines.has(person)
  require people.has(person), form_loop(after, name, people, day)
  claim reporting.is_loop(lines, people, day)

  if people.find(person) is some(start) {
    prove every at in start..people.size { lines.has(people[at]) }
    prove lines.has(people[people.size - 1])
    prove every at in 0..people.size { lines.has(people[at]) }
  }
}

// Finds the timelines that a change affects, and has each rule's own module judge them.
//
// A timeline is checked over all of its days, and not just the ones that were edited. Working it
// out takes about as long as that does, and so no rule has to reason about the edges of an edit.
import ./change { Change }
import ./field { employed, Field }
import ./reporting { Lines }
import ./required
import ./state { Snapshot }
import ./timeline { Timeline }
import ./uniqueness
import ./violation { Violation }

// Fails with a Violation if the change, which `after` includes, has broken a rule.
pub fn check_change(after: Snapshot, change: Change) {
  var edited = Map<Text, Set<Text>>()  // the people whose values were edited, by field
  for made in change.edits { edited.get_or_insert(made.field, Set()).add(made.person) }

  for name, people in edited {
    defined = after.field(name) else panic("an edit's field exists")
    check_field(after, name, defined, people.keys())
  }

  // More days of employment need more values, in fields that the change may not mention.
  if edited.get(employed) is some(people) {
    for name, defined in after.fields() {
      if defined.required { check_required(after, name, people.keys()) }
    }
  }
}

// Fails with a Violation if any of these people break one of the field's rules.
pub fn check_field(after: Snapshot, name: Str, defined: Field, people: [Text]) {
  if defined.required { check_required(after, name, people) }
  if defined.unique { check_unique(after, name, people) }
  if defined.reporting_line { check_reporting_line(after, name, people) }
}

fn check_required(after: Snapshot, name: Str, people: [Text]) {
  for person in people {
    if required.first_gap(after.timeline(person, employed), after.timeline(person, name))
        is some(on) {
      fail Violation { problem: :missing_value, field: name, on, people: [copy person] }
    }
  }
}

// Compares these people with each other, and with anyone who may have one of their values.
fn check_unique(after: Snapshot, name: Str, people: [Text]) {
  var value_keys = Set<Text>(), involved = Set.of(people)
  for person in people {
    for stretch in after.timeline(person, name).stretches() { value_keys.add(stretch.value.key()) }
  }

  for key in value_keys { involved.extend(after.people_given(name, key)) }

  ids = involved.keys()
  if uniqueness.find_clash(ids.map(id => after.timeline(id, name))) is some(clash) {
    pair = [ids[clash.one], ids[clash.other]]
    fail Violation { problem: :duplicate_value, field: name, on: clash.on, people: pair.sorted() }
  }
}

// A new loop has to pass through someone whose line was edited.
fn check_reporting_line(after: Snapshot, name: Str, people: [Text]) {
  lines = lines_above(after, name, people)
  for person in people {
    if reporting.find_loop(lines, person) is some(found) {
      fail Violation { problem: :reporting_loop, field: name, on: found.on, people: found.people }
    }
  }
}

// Returns the timelines of these people, of everyone that they ever report to, and so on up.
fn lines_above(after: Snapshot, name: Str, people: [Text]) -> Lines {
  var lines = Map<Text, Timeline>(), waiting: List<Text> = copy people
  while waiting.pop() is some(person) {
    if lines.has(person) { continue }

    line = after.timeline(person, name)
    for stretch in line.stretches() {
      if stretch.value is :person(manager) { waiting.push(manager) }
    }

    lines[person] = line
  }

  lines
}

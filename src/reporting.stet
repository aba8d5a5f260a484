// The rule for a reporting line: nobody reports to themselves, directly or through others.
import ./field_rules { form_loop, is_real, never_loops_during }
import ./period { Day, first_day, last_day, Period }
import ./state { Snapshot }
import ./timeline { Timeline }
import ./violation { Violation }

// The timelines of one field, by person. Someone who isn't in it has no manager.
type Lines = Map<Text, Timeline>

// Fails with a Violation if one of these people is in a loop, or below one, on one of these days.
pub fn check(known: Snapshot, name: Str, people: [Text], days: Period) {
  claim if succeeds {
    every person in people { never_loops_during(known, name, person, days) }
  }

  claim if fails Violation(refusal) {
    refusal.field == name and refusal.problem == :reporting_loop and is_real(known, refusal)
  }

  lines = lines_above(known, name, people, days)
  for person in people {
    if find_loop(lines, person) is some(found) {
      fail Violation { problem: :reporting_loop, field: name, on: found.on, people: found.people }
    }

    prove every ring: List<Text> {
      every day: Day {
        if days.has(day) and ring.has(person) and form_loop(known, name, ring, day) {
          is_loop(lines, ring, day)
        }
      }
    } by {
      loop_is_in_lines(known, name, days, lines, person, ring, day)
    }
  }
}

// Returns the timelines of these people, of everyone that they report to, and so on up, on these
// days. Other days are left out, since they could bring in every manager that anyone ever had.
fn lines_above(known: Snapshot, name: Str, people: [Text], days: Period) -> Lines {
  claim every person in people { result.has(person) }
  claim are_true_lines(known, name, days, result, [])

  var lines = Map<Text, Timeline>(), waiting: List<Text> = copy people
  while waiting.pop() is some(person) {
    invariant every id in people { lines.has(id) or waiting.has(id) }
    invariant are_true_lines(known, name, days, lines, waiting)

    if lines.has(person) { continue }

    line = known.timeline(person, name, days)
    waiting.append(managers_in(line))
    lines[person] = line
  }

  lines
}

fn managers_in(line: Timeline) -> List<Text> {
  claim every day: Day {
    if line.value_on(day) is some(:person(manager)) { result.has(manager) }
  }

  var managers = List<Text>()
  for stretch in line.stretches() {
    if stretch.value is :person(manager) { managers.push(manager) }
  }

  managers
}

// Whether each line has its person's values on these days, and each of their managers has a line or
// is waiting.
spec fn are_true_lines(
  known: Snapshot,
  name: Str,
  days: Period,
  lines: Lines,
  waiting: [Text],
) -> Bool {
  every person, line in lines {
    every day: Day {
      line.value_on(day) == (if days.has(day) { known.value(person, name, day) } else { none })
        and if line.value_on(day) is some(:person(manager)) {
          lines.has(manager) or waiting.has(manager)
        }
    }
  }
}

// A loop that passes through one of the lines stays among them.
proof fn loop_is_in_lines(
  known: Snapshot,
  name: Str,
  days: Period,
  lines: Lines,
  person: Text,
  people: [Text],
  day: Day,
) {
  require are_true_lines(known, name, days, lines, []), lines.has(person)
  require days.has(day), people.has(person), form_loop(known, name, people, day)
  claim is_loop(lines, people, day)

  if people.find(person) is some(start) {
    prove every at in start..people.size { lines.has(people[at]) }
    prove lines.has(people[people.size - 1])
    prove every at in 0..people.size { lines.has(people[at]) }
  }
}

// On this day each of these people reports to the next, and the last to the first.
data Loop { on: Day, people: List<Text> }

spec fn reports_to(lines: Lines, person: Str, manager: Str, day: Day) -> Bool {
  lines.get(person) is some(line) and line.value_on(day) is some(:person(id)) and id == manager
}

spec fn is_chain(lines: Lines, people: [Text], day: Day) -> Bool {
  every at in 1..people.size { reports_to(lines, people[at - 1], people[at], day) }
}

spec fn is_loop(lines: Lines, people: [Text], day: Day) -> Bool {
  people.size > 0
    and is_chain(lines, people, day)
    and reports_to(lines, people[people.size - 1], people[0], day)
}

// Returns a loop that this person is in or below on some day, if there is one.
fn find_loop(lines: Lines, person: Str) -> Loop? {
  claim if result is some(found) { is_loop(lines, found.people, found.on) }
  claim if result is none {
    every day: Day {
      every people: List<Text> { not (is_loop(lines, people, day) and people.has(person)) }
    }
  }

  var day: Day = first_day
  loop {
    match climb(lines, person, day) {
      :looped(people) => return Loop { on: day, people }
      :reached_top(through) => {
        if through == last_day { return none }
        day = through + 1
      }
    }
  }
}

// `reached_top` has the last day before anyone on the way gets another manager.
type Climb = reached_top(Day) | looped(List<Text>)

// Follows the line up from a person on one day.
fn climb(lines: Lines, person: Str, day: Day) -> Climb {
  claim if result is :looped(people) { is_loop(lines, people, day) }
  claim if result is :reached_top(through) {
    day <= through and every later: Day {
      every people: List<Text> {
        not (day <= later <= through and is_loop(lines, people, later) and people.has(person))
      }
    }
  }

  var chain = List<Text>(), positions = Map<Text, Int>(), current: Text = person, through = last_day
  loop {
    invariant day <= through and is_chain(lines, chain, day)
    invariant if chain.size > 0 { reports_to(lines, chain[chain.size - 1], current, day) }
    invariant every id, at in positions { 0 <= at < chain.size and chain[at] == id }
    invariant every later: Day {
      every people: List<Text> {
        if day <= later <= through and is_loop(lines, people, later) and people.has(person) {
          people.has(current)
        }
      }
    }

    proof loops_have_no_top(lines, current)
    if positions.get(current) is some(at) { return :looped(copy chain[at..]) }

    line = lines.get(current) else return :reached_top(through)
    through = min(through, line.steady_through(day))
    some(:person(manager)) = line.value_on(day) else return :reached_top(through)

    positions[current] = chain.size
    chain.push(current)
    current = manager
  }
}

// Someone who is in a loop has a manager, who is in it too.
proof fn loops_have_no_top(lines: Lines, person: Str) {
  claim every day: Day {
    every people: List<Text> {
      if is_loop(lines, people, day) and people.has(person) {
        lines.get(person) is some(line)
          and line.value_on(day) is some(:person(id))
          and people.has(id)
      }
    }
  } by {
    if people.find(person) is some(at) {
      // That's the next person in the list, or for the last one, the first.
      prove reports_to(lines, person, people[if at + 1 < people.size { at + 1 } else { 0 }], day)
    }
  }
}

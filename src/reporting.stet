// The rule for a reporting line: nobody reports to themselves, directly or through others.
import ./period { Day, first_day, last_day }
import ./timeline { Timeline }

// The timelines of one field, by person. Someone who isn't in it has no manager.
pub type Lines = Map<Text, Timeline>

// On this day each of these people reports to the next, and the last to the first.
pub data Loop { on: Day, people: List<Text> }

spec fn reports_to(lines: Lines, person: Str, manager: Str, day: Day) -> Bool {
  lines.get(person) is some(line) and line.value_on(day) is some(:person(id)) and id == manager
}

spec fn is_chain(lines: Lines, people: [Text], day: Day) -> Bool {
  every at in 1..people.size { reports_to(lines, people[at - 1], people[at], day) }
}

pub spec fn is_loop(lines: Lines, people: [Text], day: Day) -> Bool {
  people.size > 0
    and is_chain(lines, people, day)
    and reports_to(lines, people[people.size - 1], people[0], day)
}

// Returns a loop that this person is in or below on some day, if there is one.
pub fn find_loop(lines: Lines, person: Str) -> Loop? {
  claim if result is some(found) { is_loop(lines, found.people, found.on) }
  claim if result is none {
    every day: Day {
      every people: List<Text> { not (is_loop(lines, people, day) and people.has(person)) }
    }
  }

  var day: Day = first_day
  loop {
    match climb(lines, person, day) {
      :looped(people) => return Loop { on: day, people }
      :reached_top(through) => {
        if through == last_day { return none }
        day = through + 1
      }
    }
  }
}

// `reached_top` has the last day before anyone on the way gets another manager.
type Climb = reached_top(Day) | looped(List<Text>)

// Follows the line up from a person on one day.
fn climb(lines: Lines, person: Str, day: Day) -> Climb {
  claim if result is :looped(people) { is_loop(lines, people, day) }
  claim if result is :reached_top(through) {
    day <= through and every later: Day {
      every people: List<Text> {
        not (day <= later <= through and is_loop(lines, people, later) and people.has(person))
      }
    }
  }

  var chain = List<Text>(), positions = Map<Text, Int>(), current: Text = person, through = last_day
  loop {
    invariant day <= through and is_chain(lines, chain, day)
    invariant if chain.size > 0 { reports_to(lines, chain[chain.size - 1], current, day) }
    invariant every id, at in positions { 0 <= at < chain.size and chain[at] == id }
    invariant every later: Day {
      every people: List<Text> {
        if day <= later <= through and is_loop(lines, people, later) and people.has(person) {
          people.has(current)
        }
      }
    }

    proof loops_have_no_top(lines, current)
    if positions.get(current) is some(at) { return :looped(copy chain[at..]) }

    line = lines.get(current) else return :reached_top(through)
    through = min(through, line.steady_through(day))
    some(:person(manager)) = line.value_on(day) else return :reached_top(through)

    positions[current] = chain.size
    chain.push(current)
    current = manager
  }
}

// Someone who is in a loop has a manager, who is in it too.
proof fn loops_have_no_top(lines: Lines, person: Str) {
  claim every day: Day {
    every people: List<Text> {
      if is_loop(lines, people, day) and people.has(person) {
        lines.get(person) is some(line)
          and line.value_on(day) is some(:person(id))
          and people.has(id)
      }
    }
  } by {
    if people.find(person) is some(at) {
      // That's the next person in the list, or for the last one, the first.
      prove reports_to(lines, person, people[if at + 1 < people.size { at + 1 } else { 0 }], day)
    }
  }
}

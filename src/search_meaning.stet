// What a search means, for claims: each condition is judged by the values of a single day.
part of search

spec fn Test.holds_for(self, value: Value?) -> Bool {
  match self {
    :has_key(key) => has_key(value, key)
    :lacks_key(key) => not has_key(value, key)
    :key_contains(part) => value is some(held) and held.key().contains(part)
    :at_least(bound) => match (value, bound) {
      (some(:number(held)), :number(least)) => held >= least
      (some(:date(held)), :date(least)) => held >= least
      else => false
    }
    :at_most(bound) => match (value, bound) {
      (some(:number(held)), :number(most)) => held <= most
      (some(:date(held)), :date(most)) => held <= most
      else => false
    }
  }
}

spec fn has_key(value: Value?, key: Text?) -> Bool {
  if value is some(held) { key is some(wanted) and held.key() == wanted } else { key is none }
}

spec fn all_hold(tests: [Test], value: Value?) -> Bool {
  opaque

  every test in tests { test.holds_for(value) }
}

spec fn passes_on(known: Snapshot, name: Str, tests: [Test], id: Str, day: Day) -> Bool {
  all_hold(tests, known.value(id, name, day))
}

// Whether following someone's line up reaches `head` within so many links.
spec fn is_within(known: Snapshot, name: Str, id: Str, head: Str, day: Day, links: Int) -> Bool {
  decreases links

  links > 0
    and known.value(id, name, day) is some(:person(manager))
    and (manager == head or is_within(known, name, manager, head, day, links - 1))
}

spec data Distance { links: Int }

spec fn is_under(known: Snapshot, name: Str, id: Str, head: Str, day: Day) -> Bool {
  opaque

  any distance: Distance { is_within(known, name, id, head, day, distance.links) }
}

spec fn is_under_all(known: Snapshot, name: Str, heads: [Text], id: Str, day: Day) -> Bool {
  every head in heads { is_under(known, name, id, head, day) }
}

pub spec fn Search.holds_for(self, known: Snapshot, id: Str, day: Day) -> Bool {
  (every name, tests in @tests { passes_on(known, name, tests, id, day) })
    and every name, heads in @heads { is_under_all(known, name, heads, id, day) }
}

// This is rule 3, for a field that's marked as a reporting line.
spec fn has_no_loop(known: Snapshot, name: Str) -> Bool {
  opaque

  every person: Text { never_loops(known, name, person) }
}

pub spec fn Search.has_no_loops(self, known: Snapshot) -> Bool {
  every name, _ in @heads { has_no_loop(known, name) }
}

pub spec fn is_found(found: Map<Text, Days>, id: Text, day: Day) -> Bool {
  found.get(id) is some(matched) and matched.has(day)
}

// Rule 5: a search about a sealed time means the same in every later state.
pub proof fn searches_never_change(
  earlier: State,
  later: State,
  known_at: Moment,
  wanted: Search,
  id: Text,
  day: Day,
) {
  require known_at <= earlier.sealed_through, later.continues(earlier)

  spec then = earlier.as_known_at(known_at)
  spec now = later.as_known_at(known_at)
  claim wanted.holds_for(now, id, day) == wanted.holds_for(then, id, day)

  prove every person: Text {
    every name: Text {
      now.value(person, name, day) == then.value(person, name, day)
    }
  }

  prove every name: Text {
    every head: Text {
      is_under(now, name, id, head, day) == is_under(then, name, id, head, day)
    }
  } by {
    prove every distance: Distance {
      is_within(now, name, id, head, day, distance.links)
        == is_within(then, name, id, head, day, distance.links)
    } by {
      same_line_same_answer(now, then, name, id, head, day, distance.links)
    }
  }
}

proof fn same_line_same_answer(
  one: Snapshot,
  other: Snapshot,
  name: Text,
  id: Text,
  head: Text,
  day: Day,
  links: Int,
) {
  require every person: Text {
    one.value(person, name, day) == other.value(person, name, day)
  }

  claim is_within(one, name, id, head, day, links) == is_within(other, name, id, head, day, links)
  decreases links

  if links > 0 and one.value(id, name, day) is some(:person(manager)) {
    same_line_same_answer(one, other, name, manager, head, day, links - 1)
  }
}

// The rest shows that a chart's answer is the same as following the line up.

spec fn are_distinct(numbers: Map<Text, Size>) -> Bool {
  every one, mine in numbers {
    every other, theirs in numbers { mine != theirs or one == other }
  }
}

spec fn is_true_link(known: Snapshot, name: Str, numbers: Map<Text, Size>, link: Link) -> Bool {
  any id, person in numbers {
    person == link.person and every day: Day {
      if link.period.has(day) {
        if known.value(id, name, day) is some(:person(manager)) {
          numbers.has(manager) and link.manager == numbers.get(manager)
        } else {
          link.manager is none
        }
      }
    }
  }
}

proof fn true_links_agree(
  known: Snapshot,
  name: Str,
  numbers: Map<Text, Size>,
  one: Link,
  other: Link,
) {
  require are_distinct(numbers)
  require is_true_link(known, name, numbers, one), is_true_link(known, name, numbers, other)
  claim if one.person == other.person and one.period.has(other.period.from) {
    one.manager == other.manager
  }
}

spec fn has_link(links: [Link], person: Size, day: Day) -> Bool {
  any link in links { link.person == person and link.period.has(day) }
}

spec fn is_listed(numbers: Map<Text, Size>, under: [Days], id: Text, day: Day) -> Bool {
  numbers.get(id) is some(number) and number < under.size and under[number].has(day)
}

// Whether `under` lists just those whose manager is the head, or is listed too.
spec fn follows_line(
  known: Snapshot,
  name: Str,
  head: Text,
  numbers: Map<Text, Size>,
  under: [Days],
  day: Day,
) -> Bool {
  every id, number in numbers {
    number < under.size
      and if known.value(id, name, day) is some(:person(manager)) {
        numbers.has(manager)
          and is_listed(numbers, under, id, day)
            == (manager == head or is_listed(numbers, under, manager, day))
      } else {
        not is_listed(numbers, under, id, day)
      }
  }
}

proof fn links_give_line(
  known: Snapshot,
  name: Str,
  head: Text,
  numbers: Map<Text, Size>,
  links: [Link],
  under: [Days],
  day: Day,
) {
  require are_distinct(numbers), numbers.has(head)
  require every link in links { is_true_link(known, name, numbers, link) }
  require every _, person in numbers { has_link(links, person, day) }
  require every link in links {
    link.person < under.size
      and if link.period.has(day) {
        under[link.person].has(day) == chart.leads_to(numbers[head], under, link.manager, day)
      }
  }

  claim follows_line(known, name, head, numbers, under, day)
}

// In a loop, people could all be listed because of each other.
proof fn line_decides(
  known: Snapshot,
  name: Str,
  head: Text,
  numbers: Map<Text, Size>,
  under: [Days],
  day: Day,
  id: Text,
) {
  require follows_line(known, name, head, numbers, under, day),
    numbers.has(id),
    has_no_loop(known, name)
  require numbers.size < Size.max_items()
  claim is_listed(numbers, under, id, day) == is_under(known, name, id, head, day)

  prove every distance: Distance {
    if is_within(known, name, id, head, day, distance.links) { is_listed(numbers, under, id, day) }
  } by {
    under_is_listed(known, name, head, numbers, under, day, id, distance.links)
  }

  if is_listed(numbers, under, id, day) {
    listed_is_under(known, name, head, numbers, under, day, [id], numbers.keys())
  }
}

proof fn under_is_listed(
  known: Snapshot,
  name: Str,
  head: Text,
  numbers: Map<Text, Size>,
  under: [Days],
  day: Day,
  id: Text,
  links: Int,
) {
  require follows_line(known, name, head, numbers, under, day), numbers.has(id)
  require is_within(known, name, id, head, day, links)
  claim is_listed(numbers, under, id, day)
  decreases links

  if known.value(id, name, day) is some(:person(manager)) and manager != head {
    under_is_listed(known, name, head, numbers, under, day, manager, links - 1)
  }
}

// Climbs on from the end of `chain`. It never comes back to anyone, so it runs out of `others`.
proof fn listed_is_under(
  known: Snapshot,
  name: Str,
  head: Text,
  numbers: Map<Text, Size>,
  under: [Days],
  day: Day,
  chain: [Text],
  others: [Text],
) {
  require follows_line(known, name, head, numbers, under, day), has_no_loop(known, name)
  require chain.size > 0, is_listed(numbers, under, chain[chain.size - 1], day)
  require every at in 1..chain.size { reports_to(known, name, chain[at - 1], chain[at], day) }
  require chain.size + others.size <= Size.max_items()
  require every id, _ in numbers { chain.has(id) or others.has(id) }
  claim is_under(known, name, chain[chain.size - 1], head, day)
  decreases others.size

  spec id = chain[chain.size - 1]
  if known.value(id, name, day) is some(:person(manager)) {
    if manager != head {
      if chain.find(manager) is some(at) {
        prove form_loop(known, name, chain[at..], day)
        prove not never_loops(known, name, manager)
      } else if others.find(manager) is some(at) {
        listed_is_under(
          known,
          name,
          head,
          numbers,
          under,
          day,
          chain + [manager],
          others.without(at),
        )
      }
    }

    one_link_further(known, name, id, manager, head, day)
  }
}

proof fn one_link_further(
  known: Snapshot,
  name: Str,
  id: Text,
  manager: Text,
  head: Text,
  day: Day,
) {
  require reports_to(known, name, id, manager, day)
  require manager == head or is_under(known, name, manager, head, day)
  claim is_under(known, name, id, head, day)

  if manager == head {
    within_is_under(known, name, id, head, day, Distance { links: 1 })
  } else {
    prove every distance: Distance {
      if is_within(known, name, manager, head, day, distance.links) {
        is_under(known, name, id, head, day)
      }
    } by {
      within_is_under(known, name, id, head, day, Distance { links: distance.links + 1 })
    }
  }
}

proof fn within_is_under(
  known: Snapshot,
  name: Str,
  id: Text,
  head: Text,
  day: Day,
  distance: Distance,
) {
  require is_within(known, name, id, head, day, distance.links)
  claim is_under(known, name, id, head, day)
}

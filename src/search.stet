// Finds the people whose values meet some conditions, and the days on which they do.
part search_meaning

import ./chart { Link }
import ./days { Days }
import ./field_rules { form_loop, never_loops, reports_to }
import ./period { Day, Period }
import ./state { Snapshot, State }
import ./timeline { Timeline }
import ./value { Value }

// A key is a `Value.key`, and none stands for no value.
pub type Test =
  | has_key(Text?)
  | lacks_key(Text?)
  | key_contains(Text)
  | at_least(Value)
  | at_most(Value)

// A search's conditions by field, so that each field's edits are replayed once for all of them.
// `heads` has the people whom a match is under.
pub data Search { tests: Map<Text, List<Test>> = Map(), heads: Map<Text, List<Text>> = Map() }

fn passes_all(tests: [Test], value: Value?) -> Bool {
  claim result == all_hold(tests, value)

  own_key = value?.key()
  tests.all(test => match test {
    :has_key(key) => own_key == key
    :lacks_key(key) => own_key != key
    :key_contains(part) => own_key is some(key) and key.contains(part)
    :at_least(bound) => value is some(held) and bound.is_at_most(held)
    :at_most(bound) => value is some(held) and held.is_at_most(bound)
  })
}

// Returns everyone who meets all of the conditions on some day of the period, with those days.
pub fn Search.find(self, known: Snapshot, searched: Period) -> Map<Text, Days> {
  claim every _, matched in result { not matched.periods.is_empty() }
  claim if @has_no_loops(known) {
    every id: Text {
      every day: Day {
        is_found(result, id, day)
          == (known.knows_person(id) and searched.has(day) and @holds_for(known, id, day))
      }
    }
  }

  var found = Map.of(known.people(), id => (copy id, Days.of(searched)))
  for name, tests in @tests {
    invariant every _, matched in found { not matched.periods.is_empty() }
    invariant every id: Text {
      every day: Day {
        is_found(found, id, day)
          == (known.knows_person(id) and searched.has(day) and every done, own in @tests {
            _rest.has(done) or passes_on(known, done, own, id, day)
          })
      }
    }

    found = keep_passing(known, name, tests, found)
  }

  spec passing = found
  for name, heads in @heads {
    invariant every _, matched in found { not matched.periods.is_empty() }
    invariant if @has_no_loops(known) {
      every id: Text {
        every day: Day {
          is_found(found, id, day)
            == (is_found(passing, id, day) and every done, own in @heads {
              _rest.has(done) or is_under_all(known, done, own, id, day)
            })
        }
      }
    }

    found = keep_under(known, name, heads, searched, found)
  }

  found
}

// Each `keep_` function narrows everyone's days, and drops the people who have none left.
fn keep_passing(
  known: Snapshot,
  name: Str,
  tests: [Test],
  found: Map<Text, Days>,
) -> Map<Text, Days> {
  claim every _, matched in result { not matched.periods.is_empty() }
  claim every id: Text {
    every day: Day {
      is_found(result, id, day)
        == (is_found(found, id, day) and passes_on(known, name, tests, id, day))
    }
  }

  var kept = Map<Text, Days>()
  for id, among in found {
    invariant every other: Text {
      every day: Day {
        is_found(kept, other, day)
          == (not _rest.has(other)
            and is_found(found, other, day)
            and passes_on(known, name, tests, other, day))
      }
    }

    left = passing_days(known.timeline(id, name), among, tests)
    if not left.periods.is_empty() { kept[id] = left }
  }

  kept
}

// Returns those of the days on which the value, or the lack of one, passes all of the tests.
fn passing_days(values: Timeline, among: Days, tests: [Test]) -> Days {
  claim every day: Day {
    result.has(day) == (among.has(day) and all_hold(tests, values.value_on(day)))
  }

  var found = Days()
  for at, period in among.periods {
    invariant every day: Day {
      found.has(day)
        == (among.has(day)
          and (at == among.periods.size or day < among.periods[at].from)
          and all_hold(tests, values.value_on(day)))
    }

    var from = period.from
    loop {
      invariant period.has(from) and found.end_before(from)
      invariant every day: Day {
        found.has(day) == (among.has(day) and day < from and all_hold(tests, values.value_on(day)))
      }

      through = min(period.through, values.steady_through(from))
      if passes_all(tests, values.value_on(from)) { found.push(Period { from, through }) }
      if through == period.through { break }
      from = through + 1
    }
  }

  found
}

fn keep_under(
  known: Snapshot,
  name: Str,
  heads: [Text],
  searched: Period,
  take found: Map<Text, Days>,
) -> Map<Text, Days> {
  proved require every _, matched in found { not matched.periods.is_empty() }
  claim every _, matched in result { not matched.periods.is_empty() }
  claim every id: Text {
    every day: Day {
      not is_found(result, id, day) or is_found(old found, id, day)
    }
  }

  claim if has_no_loop(known, name) {
    every id: Text {
      every day: Day {
        if searched.has(day) and is_found(old found, id, day) {
          is_found(result, id, day) == is_under_all(known, name, heads, id, day)
        }
      }
    }
  }

  numbers = number_people(known)
  links = links_in(known, name, numbers, searched)
  for done, head in heads {
    invariant every _, matched in found { not matched.periods.is_empty() }
    invariant every id: Text {
      every day: Day { not is_found(found, id, day) or is_found(old found, id, day) }
    }

    invariant if has_no_loop(known, name) {
      every id: Text {
        every day: Day {
          if searched.has(day) and is_found(old found, id, day) {
            is_found(found, id, day) == is_under_all(known, name, heads[..done], id, day)
          }
        }
      }
    }

    under = chart.days_under(numbers[head], links, numbers.size)
    prove every day: Day {
      if searched.has(day) { follows_line(known, name, head, numbers, under, day) }
    } by {
      links_give_line(known, name, head, numbers, links, under, day)
    }

    prove every id, number in numbers {
      every day: Day {
        if searched.has(day) and has_no_loop(known, name) {
          under[number].has(day) == is_under(known, name, id, head, day)
        }
      }
    } by {
      line_decides(known, name, head, numbers, under, day, id)
    }

    found = keep_shared(found, numbers, under)
  }

  found
}

// This frees each person's days in `under` as it goes, since two copies of them all may not fit.
fn keep_shared(
  found: Map<Text, Days>,
  numbers: Map<Text, Size>,
  take under: List<Days>,
) -> Map<Text, Days> {
  proved require are_distinct(numbers)
  claim every _, matched in result { not matched.periods.is_empty() }
  claim every id, _ in found {
    numbers.get(id) is some(number) and number < (old under).size
  }

  claim every id: Text {
    every day: Day {
      is_found(result, id, day) == (is_found(found, id, day) and (old under)[numbers[id]].has(day))
    }
  }

  var kept = Map<Text, Days>()
  for id, among in found {
    invariant under.size == (old under).size and every other, number in numbers {
      if _rest.has(other) and number < under.size { identical(under[number], (old under)[number]) }
    }

    left = among.intersection(replace(edit under[numbers[id]], Days()))
    if not left.periods.is_empty() { kept[id] = left }
  }

  kept
}

fn number_people(known: Snapshot) -> Map<Text, Size> {
  claim are_distinct(result)

  ids = known.people()
  var numbers = Map<Text, Size>()
  for number, id in ids {
    invariant every other, at in numbers { at < number and ids[at] == other }

    numbers[id] = number
  }

  numbers
}

// Returns everyone's links in a reporting line during a period, in the order of their first days.
fn links_in(known: Snapshot, name: Str, numbers: Map<Text, Size>, searched: Period) -> List<Link> {
  proved require are_distinct(numbers)
  claim chart.are_in_order(result)
  claim every link in result { is_true_link(known, name, numbers, link) }
  claim every _, person in numbers {
    every day: Day {
      if searched.has(day) { has_link(result, person, day) }
    }
  }

  var links = List<Link>()
  for id, person in numbers {
    invariant every link in links { is_true_link(known, name, numbers, link) }

    // Everyone so far has a link on each day that's searched.
    invariant every done, number in numbers {
      every day: Day {
        if searched.has(day) and not _rest.has(done) { has_link(links, number, day) }
      }
    }

    spec before = links
    line = known.timeline(id, name)
    var from = searched.from
    loop {
      invariant searched.has(from) and before.is_prefix_of(links)
      invariant every link in links { is_true_link(known, name, numbers, link) }
      invariant every day: Day {
        if searched.from <= day < from { has_link(links, person, day) }
      }

      through = min(searched.through, line.steady_through(from))
      manager: Size? = if line.value_on(from) is some(:person(other)) {
        numbers[other]
      } else {
        none
      }

      links.push(Link { person, manager, period: Period { from, through } })
      if through == searched.through { break }
      from = through + 1
    }
  }

  links.sort_by_int(link => link.period.from)
  prove every one in links {
    every other in links {
      if one.person == other.person and one.period.has(other.period.from) {
        one.manager == other.manager
      }
    }
  } by {
    true_links_agree(known, name, numbers, one, other)
  }

  links
}

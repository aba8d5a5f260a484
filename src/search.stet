// Finds the people whose values meet some conditions, and the days on which they do.
import ./chart { Link }
import ./days { Days }
import ./period { Period }
import ./state { Snapshot }
import ./value { Value }

// A key is a `Value.key`, and none stands for no value.
pub type Test =
  | has_key(Text?)
  | lacks_key(Text?)
  | key_contains(Text)
  | at_least(Value)
  | at_most(Value)

// A search's conditions by field, so that each field's edits are replayed once for all of them.
// `heads` has the people whom a match is under.
pub data Search { tests: Map<Text, List<Test>> = Map(), heads: Map<Text, List<Text>> = Map() }

fn passes_all(tests: [Test], value: Value?) -> Bool {
  own_key = value?.key()
  tests.all(test => match test {
    :has_key(key) => own_key == key
    :lacks_key(key) => own_key != key
    :key_contains(part) => own_key is some(key) and key.contains(part)
    :at_least(bound) => value is some(held) and bound.is_at_most(held)
    :at_most(bound) => value is some(held) and held.is_at_most(bound)
  })
}

// Returns everyone who meets all of the conditions on some day of the period, with those days.
pub fn Search.find(self, known: Snapshot, searched: Period) -> Map<Text, Days> {
  var found = Map.of(known.people(), id => (copy id, Days.of(searched)))
  for name, tests in @tests {
    found = narrow(found, (id, among) => {
      known.timeline(id, name).days_where(among, value => passes_all(tests, value))
    })
  }

  for name, heads in @heads {
    numbers = number_people(known)
    links = links_in(known, name, numbers, searched)
    for head in heads {
      under = chart.days_under(numbers[head], links, numbers.size)
      found = narrow(found, (id, among) => among.intersection(under[numbers[id]]))
    }
  }

  found
}

// Keeps the days that `keep` returns for each person, and the people who have any left.
fn narrow(found: Map<Text, Days>, keep: fn(Str, Days) -> Days) -> Map<Text, Days> {
  var kept = Map<Text, Days>()
  for id, among in found {
    left = keep(id, among)
    if not left.periods.is_empty() { kept[id] = left }
  }

  kept
}

fn number_people(known: Snapshot) -> Map<Text, Size> {
  var numbers = Map<Text, Size>()
  for number, id in known.people() { numbers[id] = number }
  numbers
}

// Returns everyone's links in a reporting line during a period, in the order of their first days.
fn links_in(known: Snapshot, name: Str, numbers: Map<Text, Size>, searched: Period) -> List<Link> {
  var links = List<Link>()
  for id, person in numbers {
    line = known.timeline(id, name)
    var from = searched.from
    loop {
      through = min(searched.through, line.steady_through(from))
      manager: Size? = if line.value_on(from) is some(:person(other)) {
        numbers[other]
      } else {
        none
      }

      links.push(Link { person, manager, period: Period { from, through } })
      if through == searched.through { break }
      from = through + 1
    }
  }

  links.sort_by_int(link => link.period.from)
  links
}

// Finds the people whose values meet some conditions, and the days on which they do.
import ./days { Days }
import ./period { Period }
import ./state { Snapshot }
import ./value { Value }

// A key is a `Value.key`, and none stands for no value.
pub type Test =
  | has_key(Text?)
  | lacks_key(Text?)
  | key_contains(Text)
  | at_least(Value)
  | at_most(Value)

pub data Condition { field: Text, test: Test }

fn Test.passes(self, value: Value?) -> Bool {
  match self {
    :has_key(key) => value?.key() == key
    :lacks_key(key) => value?.key() != key
    :key_contains(part) => value is some(held) and held.key().contains(part)
    :at_least(bound) => value is some(held) and bound.is_at_most(held)
    :at_most(bound) => value is some(held) and held.is_at_most(bound)
  }
}

// Returns everyone who meets all of the conditions on some day of the period, with those days.
pub fn find(known: Snapshot, conditions: [Condition], searched: Period) -> Map<Text, Days> {
  var found = Map.of(known.people(), id => (copy id, Days.of(searched)))
  for condition in conditions { found = narrow(known, condition, found) }
  found
}

// Keeps just the days on which the condition holds, and the people who have any left.
fn narrow(known: Snapshot, condition: Condition, found: Map<Text, Days>) -> Map<Text, Days> {
  var kept = Map<Text, Days>()
  for id, among in found {
    values = known.timeline(id, condition.field)
    left = values.days_where(among, value => condition.test.passes(value))
    if not left.periods.is_empty() { kept[id] = left }
  }

  kept
}

// The rule for a unique field: no two people have the same value on the same day.
import ./period { Day, Period }
import ./timeline { Timeline }

// Two people, by their positions in a list of timelines, and a day on which they share a value.
pub data Clash { one: Size, other: Size, on: Day }

pub spec fn is_clash(timelines: [Timeline], one: Int, other: Int, day: Day) -> Bool {
  0 <= one < timelines.size
    and 0 <= other < timelines.size
    and one != other
    and timelines[one].value_on(day) is some(mine)
    and timelines[other].value_on(day) is some(theirs)
    and mine.is_duplicate_of(theirs)
}

// Takes the timelines of different people, for one field.
pub fn find_clash(timelines: [Timeline]) -> Clash? {
  claim if result is some(clash) { is_clash(timelines, clash.one, clash.other, clash.on) }
  claim if result is none {
    every one in 0..timelines.size {
      every other in 0..timelines.size {
        every day: Day { not is_clash(timelines, one, other, day) }
      }
    }
  }

  var holdings = holdings_in(timelines)
  holdings.sort_by(holding => holding.order())
  at = try find_overlap(holdings)
  Clash { one: holdings[at - 1].holder, other: holdings[at].holder, on: holdings[at].period.from }
}

// A period in which someone has a value, of which this is the key.
data Holding { holder: Size, key: Text, period: Period }

fn Holding.order(self) -> (Str, Day) { (@key[..], @period.from) }

spec fn is_true_of(timelines: [Timeline], holding: Holding) -> Bool {
  holding.holder < timelines.size and every day: Day {
    if holding.period.has(day) {
      timelines[holding.holder].value_on(day) is some(value)
        and value.key() returns _
        and value.key() == holding.key
    }
  }
}

// So two holdings that overlap belong to different people.
spec fn each_holder_in_order(holdings: [Holding]) -> Bool {
  every later in 0..holdings.size {
    every earlier in 0..later {
      if holdings[earlier].holder == holdings[later].holder {
        holdings[earlier].period.through < holdings[later].period.from
      }
    }
  }
}

fn holdings_in(timelines: [Timeline]) -> List<Holding> {
  claim every holding in result { is_true_of(timelines, holding) }
  claim each_holder_in_order(result)
  claim every holder, values in timelines {
    every day: Day {
      if values.value_on(day) is not none {
        any holding in result { holding.holder == holder and holding.period.has(day) }
      }
    }
  }

  var holdings = List<Holding>()
  for holder, values in timelines {
    stretches = values.stretches()
    for at, stretch in stretches {
      // A person's stretches come in order, so each begins after their earlier holdings end.
      invariant each_holder_in_order(holdings)
      invariant every held in holdings {
        held.holder < holder
          or (held.holder == holder
            and at > 0
            and held.period.through <= stretches[at - 1].period.through)
      }

      holdings.push(Holding { holder, key: stretch.value.key(), period: stretch.period })
    }
  }

  holdings
}

// Returns the position of a holding that overlaps the one before it, and has the same key. The
// holdings are sorted, so if any two overlap then two neighbors do.
fn find_overlap(holdings: [Holding]) -> Int? {
  proved require every later in 0..holdings.size {
    every earlier in 0..later { not (holdings[later].order() < holdings[earlier].order()) }
  }

  claim if result is some(at) {
    1 <= at < holdings.size
      and holdings[at - 1].key == holdings[at].key
      and holdings[at - 1].period.has(holdings[at].period.from)
  }

  claim if result is none { are_apart(holdings, holdings.size) }

  for at in 1..holdings.size {
    // So of the holdings so far with a key, the last ends latest, and only it needs comparing.
    invariant are_apart(holdings, at)

    (earlier, later) = (holdings[at - 1], holdings[at])
    if earlier.key == later.key and later.period.from <= earlier.period.through { return at }
  }

  none
}

// Among the first `count` holdings, no two with the same key overlap.
spec fn are_apart(holdings: [Holding], count: Int) -> Bool {
  every later in 0..min(count, holdings.size) {
    every earlier in 0..later {
      if holdings[earlier].key == holdings[later].key {
        holdings[earlier].period.through < holdings[later].period.from
      }
    }
  }
}

// Finds the days on which two timelines have the same value, however many timelines there are.
import ./period { Day, Period }
import ./timeline { Timeline }
import ./value { Value }

// Two people, by the order in which they were added to `Holdings`, and days on which they share a
// value.
pub data Clash { one: Size, other: Size, period: Period }

pub spec fn Clash.has(self, holder: Int, day: Day) -> Bool {
  (@one == holder or @other == holder) and @period.has(day)
}

spec fn is_clash(timelines: [Timeline], one: Int, other: Int, day: Day) -> Bool {
  0 <= one < timelines.size
    and 0 <= other < timelines.size
    and one != other
    and timelines[one].value_on(day) is some(mine)
    and timelines[other].value_on(day) is some(theirs)
    and mine.is_duplicate_of(theirs)
}

// Who has which value when, in one field. It takes far less room than their timelines, since it
// keeps each value only once, and leaves out the periods that have none of `days`.
pub type Holdings {
  pub readonly days: Period,
  pub readonly timelines: ProofOnly<List<Timeline>> = proof_only([]),
  holder_count: Size = 0,
  held: List<Holding> = [],
  keys: Map<Value, Frozen<Text>> = Map(),
}
  claim @holder_count == @timelines.size
  claim every value, key in @keys { value.key() returns _ and value.key() == key }
  claim every holding in @held { is_true_of(@timelines, holding) }
  claim each_holder_in_order(@held)
  claim has_every_value(@held, @timelines, @days)

pub fn Holdings.new(days: Period) -> Holdings {
  claim result.days == days and result.timelines.size == 0

  Holdings { days }
}

// Adds the timeline of one more person.
pub fn Holdings.add(edit self, values: Timeline) {
  claim identical(@timelines, old @timelines + [values])

  holder = @holder_count
  @holder_count += 1
  @timelines = proof_only(@timelines + [values])
  stretches = values.stretches()
  for at, stretch in stretches {
    // A person's stretches come in order, so each begins after their earlier holdings end.
    invariant each_holder_in_order(@held)
    invariant every earlier in @held {
      earlier.holder < holder
        or (earlier.holder == holder
          and at > 0
          and earlier.period.through <= stretches[at - 1].period.through)
    }

    // Nothing is lost, and each stretch so far is held unless it has none of the days.
    invariant (old @held).is_prefix_of(@held)
    invariant every done in stretches[..at] {
      not done.period.meets(@days)
        or any holding in @held { holding.holder == holder and holding.period == done.period }
    }

    if not stretch.period.meets(@days) { continue }

    key = @keys.get_or_insert_by(stretch.value, () => Frozen.of(stretch.value.key()))
    @held.push(Holding { holder, key, period: stretch.period })
  }
}

// The result covers each of `days` on which each person shares a value, though not with everyone
// else who has it, which could be far longer.
pub fn Holdings.find_clashes(take self) -> List<Clash> {
  spec timelines = (old @timelines)
  claim every clash in result {
    clash.one < timelines.size and clash.other < timelines.size and every day: Day {
      if clash.period.has(day) { is_clash(timelines, clash.one, clash.other, day) }
    }
  }

  claim every one in 0..timelines.size {
    every other in 0..timelines.size {
      every day: Day {
        if (old @days).has(day) and is_clash(timelines, one, other, day) {
          any clash in result { clash.has(one, day) }
        }
      }
    }
  }

  var holdings = take @held
  holdings.sort_by(holding => holding.order())
  find_overlaps(holdings)
}

// A period in which someone has a value, of which this is the key.
data Holding { holder: Size, key: Frozen<Text>, period: Period }

fn Holding.order(self) -> (Str, Day) { (@key[..], @period.from) }

spec fn is_true_of(timelines: [Timeline], holding: Holding) -> Bool {
  holding.holder < timelines.size and every day: Day {
    if holding.period.has(day) {
      timelines[holding.holder].value_on(day) is some(value)
        and value.key() returns _
        and value.key() == holding.key
    }
  }
}

// So two holdings that overlap belong to different people.
spec fn each_holder_in_order(holdings: [Holding]) -> Bool {
  every later in 0..holdings.size {
    every earlier in 0..later {
      if holdings[earlier].holder == holdings[later].holder {
        holdings[earlier].period.through < holdings[later].period.from
      }
    }
  }
}

spec fn has_every_value(holdings: [Holding], timelines: [Timeline], days: Period) -> Bool {
  every holder, values in timelines {
    every day: Day {
      if days.has(day) and values.value_on(day) is not none {
        any holding in holdings { holding.holder == holder and holding.period.has(day) }
      }
    }
  }
}

// Compares each holding with the earlier one that has the same key and ends last. The holdings are
// sorted, so on any day that it overlaps an earlier one, it overlaps that one.
fn find_overlaps(holdings: [Holding]) -> List<Clash> {
  proved require every later in 0..holdings.size {
    every earlier in 0..later { not (holdings[later].order() < holdings[earlier].order()) }
  }

  claim every clash in result { is_overlap(holdings, clash) }
  claim covers_overlaps(holdings, holdings.size, result)

  var clashes = List<Clash>(), ends_last = 0
  for at in 1..holdings.size {
    invariant 0 <= ends_last < at
    invariant if holdings.size > 0 { holdings[ends_last].key == holdings[at - 1].key }
    invariant every done in 0..min(at, holdings.size) {
      if holdings[done].key == holdings[ends_last].key {
        holdings[done].period.through <= holdings[ends_last].period.through
      }
    }

    (earlier, later) = (holdings[ends_last], holdings[at])
    if earlier.key == later.key and later.period.from <= earlier.period.through {
      through = min(earlier.period.through, later.period.through)
      period = Period { from: later.period.from, through }
      clashes.push(Clash { one: earlier.holder, other: later.holder, period })
    }

    if earlier.key != later.key or earlier.period.through < later.period.through { ends_last = at }
  }

  clashes
}

spec fn Holding.overlaps(self, other: Holding, day: Day) -> Bool {
  @key == other.key and @period.has(day) and other.period.has(day)
}

spec fn is_overlap(holdings: [Holding], clash: Clash) -> Bool {
  any later in 0..holdings.size {
    any earlier in 0..later {
      (holdings[earlier].holder, holdings[later].holder) == (clash.one, clash.other)
        and holdings[earlier].overlaps(holdings[later], clash.period.from)
        and holdings[earlier].overlaps(holdings[later], clash.period.through)
    }
  }
}

// Wherever two of the first `count` holdings overlap, each of their holders is in a clash.
spec fn covers_overlaps(holdings: [Holding], count: Int, clashes: [Clash]) -> Bool {
  every later in 0..min(count, holdings.size) {
    every earlier in 0..later {
      every day: Day {
        if holdings[earlier].overlaps(holdings[later], day) {
          (any clash in clashes { clash.has(holdings[earlier].holder, day) })
            and any clash in clashes { clash.has(holdings[later].holder, day) }
        }
      }
    }
  }
}

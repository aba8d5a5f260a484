// The rule for a unique field: no two people have the same value on the same day.
import ./period { Day, Period }
import ./timeline { Timeline }

// Two people, by their positions in a list of timelines, and days on which they share a value.
pub data Clash { one: Size, other: Size, period: Period }

pub spec fn Clash.has(self, holder: Int, day: Day) -> Bool {
  (@one == holder or @other == holder) and @period.has(day)
}

pub spec fn is_clash(timelines: [Timeline], one: Int, other: Int, day: Day) -> Bool {
  0 <= one < timelines.size
    and 0 <= other < timelines.size
    and one != other
    and timelines[one].value_on(day) is some(mine)
    and timelines[other].value_on(day) is some(theirs)
    and mine.is_duplicate_of(theirs)
}

// Takes the timelines of different people, for one field. The result covers every day on which each
// of them shares a value, though not with everyone else who has it, which could be far longer.
pub fn find_clashes(timelines: [Timeline]) -> List<Clash> {
  claim every clash in result {
    clash.one < timelines.size and clash.other < timelines.size and every day: Day {
      if clash.period.has(day) { is_clash(timelines, clash.one, clash.other, day) }
    }
  }

  claim every one in 0..timelines.size {
    every other in 0..timelines.size {
      every day: Day {
        if is_clash(timelines, one, other, day) {
          any clash in result { clash.has(one, day) }
        }
      }
    }
  }

  var holdings = holdings_in(timelines)
  holdings.sort_by(holding => holding.order())
  find_overlaps(holdings)
}

// Returns the first day of a clash on which either person's value isn't the one in `earlier`.
pub fn Clash.first_new_day(self, earlier: [Timeline], timelines: [Timeline]) -> Day? {
  require earlier.size == timelines.size, max(@one, @other) < timelines.size
  claim if result is some(day) { @period.has(day) and @is_new(earlier, timelines, day) }
  claim if result is none {
    every day: Day { not (@period.has(day) and @is_new(earlier, timelines, day)) }
  }

  var day = @period.from
  loop {
    invariant every done: Day {
      not (@period.from <= done < day and @is_new(earlier, timelines, done))
    }

    if @is_new(earlier, timelines, day) { return day }

    through = min(
      min(earlier[@one].steady_through(day), timelines[@one].steady_through(day)),
      min(earlier[@other].steady_through(day), timelines[@other].steady_through(day)),
    )
    if through >= @period.through { return none }
    day = through + 1
  }
}

fn Clash.is_new(self, earlier: [Timeline], timelines: [Timeline], day: Day) -> Bool {
  earlier[@one].value_on(day) != timelines[@one].value_on(day)
    or earlier[@other].value_on(day) != timelines[@other].value_on(day)
}

// A period in which someone has a value, of which this is the key.
data Holding { holder: Size, key: Text, period: Period }

fn Holding.order(self) -> (Str, Day) { (@key[..], @period.from) }

spec fn is_true_of(timelines: [Timeline], holding: Holding) -> Bool {
  holding.holder < timelines.size and every day: Day {
    if holding.period.has(day) {
      timelines[holding.holder].value_on(day) is some(value)
        and value.key() returns _
        and value.key() == holding.key
    }
  }
}

// So two holdings that overlap belong to different people.
spec fn each_holder_in_order(holdings: [Holding]) -> Bool {
  every later in 0..holdings.size {
    every earlier in 0..later {
      if holdings[earlier].holder == holdings[later].holder {
        holdings[earlier].period.through < holdings[later].period.from
      }
    }
  }
}

fn holdings_in(timelines: [Timeline]) -> List<Holding> {
  claim every holding in result { is_true_of(timelines, holding) }
  claim each_holder_in_order(result)
  claim every holder, values in timelines {
    every day: Day {
      if values.value_on(day) is not none {
        any holding in result { holding.holder == holder and holding.period.has(day) }
      }
    }
  }

  var holdings = List<Holding>()
  for holder, values in timelines {
    stretches = values.stretches()
    for at, stretch in stretches {
      // A person's stretches come in order, so each begins after their earlier holdings end.
      invariant each_holder_in_order(holdings)
      invariant every held in holdings {
        held.holder < holder
          or (held.holder == holder
            and at > 0
            and held.period.through <= stretches[at - 1].period.through)
      }

      holdings.push(Holding { holder, key: stretch.value.key(), period: stretch.period })
    }
  }

  holdings
}

// Compares each holding with the earlier one that has the same key and ends last. The holdings are
// sorted, so on any day that it overlaps an earlier one, it overlaps that one.
fn find_overlaps(holdings: [Holding]) -> List<Clash> {
  proved require every later in 0..holdings.size {
    every earlier in 0..later { not (holdings[later].order() < holdings[earlier].order()) }
  }

  claim every clash in result { is_overlap(holdings, clash) }
  claim covers_overlaps(holdings, holdings.size, result)

  var clashes = List<Clash>(), ends_last = 0
  for at in 1..holdings.size {
    invariant 0 <= ends_last < at
    invariant if holdings.size > 0 { holdings[ends_last].key == holdings[at - 1].key }
    invariant every done in 0..min(at, holdings.size) {
      if holdings[done].key == holdings[ends_last].key {
        holdings[done].period.through <= holdings[ends_last].period.through
      }
    }

    (earlier, later) = (holdings[ends_last], holdings[at])
    if earlier.key == later.key and later.period.from <= earlier.period.through {
      through = min(earlier.period.through, later.period.through)
      period = Period { from: later.period.from, through }
      clashes.push(Clash { one: earlier.holder, other: later.holder, period })
    }

    if earlier.key != later.key or earlier.period.through < later.period.through { ends_last = at }
  }

  clashes
}

spec fn Holding.overlaps(self, other: Holding, day: Day) -> Bool {
  @key == other.key and @period.has(day) and other.period.has(day)
}

spec fn is_overlap(holdings: [Holding], clash: Clash) -> Bool {
  any later in 0..holdings.size {
    any earlier in 0..later {
      (holdings[earlier].holder, holdings[later].holder) == (clash.one, clash.other)
        and holdings[earlier].overlaps(holdings[later], clash.period.from)
        and holdings[earlier].overlaps(holdings[later], clash.period.through)
    }
  }
}

// Wherever two of the first `count` holdings overlap, each of their holders is in a clash.
spec fn covers_overlaps(holdings: [Holding], count: Int, clashes: [Clash]) -> Bool {
  every later in 0..min(count, holdings.size) {
    every earlier in 0..later {
      every day: Day {
        if holdings[earlier].overlaps(holdings[later], day) {
          (any clash in clashes { clash.has(holdings[earlier].holder, day) })
            and any clash in clashes { clash.has(holdings[later].holder, day) }
        }
      }
    }
  }
}

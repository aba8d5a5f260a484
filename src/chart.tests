import random

const headcount = 12
const day_count = 10

// Returns everyone's manager on each day. Each day has another order of rank, so some people trade
// places, and applying just part of a day's moves can make a loop.
fn draw_managers(edit rng: random.Rng) -> List<List<Size?>> {
  var ranked = List<Size>.filled_by(headcount, person => person), by_day = List<List<Size?>>()
  var managers = List<Size?>.filled(headcount, none)
  for _ in 0..day_count {
    for _ in 0..rng.below(4) { ranked.swap(rng.below(headcount), rng.below(headcount)) }
    for rank, person in ranked {
      may_stay = managers[person] is some(manager) and ranked[..rank].has(manager)
      if not may_stay or rng.below(5) == 0 {
        is_top = rank == 0 or rng.below(8) == 0
        managers[person] = if is_top { none } else { ranked[rank - 1 - rng.below(min(rank, 3))] }
      }
    }

    by_day.push(managers)
  }

  by_day
}

fn climbs_to(managers: [Size?], person: Size, head: Size) -> Bool {
  managers[person] is some(manager) and (manager == head or climbs_to(managers, manager, head))
}

test "replaying the moves gives the same days as following each line up on each day" {
  var rng = random.new(each(0..200))
  by_day = draw_managers(edit rng)
  var links = List<Link>()
  for day, managers in by_day {
    for person, manager in managers {
      if day > 0 and by_day[day - 1][person] == manager { continue }

      length = by_day[day..].find_where(later => later[person] != manager) else day_count - day
      links.push(Link { person, manager, period: Period { from: day, through: day + length - 1 } })
    }
  }

  for head in 0..headcount {
    for person, found in days_under(head, links, headcount) {
      for day, managers in by_day {
        expect found.periods.any(period => period.has(day)) == climbs_to(managers, person, head)
      }
    }
  }
}

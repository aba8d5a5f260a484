// Works out who is under someone, directly or through others, on each day.
//
// Following the line up from each person would take too long in a large office, since the way
// changes whenever anyone on it moves. So this replays the moves in the order of their days, and
// only visits those whom a move brings under that person or takes away.
import ./days { Days }
import ./period { Day, last_day, Period }

// Someone's manager, or their lack of one, during a period. People are numbered from 0.
pub data Link { person: Size, manager: Size?, period: Period }

// The lines after some of the moves. `under` supposes that there will be no more.
type Chart { head: Size, managers: List<Size?>, reports: List<Set<Size>>, under: List<Days> }

// Whether someone with this manager is under the head on a day.
pub spec fn leads_to(head: Size, under: [Days], manager: Size?, day: Day) -> Bool {
  manager is some(above) and (above == head or (above < under.size and under[above].has(day)))
}

// Whether the links are in the order of their first days, and give nobody two managers at once.
pub spec fn are_in_order(links: [Link]) -> Bool {
  (every later in 0..links.size {
    every earlier in 0..later { links[earlier].period.from <= links[later].period.from }
  })
    and every one in links {
      every other in links {
        if one.person == other.person and one.period.has(other.period.from) {
          one.manager == other.manager
        }
      }
    }
}

// Whether `reports` lists everyone under their manager.
spec fn Chart.is_linked(self) -> Bool {
  @managers.size == @under.size
    and @reports.size == @under.size
    and every person in 0..@under.size {
      if @managers[person] is some(manager) {
        manager < @reports.size and @reports[manager].has(person)
      }
    }
}

spec fn Chart.is_steady_from(self, from: Day) -> Bool {
  every person in 0..@under.size {
    every day: Day {
      day < from or @under[person].has(day) == @under[person].has(last_day)
    }
  }
}

spec fn Chart.is_right_for(self, person: Int) -> Bool {
  0 <= person < min(@under.size, @managers.size)
    and @under[person].has(last_day) == leads_to(@head, @under, @managers[person], last_day)
}

// Returns the days on which each person is under `head`. The answer only holds for the days on
// which everyone has a link.
pub fn days_under(head: Size, links: [Link], headcount: Size) -> List<Days> {
  proved require are_in_order(links)
  claim result.size == headcount
  claim every link in links {
    link.person < headcount and every day: Day {
      if link.period.has(day) {
        result[link.person].has(day) == leads_to(head, result, link.manager, day)
      }
    }
  }

  var chart = Chart {
    head,
    managers: List.filled(headcount, none),
    reports: List.filled(headcount, Set()),
    under: List.filled(headcount, Days()),
  }

  for done, link in links {
    // A move leaves the chart well formed.
    invariant chart.head == head and chart.under.size == headcount and chart.is_linked()
    invariant every person in 0..headcount { chart.is_right_for(person) }
    invariant if done < links.size { chart.is_steady_from(links[done].period.from) }
    invariant every at in 0..done {
      links[at].person < headcount
        and if done < links.size and links[at].period.through >= links[done].period.from {
          chart.managers[links[at].person] == links[at].manager
        }
    }

    // A move only alters its own day and later ones, so what the earlier links gave stays right.
    invariant every at in 0..done {
      every day: Day {
        if links[at].period.has(day) {
          chart.under[links[at].person].has(day)
            == leads_to(head, chart.under, links[at].manager, day)
        }
      }
    }

    chart.assign(link.person, link.manager)
    chart.pass_down(link.person, link.period.from)
  }

  chart.under
}

fn Chart.assign(edit self, person: Size, manager: Size?) {
  proved require @is_linked()
  claim @is_linked() and person < @managers.size
  claim every other in 0..@managers.size {
    @managers[other] == if other == person { manager } else { (old @managers)[other] }
  }

  if @managers[person] is some(former) { @reports[former].swap_remove(person) }
  if manager is some(next) { @reports[next].add(person) }
  @managers[person] = manager
}

// Corrects `under` from this day on, for someone who has moved and for those below them.
fn Chart.pass_down(edit self, moved: Size, day: Day) {
  proved require @is_linked() and @is_steady_from(day)
  proved require every person in 0..@under.size { person == moved or @is_right_for(person) }
  claim @under.size == (old @under).size and @is_steady_from(day)
  claim every person in 0..@under.size { @is_right_for(person) }
  claim every person in 0..@under.size {
    every earlier: Day {
      earlier >= day or @under[person].has(earlier) == (old @under)[person].has(earlier)
    }
  }

  var stale: List<Size> = [moved]
  while stale.pop() is some(person) {
    invariant @under.size == (old @under).size and @is_steady_from(day)
    invariant every other in 0..@under.size { stale.has(other) or @is_right_for(other) }
    invariant every other in 0..@under.size {
      every earlier: Day {
        earlier >= day or @under[other].has(earlier) == (old @under)[other].has(earlier)
      }
    }

    is_under =
      @managers[person] is some(manager) and (manager == @head or @under[manager].has_no_end())
    if is_under != @under[person].has_no_end() {
      @under[person].set_from(day, is_under)
      stale.extend(@reports[person].keys())
    }
  }
}

// Works out who is under someone, directly or through others, on each day.
//
// Following the line up from each person would take too long in a large office, since the way
// changes whenever anyone on it moves. So this replays the moves in the order of their days, and
// only visits those whom a move brings under that person or takes away.
import ./days { Days }
import ./period { Day, Period }

// Someone's manager, or their lack of one, during a period. People are numbered from 0.
pub data Link { person: Size, manager: Size?, period: Period }

// The lines after some of the moves. `under` supposes that there will be no more.
type Chart { head: Size, managers: List<Size?>, reports: List<Set<Size>>, under: List<Days> }

// Returns the days on which each person is under `head`. The links have to be in the order of their
// first days, and the answer only holds for the days on which everyone has one.
pub fn days_under(head: Size, links: [Link], headcount: Size) -> List<Days> {
  var chart = Chart {
    head,
    managers: List.filled(headcount, none),
    reports: List.filled(headcount, Set()),
    under: List.filled(headcount, Days()),
  }

  for link in links {
    chart.assign(link.person, link.manager)
    chart.pass_down(link.person, link.period.from)
  }

  chart.under
}

fn Chart.assign(edit self, person: Size, manager: Size?) {
  if @managers[person] is some(former) { @reports[former].swap_remove(person) }
  if manager is some(next) { @reports[next].add(person) }
  @managers[person] = manager
}

// Corrects `under` from this day on, for someone who has moved and for those below them.
fn Chart.pass_down(edit self, moved: Size, day: Day) {
  var stale: List<Size> = [moved]
  while stale.pop() is some(person) {
    is_under =
      @managers[person] is some(manager) and (manager == @head or @under[manager].has_no_end())
    if is_under != @under[person].has_no_end() {
      @under[person].set_from(day, is_under)
      for report in @reports[person] { stale.push(report) }
    }
  }
}

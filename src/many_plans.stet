// Tests many plans against one record. A record and a window can be far longer than a plan, so the
// record is counted once for each limit, and only the planned days are counted for each plan.
import ./calendar { Day, distant_future }
import ./counting { MarkedDays }
import ./limit { Limit }
import ./timeline { Period }
import ./trip { PlannedStay, Trip }

// For each limit, whether each plan fits it. `recorded` ends with an open period.
pub fn which_fit(
  recorded: [Period],
  plans: [List<PlannedStay>],
  limits: [(Text, Limit)],
) -> List<List<Bool>> {
  require recorded.last()?.last == distant_future

  // These leave out the rest of the record, which each limit's Baseline has.
  trips = plans.map(stays => Trip([recorded[recorded.size - 1]], stays))
  first = trips.map(it => it.first).min() else return limits.map(_ => List<Bool>())
  last = trips.map(it => it.last).max() else panic("there is a trip")

  limits.map(((_, limit)) => {
    // A gap in a plan can reach the day before its trip.
    baseline = Baseline(recorded, limit, first - 1, last)
    trips.map(it => baseline.allows(it))
  })
}

// What the record contributes to one limit's maximum count, on the days that plans can change.
type Baseline { max_days: Int, marked: MarkedDays, windows: List<SplitWindow> }

// The window that ends on one of the marked days. `start` is the position of the first marked day
// that's in it, and `carried` is how many of its days before those count.
data SplitWindow { start: Int, carried: Int }

fn Baseline.new(recorded: [Period], limit: Limit, first: Day, last: Day) -> Baseline {
  oldest = limit.window.first_day(first)
  past = counting.running_totals(recorded, limit.rule(), :maximum, oldest, first)

  var windows = List<SplitWindow>()
  for day in first..last + 1 {
    start = limit.window.first_day(day)
    carried = past[first - oldest] - past[min(start, first) - oldest]
    windows.push(SplitWindow { start: max(start - first, 0), carried })
  }

  closed = recorded[..recorded.size - 1]
  marked = MarkedDays(closed, limit.rule(), :maximum, first, last)
  Baseline { max_days: limit.max_days, marked, windows }
}

fn Baseline.allows(self, planned: Trip) -> Bool {
  totals = @marked.running_totals_with(planned.periods)
  for day in planned.first..planned.last + 1 {
    index = day - @marked.first
    window = @windows[index]
    is_counted = totals[index + 1] > totals[index]
    if is_counted and window.carried + totals[index + 1] - totals[window.start] > @max_days {
      return false
    }
  }

  true
}

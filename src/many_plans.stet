// Tests many plans against one record. A record and a window can be far longer than a plan, so the
// record is counted once for each limit, and only the planned days are counted for each plan.
import ./calendar { Day, distant_future }
import ./counting { Ledger }
import ./counting_spec { counts_add_up, days_counted }
import ./limit { Limit }
import ./search_spec { is_day_of, plan_fits, plan_leaves_past_alone, with_plan }
import ./timeline { Period }
import ./trip { PlannedStay, Trip, can_follow }
import ./trip_report { load_on }

// For each limit, whether each plan fits it. `recorded` ends with an open period.
pub fn which_fit(
  recorded: [Period],
  plans: [List<PlannedStay>],
  limits: [(Text, Limit)],
) -> List<List<Bool>> {
  require recorded.last()?.last == distant_future
  claim succeeds == every stays in plans { can_follow(stays, recorded[recorded.size - 1]) }
  claim if succeeds {
    result.size == limits.size
      and every i, row in result { says_which_fit(row, recorded, plans, limits[i].1) }
  }

  trips = plans.map(stays => short_trip(recorded, stays))
  first = trips.map(it => it.first).min() else return limits.map(_ => List<Bool>())
  last = trips.map(it => it.last).max() else panic("there is a trip")
  prove every i, planned in trips { is_short_trip(planned, recorded, plans[i]) }

  var rows = List<List<Bool>>()
  for (_, limit) in limits {
    // A gap in a plan can reach the day before its trip.
    baseline = Baseline(recorded, limit, first - 1, last)
    prove every i, planned in trips {
      baseline.every_day_fits(planned) == plan_fits(recorded, plans[i], limit)
    } by {
      baseline_judges_plan(baseline, planned, plans[i])
    }

    rows.push(trips.map(it => baseline.allows(it)))
  }

  rows
}

pub spec fn says_which_fit(
  row: [Bool],
  recorded: [Period],
  plans: [List<PlannedStay>],
  limit: Limit,
) -> Bool {
  row.size == plans.size and every i, fits in row { fits == plan_fits(recorded, plans[i], limit) }
}

// A plan's trip, less the periods before the record's open one, which each Baseline has.
fn short_trip(recorded: [Period], stays: [PlannedStay]) -> Trip {
  require not recorded.is_empty()
  claim succeeds == can_follow(stays, recorded[recorded.size - 1])
  claim if succeeds { is_short_trip(result, recorded, stays) }

  Trip([recorded[recorded.size - 1]], stays)
}

spec fn is_short_trip(planned: Trip, recorded: [Period], stays: [PlannedStay]) -> Bool {
  recorded.size > 0
    and recorded[..recorded.size - 1] + planned.periods == with_plan(recorded, stays)
    and is_day_of(stays, planned.first)
    and is_day_of(stays, planned.last)
    and every stay in stays {
      planned.first <= stay.arrival.day_number() and stay.departure.day_number() <= planned.last
    }
}

// What the record contributes to one limit's maximum count, on the days that plans can change.
type Baseline { recorded: [Period], limit: read Limit, ledger: Ledger, windows: List<SplitWindow> }
  claim @recorded.size > 0 and @ledger.periods == @recorded[..@recorded.size - 1]
  claim identical(@ledger.rule, @limit.rule()) and @ledger.bound == :maximum
  claim @windows.size == @ledger.last - @ledger.first + 1
  claim every day: Day {
    if @ledger.first <= day <= @ledger.last {
      splits(@windows[day - @ledger.first], @recorded, @limit, @ledger.first, day)
    }
  }

// The window that ends on one of the ledger's days. `start` is the position of the first such day
// that's in it, and `carried` is how many of its days before those count.
data SplitWindow { start: Int, carried: Int }

spec fn splits(
  window: SplitWindow,
  recorded: [Period],
  limit: Limit,
  first: Int,
  day: Day,
) -> Bool {
  start = limit.window.first_day(day)
  first + window.start == max(start, first)
    and window.carried == days_counted(recorded, limit.rule(), :maximum, start, first - 1)
}

fn Baseline.new(recorded: [Period], limit: Limit, first: Day, last: Day) -> Baseline {
  claim result.recorded == recorded and result.limit == limit
  claim result.ledger.first == first and result.ledger.last == last

  oldest = limit.window.first_day(first)
  past = counting.running_totals(recorded, limit.rule(), :maximum, oldest, first)

  var windows = List<SplitWindow>()
  for day in first..last + 1 {
    invariant windows.size == day - first
    invariant every done: Day {
      if first <= done < day { splits(windows[done - first], recorded, limit, first, done) }
    }

    start = limit.window.first_day(day)
    carried = past[first - oldest] - past[min(start, first) - oldest]
    proof counts_add_up(recorded, limit.rule(), :maximum, oldest, min(start, first), first - 1)
    windows.push(SplitWindow { start: max(start - first, 0), carried })
  }

  closed = recorded[..recorded.size - 1]
  ledger = Ledger(closed, limit.rule(), :maximum, first, last)
  Baseline { recorded, limit, ledger, windows }
}

fn Baseline.allows(self, planned: Trip) -> Bool {
  require @ledger.first <= planned.first and planned.last <= @ledger.last
  claim result == @every_day_fits(planned)

  totals = @ledger.running_totals_with(planned.periods)
  spec periods = @ledger.periods + planned.periods
  first = @ledger.first
  for day in planned.first..planned.last + 1 {
    index = day - first
    window = @windows[index]
    proof counts_add_up(periods, @ledger.rule, :maximum, first, first + window.start, day)
    is_counted = totals[index + 1] > totals[index]
    if is_counted and window.carried + totals[index + 1] - totals[window.start] > @limit.max_days {
      return false
    }
  }

  true
}

// A day's load, with the days before the ledger's counted from the record alone.
spec fn Baseline.load(self, planned: Trip, day: Day) -> Int {
  periods = @ledger.periods + planned.periods
  if not counting_spec.is_counted(periods, @ledger.rule, :maximum, day) { return 0 }
  start = @limit.window.first_day(day)
  days_counted(@recorded, @ledger.rule, :maximum, start, @ledger.first - 1)
    + days_counted(periods, @ledger.rule, :maximum, max(start, @ledger.first), day)
}

spec fn Baseline.every_day_fits(self, planned: Trip) -> Bool {
  every day in planned.first..planned.last + 1 { @load(planned, day) <= @limit.max_days }
}

proof fn baseline_judges_plan(baseline: Baseline, planned: Trip, stays: [PlannedStay]) {
  require baseline.recorded.last()?.last == distant_future
  require is_short_trip(planned, baseline.recorded, stays) and baseline.ledger.first < planned.first
  claim baseline.every_day_fits(planned) == plan_fits(baseline.recorded, stays, baseline.limit)

  periods = with_plan(baseline.recorded, stays)
  (rule, first) = (baseline.ledger.rule, baseline.ledger.first)
  prove every day: Day {
    is_day_of(stays, day) == (planned.first <= day <= planned.last)
  }

  prove every day in planned.first..planned.last + 1 {
    baseline.load(planned, day) == load_on(periods, baseline.limit, :maximum, day)
  } by {
    plan_leaves_past_alone(
      baseline.recorded,
      stays,
      rule,
      baseline.limit.window.first_day(day),
      first - 1,
    )
    counts_add_up(
      periods,
      rule,
      :maximum,
      baseline.limit.window.first_day(day),
      max(baseline.limit.window.first_day(day), first),
      day,
    )
  }
}

// Tests a trip against the limits.
import json
import time
import ./calendar { Day }
import ./counting { Bound, Count }
import ./counting_spec { counts_add_up, days_counted, is_counted }
import ./limit { Limit, Verdict }
import ./timeline { Period }
import ./trip { Trip }

// How the trip does under one limit. `peak` is the fullest window that ends on a day of the trip
// that counts, and `first_day_over` is the first such day that may be over the limit.
pub data Outcome {
  name: Text,
  peak: Count,
  max_days: Int,
  verdict: Verdict,
  first_day_over: time.Date?,
}

pub data Report is json.Json { fits: Bool, limits: List<Outcome> }

// The count in the window that ends on `day`. It's 0 if that day doesn't count toward the limit,
// since such a day can't break it.
pub spec fn load_on(periods: [Period], limit: Limit, bound: Bound, day: Day) -> Int {
  if not is_counted(periods, limit.rule(), bound, day) { return 0 }
  days_counted(periods, limit.rule(), bound, limit.window.first_day(day), day)
}

pub spec fn every_day_fits(planned: Trip, limit: Limit) -> Bool {
  every day in planned.first..planned.last + 1 {
    load_on(planned.periods, limit, :maximum, day) <= limit.max_days
  }
}

spec fn is_peak(planned: Trip, peak: Int, limit: Limit, bound: Bound) -> Bool {
  (every day in planned.first..planned.last + 1 {
    load_on(planned.periods, limit, bound, day) <= peak
  })
    and any day in planned.first..planned.last + 1 {
      load_on(planned.periods, limit, bound, day) == peak
    }
}

// Whether some day is over the limit wherever she went during the gaps.
spec fn must_exceed(planned: Trip, limit: Limit) -> Bool {
  any day in planned.first..planned.last + 1 {
    load_on(planned.periods, limit, :minimum, day) > limit.max_days
  }
}

spec fn is_first_day_over(planned: Trip, date: time.Date?, limit: Limit) -> Bool {
  over = date?.day_number() else return every_day_fits(planned, limit)
  planned.first <= over <= planned.last
    and load_on(planned.periods, limit, :maximum, over) > limit.max_days
    and every day in planned.first..over {
      load_on(planned.periods, limit, :maximum, day) <= limit.max_days
    }
}

spec fn is_outcome(planned: Trip, outcome: Outcome, name: Str, limit: Limit) -> Bool {
  outcome.name == name
    and outcome.max_days == limit.max_days
    and (outcome.verdict == :fits) == every_day_fits(planned, limit)
    and (outcome.verdict == :exceeds) == must_exceed(planned, limit)
    and is_peak(planned, outcome.peak.min, limit, :minimum)
    and is_peak(planned, outcome.peak.max, limit, :maximum)
    and is_first_day_over(planned, outcome.first_day_over, limit)
}

pub fn Report.new(planned: Trip, limits: [(Text, Limit)]) -> Report {
  claim result.fits == every entry in limits { every_day_fits(planned, entry.1) }
  claim result.limits.size == limits.size
  claim every i, outcome in result.limits { is_outcome(planned, outcome, limits[i].0, limits[i].1) }

  outcomes = limits.map(((name, limit)) => Outcome(planned, name, limit))
  Report { fits: outcomes.all(outcome => outcome.verdict == :fits), limits: outcomes }
}

pub fn Outcome.new(planned: Trip, name: Str, limit: Limit) -> Outcome {
  claim is_outcome(planned, result, name, limit)

  lowest = daily_loads(planned, limit, :minimum)
  highest = daily_loads(planned, limit, :maximum)
  prove every day in planned.first..planned.last + 1 {
    load_on(planned.periods, limit, :minimum, day) <= load_on(planned.periods, limit, :maximum, day)
  } by {
    counting_spec.minimum_day_is_in_maximum(planned.periods, limit.rule(), day)
    counting_spec.minimum_is_at_most_maximum(
      planned.periods,
      limit.rule(),
      limit.window.first_day(day),
      day,
    )
  }

  peak = Count { min: peak_of(lowest), max: peak_of(highest) }
  first_over = highest.find_where(load => load > limit.max_days)
  Outcome {
    name,
    peak,
    max_days: limit.max_days,
    verdict: limit.verdict(peak),
    first_day_over: first_over.map(index => time.Date.from_day_number(planned.first + index)),
  }
}

fn peak_of(loads: [Int]) -> Int { loads.max() else panic("a trip has at least one day") }

fn daily_loads(planned: Trip, limit: Limit, bound: Bound) -> List<Int> {
  claim result.size == planned.last - planned.first + 1
  claim every i, load in result {
    load == load_on(planned.periods, limit, bound, planned.first + i)
  }

  start = limit.window.first_day(planned.first)
  totals = counting.running_totals(planned.periods, limit.rule(), bound, start, planned.last)

  var loads = List<Int>()
  for day in planned.first..planned.last + 1 {
    invariant loads.size == day - planned.first

    through_day = totals[day + 1 - start]
    is_counted = through_day > totals[day - start]
    before_window = totals[limit.window.first_day(day) - start]
    proof counts_add_up(
      planned.periods,
      limit.rule(),
      bound,
      start,
      limit.window.first_day(day),
      day,
    )
    loads.push(if is_counted { through_day - before_window } else { 0 })
  }

  loads
}

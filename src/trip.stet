// Tests a planned trip against the limits.
import json
import time
import ./calendar { Day, LocalDate }
import ./counting { Bound, Count }
import ./counting_spec { counts_add_up, days_counted, is_counted }
import ./country { Country }
import ./crossing
import ./limit { Limit, Verdict }
import ./timeline { Period }

pub data PlannedStay { country: Country, arrival: LocalDate, departure: LocalDate }
  where arrival <= departure, "can't end before it begins"

pub type Refusal = empty | starts_before_last_crossing | out_of_order

// `periods` is her record followed by the trip, which runs from `first` to `last`.
pub type Trip {
  pub readonly periods: List<Period>,
  pub readonly first: Day,
  pub readonly last: Day,
} where first <= last

// `recorded` ends with an open period, which is taken to last until the trip begins.
pub fn Trip.new(take recorded: List<Period>, stays: [PlannedStay]) -> Trip {
  require not recorded.is_empty()

  // Any plan is accepted that follows the record, in order.
  claim succeeds == can_follow(stays, recorded[recorded.size - 1])

  // The record is kept, and the plan is all that's added to it.
  claim if succeeds {
    result.periods == ended_on(recorded, stays[0].arrival.day_number()) + periods_of(stays)
  }

  // No planned stay is left out, and all of its days are days of the trip.
  claim if succeeds {
    every stay in stays {
      covers(result.periods, result.first, result.last, stay.period())
    }
  }

  // The trip has no days before or after those.
  claim if succeeds {
    stays.any(stay => stay.arrival.day_number() == result.first)
      and stays.any(stay => stay.departure.day_number() == result.last)
  }

  start = (stays.first() else fail Refusal.empty).arrival.day_number()
  var periods = recorded
  edit current = periods[periods.size - 1]
  if start < current.first { fail Refusal.starts_before_last_crossing }
  current.last = start
  spec record = periods

  var first = start, last = start
  for index, stay in stays {
    invariant periods == record + periods_of(stays[..index])
    invariant every i in 1..index { nights_between(stays[i - 1], stays[i]) >= -1 }
    invariant any i in 0..max(index, 1) { stays[i].arrival.day_number() == first }
    invariant if index == 0 {
      last == start
    } else {
      any i in 0..index { stays[i].departure.day_number() == last }
    }

    if index > 0 and gap_between(stays[index - 1], stay) is some(gap) { periods.push(gap) }
    period = stay.period()
    first = min(first, period.first)
    last = max(last, period.last)
    periods.push(period)
  }

  Trip { periods, first, last }
}

spec fn covers(periods: [Period], first: Int, last: Int, period: Period) -> Bool {
  periods.has(period) and first <= period.first and period.last <= last
}

spec fn has_day(periods: [Period], day: Int) -> Bool {
  any period in periods { period.first <= day <= period.last }
}

pub spec fn can_follow(stays: [PlannedStay], current: Period) -> Bool {
  stays.size > 0
    and current.first <= stays[0].arrival.day_number()
    and every i in 1..stays.size { nights_between(stays[i - 1], stays[i]) >= -1 }
}

spec fn nights_between(before: PlannedStay, after: PlannedStay) -> Int {
  after.arrival.day_number() - before.departure.day_number()
}

spec fn ended_on(recorded: [Period], day: Day) -> [Period] {
  current = recorded.last() else return []
  recorded[..recorded.size - 1] + [Period { ..current, last: day }]
}

// Each stay, after a gap if it's more than a night's journey from the one before.
pub spec fn periods_of(stays: [PlannedStay]) -> [Period] {
  stay = stays.last() else return []
  earlier = stays[..stays.size - 1]
  first = stay.arrival.day_number()
  own = Period { place: :stay(stay.country), first, last: stay.departure.day_number() }

  before = earlier.last() else return [own]
  longest_journey = if before.country == stay.country { 0 } else { 1 }
  if nights_between(before, stay) <= longest_journey { return periods_of(earlier) + [own] }
  periods_of(earlier)
    + [Period { place: :gap([]), first: before.departure.day_number(), last: first }, own]
}

// A plan leaves no date out: each one from an arrival to a departure is in a stay or in a gap.
pub proof fn plan_leaves_no_date_out(stays: [PlannedStay], day: Int) {
  require any stay in stays { stay.arrival.day_number() <= day }
  require any stay in stays { day <= stay.departure.day_number() }
  require every i in 1..stays.size { nights_between(stays[i - 1], stays[i]) >= -1 }
  decreases stays.size
  claim has_day(periods_of(stays), day)

  earlier = stays[..stays.size - 1]
  has_begun = any stay in earlier { stay.arrival.day_number() <= day }
  if has_begun and any stay in earlier { day <= stay.departure.day_number() } {
    plan_leaves_no_date_out(earlier, day)
  }
}

fn PlannedStay.period(self) -> Period {
  Period { place: :stay(@country), first: @arrival.day_number(), last: @departure.day_number() }
}

// Days that a plan doesn't account for are a gap, as they are in the record.
fn gap_between(before: PlannedStay, after: PlannedStay) -> Period? {
  left = before.departure.day_number()
  arrived = after.arrival.day_number()
  if arrived < left - 1 { fail Refusal.out_of_order }  // The date line can put her back by a day.
  if arrived <= left or crossing.is_one_journey(before.country, left, after.country, arrived) {
    return none
  }

  Period { place: :gap([]), first: left, last: arrived }
}

// How the trip does under one limit. `peak` is the fullest window that ends on a day of the trip
// that counts, and `first_day_over` is the first such day that may be over the limit.
pub data Outcome {
  name: Text,
  peak: Count,
  max_days: Int,
  verdict: Verdict,
  first_day_over: time.Date?,
}

pub data Report is json.Json { fits: Bool, limits: List<Outcome> }

// The count in the window that ends on `day`. It's 0 if that day doesn't count toward the limit,
// since such a day can't break it.
pub spec fn load_on(periods: [Period], limit: Limit, bound: Bound, day: Day) -> Int {
  if not is_counted(periods, limit.rule(), bound, day) { return 0 }
  days_counted(periods, limit.rule(), bound, limit.window.first_day(day), day)
}

spec fn Trip.load(self, limit: Limit, bound: Bound, day: Day) -> Int {
  load_on(@periods, limit, bound, day)
}

spec fn Trip.every_day_fits(self, limit: Limit) -> Bool {
  every day in @first..@last + 1 { @load(limit, :maximum, day) <= limit.max_days }
}

spec fn Trip.is_peak(self, peak: Int, limit: Limit, bound: Bound) -> Bool {
  (every day in @first..@last + 1 { @load(limit, bound, day) <= peak })
    and any day in @first..@last + 1 { @load(limit, bound, day) == peak }
}

// Whether some day is over the limit wherever she went during the gaps.
spec fn Trip.must_exceed(self, limit: Limit) -> Bool {
  any day in @first..@last + 1 { @load(limit, :minimum, day) > limit.max_days }
}

spec fn Trip.is_first_day_over(self, date: time.Date?, limit: Limit) -> Bool {
  over = date?.day_number() else return @every_day_fits(limit)
  @first <= over <= @last
    and @load(limit, :maximum, over) > limit.max_days
    and every day in @first..over { @load(limit, :maximum, day) <= limit.max_days }
}

spec fn Trip.is_outcome(self, outcome: Outcome, name: Str, limit: Limit) -> Bool {
  outcome.name == name
    and outcome.max_days == limit.max_days
    and (outcome.verdict == :fits) == @every_day_fits(limit)
    and (outcome.verdict == :exceeds) == @must_exceed(limit)
    and @is_peak(outcome.peak.min, limit, :minimum)
    and @is_peak(outcome.peak.max, limit, :maximum)
    and @is_first_day_over(outcome.first_day_over, limit)
}

// Whether a plan's trip would fit a limit, said without making the trip.
pub spec fn plan_fits(recorded: [Period], stays: [PlannedStay], limit: Limit) -> Bool {
  opaque
  every day: Day {
    if is_day_of(stays, day) {
      load_on(with_plan(recorded, stays), limit, :maximum, day) <= limit.max_days
    }
  }
}

pub spec fn is_day_of(stays: [PlannedStay], day: Int) -> Bool {
  (any stay in stays { stay.arrival.day_number() <= day })
    and any stay in stays { day <= stay.departure.day_number() }
}

pub spec fn with_plan(recorded: [Period], stays: [PlannedStay]) -> [Period] {
  opening = stays.first() else return recorded
  ended_on(recorded, opening.arrival.day_number()) + periods_of(stays)
}

pub proof fn plan_fits_just_if_reported_to(
  recorded: List<Period>,
  stays: List<PlannedStay>,
  limits: List<(Text, Limit)>,
) {
  require not recorded.is_empty()
  claim if Trip(recorded, stays) returns planned and planned.report(limits) returns report {
    report.fits == every entry in limits { plan_fits(recorded, stays, entry.1) }
  }

  if Trip(recorded, stays) returns planned {
    prove planned.periods == with_plan(recorded, stays)
    prove every day: Day {
      is_day_of(stays, day) == (planned.first <= day <= planned.last)
    }

    prove every entry in limits {
      planned.every_day_fits(entry.1) == plan_fits(recorded, stays, entry.1)
    }
  }
}

// No period of a plan begins before its earliest stay.
pub proof fn plan_begins_no_earlier(stays: [PlannedStay], day: Int) {
  require every stay in stays { day <= stay.arrival.day_number() }
  decreases stays.size
  claim every period in periods_of(stays) { day <= period.first }

  if stays.size > 0 { plan_begins_no_earlier(stays[..stays.size - 1], day) }
}

pub fn Trip.report(self, limits: [(Text, Limit)]) -> Report {
  claim result.fits == every entry in limits { @every_day_fits(entry.1) }
  claim result.limits.size == limits.size
  claim every i, outcome in result.limits { @is_outcome(outcome, limits[i].0, limits[i].1) }

  outcomes = limits.map(((name, limit)) => @outcome(name, limit))
  Report { fits: outcomes.all(outcome => outcome.verdict == :fits), limits: outcomes }
}

pub fn Trip.outcome(self, name: Str, limit: Limit) -> Outcome {
  claim @is_outcome(result, name, limit)

  lowest = @loads(limit, :minimum)
  highest = @loads(limit, :maximum)
  prove every day in @first..@last + 1 {
    @load(limit, :minimum, day) <= @load(limit, :maximum, day)
  } by {
    counting_spec.minimum_day_is_in_maximum(@periods, limit.rule(), day)
    counting_spec.minimum_is_at_most_maximum(
      @periods,
      limit.rule(),
      limit.window.first_day(day),
      day,
    )
  }

  peak = Count { min: peak_of(lowest), max: peak_of(highest) }
  first_over = highest.find_where(load => load > limit.max_days)
  Outcome {
    name,
    peak,
    max_days: limit.max_days,
    verdict: limit.verdict(peak),
    first_day_over: first_over.map(index => time.Date.from_day_number(@first + index)),
  }
}

fn peak_of(loads: [Int]) -> Int { loads.max() else panic("a trip has at least one day") }

fn Trip.loads(self, limit: Limit, bound: Bound) -> List<Int> {
  claim result.size == @last - @first + 1
  claim every i, load in result { load == @load(limit, bound, @first + i) }

  start = limit.window.first_day(@first)
  totals = counting.running_totals(@periods, limit.rule(), bound, start, @last)

  var loads = List<Int>()
  for day in @first..@last + 1 {
    invariant loads.size == day - @first

    through_day = totals[day + 1 - start]
    is_counted = through_day > totals[day - start]
    before_window = totals[limit.window.first_day(day) - start]
    proof counts_add_up(@periods, limit.rule(), bound, start, limit.window.first_day(day), day)
    loads.push(if is_counted { through_day - before_window } else { 0 })
  }

  loads
}

// Builds a trip, which is her record followed by the stays that she plans.
import ./calendar { Day, LocalDate }
import ./country { Country }
import ./crossing
import ./refusal
import ./timeline { Period }

pub data PlannedStay { country: Country, arrival: LocalDate, departure: LocalDate }
  where arrival <= departure, "can't end before it begins"

// `periods` is her record followed by the trip, which runs from `first` to `last`.
pub type Trip {
  pub readonly periods: List<Period>,
  pub readonly first: Day,
  pub readonly last: Day,
} where first <= last

// `recorded` ends with an open period, which is taken to last until the trip begins.
pub fn Trip.new(take recorded: List<Period>, stays: [PlannedStay]) -> Trip {
  require not recorded.is_empty()

  // Any plan is accepted that follows the record, in order.
  claim succeeds == can_follow(stays, recorded[recorded.size - 1])

  // The record is kept, and the plan is all that's added to it.
  claim if succeeds {
    result.periods == ended_on(recorded, stays[0].arrival.day_number()) + periods_of(stays)
  }

  // No planned stay is left out, and all of its days are days of the trip.
  claim if succeeds {
    every stay in stays {
      covers(result.periods, result.first, result.last, stay.period())
    }
  }

  // The trip has no days before or after those.
  claim if succeeds {
    stays.any(stay => stay.arrival.day_number() == result.first)
      and stays.any(stay => stay.departure.day_number() == result.last)
  }

  refusal.check_plan(stays, recorded[recorded.size - 1])
  start = stays[0].arrival.day_number()
  var periods = recorded
  periods[periods.size - 1].last = start
  spec record = periods

  var first = start, last = start
  for index, stay in stays {
    invariant periods == record + periods_of(stays[..index])
    invariant any i in 0..max(index, 1) { stays[i].arrival.day_number() == first }
    invariant if index == 0 {
      last == start
    } else {
      any i in 0..index { stays[i].departure.day_number() == last }
    }

    if index > 0 and unplanned_days(stays[index - 1], stay) is some(gap) { periods.push(gap) }
    period = stay.period()
    first = min(first, period.first)
    last = max(last, period.last)
    periods.push(period)
  }

  Trip { periods, first, last }
}

spec fn covers(periods: [Period], first: Int, last: Int, period: Period) -> Bool {
  periods.has(period) and first <= period.first and period.last <= last
}

spec fn has_day(periods: [Period], day: Int) -> Bool {
  any period in periods { period.first <= day <= period.last }
}

pub spec fn can_follow(stays: [PlannedStay], current: Period) -> Bool {
  stays.size > 0
    and current.first <= stays[0].arrival.day_number()
    and every i in 1..stays.size { nights_between(stays[i - 1], stays[i]) >= -1 }
}

spec fn nights_between(before: PlannedStay, after: PlannedStay) -> Int {
  after.arrival.day_number() - before.departure.day_number()
}

pub spec fn ended_on(recorded: [Period], day: Day) -> [Period] {
  current = recorded.last() else return []
  recorded[..recorded.size - 1] + [Period { ..current, last: day }]
}

// Each stay, after a gap if it's more than a night's journey from the one before.
pub spec fn periods_of(stays: [PlannedStay]) -> [Period] {
  stay = stays.last() else return []
  earlier = stays[..stays.size - 1]
  first = stay.arrival.day_number()
  own = Period { place: :stay(stay.country), first, last: stay.departure.day_number() }

  before = earlier.last() else return [own]
  longest_journey = if before.country == stay.country { 0 } else { 1 }
  if nights_between(before, stay) <= longest_journey { return periods_of(earlier) + [own] }
  periods_of(earlier)
    + [Period { place: :gap([]), first: before.departure.day_number(), last: first }, own]
}

// A plan leaves no date out: each one from an arrival to a departure is in a stay or in a gap.
pub proof fn plan_leaves_no_date_out(stays: [PlannedStay], day: Int) {
  require any stay in stays { stay.arrival.day_number() <= day }
  require any stay in stays { day <= stay.departure.day_number() }
  require every i in 1..stays.size { nights_between(stays[i - 1], stays[i]) >= -1 }
  decreases stays.size
  claim has_day(periods_of(stays), day)

  earlier = stays[..stays.size - 1]
  has_begun = any stay in earlier { stay.arrival.day_number() <= day }
  if has_begun and any stay in earlier { day <= stay.departure.day_number() } {
    plan_leaves_no_date_out(earlier, day)
  }
}

fn PlannedStay.period(self) -> Period {
  Period { place: :stay(@country), first: @arrival.day_number(), last: @departure.day_number() }
}

// Days that a plan doesn't account for are a gap, as they are in the record.
fn unplanned_days(before: PlannedStay, after: PlannedStay) -> Period? {
  left = before.departure.day_number()
  arrived = after.arrival.day_number()
  if arrived <= left or crossing.is_one_journey(before.country, left, after.country, arrived) {
    return none
  }

  Period { place: :gap([]), first: left, last: arrived }
}

// Finds the best dates for a visit. A visit can fit though a shorter or an earlier one doesn't, so
// every one is tried.
import time
import ./itinerary { Itinerary, reach }
import ./limit { Limit }
import ./many_plans
import ./search_spec { plan_fits }
import ./timeline { Period }
import ./trip { PlannedStay, Trip, can_follow }
import ./trip_report { Outcome }

// Both travel dates count.
pub type VisitLength = Int where 1 <= it <= reach + 1

// The latest departure for an arrival on `from`, or the first arrival for a visit of some length.
pub type Goal = longest | earliest(VisitLength)

// `stays` is the whole plan, with the visit in it.
pub data Offer { visit: PlannedStay, stays: List<PlannedStay> }

// `limited_by` has the limits that stop the next better visit, or if there's no offer, any visit.
pub data Answer { offer: Offer?, limited_by: List<Outcome> }

spec fn is_searched(around: Itinerary, goal: Goal, visit: PlannedStay) -> Bool {
  around.has_room_for(visit) and match goal {
    :longest => visit.arrival == around.wish.from
    :earliest(days) => visit.departure.day_number() - visit.arrival.day_number() + 1 == days
  }
}

spec fn is_better(goal: Goal, visit: PlannedStay, other: PlannedStay) -> Bool {
  if goal == :longest { visit.departure > other.departure } else { visit.arrival < other.arrival }
}

spec fn fits_limits(recorded: [Period], stays: [PlannedStay], limits: [(Text, Limit)]) -> Bool {
  every entry in limits { plan_fits(recorded, stays, entry.1) }
}

// Whether a limit rules out the visit that's a day better than the offer, or with no offer, any.
spec fn is_limiting(
  limit: Limit,
  recorded: [Period],
  around: Itinerary,
  goal: Goal,
  offer: Offer?,
) -> Bool {
  any visit: PlannedStay {
    is_next = if offer is some(best) {
      visit.departure.day_number() - best.visit.departure.day_number()
        == if goal == :longest { 1 } else { -1 }
    } else {
      true
    }

    is_next
      and is_searched(around, goal, visit)
      and not plan_fits(recorded, around.stays_with(visit), limit)
  }
}

pub fn search(
  recorded: [Period],
  limits: [(Text, Limit)],
  around: Itinerary,
  goal: Goal,
) -> Answer {
  require not recorded.is_empty()

  // Once there's an itinerary for her record, no plan is refused.
  claim if around.follows(recorded[recorded.size - 1]) { succeeds }

  // What's offered is one of the visits searched, and its whole plan is accepted and fits.
  claim if succeeds and result.offer is some(offer) {
    is_searched(around, goal, offer.visit)
      and offer.stays == around.stays_with(offer.visit)
      and can_follow(offer.stays, recorded[recorded.size - 1])
      and fits_limits(recorded, offer.stays, limits)
  }

  // If any visit fits, she's offered one that's at least as good.
  claim if succeeds {
    every visit: PlannedStay {
      if is_searched(around, goal, visit)
          and fits_limits(recorded, around.stays_with(visit), limits) {
        result.offer is some(offer) and not is_better(goal, visit, offer.visit)
      }
    }
  }

  claim if succeeds {
    limiting = limits.filter(entry => is_limiting(entry.1, recorded, around, goal, result.offer))
    result.limited_by.map(outcome => outcome.name) == limiting.map(entry => entry.0)
  }

  visits = visits_searched(around, goal)
  plans = visits.map(visit => around.plan(visit))
  fits = many_plans.which_fit(recorded, plans, limits)
  fits_all = List.filled_by(plans.size, index => fits.all(row => row[index]))
  prove every i, visit in visits {
    fits_all[i] == fits_limits(recorded, around.stays_with(visit), limits)
  }

  best = if goal == :longest { fits_all.find_last_where(it => it) } else { fits_all.find(true) }
  offer = best.map(index => Offer { visit: visits[index], stays: plans[index] })

  var limited_by = List<Outcome>()
  for index, (name, limit) in limits {
    invariant limited_by.map(outcome => outcome.name)
      == limits[..index]
        .filter(entry => is_limiting(entry.1, recorded, around, goal, offer))
        .map(entry => entry.0)

    prove every i, visit in visits {
      fits[index][i] == plan_fits(recorded, around.stays_with(visit), limit)
    }

    prove (plan_to_report(fits[index], best, goal) is not none)
      == is_limiting(limit, recorded, around, goal, offer)
    if plan_to_report(fits[index], best, goal) is some(stopped) {
      limited_by.push(Outcome(Trip(copy recorded, plans[stopped]), name, limit))
    }
  }

  Answer { offer, limited_by }
}

spec fn position_of(around: Itinerary, goal: Goal, visit: PlannedStay) -> Int {
  varied = if goal == :longest { visit.departure } else { visit.arrival }
  varied.day_number() - around.wish.from.day_number()
}

// Each ends a day later than the one before.
fn visits_searched(around: Itinerary, goal: Goal) -> List<PlannedStay> {
  claim every visit in result { is_searched(around, goal, visit) }
  claim every i, visit in result { position_of(around, goal, visit) == i }
  claim every visit: PlannedStay {
    if is_searched(around, goal, visit) { result.get(position_of(around, goal, visit)) == visit }
  }

  from = around.wish.from.day_number()
  first_end = if goal is :earliest(days) { from + days - 1 } else { from }
  List.filled_by(max(around.last_day() - first_end + 1, 0), index => PlannedStay {
    country: around.wish.country,
    arrival: time.Date.from_day_number(if goal == :longest { from } else { from + index }),
    departure: time.Date.from_day_number(first_end + index),
  })
}

// The position of the plan that a limit is listed for, if it's listed. `fits` is that limit's row.
fn plan_to_report(fits: [Bool], best: Int?, goal: Goal) -> Int? {
  offered = best else return fits.find(false)
  better = if goal == :longest { offered + 1 } else { offered - 1 }
  if fits.get(better) == false { better } else { none }
}

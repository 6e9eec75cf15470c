// Finds the best dates for a visit. A visit can fit though a shorter or an earlier one doesn't, so
// every one is tried.
import time
import ./itinerary { Itinerary, reach }
import ./limit { Limit }
import ./many_plans
import ./timeline { Period }
import ./trip { Outcome, PlannedStay, Trip }

// Both travel dates count.
pub type VisitLength = Int where 1 <= it <= reach + 1

// The latest departure for an arrival on `from`, or the first arrival for a visit of some length.
pub type Goal = longest | earliest(VisitLength)

// `stays` is the whole plan, with the visit in it.
pub data Offer { visit: PlannedStay, stays: List<PlannedStay> }

// `limited_by` has the limits that stop the next better visit, or if there's no offer, any visit.
pub data Answer { offer: Offer?, limited_by: List<Outcome> }

pub fn search(
  recorded: [Period],
  limits: [(Text, Limit)],
  around: Itinerary,
  goal: Goal,
) -> Answer {
  visits = visits_searched(around, goal)
  plans = visits.map(visit => around.plan(visit))
  fits = many_plans.which_fit(recorded, plans, limits)
  fits_all = List.filled_by(plans.size, index => fits.all(row => row[index]))
  best = if goal == :longest { fits_all.find_last_where(it => it) } else { fits_all.find(true) }

  var limited_by = List<Outcome>()
  for index, (name, limit) in limits {
    if plan_to_report(fits[index], best, goal) is some(stopped) {
      limited_by.push(Trip(copy recorded, plans[stopped]).outcome(name, limit))
    }
  }

  Answer {
    offer: best.map(index => Offer { visit: visits[index], stays: plans[index] }),
    limited_by,
  }
}

// Each ends a day later than the one before.
fn visits_searched(around: Itinerary, goal: Goal) -> List<PlannedStay> {
  from = around.wish.from.day_number()
  first_end = if goal is :earliest(days) { from + days - 1 } else { from }
  List.filled_by(max(around.last_day() - first_end + 1, 0), index => PlannedStay {
    country: around.wish.country,
    arrival: time.Date.from_day_number(if goal == :longest { from } else { from + index }),
    departure: time.Date.from_day_number(first_end + index),
  })
}

// The position of the plan that a limit is listed for, if it's listed. `fits` is that limit's row.
fn plan_to_report(fits: [Bool], best: Int?, goal: Goal) -> Int? {
  offered = best else return fits.find(false)
  better = if goal == :longest { offered + 1 } else { offered - 1 }
  if fits.get(better) == false { better } else { none }
}

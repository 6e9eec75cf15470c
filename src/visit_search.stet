// Finds the best dates for a visit. A visit can fit though a shorter or an earlier one doesn't, so
// every one is tried.
import time
import ./itinerary { Itinerary }
import ./limit { Limit }
import ./many_plans
import ./timeline { Period }
import ./trip { Outcome, PlannedStay, Trip }

// `stays` is the whole plan, with the visit in it.
pub data Offer { visit: PlannedStay, stays: List<PlannedStay> }

// `limited_by` has the limits that stop the next better visit, or if there's no offer, any visit.
pub data Answer { offer: Offer?, limited_by: List<Outcome> }

pub fn search(recorded: [Period], limits: [(Text, Limit)], around: Itinerary) -> Answer {
  visits = visits_searched(around)
  plans = visits.map(visit => around.plan(visit))
  fits = many_plans.which_fit(recorded, plans, limits)
  fits_all = List.filled_by(plans.size, index => fits.all(row => row[index]))
  best = fits_all.find_last_where(it => it)

  var limited_by = List<Outcome>()
  for index, (name, limit) in limits {
    if plan_to_report(fits[index], best) is some(stopped) {
      limited_by.push(Trip(copy recorded, plans[stopped]).outcome(name, limit))
    }
  }

  Answer {
    offer: best.map(index => Offer { visit: visits[index], stays: plans[index] }),
    limited_by,
  }
}

// Each ends a day later than the one before.
fn visits_searched(around: Itinerary) -> List<PlannedStay> {
  from = around.wish.from.day_number()
  List.filled_by(around.last_day() - from + 1, index => PlannedStay {
    country: around.wish.country,
    arrival: around.wish.from,
    departure: time.Date.from_day_number(from + index),
  })
}

// The position of the plan that a limit is listed for, if it's listed. `fits` is that limit's row.
fn plan_to_report(fits: [Bool], best: Int?) -> Int? {
  offered = best else return fits.find(false)
  better = offered + 1
  if fits.get(better) == false { better } else { none }
}

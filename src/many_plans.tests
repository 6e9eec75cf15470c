import ./notation { crossings_of, stay }
import ./small_world {
  Booking, Bookings, Legs, Nights, SmallLimit, limits_of, record_of, stays_from,
}
import ./trip_report { Report }

fn france(max_days: Int) -> (Text, Limit) {
  ("france", Limit { countries: ["FR"], max_days, window: :rolling_days(30), partial_days: :both })
}

test "days before the plans count for as long as they're in the window" {
  recorded = timeline.rebuild(crossings_of("+GB:0 -GB:101 +FR:101 -FR:105 +GB:105"))
  plans: List<List<PlannedStay>> = [[stay("FR", 125, 134)], [stay("FR", 126, 135)]]
  expect which_fit(recorded, plans, [france(9), france(10), france(11)])
    == [[false, false], [false, true], [true, true]]
}

test "a gap in a plan counts the day before the trip" {
  recorded = timeline.rebuild(crossings_of("+GB:0"))
  plans: List<List<PlannedStay>> = [[stay("GB", 100, 100), stay("US", 102, 110)]]
  expect which_fit(recorded, plans, [france(4), france(5)]) == [[false], [true]]
}

data SmallPlan { wait: Nights, first: Booking, rest: Bookings }
type SmallPlans = List<SmallPlan> where it.size <= 4

test "each plan fits a limit that allows its reported peak, and none that allows less" (
  legs: Legs,
  small_plans: SmallPlans,
  small: SmallLimit,
) {
  recorded = record_of(legs)
  last_crossing = recorded[recorded.size - 1].first
  plans = small_plans.map(it => stays_from(last_crossing + it.wait, [it.first] + it.rest))
  (name, limit) = limits_of([small])[0]
  peaks = plans.map(stays => Report(Trip(recorded, stays), [(name, limit)]).limits[0].peak.max)

  allowances = peaks + peaks.filter(peak => peak > 0).map(peak => peak - 1)
  limits = allowances.map(max_days => (name, Limit { ..limit, max_days }))
  expect which_fit(recorded, plans, limits)
    == allowances.map(max_days => peaks.map(peak => peak <= max_days))
}

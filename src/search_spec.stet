// What it means for a plan to fit, which a search decides without making each plan's whole trip.
import ./calendar { Day, distant_future }
import ./counting { Rule }
import ./counting_spec { days_counted }
import ./limit { Limit }
import ./timeline { Period }
import ./trip { PlannedStay, Trip, ended_on, periods_of }
import ./trip_report { Report, every_day_fits, load_on }

// Whether a plan's trip would fit a limit, said without making the trip.
pub spec fn plan_fits(recorded: [Period], stays: [PlannedStay], limit: Limit) -> Bool {
  opaque
  every day: Day {
    if is_day_of(stays, day) {
      load_on(with_plan(recorded, stays), limit, :maximum, day) <= limit.max_days
    }
  }
}

pub spec fn is_day_of(stays: [PlannedStay], day: Int) -> Bool {
  (any stay in stays { stay.arrival.day_number() <= day })
    and any stay in stays { day <= stay.departure.day_number() }
}

pub spec fn with_plan(recorded: [Period], stays: [PlannedStay]) -> [Period] {
  opening = stays.first() else return recorded
  ended_on(recorded, opening.arrival.day_number()) + periods_of(stays)
}

pub proof fn plan_fits_just_if_reported_to(
  recorded: List<Period>,
  stays: List<PlannedStay>,
  limits: List<(Text, Limit)>,
) {
  require not recorded.is_empty()
  claim if Trip(recorded, stays) returns planned and Report(planned, limits) returns report {
    report.fits == every entry in limits { plan_fits(recorded, stays, entry.1) }
  }

  if Trip(recorded, stays) returns planned {
    prove planned.periods == with_plan(recorded, stays)
    prove every day: Day {
      is_day_of(stays, day) == (planned.first <= day <= planned.last)
    }

    prove every entry in limits {
      every_day_fits(planned, entry.1) == plan_fits(recorded, stays, entry.1)
    }
  }
}

// No period of a plan begins before its earliest stay.
proof fn plan_begins_no_earlier(stays: [PlannedStay], day: Int) {
  require every stay in stays { day <= stay.arrival.day_number() }
  decreases stays.size
  claim every period in periods_of(stays) { day <= period.first }

  if stays.size > 0 { plan_begins_no_earlier(stays[..stays.size - 1], day) }
}

// A plan doesn't change how a day counts if that's two days or more before all of its stays.
pub proof fn plan_leaves_past_alone(
  recorded: [Period],
  stays: [PlannedStay],
  rule: Rule,
  first: Int,
  last: Int,
) {
  require recorded.last()?.last == distant_future
  require every stay in stays { last + 2 <= stay.arrival.day_number() }
  decreases last - first + 1
  claim days_counted(with_plan(recorded, stays), rule, :maximum, first, last)
    == days_counted(recorded, rule, :maximum, first, last)

  plan_begins_no_earlier(stays, last + 2)
  if first <= last {
    plan_leaves_past_alone(recorded, stays, rule, first, last - 1)
  }
}

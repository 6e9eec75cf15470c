// A search as she'd do it by hand: she writes out the plan for each pair of dates, and checks it.
import time
import ./itinerary { Wish }
import ./limit { Limit }
import ./notation { stay }
import ./timeline { Period }
import ./trip { PlannedStay, Trip }
import ./trip_report { Outcome, Report }
import ./visit_search { Answer, Goal, Offer }

pub fn plan_for(recorded: [Period], wish: Wish, arrival: Int, departure: Int) -> List<PlannedStay> {
  var stays: List<PlannedStay> = copy wish.before
  if stays.is_empty() {
    :stay(here) = recorded[recorded.size - 1].place else panic("her whereabouts are known")
    stays.push(stay(here, wish.from.day_number(), arrival))
  } else {
    stays[stays.size - 1].departure = time.Date.from_day_number(arrival)
  }

  came_from = stays[stays.size - 1].country
  stays.push(stay(wish.country, arrival, departure))
  if not wish.after.is_empty() and departure < wish.after[0].arrival.day_number() {
    stays.push(stay(wish.then else came_from, departure, wish.after[0].arrival.day_number()))
  }

  stays + wish.after
}

fn may_end_on(wish: Wish, day: Int) -> Bool {
  day <= wish.from.day_number() + 730
    and time.Date.from_day_number(day).year <= 2199
    and (wish.after.is_empty() or day <= wish.after[0].arrival.day_number())
}

// Each visit's arrival and departure, from the best to the worst.
fn choices(wish: Wish, goal: Goal) -> List<(Int, Int)> {
  from = wish.from.day_number()
  visits = List.filled_by(800, n => match goal {
    :longest => (from, from + 799 - n)
    :earliest(days) => (from + n, from + n + days - 1)
  })

  visits.filter(visit => may_end_on(wish, visit.1))
}

pub fn search(recorded: [Period], limits: [(Text, Limit)], wish: Wish, goal: Goal) -> Answer {
  var failures = List<(Int, List<Outcome>)>()  // by departure
  for (arrival, departure) in choices(wish, goal) {
    stays = plan_for(recorded, wish, arrival, departure)
    report = Report(Trip(copy recorded, stays), limits)
    if report.fits {
      offer = Offer { visit: stay(wish.country, arrival, departure), stays }
      return Answer { offer, limited_by: failures.last().map(it => it.1) else [] }
    }

    failures.push((departure, report.limits.filter(it => it.verdict != :fits)))
  }

  entries = failures.sorted_by(it => it.0).flat_map(it => it.1)
  limited_by = limits.filter_map(((name, _)) => copy entries.first_where(it => it.name == name))
  Answer { offer: none, limited_by }
}

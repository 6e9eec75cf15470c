// Puts crossings in the order that they happened. They have no time of day, and a forgotten one may
// be posted months late, so the order within a date is worked out from how they join up.
import ./country { Country }
import ./crossing { Crossing }

// A step is in doubt if it was put last on its date by a guess, so it doesn't show where she was
// afterward.
pub data Step { crossing: Crossing, is_in_doubt: Bool = false }

pub fn Step.leads_to(self, next: Crossing) -> Bool { not @is_in_doubt and @crossing.leads_to(next) }

// The country that she's known to be in after this step.
pub fn Step.location(self) -> Country? {
  if @crossing.kind == :arrival and not @is_in_doubt { @crossing.country } else { none }
}

pub fn steps_of(crossings: [Crossing]) -> List<Step> {
  // The key covers every field, so that the order of posting can't matter.
  sorted = crossings.sorted_by(it => (it.travel_day(), it.country[..], Int(it.kind), it.date))
  days = sorted.chunks_by(it => it.travel_day()).map(same_day => TravelDay(same_day))

  var steps = List<Step>()
  for index, day in days {
    steps.append((copy day).steps(steps.last(), days.get(index + 1)))
  }

  steps
}

// An arrival in a country and a departure from it, on the same date.
type Stop { arrival: Crossing, departure: Crossing }

// One date's crossings. `exits` and `entries` are the departures and arrivals that are left once
// the stops are paired off. If nothing is missing, there's at most one of each.
type TravelDay { exits: List<Crossing> = [], stops: List<Stop> = [], entries: List<Crossing> = [] }

fn TravelDay.new(by_country: [Crossing]) -> TravelDay {
  var day = TravelDay {}
  for crossings in by_country.chunks_by(crossing => crossing.country) {
    arrivals = crossings.filter(crossing => crossing.kind == :arrival)
    departures = crossings.filter(crossing => crossing.kind == :departure)
    pairs = min(arrivals.size, departures.size)
    for i in 0..pairs {
      day.stops.push(Stop { arrival: arrivals[i], departure: departures[i] })
    }

    day.exits.extend(departures[pairs..])
    day.entries.extend(arrivals[pairs..])
  }

  day
}

fn TravelDay.steps(take self, previous: Step?, next: TravelDay?) -> List<Step> {
  origin = if previous is some(step) { step.location() } else { none }
  destination = if next?.exits is some([exit]) { some(exit.country) } else { none }

  @open_round_trip(origin)
  @exits.sort_by(exit => origin != exit.country)
  @entries.sort_by(entry => destination == entry.country)
  crossings = @route(next)

  // If some are missing, she may have ended the date in any country that she entered.
  is_complete = previous is some(step) and step.leads_to(crossings[0]) and joins_up(crossings)
  has_one_ending = @stops.is_empty() and @entries.all(entry => entry.country == @entries[0].country)
  is_confirmed = @entries.any(entry => destination == entry.country)

  var steps = crossings.map(crossing => Step { crossing })
  steps[steps.size - 1].is_in_doubt = not (is_complete or has_one_ending or is_confirmed)
  steps
}

// On a day trip, what looks like a stop in the country that she woke up in is really the first
// departure and the last arrival.
fn TravelDay.open_round_trip(edit self, origin: Country?) {
  if not (@exits.is_empty() and @entries.is_empty()) { return }
  home = @stops.remove(@stops.find_where(stop => origin == stop.arrival.country) else return)
  @exits.push(home.departure)
  @entries.push(home.arrival)
}

// The exits, then the stops, then the entries.
fn TravelDay.route(self, next: TravelDay?) -> List<Crossing> {
  onward = @entries.first()?.country
    else next?.stops.first()?.arrival.country
    else next?.entries.first()?.country
  var crossings = copy @exits, remaining = copy @stops
  while not remaining.is_empty() {
    stop = remaining.remove(choose_stop(remaining, crossings.last()?.country, onward))
    crossings.extend([stop.arrival, stop.departure])
  }

  crossings + @entries
}

// Leaving a country and arriving straight back looks like a gap, so this keeps repeated countries
// apart. It takes the one with the most visits left, and the `onward` country wins a tie, since it
// can't be the last stop.
fn choose_stop(stops: [Stop], just_left: Country?, onward: Country?) -> Int {
  best = stops.find_max_by(stop => {
    country = stop.arrival.country
    visits = stops.count(other => other.arrival.country == country)
    (just_left != country, visits, onward == country)
  })

  best else panic("there's a stop to choose")
}

fn joins_up(crossings: [Crossing]) -> Bool {
  every i in 1..crossings.size { crossings[i - 1].leads_to(crossings[i]) }
}

// Puts crossings in the order that they happened. They have no time of day, and a forgotten one may
// be posted months late, so the order within a date is worked out from how they join up.
import ./country { Country }
import ./crossing { Crossing }

// A date's last step is in doubt if a missing crossing allows another order, in which she spent
// that night somewhere else. A gap then follows it.
pub data Step { crossing: Crossing, is_in_doubt: Bool = false }

pub fn Step.leads_to(self, next: Crossing) -> Bool { not @is_in_doubt and @crossing.leads_to(next) }

// The country that she's known to be in after this step.
pub fn Step.location(self) -> Country? {
  if @crossing.kind == :arrival and not @is_in_doubt { @crossing.country } else { none }
}

pub fn steps_of(crossings: [Crossing]) -> List<Step> {
  // The key covers every field, so that the order of posting can't matter.
  sorted = crossings.sorted_by(it => (it.travel_day(), it.country[..], Int(it.kind), it.date))
  var days = sorted.chunks_by(it => it.travel_day()).map(same_day => TravelDay(same_day))

  // How a day has to begin limits how the one before it can end.
  var onward: Country? = none
  for index in reverse 0..days.size {
    days[index].onward = days[index].entries.first()?.country else onward
    onward = days[index].forced_first_arrival()
  }

  var steps = List<Step>()
  for index, day in days {
    steps.append((copy day).steps(steps.last(), days[index + 1..]))
  }

  steps
}

// An arrival in a country and a departure from it, on the same date.
type Stop { arrival: Crossing, departure: Crossing }

// One date's crossings. `exits` and `entries` are the departures and arrivals that are left once
// the stops are paired off. If nothing is missing, there's at most one of each.
type TravelDay {
  number: Int,
  exits: List<Crossing> = [],
  stops: List<Stop> = [],
  entries: List<Crossing> = [],
  onward: Country? = none,  // the country that has to come after the last stop
}

fn TravelDay.new(by_country: [Crossing]) -> TravelDay {
  var day = TravelDay { number: by_country[0].travel_day() }
  for crossings in by_country.chunks_by(crossing => crossing.country) {
    arrivals = crossings.filter(crossing => crossing.kind == :arrival)
    departures = crossings.filter(crossing => crossing.kind == :departure)
    pairs = min(arrivals.size, departures.size)
    for i in 0..pairs {
      day.stops.push(Stop { arrival: arrivals[i], departure: departures[i] })
    }

    day.exits.extend(departures[pairs..])
    day.entries.extend(arrivals[pairs..])
  }

  day
}

// A country can't follow itself, so one that has over half of the stops must have the first. The
// onward country can't have the last stop, so half of them is enough for it.
fn TravelDay.forced_first_arrival(self) -> Country? {
  if @stops.is_empty() { return @onward }

  for stop in @stops {
    country = stop.arrival.country
    places_open_to_it = if @onward == country { @stops.size - 1 } else { @stops.size }
    if 2 * count_stops_in(@stops, country) > places_open_to_it { return country }
  }

  none
}

fn count_stops_in(stops: [Stop], country: Str) -> Int {
  stops.count(stop => stop.arrival.country == country)
}

fn TravelDay.steps(take self, previous: Step?, later: [TravelDay]) -> List<Step> {
  origin = if previous is some(step) { step.location() } else { none }
  destination = if later.first()?.exits is some([exit]) { some(exit.country) } else { none }

  if origin is some(home) and @is_day_trip(home, later) { @start_and_end_in(home) }
  @exits.sort_by(exit => origin != exit.country)
  @entries.sort_by(entry => destination == entry.country)
  crossings = @route(previous?.crossing.country)

  // If some are missing, she may have ended the date in any country that she entered.
  is_complete = previous is some(step) and step.leads_to(crossings[0]) and joins_up(crossings)
  has_one_ending = @stops.is_empty() and @entries.all(entry => entry.country == @entries[0].country)
  is_confirmed = @entries.any(entry => destination == entry.country)
  is_ending_known = is_complete or has_one_ending or is_confirmed

  // What looks like a journey into tomorrow may be a missing arrival and then a day trip.
  may_have_arrived = crossings[crossings.size - 1].kind == :departure
    and later.first() is some(next)
    and next.has_only_stops()
    and not @journey_could_end(later)

  var steps = crossings.map(crossing => Step { crossing })
  steps[steps.size - 1].is_in_doubt = may_have_arrived or not is_ending_known
  steps
}

fn TravelDay.has_only_stops(self) -> Bool { @exits.is_empty() and @entries.is_empty() }

// A day trip has the same crossings as a day of stops between two overnight journeys, so only the
// later days can tell them apart.
fn TravelDay.is_day_trip(self, home: Str, later: [TravelDay]) -> Bool {
  @has_only_stops() and count_stops_in(@stops, home) > 0 and not @journey_could_end(later)
}

// Whether a journey that's under way tonight would end in an arrival, after any days of stops.
fn TravelDay.journey_could_end(self, later: [TravelDay]) -> Bool {
  for index, day in later {
    if day.number != @number + index + 1 { break }
    if not day.has_only_stops() { return day.exits.is_empty() }
  }

  false
}

// On a day trip, what looks like a stop at home is really the first departure and the last arrival.
fn TravelDay.start_and_end_in(edit self, home: Str) {
  index = @stops.find_where(stop => stop.arrival.country == home) else panic("it's a day trip")
  stop = @stops.remove(index)
  @exits.push(stop.departure)
  @entries.push(stop.arrival)
  @onward = stop.arrival.country
}

// The exits, then the stops, then the entries.
fn TravelDay.route(self, last_country: Country?) -> List<Crossing> {
  var crossings = copy @exits, remaining = copy @stops
  while not remaining.is_empty() {
    just_left = crossings.last()?.country else last_country
    stop = remaining.remove(choose_stop(remaining, just_left, @onward))
    crossings.extend([stop.arrival, stop.departure])
  }

  crossings + @entries
}

// Leaving a country and arriving straight back looks like a gap, so this keeps repeated countries
// apart. It takes the one with the most visits left, and the `onward` country wins a tie, since it
// can't be the last stop.
fn choose_stop(stops: [Stop], just_left: Country?, onward: Country?) -> Int {
  best = stops.find_max_by(stop => {
    country = stop.arrival.country
    (just_left != country, count_stops_in(stops, country), onward == country)
  })

  best else panic("there's a stop to choose")
}

fn joins_up(crossings: [Crossing]) -> Bool {
  every i in 1..crossings.size { crossings[i - 1].leads_to(crossings[i]) }
}

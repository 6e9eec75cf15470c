// A border crossing, as the owner posts it.
import json { Json }
import ./calendar { Day, LocalDate }
import ./country { Country }
import ./local_time { LocalTime }

pub type Kind = arrival | departure

pub data Crossing is Json {
  kind: Kind,
  country: Country,
  date: LocalDate,
  time: LocalTime? = none,

  // It came after a crossing that's dated a day later, as on a flight east over the date line.
  date_went_back: Bool = false,
}

// The day whose crossings this one is put in order with, which is the next if its date went back.
// It's still counted on its own date.
pub fn Crossing.travel_day(self) -> Int {
  @date.day_number() + if @date_went_back { 1 } else { 0 }
}

// When it happened, if it has a time.
pub fn Crossing.moment(self) -> Moment? {
  elapsed = local_time.after_utc_midnight(try @time) else panic("a LocalTime can be read")
  @date.start_of_day() + elapsed
}

// It's none unless both have times.
pub fn Crossing.time_until(self, next: Crossing) -> Duration? { try next.moment() - try @moment() }

// Sorts timed crossings by their moments, with a departure before an arrival at the same one.
pub type TimeKey = (Moment, Bool)

pub fn Crossing.time_key(self) -> TimeKey? { (try @moment(), @kind == :arrival) }

pub fn Kind.opposite(self) -> Kind {
  match self {
    :arrival => :departure
    :departure => :arrival
  }
}

// Whether `next` can come straight after this crossing, with none missing between them.
pub fn Crossing.leads_to(self, next: Crossing) -> Bool {
  // A date can only go back from the next one, so a crossing on that date has to come first.
  if next.date_went_back and @travel_day() < next.travel_day() { return false }

  match @kind {
    :arrival => next.kind == :departure and next.country == @country
    :departure => next.kind == :arrival
      and (is_one_journey(@country, @date.day_number(), next.country, next.date.day_number())
        or @skips_a_date_to(next))
  }
}

// Whether times show a single night's journey that ends two dates later, as one west over the date
// line can.
fn Crossing.skips_a_date_to(self, arrival: Crossing) -> Bool {
  arrival.country != @country
    and arrival.date.day_number() == @date.day_number() + 2
    and @time_until(arrival) is some(elapsed)
    and 0s <= elapsed <= 24h
}

// Whether their dates make a departure and the next arrival the ends of one journey. It may run
// overnight, but a longer one could hide a visit, and so could one that comes back to where it
// began.
pub fn is_one_journey(origin: Str, left: Day, destination: Str, arrived: Day) -> Bool {
  origin != destination and arrived <= left + 1
}

// The fewest crossings that can be missing between two that were posted. `before` is none at the
// start of the record and `after` is none at its end, and a whole record has an arrival at each.
pub fn fewest_missing(before: read Crossing?, after: read Crossing?) -> Int {
  from = before else return if after?.kind == Kind.departure { 1 } else { 0 }
  to = after else return if from.kind == :departure { 1 } else { 0 }
  if from.kind != to.kind {
    return if from.leads_to(to) { 0 } else { 2 }
  }

  // A country can't follow itself, so a whole visit to another is missing too.
  if from.country == to.country { 3 } else { 1 }
}

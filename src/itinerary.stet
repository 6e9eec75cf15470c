// All of a plan but the dates of one visit, which a search is to find.
import json { Json }
import time
import ./calendar { Day, LocalDate }
import ./country { Country }
import ./timeline { Period }
import ./trip { PlannedStay, Refusal, Trip }

// How many days a visit or a booked stay may be from the date that a search starts from.
pub const reach = 730

pub type BookedStays = List<PlannedStay> where it.size <= 100

// A visit that she wants, on or after `from`, and her booked stays on either side of it.
pub data Wish is Json {
  country: Country,
  from: LocalDate,
  before: BookedStays = [],
  after: BookedStays = [],
  then: Country? = none,  // where she waits for the first of `after`
}

pub data WhereaboutsUnknown {}

pub type Itinerary {
  pub readonly wish: Wish,
  earlier: List<PlannedStay>,
  waiting: PlannedStay,  // It runs on until the visit begins.
}

pub fn Itinerary.new(recorded: [Period], take wish: Wish) -> Itinerary {
  require not recorded.is_empty()

  // What's refused with this visit would be with any other.
  day_visit = PlannedStay { country: wish.country, arrival: wish.from, departure: wish.from }
  current = recorded[recorded.size - 1]
  _ = Trip([current], wish.before + [day_visit] + wish.after)
  if wish.before.last() is some(stay) and wish.from < stay.departure { fail Refusal.out_of_order }
  if wish.after.first() is some(stay) and stay.arrival < wish.from { fail Refusal.out_of_order }

  var earlier = copy wish.before
  if earlier.pop() is some(waiting) { return Itinerary { wish, earlier, waiting } }

  :stay(country) = current.place else fail WhereaboutsUnknown {}
  Itinerary { wish, earlier, waiting: PlannedStay { ..day_visit, country } }
}

// The last day that the visit may end on.
pub fn Itinerary.last_day(self) -> Day {
  furthest = min(@wish.from.day_number() + reach, calendar.last_local_day)
  next = @wish.after.first() else return furthest
  min(furthest, next.arrival.day_number())
}

// The whole plan, with a visit that's between `from` and the last day.
pub fn Itinerary.plan(self, visit: PlannedStay) -> List<PlannedStay> {
  require @wish.from <= visit.arrival

  var stays = @earlier + [PlannedStay { ..@waiting, departure: visit.arrival }, visit]
  if @wish.after.first() is some(next) and visit.departure < next.arrival {
    country = @wish.then else @waiting.country
    stays.push(PlannedStay { country, arrival: visit.departure, departure: next.arrival })
  }

  stays + @wish.after
}

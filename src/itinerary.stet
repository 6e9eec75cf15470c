// All of a plan but the dates of one visit, which a search is to find.
import json { Json }
import time
import ./calendar { Day, LocalDate }
import ./country { Country }
import ./refusal
import ./timeline { Period }
import ./trip { PlannedStay, can_follow }

// How many days a visit or a booked stay may be from the date that a search starts from.
pub const reach = 730

pub type BookedStays = List<PlannedStay> where it.size <= 100

// A visit that she wants, on or after `from`, and her booked stays on either side of it.
pub data Wish is Json {
  country: Country,
  from: LocalDate,
  before: BookedStays = [],
  after: BookedStays = [],
  then: Country? = none,  // where she waits for the first of `after`
}

pub type Itinerary {
  pub readonly wish: Wish,
  pub readonly earlier: List<PlannedStay>,
  pub readonly waiting: PlannedStay,  // It runs on until the visit begins.
}
  claim @waiting.departure <= @wish.from

pub fn Itinerary.new(recorded: [Period], take wish: Wish) -> Itinerary {
  require not recorded.is_empty()

  // She waits in the last of `before`, or else where her record leaves her.
  claim if succeeds {
    result.wish == old wish
      and if result.wish.before.is_empty() {
        result.earlier.is_empty()
          and recorded[recorded.size - 1].place == :stay(result.waiting.country)
          and result.waiting.arrival == result.wish.from
      } else {
        result.earlier + [result.waiting] == result.wish.before
      }
  }

  claim if succeeds { result.follows(recorded[recorded.size - 1]) }

  current = recorded[recorded.size - 1]
  refusal.check_search(wish, current)

  var earlier = copy wish.before
  if earlier.pop() is some(waiting) { return Itinerary { wish, earlier, waiting } }

  :stay(country) = current.place else panic("unknown whereabouts were refused")
  waiting = PlannedStay { country, arrival: wish.from, departure: wish.from }
  Itinerary { wish, earlier, waiting }
}

// The last day that the visit may end on.
pub fn Itinerary.last_day(self) -> Day {
  claim every date: LocalDate { @may_end_on(date) == (date.day_number() <= result) }

  furthest = min(@wish.from.day_number() + reach, calendar.last_local_day)
  next = @wish.after.first() else return furthest
  min(furthest, next.arrival.day_number())
}

// The whole plan, with a visit that's between `from` and the last day.
pub fn Itinerary.plan(self, visit: PlannedStay) -> List<PlannedStay> {
  require @wish.from <= visit.arrival
  claim result == @stays_with(visit)

  var stays = @earlier + [PlannedStay { ..@waiting, departure: visit.arrival }, visit]
  if @wish.after.first() is some(next) and visit.departure < next.arrival {
    country = @wish.then else @waiting.country
    stays.push(PlannedStay { country, arrival: visit.departure, departure: next.arrival })
  }

  stays + @wish.after
}

pub spec fn Itinerary.may_end_on(self, date: LocalDate) -> Bool {
  date.day_number() <= @wish.from.day_number() + 730
    and (@wish.after.is_empty() or date <= @wish.after[0].arrival)
}

pub spec fn Itinerary.has_room_for(self, visit: PlannedStay) -> Bool {
  visit.country == @wish.country and @wish.from <= visit.arrival and @may_end_on(visit.departure)
}

pub spec fn Itinerary.stays_with(self, visit: PlannedStay) -> [PlannedStay] {
  if visit.arrival < @wish.from { return [] }
  through_visit = @earlier + [PlannedStay { ..@waiting, departure: visit.arrival }, visit]
  next = @wish.after.first() else return through_visit
  if next.arrival <= visit.departure { return through_visit + @wish.after }

  country = @wish.then else @waiting.country
  through_visit
    + [PlannedStay { country, arrival: visit.departure, departure: next.arrival }]
    + @wish.after
}

// Whether the plan for every visit would be accepted after the record's open period.
pub spec fn Itinerary.follows(self, current: Period) -> Bool {
  every visit: PlannedStay {
    if @has_room_for(visit) { can_follow(@stays_with(visit), current) }
  }
}

// Small records, plans and limits for tests to generate. They have few countries and few days, all
// near New Year, so that they often meet.
import time
import ./counting { PartialDays }
import ./country { Country }
import ./crossing { Crossing, Kind }
import ./limit { Group, Limit }
import ./notation { stay }
import ./timeline { Period }
import ./trip { PlannedStay }

pub type Land = de | fr | gb | us

pub fn Land.code(self) -> Country { @name.upper_ascii() }

pub type Nights = Int where 0 <= it <= 6

// She moves after some nights, and may forget one of the two crossings.
pub data Leg { nights: Nights, to: Land, date_went_back: Bool, forgets: Kind? }
pub type Legs = List<Leg> where it.size <= 4

// She's in Britain until day 350, and then makes these moves. Day 365 is January 1.
pub fn record_of(legs: [Leg]) -> List<Period> {
  var crossings = notation.crossings_of("+GB:-10"), here = Land.gb, day = 350
  for leg in legs {
    day += leg.nights
    if leg.forgets != Kind.departure { crossings.push(crossing_on(day, :departure, here, false)) }
    if leg.date_went_back { day -= 1 }
    here = leg.to
    if leg.forgets != Kind.arrival {
      crossings.push(crossing_on(day, :arrival, here, leg.date_went_back))
    }
  }

  timeline.rebuild(crossings)
}

fn crossing_on(day: Int, kind: Kind, land: Land, date_went_back: Bool) -> Crossing {
  Crossing { kind, country: land.code(), date: time.Date.from_day_number(day), date_went_back }
}

// The nights from one stay to the next, which may go back a date or leave a gap.
pub type Pause = Int where -1 <= it <= 3
pub data Booking { land: Land, nights: Nights, pause: Pause }
pub type Bookings = List<Booking> where it.size <= 3

pub fn stays_from(first: Int, bookings: [Booking]) -> List<PlannedStay> {
  var stays = List<PlannedStay>(), day = first
  for booking in bookings {
    stays.push(stay(booking.land.code(), day, day + booking.nights))
    day += booking.nights + booking.pause
  }

  stays
}

type UpTo<most> = Int where 0 <= it <= most
type Length<longest> = Int where 1 <= it <= longest

// All of a limit but its countries. It's yearly if it has no length.
pub data Terms<most_days, longest> {
  max_days: UpTo<most_days>,
  length: Length<longest>?,
  partial_days: PartialDays,
}

pub fn Terms.limit_on(self, take countries: Group) -> Limit {
  Limit {
    countries,
    max_days: @max_days,
    window: if @length is some(length) { :rolling_days(length) } else { :calendar_year },
    partial_days: @partial_days,
  }
}

pub data SmallLimit { lands: [Land; 2], terms: Terms<14, 24> }
pub type SmallLimits = List<SmallLimit> where it.size <= 3

pub fn limits_of(small: [SmallLimit]) -> List<(Text, Limit)> {
  List.filled_by(small.size, i => {
    ("limit-{i}", small[i].terms.limit_on(small[i].lands.map(land => land.code())))
  })
}

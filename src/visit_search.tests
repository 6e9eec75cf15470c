import ./itinerary { Wish }
import ./plain_search
import ./refusal { Refusal }
import ./small_world {
  Bookings, Land, Leg, Legs, Nights, SmallLimit, SmallLimits, limits_of, record_of, stays_from,
}
import ./trip_report { Report }

type Room = Int where 0 <= it <= 30
type Days = Int where 1 <= it <= 12

// `before` begins `wait` nights after her last crossing. `from` is `slack` nights after that ends,
// and `room` nights before `after`.
data SmallWish {
  land: Land,
  wait: Nights,
  before: Bookings,
  slack: Nights,
  room: Room,
  after: Bookings,
  then: Land?,
}

fn SmallWish.wish(self, last_crossing: Int, more_room: Int = 0) -> Wish {
  before = stays_from(last_crossing + @wait, @before)
  from = (before.last()?.departure.day_number() else last_crossing) + @slack
  Wish {
    country: @land.code(),
    from: time.Date.from_day_number(from),
    before,
    after: stays_from(from + @room + more_room, @after),
    then: @then.map(land => land.code()),
  }
}

fn is_rightly_refused(recorded: [Period], wish: Wish) -> Bool {
  is_unknown = wish.before.is_empty() and recorded[recorded.size - 1].place is :gap(_)
  if is_unknown {
    expect Itinerary(recorded, wish) fails Refusal.whereabouts_unknown
  }

  is_unknown
}

test "a search gives the answer that checking each plan by hand does" (
  legs: Legs,
  small_limits: SmallLimits,
  small_wish: SmallWish,
  days: Days,
) {
  set_time_limit(120s)
  (recorded, limits) = (record_of(legs), limits_of(small_limits))
  wish = small_wish.wish(recorded[recorded.size - 1].first)
  if is_rightly_refused(recorded, wish) { return }

  for goal in [Goal.longest, :earliest(days)] {
    expect search(recorded, limits, Itinerary(recorded, wish), goal)
      == plain_search.search(recorded, limits, wish, goal)
  }
}

// Random limits tend to allow every visit or none, so these allow just what one visit needs.
test "a search agrees with checking each plan by hand, where a visit only just fits" (
  legs: Legs,
  small_limits: [SmallLimit; 3],
  small_wish: SmallWish,
  delay: Room,
  days: Days,
  is_longest: Bool,
) {
  set_time_limit(120s)
  recorded = record_of(legs + [Leg { nights: 2, to: :de, date_went_back: false, forgets: none }])
  (goal, late) = if is_longest { (Goal.longest, 0) } else { (Goal.earliest(days), delay) }
  wish = small_wish.wish(recorded[recorded.size - 1].first, more_room: late + days - 1)
  if is_rightly_refused(recorded, wish) { return }

  arrival = wish.from.day_number() + late
  var limits = limits_of(small_limits)
  stays = plain_search.plan_for(recorded, wish, arrival, arrival + days - 1)
  report = Report(Trip(recorded, stays), limits)
  for index, outcome in report.limits { limits[index].1.max_days = outcome.peak.max }

  answer = search(recorded, limits, Itinerary(recorded, wish), goal)
  expect answer.offer is not none
  expect answer == plain_search.search(recorded, limits, wish, goal)
}

import ./itinerary { WhereaboutsUnknown, Wish }
import ./plain_search
import ./small_world { Bookings, Land, Legs, Nights, SmallLimits, limits_of, record_of, stays_from }

type Room = Int where 0 <= it <= 30
type Days = Int where 1 <= it <= 12

// `before` begins `wait` nights after her last crossing. `from` is `slack` nights after that ends,
// and `room` nights before `after`.
data SmallWish {
  land: Land,
  wait: Nights,
  before: Bookings,
  slack: Nights,
  room: Room,
  after: Bookings,
  then: Land?,
}

fn SmallWish.wish(self, last_crossing: Int) -> Wish {
  before = stays_from(last_crossing + @wait, @before)
  from = (before.last()?.departure.day_number() else last_crossing) + @slack
  Wish {
    country: @land.code(),
    from: time.Date.from_day_number(from),
    before,
    after: stays_from(from + @room, @after),
    then: @then.map(land => land.code()),
  }
}

test "a search gives the answer that checking each plan by hand does" (
  legs: Legs,
  small_limits: SmallLimits,
  small_wish: SmallWish,
  days: Days,
) {
  set_time_limit(120s)
  (recorded, limits) = (record_of(legs), limits_of(small_limits))
  current = recorded[recorded.size - 1]
  wish = small_wish.wish(current.first)
  if wish.before.is_empty() and current.place is :gap(_) {
    expect Itinerary(recorded, wish) fails WhereaboutsUnknown {}
    return
  }

  for goal in [Goal.longest, :earliest(days)] {
    expect search(recorded, limits, Itinerary(recorded, wish), goal)
      == plain_search.search(recorded, limits, wish, goal)
  }
}

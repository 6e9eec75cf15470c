// Why a plan or a search is refused.
import ./itinerary { Wish, reach }
import ./timeline { Period }
import ./trip { PlannedStay, can_follow }

// A request that has several faults is refused for the first of these. The checks below run in this
// order, and a plan that isn't part of a search only gets `check_plan`.
pub type Refusal =
  | out_of_reach(field: Text)
  | then_without_after
  | empty
  | starts_before_last_crossing
  | out_of_order
  | whereabouts_unknown

// These faults of a search don't depend on her record, so they're found before that's read.
pub fn check_fields(wish: Wish) {
  if not is_within_reach(wish.before, wish) { fail Refusal.out_of_reach("before") }
  if not is_within_reach(wish.after, wish) { fail Refusal.out_of_reach("after") }
  if wish.then is not none and wish.after.is_empty() { fail Refusal.then_without_after }
}

fn is_within_reach(stays: [PlannedStay], wish: Wish) -> Bool {
  (first, last) = (wish.from.day_number() - reach, wish.from.day_number() + reach)
  stays.all(stay => first <= stay.arrival.day_number() and stay.departure.day_number() <= last)
}

// `current` is the open period that ends her record.
pub fn check_plan(stays: [PlannedStay], current: Period) {
  claim succeeds == can_follow(stays, current)

  opening = stays.first() else fail Refusal.empty
  if opening.arrival.day_number() < current.first { fail Refusal.starts_before_last_crossing }
  for index in 1..stays.size {
    // The date line can put her back by a day.
    earliest = stays[index - 1].departure.day_number() - 1
    if stays[index].arrival.day_number() < earliest { fail Refusal.out_of_order }
  }
}

pub fn check_search(wish: Wish, current: Period) {
  // What's refused with a visit on `from` alone would be with any other.
  day_visit = PlannedStay { country: wish.country, arrival: wish.from, departure: wish.from }
  check_plan(wish.before + [day_visit] + wish.after, current)

  // The visit's own journeys can't go back a date.
  if wish.before.last() is some(stay) and wish.from < stay.departure { fail Refusal.out_of_order }
  if wish.after.first() is some(stay) and stay.arrival < wish.from { fail Refusal.out_of_order }

  if wish.before.is_empty() and current.place is not :stay(_) { fail Refusal.whereabouts_unknown }
}

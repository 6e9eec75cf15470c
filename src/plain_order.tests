// A slow, plain model of putting crossings in order, which tries every way. It shares no rule with
// the code that it checks.
import time
import ./crossing { Crossing }

// `before` is none at the start of the record, and `after` is none at its end.
pub fn missing_between(before: read Crossing?, after: read Crossing?) -> Int {
  is_same_country = before?.country == after?.country
  lacks_later_date = before is some(from)
    and after is some(to)
    and to.date_went_back
    and from.date.day_number() + (if from.date_went_back { 1 } else { 0 }) <= to.date.day_number()
  match (before?.kind, after?.kind) {
    (none, some(:departure)) | (some(:departure), none) => 1
    (none, _) | (_, none) => 0
    (some(:arrival), some(:departure)) => if is_same_country and not lacks_later_date {
      0
    } else {
      2
    }
    (some(:departure), some(:arrival)) => {
      nights = (after?.date.day_number() else 0) - (before?.date.day_number() else 0)
      is_too_long = nights > 2 or (nights == 2 and not is_within_24_hours(before, after))
      if is_same_country or is_too_long or lacks_later_date { 2 } else { 0 }
    }
    else => if is_same_country { 3 } else { 1 }
  }
}

pub fn missing_in(order: [Crossing]) -> Int {
  var missing = missing_between(order.last(), none)
  for index, crossing in order { missing += missing_between(order.get(index - 1), crossing) }
  missing
}

// Whether all that are on the same day as this crossing have times.
pub fn is_on_timed_day(crossing: Crossing, all: [Crossing]) -> Bool {
  not all.any(it => it.travel_day() == crossing.travel_day() and it.time is none)
}

fn moment_of(crossing: Crossing) -> Moment {
  at = crossing.time else panic("it has a time")
  time.parse("{crossing.date}T{at[..5]}:00{at[5..]}") else panic("that's RFC 3339")
}

fn is_within_24_hours(before: read Crossing?, after: read Crossing?) -> Bool {
  (before is some(from) and from.time is not none)
    and (after is some(to) and to.time is not none)
    and moment_of(from) <= moment_of(to) <= moment_of(from) + 24h
}

pub fn are_duplicates(one: Crossing, other: Crossing) -> Bool {
  if one.time is none or other.time is none { return false }
  one.kind == other.kind and moment_of(one) == moment_of(other)
}

fn is_earlier(one: Crossing, other: Crossing) -> Bool {
  moment_of(one) < moment_of(other)
    or (moment_of(one) == moment_of(other) and one.kind == :departure and other.kind == :arrival)
}

// The crossings with the marks that their times supply, and with no times on a day that lacks one.
pub fn as_read(posted: [Crossing]) -> List<Crossing> {
  if posted.all(it => it.time is none) { return copy posted }  // This saves the largest tests time.
  marked = with_supplied_marks(posted)
  marked.map(it => Crossing {
    ..it,
    time: if is_on_timed_day(it, marked) { it.time } else { none },
  })
}

fn with_supplied_marks(posted: [Crossing]) -> List<Crossing> {
  posted.map(crossing => {
    same_date = posted.filter(it => it.date == crossing.date)
    next_date = posted.filter(it => it.date.day_number() == crossing.date.day_number() + 1)
    signs = same_date.filter(it => it.date_went_back) + next_date.filter(it => it.time is not none)
    is_supplied =
      same_date.all(it => it.time is not none) and signs.any(it => is_earlier(it, crossing))
    Crossing { ..crossing, date_went_back: crossing.date_went_back or is_supplied }
  })
}

// Of the orders that the times allow, every one that has the fewest missing.
pub fn best_orders(crossings: [Crossing]) -> List<List<Crossing>> {
  for allowed in 0..=3 * crossings.size + 1 {
    var found = List<List<Crossing>>(), order = List<Crossing>()
    search(edit order, crossings.sorted_by(it => it.travel_day()), allowed, edit found)
    if not found.is_empty() { return found }
  }

  panic("no step has more than three missing")
}

// Finds each way to finish `order` with no more than `allowed` missing.
fn search(
  edit order: List<Crossing>,
  left: [Crossing],
  allowed: Int,
  edit found: List<List<Crossing>>,
) {
  if left.is_empty() and missing_between(order.last(), none) <= allowed { found.push(order) }

  for index, next in left {
    if next.travel_day() != left[0].travel_day() { break }
    missing = missing_between(order.last(), next)
    if missing > allowed or left[..index].has(next) { continue }
    skips_an_arrival = next.kind == :arrival
      and left.any(it => it.kind == :arrival and it.country == next.country and it.date < next.date)
    is_too_soon = if is_on_timed_day(next, order + left) {
      left.any(it => it.travel_day() == next.travel_day() and is_earlier(it, next))
    } else {
      skips_an_arrival
    }

    if is_too_soon { continue }
    order.push(next)
    search(edit order, left[..index] + left[index + 1..], allowed - missing, edit found)
    _ = order.pop()
  }
}

// Decides which nights to doubt in a stretch of travel days that have no times. Any of the best
// orders may be the real one, so a night is believed only if they all agree on it. A gap may hide
// more than the fewest crossings, so next to one it also has to be plain from the day itself.
import ./best_order { BestOrder }
import ./country { Country }
import ./crossing { Crossing, Kind }
import ./travel_order { Step }

// The first night is the one before the stretch, so it follows none of these steps.
pub data Judged { is_first_night_in_doubt: Bool, steps: List<Step> }

// `day_after` is the timed day that follows the stretch, and is empty at the end of the record.
pub fn judge(order: BestOrder, day_after: [Crossing]) -> Judged {
  believed = believed_nights(order, day_after)
  var steps = List<Step>()
  for index, day in order.days {
    steps.append(steps_of(day, believed[index], believed[index + 1]))
  }

  Judged { is_first_night_in_doubt: not believed[0], steps }
}

// Day n lies between nights n and n + 1. Either end of a day that isn't settled may really be a
// part of a stop in the middle of it, so doubt spreads forward from a gap, and then back.
fn believed_nights(order: BestOrder, day_after: [Crossing]) -> List<Bool> {
  var believed = copy order.agreed_nights
  for index, day in order.days {
    next = day_following(order, index, day_after)
    if not is_settled(day, believed[index]) and not has_plain_ending(day, next) {
      believed[index + 1] = false
    }
  }

  for index, day in reverse order.days {
    next = day_following(order, index, day_after)
    if not has_plain_beginning(day, believed[index + 1], next) { believed[index] = false }
  }

  believed
}

fn day_following(order: BestOrder, index: Int, day_after: [Crossing]) -> [Crossing] {
  if index + 1 < order.days.size { order.days[index + 1][..] } else { day_after }
}

// If the date went back, there can be a night within the day too. Beside a gap, the crossings on
// each side of it may really be from two visits.
fn steps_of(day: [Crossing], is_beginning_known: Bool, is_ending_known: Bool) -> List<Step> {
  touches_gap = not is_settled(day, is_beginning_known) or not is_ending_known
  List.filled_by(day.size, index => {
    crossing = day[index]
    next = day.get(index + 1) else return Step { crossing, is_in_doubt: not is_ending_known }
    Step {
      crossing,
      is_in_doubt: touches_gap and crossing.kind == :arrival and crossing.date != next.date,
    }
  })
}

fn joins_up(day: [Crossing]) -> Bool {
  every i in 1..day.size { day[i - 1].leads_to(day[i]) }
}

// Whether a day joins up from a known beginning, so that its crossings settle where it ended.
fn is_settled(day: [Crossing], is_beginning_known: Bool) -> Bool {
  is_beginning_known and joins_up(day)
}

// Whether the day has only one way to end, or the next day's departure confirms where it did.
fn has_plain_ending(day: [Crossing], next: [Crossing]) -> Bool {
  last = day[day.size - 1]
  if last.kind == :departure { return day.all(crossing => crossing.kind == :departure) }

  // She arrived nowhere else and didn't leave there, or left only to come straight back.
  has_one_ending = day.all(it => (it.kind == :arrival) == (it.country == last.country))
    or (day.size == 2 and day[0].kind == :departure)
  is_confirmed = countries_with_spare(day, :arrival).has(last.country)
    and countries_with_spare(next, :departure) == [last.country]
  has_one_ending or is_confirmed
}

// Whether the day's own crossings show how it began.
fn has_plain_beginning(day: [Crossing], is_ending_known: Bool, next: [Crossing]) -> Bool {
  first = day[0]
  left = countries_with_spare(day, :departure)
  has_only_stops = left.is_empty() and countries_with_spare(day, :arrival).is_empty()

  // A day trip has the same crossings as a day of stops between two overnight journeys.
  may_be_either = has_only_stops and not is_ending_known
  if first.kind == :arrival { return joins_up(day) and not may_be_either }
  if may_be_either and next.first()?.travel_day() == first.travel_day() + 1 { return false }
  has_only_stops or left.has(first.country)
}

// The countries that have more crossings of this kind than of the other, which can't all be stops.
fn countries_with_spare(day: [Crossing], kind: Kind) -> List<Country> {
  var balance = Map<Country, Int>()
  for crossing in day {
    balance.get_or_insert(crossing.country, 0) += if crossing.kind == kind { 1 } else { -1 }
  }

  balance.filter_map((country, spare) => if spare > 0 { some(country) } else { none })
}

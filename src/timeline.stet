// Rebuilds the owner's stays from her crossings, and finds the gaps where some are missing.
import json { Json }
import ./calendar { Day, distant_future, distant_past }
import ./country { Country }
import ./crossing { Crossing, Kind }

// A crossing that must have happened, though its country may not be known.
pub data Missing { kind: Kind, country: Country? }
pub Missing is Json { writes_null = true }

// In a gap she may have been anywhere.
pub type Place = stay(Country) | gap(List<Missing>)

// A period begins partway through its first day and ends partway through its last, so neighbors
// usually share a date. A journey between two countries belongs to no period.
pub data Period { place: Place, first: Day, last: Day }

pub fn rebuild(crossings: [Crossing]) -> List<Period> {
  var periods = List<Period>()
  var previous: Crossing? = none
  for next in crossings.sorted_by(crossing => crossing.date) {
    periods.append(periods_between(previous, next))
    previous = next
  }

  periods + periods_between(previous, none)
}

// Whether a departure and the next arrival are the two ends of one journey. It may run overnight,
// but a longer one could hide a visit, and so could one that comes back to where it began.
pub fn is_one_journey(origin: Str, left: Day, destination: Str, arrived: Day) -> Bool {
  origin != destination and arrived <= left + 1
}

// `before` is none at the start of the record, and `after` is none at its end.
fn periods_between(before: Crossing?, after: Crossing?) -> List<Period> {
  from = before else return gap_between(before, after)
  first = from.date.day_number()
  last = after?.date.day_number() else distant_future

  match from.kind {
    :arrival => if after is none or after is some(to) and to.is_departure_from(from.country) {
      return [Period { place: :stay(from.country), first, last }]
    }
    :departure => if after is some(to) and to.kind == :arrival {
      if is_one_journey(from.country, first, to.country, last) { return [] }
    }
  }

  gap_between(before, after)
}

// A crossing that has lost its partner still shows where she was on its own date, so the gap comes
// with a stay of that one date on either side.
fn gap_between(before: Crossing?, after: Crossing?) -> List<Period> {
  first = before?.date.day_number() else distant_past
  last = after?.date.day_number() else distant_future
  entered = if before?.kind == Kind.arrival { before?.country } else { none }
  left = if after?.kind == Kind.departure { after?.country } else { none }

  var missing = List<Missing>()
  if before is some(from) {
    missing.push(Missing { kind: from.kind.opposite(), country: entered })
  }

  if after is some(to) {
    missing.push(Missing { kind: to.kind.opposite(), country: left })
  }

  // Between two crossings of the same kind, only the one whose country is known has to be missing.
  if before?.kind == after?.kind or before is none {
    missing.retain(crossing => crossing.country is not none)
  }

  var periods = List<Period>()
  if entered is some(country) {
    periods.push(Period { place: :stay(country), first, last: first })
  }

  periods.push(Period { place: :gap(missing), first, last })
  if left is some(country) {
    periods.push(Period { place: :stay(country), first: last, last })
  }

  periods
}

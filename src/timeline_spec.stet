// What the stays and gaps have to say about each two neighboring crossings, once they're in order.
// timeline.stet is proved to agree with this.
import ./calendar { distant_future, distant_past }
import ./crossing { Crossing }
import ./timeline { Period }
import ./travel_order { Step }

// The time from one crossing to the next is all in a gap, unless they join up beyond doubt as a
// stay, a border or a night's journey. That goes for the time before the first and after the last
// too.
pub spec fn accounts_for(periods: [Period], before: Step?, after: Crossing?) -> Bool {
  first = before?.crossing.date.day_number() else distant_past
  last = after?.date.day_number() else distant_future
  (is_journey(before, after) and not skips_a_night(before, after)) or any period in periods {
    is_explained = match period.place {
      :stay(country) => is_stay(before, after) and before?.crossing.country == country
      :border(_) => is_border(period, before, after)
      :gap(_) => true
    }

    is_explained and period.first <= min(first, last) and max(first, last) <= period.last
  }
}

spec fn is_stay(before: Step?, after: Crossing?) -> Bool {
  step = before else return false
  not step.is_in_doubt
    and step.crossing.kind == :arrival
    and if after is some(next) {
      next.kind == :departure and next.country == step.crossing.country
    } else {
      true
    }
}

spec fn is_journey(before: Step?, after: Crossing?) -> Bool {
  step = before else return false
  next = after else return false
  dates_apart = next.date.day_number() - step.crossing.date.day_number()
  is_within_24_hours = step.crossing.moment() is some(left)
    and next.moment() is some(arrived)
    and left <= arrived <= left + 24h
  not step.is_in_doubt
    and step.crossing.kind == :departure
    and next.kind == :arrival
    and (dates_apart <= 1 or (dates_apart == 2 and is_within_24_hours))
}

// Whether they're at the same moment, though the second is on the next date.
spec fn skips_a_night(before: Step?, after: Crossing?) -> Bool {
  from = before?.crossing else return false
  to = after else return false
  from.moment() is not none
    and to.moment() == from.moment()
    and to.date.day_number() == from.date.day_number() + 1
}

spec fn is_border(period: Period, before: Step?, after: Crossing?) -> Bool {
  :border(border) = period.place else return false
  is_journey(before, after)
    and skips_a_night(before, after)
    and (before?.crossing.country == border.from and after?.country == border.to)
    and (before?.crossing.date.day_number() == period.first and period.last == period.first + 1)
}

spec fn runs_between(period: Period, arrival: Crossing?, departure: Crossing?) -> Bool {
  from = arrival else return false
  (one, other) = (from.date.day_number(), departure?.date.day_number() else distant_future)
  period == Period { place: :stay(from.country), first: min(one, other), last: max(one, other) }
}

spec fn is_date_of(period: Period, crossing: Crossing?) -> Bool {
  runs_between(period, crossing, crossing)
}

// Whether a period is a gap, or a border or a stay that these crossings show. A stay runs from its
// arrival to its departure, or is just one crossing's date.
pub spec fn is_shown_by(period: Period, before: Step?, after: Crossing?) -> Bool {
  period.place is :gap(_)
    or is_border(period, before, after)
    or (is_stay(before, after) and runs_between(period, before?.crossing, after))
    or is_date_of(period, before?.crossing)
    or is_date_of(period, after)
}

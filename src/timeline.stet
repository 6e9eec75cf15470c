// Rebuilds the owner's stays from her crossings, and finds the gaps where some are missing.
import json { Json }
import ./calendar { Day, distant_future, distant_past }
import ./country { Country }
import ./crossing { Crossing, Kind }
import ./marks
import ./timeline_spec { accounts_for, is_shown_by }
import ./travel_order { Step }

// A crossing that must have happened, though its country may not be known.
pub data Missing { kind: Kind, country: Country? }
pub Missing is Json { writes_null = true }

// She stepped from one country into another where it was already the next date.
pub data Border { from: Country, to: Country } where from != to

// In a gap she may have been anywhere.
pub type Place = stay(Country) | border(Border) | gap(List<Missing>)

// A period begins partway through its first day and ends partway through its last, so neighbors
// usually share a date. A journey between two countries belongs to no period, unless it takes no
// time and ends on the next date. That's a border, and it holds the midnight between the two.
pub data Period { place: Place, first: Day, last: Day }

// A forgotten crossing may have taken her back a date, so a gap can reach a day beyond each end.
pub fn Period.earliest_day(self) -> Int {
  if @place is :gap(_) { @first - 1 } else { @first }
}

pub fn Period.latest_day(self) -> Int {
  if @place is :gap(_) { @last + 1 } else { @last }
}

// The local date can go back between two crossings, so their days may come in either order.
fn Period.between(take place: Place, one: Day, other: Day) -> Period {
  Period { place, first: min(one, other), last: max(one, other) }
}

pub fn rebuild(crossings: [Crossing]) -> List<Period> {
  periods_of(travel_order.steps_of(crossings))
}

pub proof fn order_of_posting_is_ignored(one: [Crossing], other: [Crossing]) {
  require is_permutation(one, other)
  claim if rebuild(one) returns periods and rebuild(other) returns others { periods == others }

  travel_order.steps_ignore_order_of_posting(one, other)
}

pub proof fn supplied_marks_can_be_left_out(fewer: [Crossing], all: [Crossing]) {
  require marks.lacks_only_supplied_marks(fewer, all)
  claim if rebuild(fewer) returns periods and rebuild(all) returns others { periods == others }

  marks.can_be_left_out(fewer, all)
}

fn periods_of(steps: [Step]) -> List<Period> {
  claim every i in 0..steps.size + 1 {
    accounts_for(result, steps.get(i - 1), steps.get(i)?.crossing)
  }

  claim every period in result {
    any i in 0..steps.size + 1 {
      is_shown_by(period, steps.get(i - 1), steps.get(i)?.crossing)
    }
  }

  var periods = List<Period>()
  var previous: Step? = none
  for done, step in steps {
    invariant previous == steps.get(done - 1)
    invariant every i in 0..done { accounts_for(periods, steps.get(i - 1), steps[i].crossing) }
    invariant every period in periods {
      any i in 0..done { is_shown_by(period, steps.get(i - 1), steps[i].crossing) }
    }

    periods.append(periods_between(previous, step.crossing))
    previous = step
  }

  periods + periods_between(previous, none)
}

// `before` is none at the start of the record, and `after` is none at its end.
fn periods_between(before: Step?, after: Crossing?) -> List<Period> {
  claim accounts_for(result, before, after)
  claim every period in result { is_shown_by(period, before, after) }

  step = before else return gap_and_its_ends(none, after)
  is_joined = if after is some(next) { step.leads_to(next) } else { step.location() is not none }
  if not is_joined { return gap_and_its_ends(step.crossing, after) }

  from = step.crossing
  if from.kind == :departure and after is some(arrival) { return journey_between(from, arrival) }

  last = after?.date.day_number() else distant_future
  [Period.between(:stay(from.country), from.date.day_number(), last)]
}

fn journey_between(departure: Crossing, arrival: Crossing) -> List<Period> {
  (first, last) = (departure.date.day_number(), arrival.date.day_number())
  if last != first + 1 or departure.time_until(arrival) != 0s { return [] }
  [Period { place: :border(Border { from: departure.country, to: arrival.country }), first, last }]
}

// A crossing that has lost its partner still shows where she was on its own date, so the gap comes
// with a stay of that one date on either side.
fn gap_and_its_ends(before: Crossing?, after: Crossing?) -> List<Period> {
  var periods = List<Period>()
  if before is some(from) and from.kind == :arrival { periods.push(stay_on_date_of(from)) }
  periods.push(gap_between(before, after))
  if after is some(to) and to.kind == :departure { periods.push(stay_on_date_of(to)) }
  periods
}

fn stay_on_date_of(crossing: Crossing) -> Period {
  day = crossing.date.day_number()
  Period { place: :stay(crossing.country), first: day, last: day }
}

fn gap_between(before: Crossing?, after: Crossing?) -> Period {
  first = before?.date.day_number() else distant_past
  last = after?.date.day_number() else distant_future

  // If the date went back, she had already seen the next one.
  end = if after?.date_went_back == true { last + 1 } else { last }
  missing = missing_between(before, after)
  Period { place: :gap(missing), first: min(first, last), last: max(first, end) }
}

fn missing_between(before: Crossing?, after: Crossing?) -> List<Missing> {
  entered = if before?.kind == Kind.arrival { before?.country } else { none }
  left = if after?.kind == Kind.departure { after?.country } else { none }

  var missing = List<Missing>()
  if before is some(from) {
    missing.push(Missing { kind: from.kind.opposite(), country: entered })
  }

  if after is some(to) {
    missing.push(Missing { kind: to.kind.opposite(), country: left })
  }

  // Between two crossings of the same kind, only the one whose country is known has to be missing.
  if before?.kind == after?.kind or before is none {
    missing.retain(crossing => crossing.country is not none)
  }

  missing
}

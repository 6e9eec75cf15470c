// Counts the dates that she spent in a set of countries. Each date is marked as counting or not,
// and the marks are added up, so no date can count twice. Periods come in the order she lived them.
import ./counting_spec {
  broke_off, days_counted, spans, was_elsewhere, went_out, went_out_and_back,
}
import ./country { Country }
import ./timeline { Period, Place }

// The minimum has her spend every gap outside the countries, and the maximum inside them.
pub type Bound = minimum | maximum

pub data Count { min: Int, max: Int }

// Which days count when only a part of them is spent in the limit's countries.
pub type PartialDays =
  | both       // Any part of a day counts.
  | arrival    // A day counts if she's there when it ends.
  | departure  // A day counts if she's there when it begins.
  | neither    // Only whole days count.

// What makes a date count.
pub data Rule { countries: Set<Country>, partial_days: PartialDays }

pub fn count(periods: [Period], rule: Rule, first: Int, last: Int) -> Count {
  require first <= last
  claim result.min == days_counted(periods, rule, :minimum, first, last)
  claim result.max == days_counted(periods, rule, :maximum, first, last)

  Count {
    min: running_totals(periods, rule, :minimum, first, last)[last - first + 1],
    max: running_totals(periods, rule, :maximum, first, last)[last - first + 1],
  }
}

// Item n is how many of the n days from `first` on count.
pub fn running_totals(
  periods: [Period],
  rule: Rule,
  bound: Bound,
  first: Int,
  last: Int,
) -> List<Int> {
  require first <= last
  claim result.size == last - first + 2
  claim every n, total in result {
    total == days_counted(periods, rule, bound, first, first + n - 1)
  }

  totals_of(presence_by_day(periods, rule, bound, first, last), rule.partial_days)
}

// The days from `first` to `last` with some periods marked on them. They can be counted along with
// other periods many times over, without going through these again.
pub type MarkedDays {
  pub readonly periods: [Period],
  pub readonly rule: Rule,
  pub readonly bound: Bound,
  pub readonly first: Int,
  pub readonly last: Int,
  days: List<Presence>,
}
  claim @days.size == @last - @first + 1
  claim every i, presence in @days { describes(presence, @periods, @rule, @bound, @first + i) }

pub fn MarkedDays.new(
  periods: [Period],
  take rule: Rule,
  bound: Bound,
  first: Int,
  last: Int,
) -> MarkedDays {
  require first <= last

  days = presence_by_day(periods, rule, bound, first, last)
  MarkedDays { periods, rule, bound, first, last, days }
}

// The `running_totals` of its own periods followed by `added`.
pub fn MarkedDays.running_totals_with(self, added: [Period]) -> List<Int> {
  claim result.size == @last - @first + 2
  claim every n, total in result {
    total == days_counted(@periods + added, @rule, @bound, @first, @first + n - 1)
  }

  var days = copy @days
  for done, period in added {
    invariant every i, presence in days {
      describes(presence, @periods + added[..done], @rule, @bound, @first + i)
    }

    mark(edit days, @first, period, @rule.side_of(period.place, @bound))
  }

  totals_of(days, @rule.partial_days)
}

fn totals_of(days: [Presence], partial_days: PartialDays) -> List<Int> {
  var totals: List<Int> = [0]
  for index, presence in days {
    totals.push(totals[index] + if presence.counts(partial_days) { 1 } else { 0 })
  }

  totals
}

// When she was in a rule's countries on one date, and whether she was anywhere else too.
type Presence {
  at_all: Bool = false,
  at_start: Bool = false,
  at_end: Bool = false,
  without_crossing: Bool = false,
  also_elsewhere: Bool = false,

  // The stages of a trip out and back, to a place where it may be another date.
  has_left: Bool = false,
  is_out: Bool = false,
  came_back: Bool = false,
}

fn Presence.counts(self, partial_days: PartialDays) -> Bool {
  match partial_days {
    :both => @at_all
    :arrival => @at_end
    :departure => @at_start
    :neither =>
      @without_crossing or (@at_start and @at_end and not @also_elsewhere and not @came_back)
  }
}

spec fn describes(
  presence: Presence,
  periods: [Period],
  rule: Rule,
  bound: Bound,
  day: Int,
) -> Bool {
  presence.at_all == spans(periods, rule, bound, day, day)
    and presence.at_start == spans(periods, rule, bound, day - 1, day)
    and presence.at_end == spans(periods, rule, bound, day, day + 1)
    and presence.without_crossing == spans(periods, rule, bound, day - 1, day + 1)
    and presence.also_elsewhere == was_elsewhere(periods, rule, bound, day)
    and presence.has_left
      == (any left in 0..periods.size { broke_off(periods, rule, bound, day, left, periods.size) })
    and presence.is_out == went_out(periods, rule, bound, day, periods.size)
    and presence.came_back == went_out_and_back(periods, rule, bound, day)
}

fn presence_by_day(
  periods: [Period],
  rule: Rule,
  bound: Bound,
  first: Int,
  last: Int,
) -> List<Presence> {
  require first <= last
  claim result.size == last - first + 1
  claim every i, presence in result { describes(presence, periods, rule, bound, first + i) }

  var days = List.filled(last - first + 1, Presence {})
  for done, period in periods {
    invariant every i, presence in days {
      describes(presence, periods[..done], rule, bound, first + i)
    }

    mark(edit days, first, period, rule.side_of(period.place, bound))
  }

  days
}

// Adds a period to the days that it bears on. `days[0]` is the day `first`.
fn mark(edit days: List<Presence>, first: Int, period: Period, side: Side) {
  claim days.size == (old days).size
  claim every i, before in old days {
    day = first + i
    is_near = period.earliest_day() - side.reach() <= day <= period.latest_day() + side.reach()
    days[i] == if is_near { before.with_period(period, side, day) } else { before }
  }

  start = max(period.earliest_day() - side.reach() - first, 0)
  end = min(period.latest_day() + side.reach() - first + 1, days.size)
  for index in start..end {
    days[index] = days[index].with_period(period, side, first + index)
  }
}

fn Presence.with_period(self, period: Period, side: Side, day: Int) -> Presence {
  match side {
    :inside => Presence {
      ..self,
      at_all: true,
      at_start: @at_start or period.earliest_day() < day,
      at_end: @at_end or day < period.latest_day(),
      without_crossing: @without_crossing or period.earliest_day() < day < period.latest_day(),
      has_left: period.place is :stay(_) and period.last == day,
      is_out: false,
      came_back: @came_back or (@is_out and period.place is :stay(_) and period.first == day),
    }
    :outside => Presence {
      ..self,
      also_elsewhere: @also_elsewhere or period.earliest_day() <= day <= period.latest_day(),
      is_out: @has_left,
    }
    :edge => self
  }
}

// Where a period is, as seen from a rule's countries. A border that isn't between two of them is
// only an edge, since she spends no time there.
type Side = inside | outside | edge

// While she's outside, it may be the date before or after in the country that she left.
fn Side.reach(self) -> Int {
  if self == :outside { 1 } else { 0 }
}

fn Rule.side_of(self, place: Place, bound: Bound) -> Side {
  match place {
    :stay(country) => if @countries.has(country) { :inside } else { :outside }
    :border(it) => if @countries.has(it.from) and @countries.has(it.to) { :inside } else { :edge }
    :gap(_) => if bound == :maximum { :inside } else { :outside }
  }
}

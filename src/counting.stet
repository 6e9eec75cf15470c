// Counts the dates that she spent in a set of countries. Each date is judged to count or not, and
// those that do are added up, so no date can count twice. Periods come in the order she lived them.
import ./counting_spec {
  days_counted, has_left, outing_goes_on, spans, was_elsewhere, went_out, went_out_and_back,
}
import ./country { Country }
import ./timeline { Period, Place }

// The minimum has her spend every gap outside the countries, and the maximum inside them.
pub type Bound = minimum | maximum

pub data Count { min: Int, max: Int }

// Which days count when only a part of them is spent in the limit's countries.
pub type PartialDays =
  | both       // Any part of a day counts.
  | arrival    // A day counts if she's there when it ends.
  | departure  // A day counts if she's there when it begins.
  | neither    // Only whole days count.

// What makes a date count.
pub data Rule { countries: Set<Country>, partial_days: PartialDays }

pub fn count(periods: [Period], rule: Rule, first: Int, last: Int) -> Count {
  require first <= last
  claim result.min == days_counted(periods, rule, :minimum, first, last)
  claim result.max == days_counted(periods, rule, :maximum, first, last)

  Count {
    min: running_totals(periods, rule, :minimum, first, last)[last - first + 1],
    max: running_totals(periods, rule, :maximum, first, last)[last - first + 1],
  }
}

// Item n is how many of the n days from `first` on count.
pub fn running_totals(
  periods: [Period],
  rule: Rule,
  bound: Bound,
  first: Int,
  last: Int,
) -> List<Int> {
  require first <= last
  claim result.size == last - first + 2
  claim every n, total in result {
    total == days_counted(periods, rule, bound, first, first + n - 1)
  }

  totals_of(presence_by_day(periods, rule, bound, first, last), rule.partial_days)
}

// The days from `first` to `last` with some periods entered on them. They can be counted along with
// other periods many times over, without going through these again.
pub type Ledger {
  pub readonly periods: [Period],
  pub readonly rule: Rule,
  pub readonly bound: Bound,
  pub readonly first: Int,
  pub readonly last: Int,
  days: List<Presence>,
}
  claim @days.size == @last - @first + 1
  claim every i, presence in @days { describes(presence, @periods, @rule, @bound, @first + i) }

pub fn Ledger.new(
  periods: [Period],
  take rule: Rule,
  bound: Bound,
  first: Int,
  last: Int,
) -> Ledger {
  require first <= last

  days = presence_by_day(periods, rule, bound, first, last)
  Ledger { periods, rule, bound, first, last, days }
}

// The `running_totals` of its own periods followed by `added`.
pub fn Ledger.running_totals_with(self, added: [Period]) -> List<Int> {
  claim result.size == @last - @first + 2
  claim every n, total in result {
    total == days_counted(@periods + added, @rule, @bound, @first, @first + n - 1)
  }

  var days = copy @days
  enter_periods(edit days, @first, added, @rule, @bound, proof_only(@periods))
  totals_of(days, @rule.partial_days)
}

fn totals_of(days: [Presence], partial_days: PartialDays) -> List<Int> {
  var totals = List.filled(days.size + 1, 0)
  for index, presence in days {
    totals[index + 1] = totals[index] + if presence.counts(partial_days) { 1 } else { 0 }
  }

  totals
}

// When she was in a rule's countries on one date, and whether she was anywhere else too.
type Presence {
  at_all: Bool = false,
  at_start: Bool = false,
  at_end: Bool = false,
  without_crossing: Bool = false,
  also_elsewhere: Bool = false,
  outing: Outing = :not_begun,
}

// How far she has got with going out of the countries and back on one date. It may be another date
// where she goes, so `also_elsewhere` can miss that.
type Outing =
  | not_begun  // She hasn't left on this date, or has only moved from one of them to another.
  | left       // She has left one of them on this date.
  | away       // She has since been somewhere else.
  | came_back  // She then arrived in one of them on this date again.

fn Presence.counts(self, partial_days: PartialDays) -> Bool {
  match partial_days {
    :both => @at_all
    :arrival => @at_end
    :departure => @at_start
    :neither =>
      @without_crossing or (@at_start and @at_end and not @also_elsewhere and @outing != :came_back)
  }
}

spec fn describes(
  presence: Presence,
  periods: [Period],
  rule: Rule,
  bound: Bound,
  day: Int,
) -> Bool {
  presence.at_all == spans(periods, rule, bound, day, day)
    and presence.at_start == spans(periods, rule, bound, day - 1, day)
    and presence.at_end == spans(periods, rule, bound, day, day + 1)
    and presence.without_crossing == spans(periods, rule, bound, day - 1, day + 1)
    and presence.also_elsewhere == was_elsewhere(periods, rule, bound, day)
    and presence.outing == outing_on(periods, rule, bound, day)
}

spec fn outing_on(periods: [Period], rule: Rule, bound: Bound, day: Int) -> Outing {
  opaque
  if went_out_and_back(periods, rule, bound, day) { return :came_back }
  if went_out(periods, rule, bound, day, periods.size) { return :away }
  if has_left(periods, rule, bound, day) { :left } else { :not_begun }
}

fn presence_by_day(
  periods: [Period],
  rule: Rule,
  bound: Bound,
  first: Int,
  last: Int,
) -> List<Presence> {
  require first <= last
  claim result.size == last - first + 1
  claim every i, presence in result { describes(presence, periods, rule, bound, first + i) }

  var days = List.filled(last - first + 1, Presence {})
  enter_periods(edit days, first, periods, rule, bound, proof_only(periods[..0]))
  days
}

// Adds periods to days that have the `earlier` ones already.
fn enter_periods(
  edit days: List<Presence>,
  first: Int,
  periods: [Period],
  rule: Rule,
  bound: Bound,
  earlier: ProofOnly<[Period]>,
) {
  proved require every i, presence in days { describes(presence, earlier, rule, bound, first + i) }
  claim days.size == (old days).size
  claim every i, presence in days {
    describes(presence, earlier + periods, rule, bound, first + i)
  }

  for done, period in periods {
    invariant every i, presence in days {
      describes(presence, earlier + periods[..done], rule, bound, first + i)
    }

    side = rule.side_of(period.place, bound)
    prove every i, presence in days {
      presence.after(period, side, first + i).outing
        == outing_on(earlier + periods[..done] + [period], rule, bound, first + i)
    } by {
      outing_is_followed(presence, earlier + periods[..done], period, rule, bound, first + i)
    }

    prove earlier + periods[..done + 1] == earlier + periods[..done] + [period]
    enter_period(edit days, first, period, side)
  }
}

spec fn Presence.after(self, period: Period, side: Side, day: Int) -> Presence {
  is_near = period.earliest_day() - side.margin() <= day <= period.latest_day() + side.margin()
  match side {
    :inside if is_near => @with_time_inside(period, day)
    :outside if is_near => @with_time_outside(period, day)
    else => self
  }
}

proof fn outing_is_followed(
  presence: Presence,
  earlier: [Period],
  period: Period,
  rule: Rule,
  bound: Bound,
  day: Int,
) {
  require presence.outing == outing_on(earlier, rule, bound, day)
  claim presence.after(period, rule.side_of(period.place, bound), day).outing
    == outing_on(earlier + [period], rule, bound, day)

  // This says what the new period does to each stage, which is what the code does too.
  outing_goes_on(earlier, period, rule, bound, day)
}

// Adds a period to the days that it bears on. `days[0]` is the day `first`.
fn enter_period(edit days: List<Presence>, first: Int, period: Period, side: Side) {
  claim days.size == (old days).size
  claim every i, before in old days { days[i] == before.after(period, side, first + i) }

  start = max(period.earliest_day() - side.margin() - first, 0)
  end = min(period.latest_day() + side.margin() - first + 1, days.size)

  // A search spends most of its time here, so each side has its own loop.
  match side {
    :inside => for i in start..end { days[i] = days[i].with_time_inside(period, first + i) }
    :outside => for i in start..end { days[i] = days[i].with_time_outside(period, first + i) }
    :edge => {}
  }
}

inline fn Presence.with_time_inside(self, period: Period, day: Int) -> Presence {
  Presence {
    ..self,
    at_all: true,
    at_start: @at_start or period.earliest_day() < day,
    at_end: @at_end or day < period.latest_day(),
    without_crossing: @without_crossing or period.earliest_day() < day < period.latest_day(),
    outing: @outing.after_time_inside(period, day),
  }
}

inline fn Presence.with_time_outside(self, period: Period, day: Int) -> Presence {
  Presence {
    ..self,
    also_elsewhere: @also_elsewhere or period.earliest_day() <= day <= period.latest_day(),
    outing: if @outing == :left { :away } else { @outing },
  }
}

// Only a stay begins with an arrival or ends with a departure. Any other time in the countries on
// this date calls off an outing, since she was no longer away. One that she finished still stands.
inline fn Outing.after_time_inside(self, period: Period, day: Int) -> Outing {
  if self == :came_back { return :came_back }
  if period.first == day and self == :away and period.place is :stay(_) { return :came_back }
  if period.last == day and period.place is :stay(_) { :left } else { :not_begun }
}

// Where a period is, as seen from a rule's countries. A border that isn't between two of them is
// only an edge, since she spends no time there.
type Side = inside | outside | edge

// How many dates beyond each of its ends a period bears on. While she's outside, it may be the date
// before or after in the country that she left.
fn Side.margin(self) -> Int {
  if self == :outside { 1 } else { 0 }
}

fn Rule.side_of(self, place: Place, bound: Bound) -> Side {
  match place {
    :stay(country) => if @countries.has(country) { :inside } else { :outside }
    :border(it) => if @countries.has(it.from) and @countries.has(it.to) { :inside } else { :edge }
    :gap(_) => if bound == :maximum { :inside } else { :outside }
  }
}

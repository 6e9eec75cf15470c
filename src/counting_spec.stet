// What the counts mean, said a date at a time. counting.stet is proved to agree with this.
import ./counting { Bound, Rule }
import ./timeline { Period }

pub spec fn is_inside(period: Period, rule: Rule, bound: Bound) -> Bool {
  match period.place {
    :stay(country) => rule.countries.has(country)
    :border(border) => rule.countries.has(border.from) and rule.countries.has(border.to)
    :gap(_) => bound == :maximum
  }
}

// A border takes no time, so she isn't anywhere else while she's on one.
spec fn is_outside(period: Period, rule: Rule, bound: Bound) -> Bool {
  period.place is not :border(_) and not is_inside(period, rule, bound)
}

// In a gap, a crossing may have taken her back to the date before.
spec fn begins(period: Period) -> Int {
  if period.place is :gap(_) { period.first - 1 } else { period.first }
}

// Or it may have brought her back from the date after.
spec fn ends(period: Period) -> Int {
  if period.place is :gap(_) { period.last + 1 } else { period.last }
}

// Whether one period in the rule's countries reaches from `first` to `last`.
pub spec fn spans(periods: [Period], rule: Rule, bound: Bound, first: Int, last: Int) -> Bool {
  any period in periods {
    is_inside(period, rule, bound) and begins(period) <= first and last <= ends(period)
  }
}

pub spec fn was_elsewhere(periods: [Period], rule: Rule, bound: Bound, day: Int) -> Bool {
  any period in periods {
    is_outside(period, rule, bound) and begins(period) <= day <= ends(period)
  }
}

spec fn is_there_on(period: Period, rule: Rule, bound: Bound, day: Int) -> Bool {
  is_inside(period, rule, bound) and begins(period) <= day <= ends(period)
}

// Whether she ended the stay at position `left` on this date, and none of the periods after it and
// before `end` has her in the rule's countries on that date.
spec fn broke_off(
  periods: [Period],
  rule: Rule,
  bound: Bound,
  day: Int,
  left: Int,
  end: Int,
) -> Bool {
  0 <= left < end <= periods.size
    and (periods[left].place is :stay(_) and periods[left].last == day)
    and is_there_on(periods[left], rule, bound, day)
    and every i in left + 1..end { not is_there_on(periods[i], rule, bound, day) }
}

pub spec fn has_left(periods: [Period], rule: Rule, bound: Bound, day: Int) -> Bool {
  any left in 0..periods.size { broke_off(periods, rule, bound, day, left, periods.size) }
}

// Whether she then went somewhere else, where it may have been the date before or the one after.
pub spec fn went_out(periods: [Period], rule: Rule, bound: Bound, day: Int, end: Int) -> Bool {
  any out in 0..min(end, periods.size) {
    is_outside(periods[out], rule, bound)
      and begins(periods[out]) - 1 <= day <= ends(periods[out]) + 1
      and any left in 0..out { broke_off(periods, rule, bound, day, left, end) }
  }
}

// Whether she then came back on the same date.
pub spec fn went_out_and_back(periods: [Period], rule: Rule, bound: Bound, day: Int) -> Bool {
  any back in 0..periods.size {
    (periods[back].place is :stay(_) and periods[back].first == day)
      and is_there_on(periods[back], rule, bound, day)
      and went_out(periods, rule, bound, day, back)
  }
}

pub spec fn is_counted(periods: [Period], rule: Rule, bound: Bound, day: Int) -> Bool {
  at_start = spans(periods, rule, bound, day - 1, day)
  at_end = spans(periods, rule, bound, day, day + 1)
  match rule.partial_days {
    :both => spans(periods, rule, bound, day, day)
    :arrival => at_end
    :departure => at_start
    :neither => spans(periods, rule, bound, day - 1, day + 1)
      or (at_start
        and at_end
        and not was_elsewhere(periods, rule, bound, day)
        and not went_out_and_back(periods, rule, bound, day))
  }
}

pub spec fn days_counted(
  periods: [Period],
  rule: Rule,
  bound: Bound,
  first: Int,
  last: Int,
) -> Int {
  decreases last - first + 1

  // A date counts at most once.
  claim 0 <= result <= max(last - first + 1, 0)

  if last < first { return 0 }
  earlier = days_counted(periods, rule, bound, first, last - 1)
  if is_counted(periods, rule, bound, last) { earlier + 1 } else { earlier }
}

// How one more period changes whether she has left, gone out and come back on a date.
pub proof fn outing_goes_on(earlier: [Period], period: Period, rule: Rule, bound: Bound, day: Int) {
  spec all = earlier + [period]
  spec is_there = is_there_on(period, rule, bound, day)
  spec is_stay = period.place is :stay(_)
  spec had_left = has_left(earlier, rule, bound, day)
  spec was_out = went_out(earlier, rule, bound, day, earlier.size)
  spec goes_out = is_outside(period, rule, bound) and begins(period) - 1 <= day <= ends(period) + 1

  claim has_left(all, rule, bound, day)
    == if is_there { is_stay and period.last == day } else { had_left }
  claim went_out(all, rule, bound, day, all.size)
    == (not is_there and (was_out or (had_left and goes_out)))
  claim went_out_and_back(all, rule, bound, day)
    == (went_out_and_back(earlier, rule, bound, day)
      or (was_out and is_there and is_stay and period.first == day))
}

pub proof fn counts_add_up(
  periods: [Period],
  rule: Rule,
  bound: Bound,
  first: Int,
  middle: Int,
  last: Int,
) {
  require first <= middle <= last + 1
  decreases last - middle + 1
  claim days_counted(periods, rule, bound, first, last)
    == days_counted(periods, rule, bound, first, middle - 1)
      + days_counted(periods, rule, bound, middle, last)

  if middle <= last { counts_add_up(periods, rule, bound, first, middle, last - 1) }
}

pub proof fn minimum_is_at_most_maximum(periods: [Period], rule: Rule, first: Int, last: Int) {
  decreases last - first + 1
  claim days_counted(periods, rule, :minimum, first, last)
    <= days_counted(periods, rule, :maximum, first, last)

  if first <= last {
    minimum_day_is_in_maximum(periods, rule, last)
    minimum_is_at_most_maximum(periods, rule, first, last - 1)
  }
}

pub proof fn minimum_day_is_in_maximum(periods: [Period], rule: Rule, day: Int) {
  claim if is_counted(periods, rule, :minimum, day) { is_counted(periods, rule, :maximum, day) }
}

// Local dates can be a day apart, so she may spend a gap on the date before it or the one after.
spec fn is_part_of(period: Period, recorded: Period) -> Bool {
  period == recorded
    or (recorded.place is :gap(_)
      and recorded.first - 1 <= begins(period)
      and ends(period) <= recorded.last + 1)
}

// Whether `real` is the record, in order, with anything at all in place of each gap. `sources` has
// the position in the record that each real period stands for.
spec fn fills_gaps(recorded: [Period], real: [Period], sources: [Int]) -> Bool {
  sources.size == real.size
    and (every i, source in sources {
      0 <= source < recorded.size and is_part_of(real[i], recorded[source])
    })
    and (every j, period in recorded { period.place is :gap(_) or sources.has(j) })
    and every i in 0..sources.size {
      every j in i + 1..sources.size {
        sources[i] < sources[j]
          or (sources[i] == sources[j] and recorded[sources[i]].place is :gap(_))
      }
    }
}

// Wherever she went during the gaps, her real count is between the minimum and the maximum.
pub proof fn real_count_is_within_bounds(
  recorded: [Period],
  real: [Period],
  sources: [Int],
  rule: Rule,
  bound: Bound,
  first: Int,
  last: Int,
) {
  require fills_gaps(recorded, real, sources)
  decreases last - first + 1
  claim days_counted(recorded, rule, :minimum, first, last)
    <= days_counted(real, rule, bound, first, last)
    <= days_counted(recorded, rule, :maximum, first, last)

  if first <= last {
    real_day_is_within_bounds(recorded, real, sources, rule, bound, last)
    real_count_is_within_bounds(recorded, real, sources, rule, bound, first, last - 1)
  }
}

proof fn real_day_is_within_bounds(
  recorded: [Period],
  real: [Period],
  sources: [Int],
  rule: Rule,
  bound: Bound,
  day: Int,
) {
  require fills_gaps(recorded, real, sources)
  claim if is_counted(recorded, rule, :minimum, day) { is_counted(real, rule, bound, day) }
  claim if is_counted(real, rule, bound, day) { is_counted(recorded, rule, :maximum, day) }

  recorded_outing_is_real(recorded, real, sources, rule, bound, day)
  real_outing_is_allowed_for(recorded, real, sources, rule, bound, day)
}

proof fn recorded_outing_is_real(
  recorded: [Period],
  real: [Period],
  sources: [Int],
  rule: Rule,
  bound: Bound,
  day: Int,
) {
  require fills_gaps(recorded, real, sources)
  claim if went_out_and_back(recorded, rule, :maximum, day) {
    went_out_and_back(real, rule, bound, day)
  }
}

proof fn real_outing_is_allowed_for(
  recorded: [Period],
  real: [Period],
  sources: [Int],
  rule: Rule,
  bound: Bound,
  day: Int,
) {
  require fills_gaps(recorded, real, sources)
  claim if went_out_and_back(real, rule, bound, day) {
    was_elsewhere(recorded, rule, :minimum, day) or went_out_and_back(recorded, rule, :minimum, day)
  }
}

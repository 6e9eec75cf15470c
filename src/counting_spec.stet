// What the counts mean, said a date at a time. counting.stet is proved to agree with this.
import ./counting { Bound, Rule }
import ./timeline { Period }

pub spec fn is_inside(period: Period, rule: Rule, bound: Bound) -> Bool {
  match period.place {
    :stay(country) => rule.countries.has(country)
    :border(border) => rule.countries.has(border.from) and rule.countries.has(border.to)
    :gap(_) => bound == :maximum
  }
}

// A border takes no time, so she isn't anywhere else while she's on one.
spec fn is_outside(period: Period, rule: Rule, bound: Bound) -> Bool {
  period.place is not :border(_) and not is_inside(period, rule, bound)
}

// In a gap, a crossing may have taken her back to the date before.
spec fn begins(period: Period) -> Int {
  if period.place is :gap(_) { period.first - 1 } else { period.first }
}

// Or it may have brought her back from the date after.
spec fn ends(period: Period) -> Int {
  if period.place is :gap(_) { period.last + 1 } else { period.last }
}

// Whether one period in the rule's countries reaches from `first` to `last`.
pub spec fn spans(periods: [Period], rule: Rule, bound: Bound, first: Int, last: Int) -> Bool {
  any period in periods {
    is_inside(period, rule, bound) and begins(period) <= first and last <= ends(period)
  }
}

pub spec fn was_elsewhere(periods: [Period], rule: Rule, bound: Bound, day: Int) -> Bool {
  any period in periods {
    is_outside(period, rule, bound) and begins(period) <= day <= ends(period)
  }
}

pub spec fn is_counted(periods: [Period], rule: Rule, bound: Bound, day: Int) -> Bool {
  at_start = spans(periods, rule, bound, day - 1, day)
  at_end = spans(periods, rule, bound, day, day + 1)
  match rule.partial_days {
    :both => spans(periods, rule, bound, day, day)
    :arrival => at_end
    :departure => at_start
    :neither => spans(periods, rule, bound, day - 1, day + 1)
      or (at_start and at_end and not was_elsewhere(periods, rule, bound, day))
  }
}

pub spec fn days_counted(
  periods: [Period],
  rule: Rule,
  bound: Bound,
  first: Int,
  last: Int,
) -> Int {
  decreases last - first + 1

  // A date counts at most once.
  claim 0 <= result <= max(last - first + 1, 0)

  if last < first { return 0 }
  earlier = days_counted(periods, rule, bound, first, last - 1)
  if is_counted(periods, rule, bound, last) { earlier + 1 } else { earlier }
}

pub proof fn counts_add_up(
  periods: [Period],
  rule: Rule,
  bound: Bound,
  first: Int,
  middle: Int,
  last: Int,
) {
  require first <= middle <= last + 1
  decreases last - middle + 1
  claim days_counted(periods, rule, bound, first, last)
    == days_counted(periods, rule, bound, first, middle - 1)
      + days_counted(periods, rule, bound, middle, last)

  if middle <= last { counts_add_up(periods, rule, bound, first, middle, last - 1) }
}

// Whether `real` has all the recorded stays, and anything else that it has happened during a gap.
// Local dates can be a day apart, so that may be on the date before the gap or the one after it.
spec fn fills_gaps(recorded: [Period], real: [Period]) -> Bool {
  keeps_stays = every period in recorded { period.place is :gap(_) or real.has(period) }
  keeps_stays and every period in real {
    recorded.has(period) or any gap in recorded {
      gap.place is :gap(_) and gap.first - 1 <= begins(period) and ends(period) <= gap.last + 1
    }
  }
}

// Wherever she went during the gaps, her real count is between the minimum and the maximum.
pub proof fn real_count_is_within_bounds(
  recorded: [Period],
  real: [Period],
  rule: Rule,
  bound: Bound,
  first: Int,
  last: Int,
) {
  require fills_gaps(recorded, real)
  decreases last - first + 1
  claim days_counted(recorded, rule, :minimum, first, last)
    <= days_counted(real, rule, bound, first, last)
    <= days_counted(recorded, rule, :maximum, first, last)

  if first <= last {
    real_count_is_within_bounds(recorded, real, rule, bound, first, last - 1)
  }
}

// A limit on the days spent in a country or a group of them, as the adviser enters it.
import json { Json }
import time
import ./calendar { Day }
import ./counting { Count, PartialDays, Rule }
import ./country { Country }

pub type DayCount = Int where 0 <= it <= 36_600
pub type WindowLength = Int where 1 <= it <= 36_600
pub type Group = List<Country> where 1 <= it.size <= 300

pub type Window = calendar_year | rolling_days(WindowLength)

pub data Limit is Json {
  countries: Group,
  max_days: DayCount,
  window: Window,
  partial_days: PartialDays,
}

// The first day of the window that ends on `day`.
pub fn Window.first_day(self, day: Day) -> Int {
  claim result <= day
  claim if self is :rolling_days(length) { range_list(result, day + 1).size == length }
  claim if self == :calendar_year {
    result == time.Date { year: time.Date.from_day_number(day).year, month: 1, day: 1 }.day_number()
  }

  match self {
    :calendar_year => calendar.new_years_day(day)
    :rolling_days(length) => day - length + 1
  }
}

pub fn Limit.rule(self) -> Rule {
  claim every country: Country { result.countries.has(country) == @countries.has(country) }
  claim result.partial_days == @partial_days

  Rule { countries: Set.of(@countries), partial_days: @partial_days }
}

// It's uncertain if it depends on where she was during a gap.
pub type Verdict = fits | uncertain | exceeds

pub fn Limit.verdict(self, days: Count) -> Verdict {
  claim (result == :fits) == (days.max <= @max_days)
  claim if days.min <= days.max { (result == :exceeds) == (days.min > @max_days) }

  if days.max <= @max_days { :fits } else if days.min <= @max_days { :uncertain } else { :exceeds }
}

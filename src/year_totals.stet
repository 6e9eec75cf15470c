// A year's totals. They're all that the accountant sees, so they have none of her dates.
import json { Json }
import ./calendar { Day, Year, YearStart }
import ./counting { Bound, Count, Rule }
import ./counting_spec { days_counted }
import ./country { Country }
import ./limit { Limit }
import ./timeline { Period }

data CountryTotal { country: Country, days: Count }
data LimitTotal { name: Text, days: Count }

pub data YearTotals is Json {
  year: Year,
  starts: YearStart?,  // if the caller gave one
  countries: List<CountryTotal>,
  any_other_country: Count,
  limits: List<LimitTotal>,
}

// The totals of the days from `first` to `last`.
pub fn YearTotals.new(
  periods: [Period],
  limits: [(Text, Limit)],
  year: Year,
  starts: YearStart?,
  first: Day,
  last: Day,
) -> YearTotals {
  require first <= last
  claim result.year == year and result.starts == starts
  claim result.countries.map(total => total.country) == visited(periods, first, last)
  claim every total in result.countries {
    is_count(total.days, periods, any_time_in(total.country), first, last)
  }

  // The report gives every country's total, whether it's listed or not.
  claim every country: Country {
    is_count(result.days_in(country), periods, any_time_in(country), first, last)
  }

  claim result.limits.size == limits.size
  claim every i, total in result.limits {
    total.name == limits[i].0 and is_count(total.days, periods, limits[i].1.rule(), first, last)
  }

  proof only_gaps_count_elsewhere(periods, first, last)
  YearTotals {
    year,
    starts,
    countries: visited(periods, first, last).map(country => {
      CountryTotal { country, days: counting.count(periods, any_time_in(country), first, last) }
    }),
    any_other_country: counting.count(periods, gaps_only(), first, last),
    limits: limits.map(((name, limit)) => {
      LimitTotal { name, days: counting.count(periods, limit.rule(), first, last) }
    }),
  }
}

// What a reader of the report takes a country's total to be.
spec fn YearTotals.days_in(self, country: Country) -> Count {
  @countries.first_where(total => total.country == country)?.days else @any_other_country
}

spec fn is_count(days: Count, periods: [Period], rule: Rule, first: Int, last: Int) -> Bool {
  days.min == days_counted(periods, rule, :minimum, first, last)
    and days.max == days_counted(periods, rule, :maximum, first, last)
}

fn any_time_in(country: Country) -> Rule {
  claim every other: Country { result.countries.has(other) == (other == country) }
  claim result.partial_days == :both

  Rule { countries: Set.of([country]), partial_days: :both }
}

// Only the gaps count toward a country where she has no known stay.
fn gaps_only() -> Rule { Rule { countries: Set(), partial_days: :both } }

// These are in the order of their codes, which doesn't give away the order of her visits.
fn visited(periods: [Period], first: Day, last: Day) -> List<Country> {
  claim every i in 1..result.size { result[i - 1] < result[i] }
  claim every country: Country {
    result.has(country) == has_stay(periods, country, first, last)
  }

  var countries = Set<Country>()
  for done, period in periods {
    invariant every country: Country {
      countries.has(country) == has_stay(periods[..done], country, first, last)
    }

    if period.place is :stay(country) and max(period.first, first) <= min(period.last, last) {
      countries.add(country)
    }
  }

  countries.keys().sorted()
}

spec fn has_stay(periods: [Period], country: Country, first: Int, last: Int) -> Bool {
  any period in periods {
    period.place is :stay(place)
      and place == country
      and max(period.first, first) <= min(period.last, last)
  }
}

// So the list of countries says no more than their totals do.
proof fn stay_shows_in_total(periods: [Period], country: Country, first: Int, last: Int) {
  decreases last - first + 1
  claim has_stay(periods, country, first, last)
    == (days_counted(periods, any_time_in(country), :minimum, first, last) > 0)

  if first <= last { stay_shows_in_total(periods, country, first, last - 1) }
}

proof fn only_gaps_count_elsewhere(periods: [Period], first: Int, last: Int) {
  decreases last - first + 1
  claim every country: Country {
    has_stay(periods, country, first, last) or every bound: Bound {
      days_counted(periods, any_time_in(country), bound, first, last)
        == days_counted(periods, gaps_only(), bound, first, last)
    }
  }

  if first <= last { only_gaps_count_elsewhere(periods, first, last - 1) }
}

spec fn count_alike(one: [Period], other: [Period], rule: Rule, first: Int, last: Int) -> Bool {
  days_counted(one, rule, :minimum, first, last) == days_counted(other, rule, :minimum, first, last)
    and days_counted(one, rule, :maximum, first, last)
      == days_counted(other, rule, :maximum, first, last)
}

// Two records that have the same totals look the same to the accountant.
pub proof fn shows_only_totals(
  one: [Period],
  other: [Period],
  limits: [(Text, Limit)],
  year: Year,
  starts: YearStart?,
  first: Day,
  last: Day,
) {
  require first <= last
  require every country: Country { count_alike(one, other, any_time_in(country), first, last) }
  require every entry in limits { count_alike(one, other, entry.1.rule(), first, last) }

  // If she stayed in every country on Earth, the total for any other is one more to compare.
  require (any country: Country { not has_stay(one, country, first, last) })
    or count_alike(one, other, gaps_only(), first, last)
  claim YearTotals(one, limits, year, starts, first, last)
    == YearTotals(other, limits, year, starts, first, last)

  // Each record lists just the countries whose minimum is above 0, so both list the same ones.
  prove every country: Country {
    has_stay(one, country, first, last) == has_stay(other, country, first, last)
  } by {
    stay_shows_in_total(one, country, first, last)
    stay_shows_in_total(other, country, first, last)  // The same goes for the other record.
  }

  same_members_sorted(visited(one, first, last), visited(other, first, last), (a, b) => a < b)
  only_gaps_count_elsewhere(one, first, last)
  only_gaps_count_elsewhere(other, first, last)
}

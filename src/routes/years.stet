// The route for a calendar year's totals. The accountant sees its reply, so that has no dates.
import error
import json { Json }
import server/http { Request, SignedIn }
import server/verbs { Verbs }
import /src/access { Role }
import /src/calendar { Day, Year }
import /src/counting { Count, Rule }
import /src/country { Country }
import /src/state { database }
import /src/timeline { Period }

pub fn add_routes(edit router: http.Router<Text>) { router.read("GET /years/:year", show) }

data CountryTotal { country: Country, days: Count }
data LimitTotal { name: Text, days: Count }
data YearTotals is Json { year: Year, countries: List<CountryTotal>, limits: List<LimitTotal> }

fn show(caller: SignedIn<Text>, request: Request, year: Year) -> YearTotals {
  access.require_role(caller, Role.all)
  now = Clock.now()
  database.read(request, state => {
    (first, year_end) = calendar.days_of_year(year)
    last = min(year_end, state.today(now).day_number())
    if last < first { fail error.not_found("That year hasn't begun.") }

    periods = state.periods()
    limits = state.limits.all().to_list().map(((name, limit)) => {
      LimitTotal { name, days: counting.count(periods, limit.rule(), first, last) }
    })

    YearTotals { year, countries: country_totals(periods, first, last), limits }
  })
}

// These are in the order of their codes, which doesn't give away the order of her visits.
fn country_totals(periods: [Period], first: Day, last: Day) -> List<CountryTotal> {
  var visited = Set<Country>()
  for period in periods {
    if period.place is :stay(country) and period.first <= last and first <= period.last {
      visited.add(country)
    }
  }

  visited.keys().sorted().map(country => {
    rule = Rule { countries: Set.of([country]), partial_days: :both }
    CountryTotal { country, days: counting.count(periods, rule, first, last) }
  })
}

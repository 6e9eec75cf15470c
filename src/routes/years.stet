// The route for a calendar year's totals. The accountant sees its reply, so put any new logic in
// year_totals.stet, where it's proved to give away nothing else.
import error
import server/http { Request, SignedIn }
import server/verbs { Verbs }
import /src/access { Role }
import /src/calendar { Year }
import /src/state { database }
import /src/year_totals { YearTotals }

pub fn add_routes(edit router: http.Router<Text>) { router.read("GET /years/:year", show) }

fn show(caller: SignedIn<Text>, request: Request, year: Year) -> YearTotals {
  access.require_role(caller.id, Role.all)
  now = Clock.now()
  database.read(request, state => {
    (first, year_end) = calendar.days_of_year(year)
    last = min(year_end, state.today(now).day_number())
    if last < first { fail error.not_found("That year hasn't begun.") }

    YearTotals(state.periods(), state.limits.all().to_list(), year, first, last)
  })
}

// The route for a year's totals. The accountant sees its reply, so put any new logic in
// year_totals.stet, where it's proved to give away nothing else.
import error
import time
import server/http { Request, SignedIn }
import server/verbs { NoDatabase, Verbs }
import /src/access { Role }
import /src/calendar { Year, YearStart, january_1 }
import /src/query { Parsed, SentQuery }
import /src/state { database }
import /src/year_totals { YearTotals }

pub fn add_routes(edit router: http.Router<Text>) { router.read("GET /years/:year", show) }

data Wanted is http.Query { starts: YearStart? }

// This is private, so that no other route can be opened to the accountant with it.
check AnyRole { id: Text, query: Parsed<Wanted> }

AnyRole is verbs.Caller<Text> {
  checks = ["has a role"]

  fn admit(take by: SignedIn<Text>, given: SentQuery<Wanted>, edit _tx: NoDatabase) -> AnyRole {
    access.require_role(by.id, Role.all)
    given.refuse_unknown_names()
    AnyRole { id: by.id, query: given.parse() }
  }
}

// Years that start a day apart differ by one date at each end. So an accountant who could choose
// the start could subtract their totals, and learn where she was on each date.
fn roles_that_see(starts: YearStart) -> List<Role> {
  if starts == january_1 { Role.all } else { [:owner, :adviser] }
}

fn show(caller: AnyRole, request: Request, year: Year) -> YearTotals {
  // The accountant is only given totals that begin on January 1.
  claim before YearTotals.new(_, _, _, _, first, _) {
    caller.id != Role.accountant.name or first == time.Date { year, month: 1, day: 1 }.day_number()
  }

  wanted = caller.query.read()
  starts = wanted.starts else january_1
  access.require_role(caller.id, roles_that_see(starts))
  now = Clock.now()
  database.read(request, state => {
    (first, year_end) = calendar.days_of_year(year, starts)
    last = min(year_end, state.today(now).day_number())
    if last < first { fail error.not_found("That year hasn't begun.") }

    YearTotals(state.periods(), state.limits.all().to_list(), year, wanted.starts, first, last)
  })
}

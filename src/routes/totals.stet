// The route that shows where she stands under each limit on a given date.
import json { Json }
import time
import server/http { Request }
import server/verbs { Verbs }
import /src/access { OwnerOrAdviser }
import /src/calendar { Day, LocalDate }
import /src/counting { Count }
import /src/counting_spec { days_counted, minimum_is_at_most_maximum }
import /src/limit { Limit, Verdict }
import /src/state { database }
import /src/timeline { Period }

pub fn add_routes(edit router: http.Router<Text>) { router.read("GET /totals", show) }

data Wanted is http.Query { on: LocalDate? }

data Total { name: Text, from: time.Date, days: Count, max_days: Int, verdict: Verdict }
data Totals is Json { on: time.Date, limits: List<Total> }

fn show(caller: OwnerOrAdviser<Wanted>, request: Request) -> Totals {
  wanted = caller.query.read()
  now = Clock.now()
  if wanted.on is some(date) { calendar.refuse_if_future("on", date, now) }

  database.read(request, state => {
    on = wanted.on else state.today(now)
    periods = state.periods()
    limits = state.limits.all().to_list()
    Totals {
      on,
      limits: limits.map(((name, limit)) => total(periods, name, limit, on.day_number())),
    }
  })
}

fn total(periods: [Period], name: Str, limit: Limit, last: Day) -> Total {
  spec window_start = limit.window.first_day(last)
  claim result.from.day_number() == window_start
  claim result.days.min == days_counted(periods, limit.rule(), :minimum, window_start, last)
  claim result.days.max == days_counted(periods, limit.rule(), :maximum, window_start, last)
  claim (result.verdict == :fits) == (result.days.max <= limit.max_days)
  claim (result.verdict == :exceeds) == (result.days.min > limit.max_days)

  first = limit.window.first_day(last)
  days = counting.count(periods, limit.rule(), first, last)
  proof minimum_is_at_most_maximum(periods, limit.rule(), first, last)
  Total {
    name,
    from: time.Date.from_day_number(first),
    days,
    max_days: limit.max_days,
    verdict: limit.verdict(days),
  }
}

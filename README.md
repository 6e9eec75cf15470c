# Days in Each Country

An HTTP service that turns one traveler's border crossings into day counts under rolling and yearly
limits. It rebuilds her stays, says which crossings are missing, and tests planned trips. Every
count has a `min` and a `max`, which differ when a gap leaves her whereabouts unknown.

## Running it

    stet build
    OWNER=$(openssl rand -hex 24) ADVISER=$(openssl rand -hex 24) ACCOUNTANT=$(openssl rand -hex 24)
    TOKENS=owner:$OWNER,adviser:$ADVISER,accountant:$ACCOUNTANT tmp/main &

`TOKENS` gives each role its bearer token, under exactly those names. To revoke one, restart without
it. The server listens on `HOST` and `PORT` (127.0.0.1:8080), and keeps its data in `DATA` (data/).

## An example

    call() { curl -s -H "authorization: Bearer $1" -H 'content-type: application/json' \
      -X "$2" "127.0.0.1:8080$3" ${4:+-d "$4"}; echo; }

    call $ADVISER PUT /limits/schengen '{"countries": ["DE", "FR", "PT"], "max_days": 90,
      "window": {"rolling_days": 180}, "partial_days": "both"}'

    call $OWNER POST /crossings '{"kind": "arrival", "country": "GB", "date": "2025-01-01"}'
    call $OWNER POST /crossings '{"kind": "departure", "country": "GB", "date": "2026-03-01"}'
    call $OWNER POST /crossings '{"kind": "arrival", "country": "DE", "date": "2026-03-01"}'
    call $OWNER POST /crossings '{"kind": "arrival", "country": "TH", "date": "2026-05-10"}'

    call $OWNER GET /gaps
    call $ACCOUNTANT GET /years/2026
    call $OWNER POST /trips/check \
      '{"stays": [{"country": "PT", "arrival": "2026-06-01", "departure": "2026-06-30"}]}'

She never posted her departure from Germany, so the trip isn't reported as fitting:

    {"fits":false,"limits":[{"name":"schengen","peak":{"min":31,"max":102},"max_days":90,
      "verdict":"uncertain","first_day_over":"2026-06-19"}]}

## Routes

| Route | Who | What it does |
|-|-|-|
| `POST /crossings` | owner | Adds a crossing. Send an `idempotency-key` header to retry safely |
| `DELETE /crossings/:id` | owner | Removes one |
| `GET /crossings?limit=&from=` | owner, adviser | Lists them by date. Pass a page's `next` as `from` |
| `GET /stays` | owner, adviser | The dates she's known to have been in each country |
| `GET /gaps` | owner, adviser | The uncertain dates, and the crossings that each gap lacks |
| `PUT /limits/:name` | adviser | Adds or replaces a limit |
| `DELETE /limits/:name` | adviser | Removes one |
| `GET /limits` | owner, adviser | Lists them |
| `GET /totals?on=` | owner, adviser | Each limit's count in the window that ends on a date, or today |
| `POST /trips/check` | owner, adviser | Tests a list of planned stays, and saves nothing |
| `GET /years/:year` | all three | A calendar year's days so far, by country and by limit |
| `GET /healthz` | anyone | Says whether the server is up |

- **Countries** are ISO 3166 codes, with `XK` for Kosovo. Post a journey of two nights or more, such
  as a cruise, as a stay in `XZ` (international waters and airspace), or it will be a gap.
- **If a crossing came after one that's dated a day later,** as on a flight east over the date line,
  post it with `"date_went_back": true`.
- **A limit's `window`** is `"calendar_year"` or `{"rolling_days": N}`. `max_days` is the most that's
  allowed, so a rule that applies from 183 days has 182.
- **`partial_days`** says which travel days count: `both` (any part of a day), `arrival` (she's there
  when the day ends), `departure` (she's there when it begins) or `neither` (only whole days). A day
  that's split between two countries of the group is a whole day.
- **A `verdict`** is `fits` if the maximum count is within the limit, `exceeds` if even the minimum is
  over it, and otherwise `uncertain`. A trip's `peak` is the fullest window that ends on one of its
  days that count, or 0 if none does.

## What's proved, and what's tested

Proved, for any stays and gaps:
- A count is exactly the number of dates in its range that count under the partial-day rule, so no
  date counts twice.
- Wherever she went during the gaps, her count would be between the minimum and the maximum.
- A trip fits if and only if each of its days that might count toward a limit is within that limit
  under the maximum count. Every day of every planned stay is a day of the trip.

Only tested:
- Finding those stays and gaps from the crossings, and the gaps in a plan. The counts are compared
  with a diary of invented travels, with and without forgotten crossings.
- That the order of posting doesn't matter, and on which date a window begins.
- The routes, who may call each, and that accepted crossings survive crashes and disk faults.

Checked on every write: only the owner changes crossings, only the adviser changes limits, and both
stay within their quotas.

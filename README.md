# Days in Each Country

An HTTP service that turns one traveler's border crossings into day counts under rolling and yearly
limits. It rebuilds her stays, says which crossings are missing, tests planned trips and finds
dates for them. Every count has a `min` and a `max`, which differ when a gap leaves her whereabouts
unknown.

## Running it

    stet build
    OWNER=$(openssl rand -hex 24) ADVISER=$(openssl rand -hex 24) ACCOUNTANT=$(openssl rand -hex 24)
    TOKENS=owner:$OWNER,adviser:$ADVISER,accountant:$ACCOUNTANT tmp/main &

`TOKENS` gives each role its bearer token, under exactly those names. To revoke one, restart without
it. The server listens on `HOST` and `PORT` (127.0.0.1:8080), and keeps its data in `DATA` (data/).

## An example

    call() { curl -s -H "authorization: Bearer $1" -H 'content-type: application/json' \
      -X "$2" "127.0.0.1:8080$3" ${4:+-d "$4"}; echo; }

    call $ADVISER PUT /limits/schengen '{"countries": ["DE", "FR", "PT"], "max_days": 90,
      "window": {"rolling_days": 180}, "partial_days": "both"}'

    call $OWNER POST /crossings '{"kind": "arrival", "country": "GB", "date": "2025-01-01"}'
    call $OWNER POST /crossings '{"kind": "departure", "country": "GB", "date": "2026-03-01"}'
    call $OWNER POST /crossings '{"kind": "arrival", "country": "DE", "date": "2026-03-01"}'
    call $OWNER POST /crossings '{"kind": "arrival", "country": "TH", "date": "2026-05-10"}'

    call $OWNER GET /gaps
    call $ACCOUNTANT GET /years/2026
    call $OWNER POST /trips/check \
      '{"stays": [{"country": "PT", "arrival": "2026-06-01", "departure": "2026-06-30"}]}'

She never posted her departure from Germany, so the trip isn't reported as fitting:

    {"fits":false,"limits":[{"name":"schengen","peak":{"min":31,"max":103},"max_days":90,
      "verdict":"uncertain","first_day_over":"2026-06-18"}]}

## Routes

| Route | Who | What it does |
|-|-|-|
| `POST /crossings` | owner | Adds a crossing. Send an `idempotency-key` header to retry safely |
| `DELETE /crossings/:id` | owner | Removes one |
| `GET /crossings?limit=&from=` | owner, adviser | Lists them by date. Pass a page's `next` as `from` |
| `GET /stays` | owner, adviser | The dates she's known to have been in each country |
| `GET /gaps` | owner, adviser | The gaps in her record, and the crossings that each may lack |
| `PUT /limits/:name` | adviser | Adds or replaces a limit |
| `DELETE /limits/:name` | adviser | Removes one |
| `GET /limits` | owner, adviser | Lists them |
| `GET /totals?on=` | owner, adviser | Each limit's count in the window that ends on a date, or today |
| `POST /trips/check` | owner, adviser | Tests a list of planned stays, and saves nothing |
| `POST /trips/longest` | owner, adviser | Finds the latest departure that fits, and saves nothing |
| `POST /trips/earliest` | owner, adviser | Finds the first arrival that fits, and saves nothing |
| `GET /years/:year` | all three | A calendar year's days so far, by country and by limit |
| `GET /years/:year?starts=` | owner, adviser | The same for a tax year that starts on another day |
| `GET /healthz` | anyone | Says whether the server is up |

- **A query name that a route doesn't take** gets 400 `unknown_name`, with that name as its `field`,
  and nothing is saved. Only `/healthz` ignores its query.
- **Countries** are ISO 3166 codes, with `XK` for Kosovo. Post a journey of two nights or more, such
  as a cruise, as a stay in `XZ` (international waters and airspace), or it will be a gap.
- **A flight that lands two dates later,** as from the US to Australia, joins up if both dates are
  fully timed and it takes at most 24 hours. The date between is spent in no country. Without times,
  or in a plan, it needs `XZ` too.
- **Date a land crossing by when you passed the border,** and not by your ticket. A night's journey
  is spent in no country, even between two of one group, so a night train's dates would lose a night.
- **Give both sides of a land border the same moment,** such as leaving PL at `23:30+01:00` and
  entering LT on the next date at `00:30+02:00`. If both dates are fully timed, a limit that has both
  countries then has you in its group when the first date ends and when the second begins. If the
  times are even a minute apart, or missing, it's a night's journey. A plan has no times, so there it
  always is.
- **If a crossing came after one that's dated a day later,** as on a flight east over the date line,
  post it with `"date_went_back": true`, unless times show that (see "When the date goes back").
  It's put in order with the next date's crossings.
- **A gap is counted from the day before it begins to the day after it ends,** since a forgotten
  crossing may have gone back a date. The time before her first crossing is a gap too.
- **A plan counts only the stays that it lists.** If she leaves her current country on another date
  than she arrives in the next, begin with a stay that ends on that date. To test the day that she
  gets home, end with a stay there.
- **A limit's `window`** is `"calendar_year"` or `{"rolling_days": N}`. `max_days` is the most that's
  allowed, so a rule that applies from 183 days has 182.
- **`partial_days`** says which travel days count: `both` (any part of a day), `arrival` (she's there
  when the day ends), `departure` (she's there when it begins) or `neither` (only whole days). A day
  that's split between two countries of the group is a whole day. One on which she went outside the
  group and came back isn't, even if it was the date before or after there. But a date that she spent
  entirely in one stay is whole, even if she then lived it again.
- **A `verdict`** is `fits` if the maximum count is within the limit, `exceeds` if even the minimum is
  over it, and otherwise `uncertain`. A trip's `peak` is the fullest window that ends on one of its
  days that count, or 0 if none does.
- **A year's `any_other_country`** is the total for a country that isn't listed, because she has no
  known stay there that year. Its maximum is the days that the year's gaps may cover.

## Tax years

For a year that doesn't start in January, give its first month and day as `starts`. To go on with the
example, this is the British tax year from 2025-04-06 to 2026-04-05:

    call $OWNER GET '/years/2025?starts=04-06'

    {"year":2025,"starts":"04-06",
      "countries":[{"country":"DE","days":{"min":1,"max":37}},
        {"country":"GB","days":{"min":330,"max":365}}],
      "any_other_country":{"min":0,"max":37},
      "limits":[{"name":"schengen","days":{"min":1,"max":37}}]}

- **A year is named for the calendar year that it begins in,** and ends on the day before the next
  one starts. It's counted up to today, and gets 404 if it hasn't begun. Being in a country when the
  year turns isn't an arrival or a departure.
- **`starts` is `MM-DD`,** and a day that every year has. Anything else, including `02-29`, gets 400.
  If it's left out or empty, the report is for the calendar year, and has no `starts`.
- **The accountant gets 403 for any start but `01-01`.** Subtracting the totals of years that start a
  day apart would show where you were on each date. So fetch the report yourself, and send it on.

## Find your dates

To go on with the example, how long can you stay in Portugal if you arrive on June 1?

    call $OWNER POST /trips/longest '{"country": "PT", "from": "2026-06-01"}'

    {"found":true,"arrival":"2026-06-01","departure":"2026-06-17","days":17,
      "stays":[{"country":"TH","arrival":"2026-06-01","departure":"2026-06-01"},
        {"country":"PT","arrival":"2026-06-01","departure":"2026-06-17"}],
      "limited_by":[{"name":"schengen","peak":{"min":19,"max":91},"max_days":90,
        "verdict":"uncertain","first_day_over":"2026-06-18"}]}

And when can you first come for 30 days, if you then wait in Britain for a trip that you've booked?

    call $OWNER POST /trips/earliest '{"country": "PT", "from": "2026-06-01", "days": 30,
      "then": "GB", "after": [{"country": "US", "arrival": "2026-10-01", "departure": "2026-10-10"}]}'

    {"found":true,"arrival":"2026-08-10","departure":"2026-09-08","days":30,
      "stays":[{"country":"TH","arrival":"2026-06-01","departure":"2026-08-10"},
        {"country":"PT","arrival":"2026-08-10","departure":"2026-09-08"},
        {"country":"GB","arrival":"2026-09-08","departure":"2026-10-01"},
        {"country":"US","arrival":"2026-10-01","departure":"2026-10-10"}],
      "limited_by":[{"name":"schengen","peak":{"min":30,"max":91},"max_days":90,
        "verdict":"uncertain","first_day_over":"2026-08-26"}]}

`days` is from 1 to 731, and counts both travel dates. Both routes may take `before` and `after`,
your booked stays on either side, and `then`. Null or an empty list means none. A visit fits just if
`/trips/check` says that this whole plan does, which the answer gives as `stays`:
1. The `before` stays, with the last running on until the visit begins. Without any, you wait from
   `from` in the country where your record leaves you.
2. The visit. If it's to the country that you're in, it tells you when you must leave.
3. Any wait until the first `after` stay, in `then` or else where you were just before the visit.
4. The `after` stays.

The days before that plan begins are counted, but aren't tested themselves. So to test all of your
wait for a later `from`, give a `before` stay that begins today.

- **Every visit is tried** that ends within 730 days of `from`, by the first `after` stay's arrival,
  and by 2199-12-31. A long one may fit where a shorter one doesn't.
- **`limited_by`** has the entries that don't fit, in order of name, for the visit that's a day longer
  (`longest`) or a day earlier (`earliest`). It's empty if that visit is outside the dates searched.
- **If nothing fits,** the answer has only `"found": false` and `limited_by`. That lists each limit
  that rules out any visit searched, with its entry for the earliest-ending such visit.

Bad fields and stays are refused as by `/trips/check`. These refusals apply too, even when there's
no room for a visit:

| Refusal | When |
|-|-|
| 400, with the `field` | A list has over 100 stays or a date over 730 days from `from`, or there's `then` without `after` |
| 409 `starts_too_early` | The plan begins before your last crossing |
| 400 `out_of_order` | `from` is before the last `before` stay's departure, or after the first `after` stay's arrival |
| 409 `whereabouts_unknown` | There's no `before`, and your record doesn't end in an open stay |

## Give each crossing its time

    {"kind": "departure", "country": "FR", "date": "2026-03-01", "time": "08:00+01:00"}

`time` is the local time and its offset from UTC, in exactly that form. Offsets run from -12:00 to
+14:00. It may be null or left out. Days are counted by local date either way, and plans take no times.

If all of a date's crossings have times, they're read in the order of their moments in UTC, with a
departure before an arrival at the same moment. Two neighbors on such dates have a gap between them
just if they don't join up. A crossing with the same kind and moment as a stored one gets 409
`duplicate_crossing`, whatever its country. To add a time to a crossing, remove it and post it again.

**If even one of a date's crossings has no time, a trip can wrongly fit by months.** That date's
times are ignored, and it's read in the order that needs the fewest forgotten crossings:
- You forget a move from Britain to France, and later post a day trip to London. It reads as a day
  trip to France, with no gap, and your months there count as British.
- After that move, you change planes in London and don't post that arrival. The gap is just that day.
- You post the first leg of a day trip twice. It's accepted, and you're taken to have moved.

If such a date has several stops and goes back, their order can also put whole days out by one.

Even times can't show crossings that you forgot between two that join up, such as a whole round trip,
or after an arrival that ends your record. And a count can be a day out if a crossing goes back two
dates, or the date goes back during a stay in one country (see NOTES.md).

## When the date goes back

You fly from Tokyo to Vancouver, and change planes in Los Angeles:

| `kind` | `country` | `date` | `time` | `date_went_back` |
|-|-|-|-|-|
| departure | JP | 2026-03-02 | `00:30+09:00` | |
| arrival | US | 2026-03-01 | `17:30-08:00` | true |
| departure | US | 2026-03-01 | `20:30-08:00` | |
| arrival | CA | 2026-03-01 | `23:20-08:00` | |

Where all the crossings that carry one date have times, one of them is read as marked if it comes
after a marked one of that date, or after a timed one of the next. So here all three on March 1 are,
and would be with no mark at all. `/crossings` still lists them as you posted them.

**If any crossing of that date lacks a time, mark all three.** Otherwise the last two are read as
coming before you left Japan. You're shown as still in the US, the months that follow don't count
toward Canada, and a trip can wrongly fit. The gaps that you're shown end by March 2.

## What's proved, and what's tested

The service puts her crossings in order, turns them into stays and gaps, and counts those. **The
counting is proved, but that the stays and gaps match her real travels is only tested.** Where they
don't, a count or a trip's verdict can be wrong by months, even if a gap is shown. That can come of a
missing time, a missing `date_went_back`, or forgotten crossings that leave no gap.

Proved, for any stays and gaps:
- A count is exactly the number of dates in its range that count under the partial-day rule, so no
  date counts twice.
- Wherever she went during the gaps, even on the date before or after one, her count would be
  between the minimum and the maximum.
- A rolling window has exactly its number of days, and a yearly one begins on January 1. A total is
  the count in that window, with the verdict described above.
- A trip is her record up to its start, then the planned stays, with a gap for any days that the
  plan leaves open. It's refused just if it's empty or out of order, or its first stay begins before
  her latest stay or gap does.
- A trip fits if and only if each of its days that might count toward a limit is within that limit
  under the maximum count. Its peaks, verdicts and first days over are those of the same counts.
- The dates that a search offers are the best that fit. Their plan is the one described above, and as
  a trip it's accepted and fits. No later departure (`longest`) or earlier arrival (`earliest`) among
  those searched would fit, and `found` is false only if none does. `limited_by` names just the
  limits described above.
- A year runs from its start to the day before the next one's. Of the years with the same start, no
  date is in two, and every date from that start in 1900 to the end of 2199 is in one.
- A year's report has the count for each limit and for every country, either listed or as
  `any_other_country`.
- The accountant's report is always counted from January 1, and shows only totals: two records with
  the same totals over the same dates give the same report. But an accountant who fetches this year's
  report every day can tell where she is from what changes.

Proved, for any crossings:
- The stays and gaps don't depend on the order of posting.
- Times supply just the marks described above, and leaving out any of those changes no stay or gap.
- No stay is made up. Once the crossings are in order, a stay runs from an arrival to the departure
  that follows it, is still open, or is just the date of a crossing in that country.
- No time is left out. Between two crossings there's a stay or a gap, unless they're a departure and
  then an arrival by the next date, or on the one after and within 24 hours.
- A journey that takes no time and ends on the next date keeps its midnight, for a limit that has both
  of its countries, unless it's put in a gap. No other journey does.

Proved for every route, trusting the store's own code, and checked again on every write: only the
owner changes crossings, and only the adviser changes limits. The caps on how many are stored are
only checked on each write.

Only tested:
- **Putting the crossings in order.** It's compared with a model that tries every order. That
  includes ignoring the times of a date that lacks one.
- **Where the gaps go.** Crossings that join up leave none. There is one if she leaves a country and
  next arrives in the same one, or if a date without times leaves it open where she spent a night.
- **That her real count is between the minimum and the maximum.** Counts and trips are compared with
  a diary of invented travels, which has day trips, time zones and forgotten crossings. Each country
  has one clock, no two are over 24 hours apart, and every posted crossing that came after one with a
  later date is marked, unless the record is complete and fully timed. The tests leave out forgotten
  crossings that even times can't show. Without times, they also leave out records that could be
  explained by forgetting fewer, and accept any order of a date's stops that joins up.
- Which searches are refused, the figures in `limited_by` and its order, and how long a search takes.
  Whole answers are compared with a model that writes out each plan and checks it as a trip.
- Reading a time or a year's start, and refusing a duplicate crossing.
- Which crossings a gap is said to lack, and which date is today. That a report covers the year
  that was asked for, up to today.
- The routes: that each passes the stored data to the proved code and sends its answer, which role a
  token has, who may read each route, which query names it refuses, and that no reply lets the
  accountant tell apart two records with the same yearly totals.
- That accepted crossings, limits and removals survive crashes, power cuts and disk faults.

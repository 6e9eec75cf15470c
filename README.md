# Days in Each Country

This is an HTTP service for someone who works from many countries, and has to keep count of the days.
You post your border crossings, and your adviser enters limits, such as 90 days in any 180. The service
rebuilds your stays, tells you which crossings are missing, tests the trips that you plan, and finds
dates for them. Your accountant can see yearly totals, and nothing else.

Where a crossing is missing, your record has a *gap*, in which you may have been anywhere. So every
count has a `min` and a `max`, and a trip fits only if it does under the maximum.

## Start the server

    stet build
    OWNER=$(openssl rand -hex 24) ADVISER=$(openssl rand -hex 24) ACCOUNTANT=$(openssl rand -hex 24)
    TOKENS=owner:$OWNER,adviser:$ADVISER,accountant:$ACCOUNTANT tmp/main &
    curl -s --retry 10 --retry-connrefused -o /dev/null 127.0.0.1:8080/healthz

The last line waits until the server is up. `TOKENS` gives each role its bearer token, under exactly
those names, and you're the owner. To revoke a token, restart without it. The server listens on `HOST`
and `PORT` (127.0.0.1:8080), and keeps its data in the folder `DATA` (data/).

## Test a trip

In the same shell, enter a limit and four crossings. You lived in Britain, moved to Germany, and then
flew to Thailand, but forgot to post that you left Germany.

    call() { curl -s -H "authorization: Bearer $1" -H 'content-type: application/json' \
      -X "$2" "127.0.0.1:8080$3" ${4:+-d} ${4:+"$4"}; echo; }

    call $ADVISER PUT /limits/schengen '{"countries": ["DE", "FR", "PT"], "max_days": 90,
      "window": {"rolling_days": 180}, "partial_days": "both"}'

    call $OWNER POST /crossings '{"kind": "arrival", "country": "GB", "date": "2025-01-01"}'
    call $OWNER POST /crossings '{"kind": "departure", "country": "GB", "date": "2026-03-01"}'
    call $OWNER POST /crossings '{"kind": "arrival", "country": "DE", "date": "2026-03-01"}'
    call $OWNER POST /crossings '{"kind": "arrival", "country": "TH", "date": "2026-05-10"}'

Ask whether you can spend 20 days in Portugal:

    TRIP='{"stays": [{"country": "PT", "arrival": "2026-06-01", "departure": "2026-06-20"}]}'
    call $OWNER POST /trips/check "$TRIP"

    {"fits":false,"limits":[{"name":"schengen","peak":{"min":21,"max":93},"max_days":90,
      "verdict":"uncertain","first_day_over":"2026-06-18"}]}

The verdict is `uncertain`, because it depends on a gap. The first gap below is the time before your
record begins, and the second names the crossing that's missing:

    call $OWNER GET /gaps

    {"gaps":[{"from":null,"to":"2025-01-01","missing":[]},
      {"from":"2026-03-01","to":"2026-05-10","missing":[{"kind":"departure","country":"DE"}]}]}

Post that crossing and ask again. The count is now exact, and the trip fits:

    call $OWNER POST /crossings '{"kind": "departure", "country": "DE", "date": "2026-05-09"}'
    call $OWNER POST /trips/check "$TRIP"

    {"fits":true,"limits":[{"name":"schengen","peak":{"min":90,"max":90},"max_days":90,
      "verdict":"fits"}]}

This example leaves out times to stay short. In your own record, [give each crossing its time](#times),
and read [how a count or a trip can be wrong](#how-a-count-or-a-trip-can-be-wrong).

## Routes

| Route | Who | What it does |
|-|-|-|
| `POST /crossings` | owner | Adds a crossing |
| `DELETE /crossings/:id` | owner | Removes one |
| `GET /crossings?limit=&from=` | owner, adviser | Lists them by date, as you posted them |
| `GET /stays` | owner, adviser | Lists the dates that you're known to have been in each country |
| `GET /gaps` | owner, adviser | Lists the gaps in your record, and the crossings that each may lack |
| `PUT /limits/:name` | adviser | Adds or replaces a limit |
| `DELETE /limits/:name` | adviser | Removes one |
| `GET /limits` | owner, adviser | Lists them |
| `GET /totals?on=` | owner, adviser | Gives each limit's count in the window that ends on a date, or today |
| `POST /trips/check` | owner, adviser | Tests a list of planned stays, and saves nothing |
| `POST /trips/longest` | owner, adviser | Finds the latest departure that fits, and saves nothing |
| `POST /trips/earliest` | owner, adviser | Finds the first arrival that fits, and saves nothing |
| `GET /years/:year` | all three | Gives a calendar year's days so far, by country and by limit |
| `GET /years/:year?starts=` | owner, adviser | Does the same for a tax year that starts on another day |
| `GET /healthz` | anyone | Says whether the server is up |

A query name that a route doesn't take gets 400 `unknown_name`, with that name as its `field`, and
nothing is saved. Only `/healthz` ignores its query.

## Keep your record

A crossing is an `arrival` or a `departure`, with its local date. Its country is an ISO 3166 code, or
`XK` for Kosovo. A departure *joins up* with an arrival in another country on the same date or the
next, and that arrival joins up with your departure from there. Post a journey of two nights or more,
such as a cruise, as a stay in `XZ` (international waters and airspace), or it will be a gap.

`GET /crossings` lists 200 at a time, or up to 1,000 with `limit`. Pass a page's `next` as `from` to
get the page after it. `from` isn't a date, and one gives you the first page.

### Times

    {"kind": "departure", "country": "FR", "date": "2026-03-01", "time": "08:00+01:00"}

`time` is the local time and its offset from UTC, in exactly that form. Offsets run from -12:00 to
+14:00. It may be null or left out, and days are counted by local date either way. To add a time to a
crossing, remove it and post it again.

A date is *fully timed* if all of its crossings have times. They're then read in the order of their
moments in UTC, with a departure before an arrival at the same moment. Two neighbors on such dates
have a gap between them just if they don't join up. If even one of a date's crossings has no time,
that date's times are ignored, and it's read in the order that needs the fewest forgotten crossings.

A crossing with the same kind and moment as a stored one gets 409 `duplicate_crossing`, whatever its
country. One with no time may be posted twice, since you can cross a border twice in a day.

### Gaps

A gap adds to the maximum of every limit. It's counted from the day before it begins to the day after
it ends, since a forgotten crossing may have gone back a date. The time before your first crossing is
a gap too. So until your record reaches back over a limit's whole window, a trip that would really fit
may be `uncertain`.

### Retrying a request

Send an `idempotency-key` header with a change, and you can retry it without its being saved twice.
A key lasts for 24 hours. Until then a repeat gets the first answer, with the header `x-already-done`.
So **if you remove a crossing and post it again under its old key, you get 201 and nothing is stored.**
Use a new key for that.

## Limits

A limit has one country or a group of them, and a date counts at most once toward it. Its `window` is
`"calendar_year"` or `{"rolling_days": N}`. `max_days` is the most that's allowed, so a rule that
applies from 183 days has 182. `partial_days` says which travel days count:

| `partial_days` | A date counts if you're in the limit's countries |
|-|-|
| `both` | for any part of it |
| `arrival` | when it ends |
| `departure` | when it begins |
| `neither` | for the whole of it |

A date that's split between two countries of the group is whole. One on which you went outside the
group and came back isn't.

A `verdict` is `fits` if the maximum count is within the limit, `exceeds` if even the minimum is over
it, and otherwise `uncertain`.

## Plans

`/trips/check` takes your planned stays in order. They may begin on or after the date of your last
crossing, even if that's past. Days that they leave open are a gap, as they would be in your record.

You're taken to remain where you last arrived until the first stay begins, and to be nowhere that counts
after the last. So if you leave your current country on another date than you arrive in the next, begin
with a stay that ends on that date. To test the day that you get home, end with a stay there. If your
record ends in a departure, there's a gap until the trip, which can make it `uncertain`.

Each day of a trip is tested against the limits that it might count toward, so a limit that's already
exceeded doesn't stop a trip to somewhere else. A trip's `peak` is the fullest window that ends on one
of its days that count, or 0 if none does.

## Find your dates

To go on with the example, how long can you stay in Portugal if you arrive on June 1?

    call $OWNER POST /trips/longest '{"country": "PT", "from": "2026-06-01"}'

    {"found":true,"arrival":"2026-06-01","departure":"2026-06-20","days":20,
      "stays":[{"country":"TH","arrival":"2026-06-01","departure":"2026-06-01"},
        {"country":"PT","arrival":"2026-06-01","departure":"2026-06-20"}],
      "limited_by":[{"name":"schengen","peak":{"min":91,"max":91},"max_days":90,
        "verdict":"exceeds","first_day_over":"2026-06-21"}]}

And when can you first come for 30 days, if you then wait in Britain for a trip that you've booked?

    call $OWNER POST /trips/earliest '{"country": "PT", "from": "2026-06-01", "days": 30,
      "then": "GB", "after": [{"country": "US", "arrival": "2026-10-01", "departure": "2026-10-10"}]}'

    {"found":true,"arrival":"2026-08-08","departure":"2026-09-06","days":30,
      "stays":[{"country":"TH","arrival":"2026-06-01","departure":"2026-08-08"},
        {"country":"PT","arrival":"2026-08-08","departure":"2026-09-06"},
        {"country":"GB","arrival":"2026-09-06","departure":"2026-10-01"},
        {"country":"US","arrival":"2026-10-01","departure":"2026-10-10"}],
      "limited_by":[{"name":"schengen","peak":{"min":91,"max":91},"max_days":90,
        "verdict":"exceeds","first_day_over":"2026-08-27"}]}

`days` is from 1 to 731, and counts both travel dates. Both routes may take `before` and `after`,
your booked stays on either side, and `then`. Null or an empty list means none. A visit fits just if
`/trips/check` says that this whole plan does, which the answer gives as `stays`:
1. The `before` stays come first, and the last runs on until the visit begins. Without any, you wait
   from `from` in the country where your record leaves you.
2. The visit is next. If it's to the country that you're in, it tells you when you must leave.
3. You wait until the first `after` stay, in `then` or else where you were just before the visit.
4. The `after` stays come last.

Every visit is tried that ends within 730 days of `from`, by the first `after` stay's arrival, and by
2199-12-31. A long one may fit where a shorter one doesn't.

`limited_by` has the entries that don't fit, in order of name, for the visit that's a day longer
(`longest`) or a day earlier (`earliest`). It's empty if that visit is outside the dates searched. If
nothing fits, the answer has only `"found": false` and `limited_by`. That then lists each limit that
rules out any visit searched, with its entry for the earliest-ending such visit.

A search is refused for the first of these that applies, even when there's no room for a visit:

| Refusal | When |
|-|-|
| 400, with the `field` | A field is bad, a list has over 100 stays or a date over 730 days from `from`, or there's `then` without `after` |
| 409 `starts_too_early` | The plan begins before your last crossing |
| 400 `out_of_order` | The booked stays are out of order, or `from` is before the last `before` stay's departure or after the first `after` stay's arrival |
| 409 `whereabouts_unknown` | There's no `before`, and your record doesn't end in an open stay |

## Yearly totals

This is what your accountant sees:

    call $ACCOUNTANT GET /years/2026

    {"year":2026,
      "countries":[{"country":"DE","days":{"min":70,"max":70}},
        {"country":"GB","days":{"min":60,"max":60}},
        {"country":"TH","days":{"min":236,"max":236}}],
      "any_other_country":{"min":0,"max":0},
      "limits":[{"name":"schengen","days":{"min":70,"max":70}}]}

A year is counted up to today, and gets 404 if it hasn't begun. `any_other_country` is the total for a
country that isn't listed, because you have no known stay there that year. Its maximum is the days
that the year's gaps may cover.

For a tax year that doesn't start in January, give its first month and day as `starts`. This is the
British one from 2025-04-06 to 2026-04-05:

    call $OWNER GET '/years/2025?starts=04-06'

    {"year":2025,"starts":"04-06",
      "countries":[{"country":"DE","days":{"min":36,"max":36}},
        {"country":"GB","days":{"min":330,"max":330}}],
      "any_other_country":{"min":0,"max":0},
      "limits":[{"name":"schengen","days":{"min":36,"max":36}}]}

A year is named for the calendar year that it begins in, and ends on the day before the next one
starts. Being in a country when the year turns isn't an arrival or a departure. `starts` is `MM-DD`,
and a day that every year has. Anything else, including `02-29`, gets 400. If it's left out or empty,
the report is for the calendar year, and has no `starts`.

Your accountant gets 403 for any start but `01-01`, because subtracting the totals of years that start
a day apart would show where you were on each date. So fetch that report yourself, and send it on.
An accountant who fetches this year's report every day can still tell where you are from what changes.

## Time zones and the date line

### When the date goes back

A crossing can come after one that's dated a day later, as on a flight east over the date line. *Mark*
it with `"date_went_back": true`, and it's put in order with the next date's crossings. Say that you
fly from Tokyo to Vancouver, and change planes in Los Angeles:

| `kind` | `country` | `date` | `time` | `date_went_back` |
|-|-|-|-|-|
| departure | JP | 2026-03-02 | `00:30+09:00` | |
| arrival | US | 2026-03-01 | `17:30-08:00` | true |
| departure | US | 2026-03-01 | `20:30-08:00` | |
| arrival | CA | 2026-03-01 | `23:20-08:00` | |

Times can supply the marks. Where all the crossings that carry one date have times, one of them is read
as marked if it comes after a marked one of that date, or after a timed one of the next. So here all
three on March 1 are, and would be with no mark at all. **If any of them lacks a time, mark all three.**

Under `neither`, going outside the group and coming back on one date spoils that date, even if it was
the date before or after where you went. But a date that you spent entirely in one stay is whole, even
if you then lived it again. So is one that you left the group on, if you came back on the date before
and lived all of it again in the group's countries.

### Searching after a flight that goes back a date

In a plan, a stay may begin on the date before the previous one ends. But a search's `from` can't be
before the last `before` stay ends. So end `before` with a one-date stay where you land:

    call $OWNER POST /trips/longest '{"country": "US", "from": "2026-07-01", "before": [
      {"country": "JP", "arrival": "2026-06-20", "departure": "2026-07-02"},
      {"country": "US", "arrival": "2026-07-01", "departure": "2026-07-01"}]}'

### When the date jumps ahead

A flight that lands two dates later, as from the US to Australia, joins up if both dates are fully
timed and it takes at most 24 hours. The date between is spent in no country. Without times, or in a
plan, it needs a stay in `XZ`.

Give both sides of a land border the same moment, such as leaving PL at `23:30+01:00` and entering LT
on the next date at `00:30+02:00`. If both dates are fully timed, a limit that has both countries then
has you in its group when the first date ends and when the second begins. If the times are even a
minute apart, or missing, it's a night's journey. A plan has no times, so there it always is.

## How a count or a trip can be wrong

**If a date isn't fully timed, a trip can wrongly fit by months,** even if a gap is shown:
- You forget a move from Britain to France, and later post a day trip to London. It reads as a day
  trip to France, with no gap, and your months there count as British.
- After that move, you change planes in London and don't post that arrival. The gap is just that day.
- You post the first leg of a day trip twice. It's accepted, and you're taken to have moved.
- You mark only the landing in Los Angeles, in the table above. The last two crossings are read as
  coming before you left Japan, so you're shown as still in the US, and the months that follow don't
  count toward Canada. The gaps that you're shown end by March 2.

On such a date, even one forgotten crossing can put the minimum above your real count.

**Under `neither`, a date without times can make a trip wrongly fit by a day,** with no gap. That
takes a date that goes back, and stops both inside and outside the group. They're read in one order,
and the count isn't widened for the others, so it can be a day too low or too high. Times settle it.

These can happen even with times:
- Crossings that join up are believed. If you forget a whole round trip between them, or have posted
  nothing since you left the country of your last arrival, you're counted as having stayed, in the
  minimum too. That can also be wrong by months.
- A night's journey is spent in no country, even between two of one group. So date a land crossing by
  when you passed the border, since the dates on a night train's ticket would lose a night.
- A crossing that goes back two dates can put a count a day out. That takes a journey of under two
  hours, just after midnight, as from +14:00 to -11:00.
- A stay whose date goes back inside one country can too, since it runs from its earlier date to its
  later. One from 00:10 to 23:50 on the date before is a day under `arrival` or `departure`.
- A plan counts only the stays that it lists. If it's dated in the past, they take the place of the
  days that you've spent since it begins.
- The days before a plan begins are counted, but aren't tested themselves. So to test all of your wait
  for a later trip, begin its stays, or a search's `before`, with one that starts today.

## What's proved, and what's only tested

The service puts your crossings in order, turns them into stays and gaps, and counts those. **The
counting is proved, but that the stays and gaps match your real travels is only tested.** The section
above says when they may not.

These are proved for any stays and gaps:
- A count is exactly the number of dates in its range that count under the partial-day rule, so no
  date counts twice.
- Wherever you went during the gaps, even on the date before or after one, your count would be
  between the minimum and the maximum.
- A rolling window has exactly its number of days, and a yearly one begins on January 1. A total is
  the count in that window, with the verdict described above.
- A trip is your record up to its start, then the planned stays, with a gap for any days that the
  plan leaves open. It's refused just if it's empty or out of order, or its first stay begins before
  your latest stay or gap does.
- A trip fits if and only if each of its days that might count toward a limit is within that limit
  under the maximum count. Its peaks, verdicts and first days over are those of the same counts.
- The dates that a search offers are the best that fit. Their plan is the one described above, and as
  a trip it's accepted and fits. No later departure (`longest`) or earlier arrival (`earliest`) among
  those searched would fit, and `found` is false only if none does. `limited_by` names just the
  limits described above.
- A year runs from its start to the day before the next one's. Of the years with the same start, no
  date is in two, and every date from that start in 1900 to the end of 2199 is in one.
- A year's report has the count for each limit and for every country, either listed or as
  `any_other_country`.
- Your accountant's report is always counted from January 1, and shows only totals: two records with
  the same totals over the same dates give the same report.

These are proved for any crossings:
- The stays and gaps don't depend on the order of posting.
- Times supply just the marks described above, and leaving out any of those changes no stay or gap.
- No stay is made up. Once the crossings are in order, a stay runs from an arrival to the departure
  that follows it, is still open, or is just the date of a crossing in that country.
- No time is left out. Between two crossings there's a stay or a gap, unless they're a departure and
  then an arrival by the next date, or on the one after and within 24 hours.
- A journey that takes no time and ends on the next date keeps its midnight, for a limit that has both
  of its countries, unless it's put in a gap. No other journey does.

It's proved for every route that only you change crossings, and only your adviser changes limits. That
proof trusts the store's own code, and the rule is checked again on every write. The caps on how many
are stored are only checked on each write.

These are only tested:
- **Crossings are put in the right order.** That's compared with a model that tries every order, and
  includes ignoring the times of a date that lacks one.
- **The gaps are in the right places.** Crossings that join up leave none. There is one if you leave a
  country and next arrive in the same one, or if a date without times leaves it open where you spent
  a night.
- **Your real count is between the minimum and the maximum.** Counts and trips are compared with
  a diary of invented travels, which has day trips, time zones and forgotten crossings. Each country
  has one clock, no two are over 24 hours apart, and every posted crossing that came after one with a
  later date is marked, unless the record is complete and fully timed. The tests leave out forgotten
  crossings that even times can't show. Without times, they also leave out records that could be
  explained by forgetting fewer, and accept any order of a date's stops that joins up.
- The right searches are refused, `limited_by` has the right figures and order, and a search is quick.
  Whole answers are compared with a model that writes out each plan and checks it as a trip.
- A time and a year's start are read correctly, and a duplicate crossing is refused.
- A gap lists the right missing crossings, and a report covers the year that was asked for, up to the
  right date for today.
- Each route passes the stored data to the proved code and sends its answer. A token has its own role,
  and each route admits just its readers and its query names. No reply lets your accountant tell apart
  two records with the same yearly totals.
- Accepted crossings, limits and removals survive crashes, power cuts and disk faults, and a crossing
  that's retried under its key is saved once.

# Reviews

## 2027-01-08, at f4eb523
One bug was found. Tax years and the searches showed none of their own.

### Bug: a connection after a flight over the date line leaves her in the wrong country
There's one limit, `canada`: CA, 182 days in a calendar year, `both`. She flies from Tokyo to
Vancouver by way of Los Angeles, and stays. She posts every crossing with its true time, and marks
the one at which her date went back. All five get 201.

| Kind | Country | Date | Time | `date_went_back` |
|-|-|-|-|-|
| arrival | JP | 2025-06-01 | `12:00+09:00` | |
| departure | JP | 2026-03-02 | `00:30+09:00` | |
| arrival | US | 2026-03-01 | `17:30-08:00` | true |
| departure | US | 2026-03-01 | `20:30-08:00` | |
| arrival | CA | 2026-03-01 | `23:20-08:00` | |

| Request | What's true | What the program said |
|-|-|-|
| `/stays` | Her open stay is in CA | It's in US |
| `/years/2026` | CA 306, US 1 | CA 1 to 62, US 306 to 365 |
| `/trips/check`, CA from 2026-08-01 to 10-31 | `exceeds`, with 245 | **`fits`**, with 93 to 154 |
| `/trips/longest`, CA from 2026-08-01 | Leave by 08-29 | Leave by 11-28 |

The right answer is the true one, or bounds that include it, or a refusal that asks for the marks.
Her times show that she left the US three hours after landing, and SPEC.md lets a trip fit only if
every day of it does. Two gaps are shown, but both end by March 2, so nothing doubts the months after.

Marking the last two crossings too gives the true answers. Read to the letter, README.md asks for
that, so rule 3 isn't broken. I count it as a bug because those two dates didn't go back, and NOTES.md
("has to follow one on the next date") reads as if only the first is to be marked. With no mark at
all the trip is `uncertain`, so it's adding a correct mark that makes it fit.

### Known gaps, for the owner to decide
README.md or NOTES.md names each of these, and the owner has accepted most. Each could hurt her.
In the first three, the limit is FR, 60 days in a calendar year, `both`. The trip is FR from
2026-03-10 to 03-20, and she has really been in France since January 1, so it should peak at 79.

1. **One time left out.** Arrive in GB on 2025-06-01, and forget the move to FR. Post a day trip from
   FR to GB on 2026-03-01, with three of its four times. There's no gap, and the trip fits with 12.
2. **A leg posted again without its times.** Arrive in FR on 2025-06-01, and post a fully timed day
   trip to GB on 2026-01-10. Post its first leg again, untimed. There's no gap, and the trip fits with 21.
3. **Nothing posted since her last arrival.** With only that arrival in GB, the trip fits with 11.
4. **The wait for a plan isn't tested.** She's been in GB since 2025, with a limit of 90 days in a
   calendar year, `arrival`. `/trips/longest` for GB from 2027-12-01 finds a departure on 12-01, after
   334 days. She has to leave by 04-01. A trip to FR on 12-01 fits, with a British peak of 0.
5. **A plan that's dated in the past replaces days that she's spent.** With that record, and 5 days
   under `both`, a trip to FR from 2027-01-02 has a British peak of 2, though by 01-08 she's used 8.
6. **A night's journey inside a group isn't counted.** The limit is FR and PT, 59 days in a calendar
   year, `arrival`. In FR since 2025, she leaves on 2026-02-01 and arrives in PT on 02-02. Staying until
   03-02 fits with 59, which would be 60 with that night.
7. **One forgotten crossing can raise a minimum.** Without times, arrive in US on 2025-06-01, and
   forget leaving on 2026-02-28. On 03-01 change planes in MX and in US, and arrive in AU on 03-03.
   Under `arrival`, that year's count for US is 59 to 62, and the real one is 58.
8. **The accountant can follow her from day to day.** Posting today's move to FR at once adds FR to
   `/years/2027`. Yet that token is refused tax years, to hide her dates (NOTES.md's open question).

### What was tried
All of it went through the built server.
- **Counts:** 40,000 invented records around a leap day, in six time zones, against a separate diary.
  They were complete, or timed with many crossings forgotten, or partly timed with one forgotten. Each
  date was compared under every partial-day rule, and so were tax years that start among the moves.
  Just one record was out of bounds, and it's of the kind in gap 7.
- **Searches:** 600 with booked stays, of which 62 found a visit. Every answer matched putting each
  plan through `/trips/check`.
- **Odd dates:** a stay whose date goes back counts one day, as NOTES.md says. A posted journey that
  goes back two dates leaves the record ending in a gap.
- **Input:** odd and repeated `starts`, times, names, nulls and unknown fields, and the first and last
  years. Two slips get 200 with no warning: `?start=04-06` gives the calendar year, and
  `/crossings?from=2025-01-01` gives the first page.
- **Callers:** a stranger, a bad token, a token with no role, the accountant and the adviser on every
  route. Repeats with and without an idempotency key, from 24 callers at once, and after a restart.
- **Stored data:** a kill during writes, a second server, data from 193c987, and files that were cut
  short, removed, replaced in use or reached through a link. Nothing accepted was lost silently.
- **Size:** 20,000 crossings with 200 limits, both orderly and jumbled. No request took over 1.5 s.

## 2027-01-08, at e460380
This second review looked where the first didn't, and found two bugs. Each puts a count out by a day
or two for each such journey, and neither affects a limit under `both`. The bug above is still there,
and is worse than either.

### Bug 1: a land crossing into the next time zone, just before midnight, loses a day in a group
There's one limit: PL and LT, 90 days in a calendar year, `arrival`. She drives from Poland into
Lithuania, where it's already past midnight, and stays. The last two crossings are at the same moment.

| Kind | Country | Date | Time |
|-|-|-|-|
| arrival | PL | 2025-06-01 | `12:00+02:00` |
| departure | PL | 2026-02-01 | `23:30+01:00` |
| arrival | LT | 2026-02-02 | `00:30+02:00` |

| Request | What's true | What the program said |
|-|-|-|
| `/years/2026`, for the limit | 365 | 364 to 364 |
| `/trips/check`, LT from 2026-03-01 to 04-02 | `exceeds`, with 91 | **`fits`**, with 90 to 90 |
| `/trips/longest`, LT from 2026-03-01 | Leave by 04-01 | Leave by 04-02 |

The year is 364 under `departure` too. Under `neither` it's 363, and she's told to leave by 04-03.
No gap is shown for the crossing. Crossing an hour earlier or an hour later gives the true answers.

She was never outside the group, so every day of 2026 counts, and rules 3 and 4 in NOTES.md are broken.
This is close to gap 6, which the owner accepted. But here no night is spent on a journey, and she did
just what README.md says will avoid that gap: she dated the crossing by when she passed the border.

### Bug 2: a day trip over the date line counts as a whole day at home
There's one limit: WS, 59 days in a calendar year, `neither`. She spends a day in American Samoa.

| Kind | Country | Date | Time | `date_went_back` |
|-|-|-|-|-|
| arrival | WS | 2025-06-01 | `12:00+13:00` | |
| departure | WS | 2026-02-02 | `08:00+13:00` | |
| arrival | AS | 2026-02-01 | `08:35-11:00` | true |
| departure | AS | 2026-02-01 | `16:00-11:00` | true |
| arrival | WS | 2026-02-02 | `16:35+13:00` | |

`/totals?on=2026-03-01` said 60 to 60, **`exceeds`**. The right answer is 59, `fits`: README.md says that
`neither` counts only whole days, and she was out of Samoa for over eight hours of February 2. The same
hours spent on a trip to Tonga give 59. None of rule 3's exceptions applies. A day trip the other way,
from AS to WS, also gives 60 under a limit on AS. This count is too high, so no trip wrongly fits.

### More known gaps, for the owner to decide
README.md or NOTES.md names each of these. Gaps 9 and 10 can let a trip wrongly fit, and the rest err
on the safe side. Every limit here is under `both`.

9. **A forgotten round trip leaves no trace, even with times.** The limit and the trip are those of
   gaps 1 to 3. Arrive in GB on 2025-06-01, forget spending January and February in FR, and move from GB
   to IE on 2026-03-05. The trip fits with 11, and should peak at 70.
10. **A search can't take a flight that goes back a date.** She's been in JP since 2025, with a limit of
    60 days in a calendar year. She'll leave on 2026-03-02 and land in US on 03-01. `/trips/check` accepts
    that plan, and says `exceeds` with 61. `/trips/longest` refuses that `before` stay as `out_of_order`,
    and without it offers 731 days.
11. **A connection on her first date can put a year in doubt, with nothing forgotten.** Without times,
    change planes in DE and arrive in EE on 2025-01-01. Make a day trip to FI on 06-01, and move to GB on
    12-01. EE's year is 3 to 336 days, and `/gaps` asks for four crossings that never happened. With times
    on the first date it's exactly 335.
12. **One night's flight west over the date line is a gap.** Leave US on 2026-03-01 at `22:30-08:00`, and
    land in AU 15 hours later, on 03-03. That adds 5 days to the maximum of a limit on FR of 90 in 180, so
    a visit from 04-01 is offered 85 days. README.md suggests `XZ` only for two nights or more.
13. **Posting a departure can spoil the trip that it begins.** Under that limit, she's been in FR since
    2026-01-01. A trip to TH from 03-31 fits with 90. Once she posts leaving FR on 03-31, it's `uncertain`.

### What was tried
All of it went through the built server. Nothing else was found.
- **Counts:** 69,000 invented records around New Year, against a separate diary that's kept by the
  minute. It has land borders, countries with several clocks, and a +05:45 zone. Records were complete,
  or timed with many crossings forgotten, or untimed with one forgotten. Bug 1 put 181 out of bounds,
  and two had too high a minimum, as in gap 7. Bug 2 was found by hand: that diary counts such a day as
  the program does, and so does src/diary.tests.
- **Pages of crossings:** five sizes over a date with 100 crossings, a cursor kept over a restart, and
  removing each page before fetching the next. Then the counts and a trip on the emptied record.
- **Input:** odd forms of each field of a limit, repeated JSON keys, and bad booked stays in a search.
- **Callers:** an idempotency key reused for another body, route or role. Shared, empty and second tokens
  in `TOKENS`. The accountant with HEAD, OPTIONS, and encoded paths and queries, and what its headers show.
  Posting a removed crossing again under its old key gets the first 201 and stores nothing, with only
  the header `x-already-done` to say so. That's the server library's way.
- **Stored data:** 24 callers racing past each of the three caps, and 120,000 additions and removals
  followed by a kill. With a limit on file size, writes got 507, and went on once it was lifted.
  Nothing accepted was lost.
- **Size:** 20,000 jumbled crossings, marked so that 200 are ordered together, with 200 limits. Each
  request took under a second, and twelve searches at once didn't hold up a write.

# Reviews

## 2027-01-08, at f4eb523
One bug was found. Tax years and the searches showed none of their own.

### Bug: a connection after a flight over the date line leaves her in the wrong country
There's one limit, `canada`: CA, 182 days in a calendar year, `both`. She flies from Tokyo to
Vancouver by way of Los Angeles, and stays. She posts every crossing with its true time, and marks
the one at which her date went back. All five get 201.

| Kind | Country | Date | Time | `date_went_back` |
|-|-|-|-|-|
| arrival | JP | 2025-06-01 | `12:00+09:00` | |
| departure | JP | 2026-03-02 | `00:30+09:00` | |
| arrival | US | 2026-03-01 | `17:30-08:00` | true |
| departure | US | 2026-03-01 | `20:30-08:00` | |
| arrival | CA | 2026-03-01 | `23:20-08:00` | |

| Request | What's true | What the program said |
|-|-|-|
| `/stays` | Her open stay is in CA | It's in US |
| `/years/2026` | CA 306, US 1 | CA 1 to 62, US 306 to 365 |
| `/trips/check`, CA from 2026-08-01 to 10-31 | `exceeds`, with 245 | **`fits`**, with 93 to 154 |
| `/trips/longest`, CA from 2026-08-01 | Leave by 08-29 | Leave by 11-28 |

The right answer is the true one, or bounds that include it, or a refusal that asks for the marks.
Her times show that she left the US three hours after landing, and SPEC.md lets a trip fit only if
every day of it does. Two gaps are shown, but both end by March 2, so nothing doubts the months after.

Marking the last two crossings too gives the true answers. Read to the letter, README.md asks for
that, so rule 3 isn't broken. I count it as a bug because those two dates didn't go back, and NOTES.md
("has to follow one on the next date") reads as if only the first is to be marked. With no mark at
all the trip is `uncertain`, so it's adding a correct mark that makes it fit.

### Known gaps, for the owner to decide
README.md or NOTES.md names each of these, and the owner has accepted most. Each could hurt her.
In the first three, the limit is FR, 60 days in a calendar year, `both`. The trip is FR from
2026-03-10 to 03-20, and she has really been in France since January 1, so it should peak at 79.

1. **One time left out.** Arrive in GB on 2025-06-01, and forget the move to FR. Post a day trip from
   FR to GB on 2026-03-01, with three of its four times. There's no gap, and the trip fits with 12.
2. **A leg posted again without its times.** Arrive in FR on 2025-06-01, and post a fully timed day
   trip to GB on 2026-01-10. Post its first leg again, untimed. There's no gap, and the trip fits with 21.
3. **Nothing posted since her last arrival.** With only that arrival in GB, the trip fits with 11.
4. **The wait for a plan isn't tested.** She's been in GB since 2025, with a limit of 90 days in a
   calendar year, `arrival`. `/trips/longest` for GB from 2027-12-01 finds a departure on 12-01, after
   334 days. She has to leave by 04-01. A trip to FR on 12-01 fits, with a British peak of 0.
5. **A plan that's dated in the past replaces days that she's spent.** With that record, and 5 days
   under `both`, a trip to FR from 2027-01-02 has a British peak of 2, though by 01-08 she's used 8.
6. **A night's journey inside a group isn't counted.** The limit is FR and PT, 59 days in a calendar
   year, `arrival`. In FR since 2025, she leaves on 2026-02-01 and arrives in PT on 02-02. Staying until
   03-02 fits with 59, which would be 60 with that night.
7. **One forgotten crossing can raise a minimum.** Without times, arrive in US on 2025-06-01, and
   forget leaving on 2026-02-28. On 03-01 change planes in MX and in US, and arrive in AU on 03-03.
   Under `arrival`, that year's count for US is 59 to 62, and the real one is 58.
8. **The accountant can follow her from day to day.** Posting today's move to FR at once adds FR to
   `/years/2027`. Yet that token is refused tax years, to hide her dates (NOTES.md's open question).

### What was tried
All of it went through the built server.
- **Counts:** 40,000 invented records around a leap day, in six time zones, against a separate diary.
  They were complete, or timed with many crossings forgotten, or partly timed with one forgotten. Each
  date was compared under every partial-day rule, and so were tax years that start among the moves.
  Just one record was out of bounds, and it's of the kind in gap 7.
- **Searches:** 600 with booked stays, of which 62 found a visit. Every answer matched putting each
  plan through `/trips/check`.
- **Odd dates:** a stay whose date goes back counts one day, as NOTES.md says. A posted journey that
  goes back two dates leaves the record ending in a gap.
- **Input:** odd and repeated `starts`, times, names, nulls and unknown fields, and the first and last
  years. Two slips get 200 with no warning: `?start=04-06` gives the calendar year, and
  `/crossings?from=2025-01-01` gives the first page.
- **Callers:** a stranger, a bad token, a token with no role, the accountant and the adviser on every
  route. Repeats with and without an idempotency key, from 24 callers at once, and after a restart.
- **Stored data:** a kill during writes, a second server, data from 193c987, and files that were cut
  short, removed, replaced in use or reached through a link. Nothing accepted was lost silently.
- **Size:** 20,000 crossings with 200 limits, both orderly and jumbled. No request took over 1.5 s.

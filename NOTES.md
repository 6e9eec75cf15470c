# Notes

"I" is the owner.

## Rules that must always hold
1. A date counts at most once toward a limit, however many of its countries I was in that day.
2. Whatever I did during a gap, my real count is between the minimum and the maximum. That goes for a
   year's totals too, whichever day it starts on. If all my crossings have their true times and marks,
   it holds however many I forgot, and the only exceptions are:
   - Crossings forgotten between two that join up, or after an arrival that ends my record.
   - A crossing that goes back two dates, which can put a count a day out.
   - A stay whose date goes back inside one country, which can too.
3. I'm told that a trip fits only if every day of it fits under the maximum count.
4. The dates I'm offered are the best that fit. Their plan passes `/trips/check`, and no later
   departure (`longest`) or earlier arrival (`earliest`) among those searched would. I'm told that
   nothing fits only if nothing searched does.
5. My stays, gaps and counts depend on the crossings that were accepted. They don't depend on the order
   I posted them in, or on whether I left out a mark that my times supply.
6. Years that start on the same month and day follow one another exactly. No date is in two of them,
   and none is left out.
7. My accountant sees yearly totals and nothing else.
8. Only I change my crossings, and only my adviser changes the limits.
9. A crossing that the service has accepted is never lost.

## Other rules
These are the ones that neither SPEC.md nor README.md gives.

### Stays and gaps
- A gap runs from the date of the crossing before it to the date of the one after it, or the next
  if that one's date went back. A record that ends in a departure ends in an open gap.
- An open end of a stay or a gap is shown as null.
- If the fewest forgotten crossings could equally well be in several places, each of those is a gap
  until they're posted. So is a night next to a gap, if a stop or a day trip on a date without times
  leaves it open where I spent it, even if the date on the night's other side is fully timed. One
  forgotten move can thus make several gaps, and some of the crossings that they list never happened.
- In deciding whether a date is fully timed, a crossing whose date went back belongs to the next. Only
  the marks that times supply go by the date that a crossing carries.
- A crossing whose date went back has to follow one on the next date, or there's a gap before it.

### Counts and plans
- A date isn't whole if I left one of the group's countries on it, and went outside the group before I
  next arrived in one on it, even by way of another of its countries.
- Today is the date in UTC, or my latest crossing's if that's later. It counts as if I stay on.
- A year's total for a country counts any part of a day. Its total for a limit follows that limit's
  partial days, whatever its window.
- A trip's days run from its earliest arrival to its latest departure.
- With ten years of weekly moves and 20 limits, a search for dates takes under a second. The largest
  allowed takes under ten.

### Refusals
- A caller who may not use a route is refused first, and that includes a token with no role. A query's
  first unknown name comes next, ahead of anything else that's wrong with the path, query or body.
- After those, a year's report is refused for a year outside 1900 to 2199, whatever its start. It's
  then refused for a bad `starts`, for one that the caller may not use, and because it hasn't begun.
- A crossing, or the date of a total, is refused until that date has begun somewhere on Earth. A
  time isn't checked against the clock, or its offset against the country. `-00:00` means UTC.
- Dates are in the years 1900 to 2199. A window has 1 to 36,600 days, and a limit allows 0 to 36,600.
- There are at most 20,000 crossings, 100 on a date, and 200 limits. A body has at most 64 KiB.
- A limit's name has 1 to 64 small letters, digits and hyphens.

# Notes

## Rules that must always hold
1. A date counts at most once toward a limit, however many of its countries I was in that day.
2. Whatever I did during a gap, my real count is between the minimum and the maximum. That goes for a
   year's totals too, whichever day it starts on.
3. If all my crossings have their true times and marks, my real count is between the minimum and the
   maximum, however many I forgot. The only exceptions are:
   - Crossings forgotten between two that join up, or after an arrival that ends my record.
   - A crossing that goes back two dates, which can put a count a day out.
   - A stay whose date goes back inside one country, which can too.
4. I'm told that a trip fits only if every day of it fits under the maximum count.
5. My counts depend on the crossings that were accepted, and not on the order I posted them in.
6. My accountant sees yearly totals and nothing else.
7. Only I change my crossings, and only my adviser changes the limits.
8. A crossing that the service has accepted is never lost.
9. The dates I'm offered are the best that fit. Their plan passes `/trips/check`, and no later
   departure (`longest`) or earlier arrival (`earliest`) among those searched would. I'm told that
   nothing fits only if nothing searched does.
10. Years that start on the same month and day follow one another exactly. No date is in two of them,
    and none is left out.
11. Leaving out a mark that my times supply changes no stay, gap or count.

## Other rules
The owner has decided these:
- During a gap she may have been anywhere, so it adds to the maximum of every limit.
- A gap is counted a day beyond each of the ends that it's shown with, since a forgotten crossing
  may have taken her back a date.
- The time before her first crossing is a gap. Until the record reaches back over a limit's whole
  window, a trip that would really fit may be reported as uncertain.
- Crossings that join up are believed. If she forgets a whole round trip, or has posted nothing since
  she left the country of her last arrival, she's counted as having stayed, in the minimum too.
- Until a planned trip begins, she's in the country that she last arrived in, and leaves it on that
  date. After the trip she's nowhere that counts. A plan may be dated in the past.
- A day of a trip is tested against each limit that it might count toward, and no others. So a limit
  that's already exceeded doesn't stop a trip to somewhere else.
- A night's journey is spent in no country, even between two of one group. A timed one that takes no
  time has no night.
- The adviser sees all that the owner sees.
- The accountant gets no start but `01-01`. Subtracting the totals of years that start a day apart
  would show where she was on each date.
- The accountant sees the current year, though one who asks every day can tell where she is.
- A date goes back by one at most, which is all that the mark and a gap's extra day allow for. Two
  would take a journey of under two hours, just after midnight, as from +14:00 to -11:00.
- A stay runs from its earlier date to its later. So one from 00:10 to 23:50 on the date before, in
  the next time zone, is a day under `arrival` or `departure`, in the minimum too.
- With ten years of weekly moves and 20 limits, a search for dates takes under a second. The largest
  allowed takes under ten.

These fill in the rest:
- A departure and an arrival elsewhere on the same or the next date are one journey. So are two
  on fully timed dates that are two apart, if the arrival is 0 to 24 hours later. A longer one, or one
  that ends in the country it left, is a gap.
- A gap runs from the date of the crossing before it to the date of the one after it, or the next
  if that one's date went back. A record that ends in a departure ends in a gap.
  An open end of a stay or a gap is shown as null.
- A date that lacks a time is read in the order that needs the fewest forgotten crossings. If those
  could equally well be in several places, each of those is a gap until they're posted. So is a night
  next to a gap, if a stop or a day trip on such a date leaves it open where she spent it, even if
  the date on the night's other side is fully timed. One forgotten move can thus make several gaps,
  and some of the crossings that they list never happened.
- A date is fully timed if all the crossings that are put in order on it have times, so one whose date
  went back belongs to the next. Only the marks that times supply go by the date that a crossing
  carries.
- A date isn't whole if I left one of the group's countries on it, and went outside the group before I
  next arrived in one on it, even by way of another of its countries. But if I come back on the date
  before, and live all of it again in the group's countries, it's whole.
- A date without times is read in one order, and the count under `neither` isn't widened for the
  others. So it can be a day out, with no gap.
- A crossing whose date went back has to follow one on the next date, or there's a gap before it.
- A crossing with no time may be posted twice, since she can cross a border twice in a day.
- A crossing, or the date of a total, is refused until that date has begun somewhere on Earth. A
  time isn't checked against the clock, or its offset against the country. `-00:00` means UTC.
- Today is the date in UTC, or her latest crossing's if that's later. It counts as if she stays on.
- A year's total for a country counts any part of a day, and only countries with a known stay that
  year are listed. Its total for a limit follows that limit's partial days, whatever its window.
- A caller who may not use a route is refused first, and that includes a token with no role. A query's
  first unknown name comes next, ahead of anything else that's wrong with the path, query or body.
- After those, a year's report is refused for a bad `starts`, then for one that the caller may not
  use, and then because the year hasn't begun. Whatever their start, only the years named 1900 to 2199
  have one.
- A trip may begin on or after the date of her last crossing, even if that's past. Each stay begins
  no more than a day before the previous one ends, and days between stays are a gap, as above.
  Its days run from its earliest arrival to its latest departure.
- A search with several faults is refused for the first of these: a field that's bad or out of
  range, `starts_too_early`, `out_of_order`, `whereabouts_unknown`.
- Dates are in the years 1900 to 2199, and a window has at most 36,600 days. There are at most
  20,000 crossings, 100 on a date, and 200 limits. A request's body has at most 64 KiB.
- A limit's name has 1 to 64 small letters, digits and hyphens.

# Notes

## Open questions
The spec leaves these open. Each has the answer that the service uses today.
- **Where might she have been during a gap?** Anywhere. So a gap adds to the maximum of every limit,
  and not only to those of the countries on either side of it.
- **Might a forgotten crossing have taken her back a date?** Yes, as on a flight east over the date
  line or a border crossed just after midnight. So a gap is counted a day beyond each of the ends
  that it's shown with, which adds up to two days to the maximum.
- **Where was she before her first crossing?** That's a gap too. Until the record reaches back over
  a limit's whole window, a trip that would really fit may be reported as uncertain.
- **What about crossings whose absence leaves no trace?** She's taken to have forgotten no more
  crossings than the record needs, so those that join up are believed. If she forgets a whole round
  trip, or has posted nothing since she left the country of her last arrival, she's counted as having
  stayed, in the minimum too. So is she if she forgets a move and then posts a day trip back, since
  that reads as a day trip the other way, until she posts her departure from the new country.
- **Should a crossing have a time of day?** It has none, so one date's crossings are read in the
  order that needs the fewest forgotten, and a trip can wrongly fit. If she forgets a move from
  Britain to France, and later changes planes in London without posting that arrival, her months in
  France count as British, and the gap is just that day. If she posts the first leg of a day trip
  twice, she's taken to have moved. An optional time would show both as gaps.
- **Where is she between her last crossing and a planned trip?** Still in the country that she last
  arrived in, which she leaves on the date that the trip begins. If she means to go elsewhere first,
  or to leave on another date, as over the date line, that has to be part of the plan.
- **Where does she go when a planned trip ends?** Nowhere that counts. If she flies home that day, it
  isn't tested against her home's limit unless the plan says so. Taking it as a gap instead would
  let any limit that's used up stop every trip.
- **Does a limit that's already exceeded stop a trip to somewhere else?** No. A day of a trip is
  tested against each limit that it might count toward, and no others.
- **What may the adviser see?** All that the owner sees.
- **May the accountant see the current year?** Yes, so one who asks every day can tell which
  country's total is growing, and so where she is. Showing only past years would prevent that.

## Rules that must always hold
1. A date counts at most once toward a limit, however many of its countries I was in that day.
2. Whatever I did during a gap, my real count is between the minimum and the maximum.
3. I'm told that a trip fits only if every day of it fits under the maximum count.
4. My counts depend on the crossings that I posted, and not on the order I posted them in.
5. My accountant sees yearly totals and nothing else.
6. Only I change my crossings, and only my adviser changes the limits.
7. A crossing that the service has accepted is never lost.

## Other rules
- A departure and an arrival elsewhere on the same or the next date are one journey, whose night is
  spent in no country. A longer one, or one that ends in the country it left, is a gap.
- A gap runs from the date of the crossing before it to the date of the one after it, or the next
  if that one's date went back. A record that ends in a departure ends in a gap.
  An open end of a stay or a gap is shown as null.
- The order of one date's crossings is worked out from how they join up. If the missing crossings
  could equally well be in several places, each of those is a gap until they're posted. So is a night
  next to a gap, if a stop or a day trip leaves it open where she spent it. One forgotten move can
  thus make several gaps, and some of the crossings that they list never happened.
- A crossing whose date went back has to follow one on the next date, or there's a gap before it.
- The same crossing may be posted twice, since she can cross a border twice in a day.
- A crossing, or the date of a total, is refused until that date has begun somewhere on Earth.
- Today is the date in UTC, or her latest crossing's if that's later. It counts as if she stays on.
- A year's total for a country counts any part of a day, and only countries with a known stay that
  year are listed. Its total for a limit follows that limit's partial days, whatever its window.
- A trip may begin on or after the date of her last crossing, even if that's past. Each stay begins
  no more than a day before the previous one ends, and days between stays are a gap, as above.
  Its days run from its earliest arrival to its latest departure.
- Dates are in the years 1900 to 2199, and a window has at most 36,600 days. There are at most
  20,000 crossings, 100 on a date, and 200 limits. A request's body has at most 64 KiB.
- A limit's name has 1 to 64 small letters, digits and hyphens.

# Notes

## Open questions
The spec leaves these open. Each has the answer that the service uses today.
- **Where might she have been during a gap?** Anywhere. So a gap adds to the maximum of every limit,
  and not only to those of the countries on either side of it.
- **Where was she before her first crossing?** That's a gap too. Until the record reaches back over
  a limit's whole window, a trip that would really fit may be reported as uncertain.
- **What about crossings whose absence leaves no trace?** Crossings that join up are believed. If she
  forgets a whole round trip, or has posted nothing since she left the country of her last arrival,
  she's counted as having stayed, in the minimum too.
- **Where is she between her last crossing and a planned trip?** Still in the country that she last
  arrived in. If she means to go elsewhere first, that has to be part of the plan.
- **Does a limit that's already exceeded stop a trip to somewhere else?** No. A day of a trip is
  tested against each limit that it might count toward, and no others.
- **What may the adviser see?** All that the owner sees.

## Rules that must always hold
1. A date counts at most once toward a limit, however many of its countries I was in that day.
2. Whatever I did during a gap, my real count is between the minimum and the maximum.
3. I'm told that a trip fits only if every day of it fits under the maximum count.
4. My counts depend on the crossings that I posted, and not on the order I posted them in.
5. My accountant sees yearly totals and nothing else.
6. Only I change my crossings, and only my adviser changes the limits.
7. A crossing that the service has accepted is never lost.

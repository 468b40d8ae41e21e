# Notes

## Open questions about the spec
None.

## What must always hold
1. A hall is only booked on a date that it offered or stood by for, and only once in a tour.
2. No other performance of the tour is nearer to a booked hall than that hall allowed, on any day
   that its distance covers. That's the whole tour, or `distance_days` before and after its show.
3. The performer never drives farther in a day, or performs on more days in a row, than they said.
   That counts every kilometer from home and back. So that it holds from one tour to the next, a
   whole day lies between any two of a performer's tours, unless one is planned and has no booking.
4. Earnings are the fees minus the itemized costs, to the penny.
5. A hall never sees any part of another hall's offer, even through a refusal, and no performer
   learns what a hall has offered to someone else. No hall learns of another's standby or
   cancellation, and the performer learns a standby date only by its being booked.
6. Once a tour has closed, nobody can change an offer. A booking never moves, changes its fee or
   disappears, unless its hall or the performer cancels it, which is final. The only other change
   to a result is that a refill books a declined hall.
7. The performer is never sent on a tour that loses money, unless it has had a cancellation.
8. Once a tour is planned, each hall that offered has a result, which agrees with the itinerary.
9. No hall is booked twice for one date, however the requests come, apart from offers that were
   saved before dates were held.
10. A refill never makes a tour worse by the weighing at closing, and leaves no single hall on
    standby that's still worth adding.
11. The same names and offers always give the same tour, in whatever order the halls join, are
    invited, offer or stand by.
12. A closing never has the performer play or drive on a day that had passed when it was worked out.
    One that's worked out before midnight UTC, and isn't saved until after, is worked out again if
    it used the day that ended.

## Other rules

### Tours, invitations and offers
- A performer who isn't approved gets 403 before their deadline or season is looked at.
- A tour's dates, deadline and terms can't be edited. Canceling an open tour or withdrawing an
  invitation deletes the offers concerned. A closed tour is kept for ever, and so is an account.
- An account's name can't be an e-mail address.
- A hall can't decline an invitation, and simply ignores one that it doesn't want.
- The service sends nobody word of a closing, a cancellation or a refill, so they have to ask.
- Once the tour is planned, the performer sees the accepted offers. The others stay sealed, apart
  from each hall's name and reason.

### The route
- The performer starts at home and is back by the end of the season's last day. Moving home between
  tours isn't counted as driving.
- After a show the performer either drives home that night, within that day's limit, or sleeps in
  the village. A hall's bed is for that night alone.
- A day counts as at home only if it has no show and no driving.
- The straight line between two places is rounded down to a meter, and each drive up to a whole
  kilometer. A hall at exactly the distance that another asked for meets that condition.
- Each hall's distance goes with its own days. One hall's `distance_days` never shortens another's
  condition, and does nothing if its own distance is 0.
- A hall that exactly covers its costs is booked. Between equal offers the choice is arbitrary.

### Results
- An unsuccessful hall is compared with the route at closing, date by date, with no other show
  moved. One that's out of reach is told distance. Otherwise it's told cost if one of its dates was
  both free and clear of nearby shows, or else distance if a nearby show ruled out any of them, and
  else dates. A date that's taken by a nearby show counts as ruled out by it.
- At a late closing, a hall with no date left is told dates, even if it's out of reach. It gets the
  usual explanation, which doesn't mention the delay. Any other hall is out of reach if none of the
  days that are left would do.
- The itinerary lists cancellations by date, and then by name whatever its case. The unsuccessful
  halls are listed by name too, unless an earlier release closed the tour.

### Cancellations, standbys and refills
- The message for `no_route` names no hall, place or date. But a hall that gets it, and is later
  allowed to cancel, can tell that the tour has changed.
- A standby can be read at any time, and holds its dates until it's withdrawn or booked. A body that
  can't be read gets 400 first, as an offer's does, and `not_declined` comes before a bad date.
- A refill is weighed as a whole, so it may add halls that only pay together. A tour holds its
  season while it's being refilled, even if it has no booking.

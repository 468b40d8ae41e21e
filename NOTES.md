# Notes

## Open questions about the spec
None.

## What must always hold
1. A hall is only booked on a date that it offered or stood by for, and only once in a tour.
2. No other performance of the tour is nearer to a booked hall than that hall allowed, on any day
   that its distance covers. That's the whole tour, or `distance_days` before and after its show.
3. The performer never drives farther in a day, or performs on more days in a row, than they said.
   That counts every kilometer from home and back. So that it holds from one tour to the next, a
   whole day lies between any two of a performer's tours, unless one is planned and has no booking.
4. Earnings are the fees minus the itemized costs, to the penny.
5. A hall never sees any part of another hall's offer, even through a refusal, and no performer
   learns what a hall has offered to someone else. No hall learns of another's standby or
   cancellation, and the performer learns a standby date only by its being booked.
6. Once a tour has closed, nobody can change an offer. A booking never moves, changes its fee or
   disappears, unless its hall or the performer cancels it, which is final. The only other change
   to a result is that a refill books a declined hall.
7. The performer is never sent on a tour that loses money, unless it has had a cancellation.
8. Once a tour is planned, each hall that offered has a result, which agrees with the itinerary.
9. No hall is booked twice for one date, however the requests come, apart from offers that were
   saved before dates were held.
10. A refill never makes a tour worse by the weighing at closing, and leaves no single hall on
    standby that's still worth adding.
11. The same names and offers always give the same tour, in whatever order the halls join, are
    invited, offer or stand by.
12. A closing never has the performer play or drive on a day that had passed when it was worked out.
    One that's worked out before midnight UTC, and isn't saved until after, is worked out again if
    it used the day that ended.

## Other rules

### Approved performers
- If `PERFORMERS` names anyone, an account that it doesn't name gets 403 `not_approved` for a new
  tour, before its deadline or season is looked at. If it names nobody, anyone may announce.
- Its names are separated by commas, so one that has a comma can't be listed. Spaces around them are
  ignored, and they match as at login, whatever their case.
- It's read at each start, and only governs announcing. A performer who's taken off the list can
  still run the tours that they have.

### Tours, invitations and offers
- Offers close by midnight UTC at the start of the season.
- A tour that would leave no whole day between it and another gets 409 `seasons_overlap`. So does a
  refill of a tour that had freed its season. A planned tour that has no booking frees its season,
  but keeps its itinerary and results, and counts toward the 1,000.
- A tour's dates, deadline and terms can't be edited. Canceling an open tour or withdrawing an
  invitation deletes the offers concerned. A closed tour is kept for ever, and so is an account.
- An account's name can't be an e-mail address.
- A hall can't decline an invitation, and simply ignores one that it doesn't want.
- The service sends nobody word of a closing, a cancellation or a refill, so they have to ask.
- Once the tour is planned, the performer sees the accepted offers. The others stay sealed, apart
  from each hall's name and reason.
- A `distance_days` that's null counts as missing, and replies then leave the field out.

### Held dates
- An offer holds all of its dates until its tour is planned, and then only the one that was booked,
  if any. A standby holds its dates until it's withdrawn or booked. An offer that's replaced,
  withdrawn or deleted holds nothing, and nor does a canceled booking.
- A hall that offers or stands by for a date that it holds for another tour gets 409 `date_held`,
  after any other refusal. The message names the earliest such date, and the hall's earlier offer or
  standby stands.
- Offers and bookings that were saved before dates were held still stand, even if they share a date.
  They hold their dates like any others, so neither can be sent again with the shared date.

### The route
- The performer starts at home and is back by the end of the season's last day. Moving home between
  tours isn't counted as driving.
- After a show the performer either drives home that night, within that day's limit, or sleeps in
  the village. A hall's bed is for that night alone.
- A day counts as at home only if it has no show and no driving.
- The straight line between two places is rounded down to a meter, and each drive up to a whole
  kilometer. A hall at exactly the distance that another asked for meets that condition.
- Each hall's distance goes with its own days. One hall's `distance_days` never shortens another's
  condition, and does nothing if its own distance is 0.
- A hall that exactly covers its costs is booked. Between equal offers the choice is arbitrary.
- If a closing is worked out late, as when the server was down, the days before that day's UTC date
  have passed. The itinerary lists them as at home, and the route is chosen for the rest. If the
  whole season has passed, the tour is planned with no booking.

### Results
- An unsuccessful hall is compared with the route at closing, date by date, with no other show
  moved. One that's out of reach is told distance. Otherwise it's told cost if one of its dates was
  both free and clear of nearby shows, or else distance if a nearby show ruled out any of them, and
  else dates. A date that's taken by a nearby show counts as ruled out by it.
- At a late closing, a hall with no date left is told dates, even if it's out of reach. It gets the
  usual explanation, which doesn't mention the delay. Any other hall is out of reach if none of the
  days that are left would do.
- The itinerary lists cancellations by date, and then by name whatever its case. The unsuccessful
  halls are listed by name too, unless an earlier release closed the tour.

### Cancellations, standbys and refills
- Each of these needs a tour that's `planned`, or gets 409 `not_planned`. Once the season has
  started they get 409 `season_started`, except that a standby can still be withdrawn.
- A cancellation leaves the best journey between the other shows. If rounding leaves none within the
  limits, it gets 409 `no_route`, whose message names no hall, place or date. But a hall that gets
  it, and is later allowed to cancel, can tell that the tour has changed.
- A standby can be read at any time. A hall that wasn't declined gets 409 `not_declined` for setting
  one. That comes after the 400 for a body that can't be read, and before the one for a bad date.
- A refill is weighed as a whole, so it may add halls that only pay together. A hall that's added
  leaves standby. The others stay on it, and keep their reasons.
- While a tour is being refilled it's shown as `planning`, and holds its season even if it has no
  booking. Its itinerary and results can still be read.

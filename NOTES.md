# Notes

## Open questions about the spec
- **How long does a hall's distance condition last?** The spec gives no period, so it covers the
  whole tour, however many weeks lie between two performances. It doesn't reach other tours, so the
  same performer's next tour may play the same village two days later.
- **Where do road distances come from?** The spec names no map. A drive is the straight line times
  the performer's `road_factor`, so a firth or a mountain can make the real one longer.
- **Are offers sealed from the performer too?** Taken as yes. The performer sees the offers that
  were accepted, once the tour is planned, and never the others. They do see each losing hall's name
  and reason.
- **Can two performers book one hall for the same date?** Each tour is planned alone, so yes, and
  nobody is warned. A hall has to offer them different dates. The alternative is to refuse a date
  that it has offered elsewhere.
- **Who may join, and how long is a tour kept?** Taken as anyone, and for ever. So a stranger can
  fill the server's memory with empty tours, and a hall's list with invitations that it can't
  decline. The alternatives are to approve performers, or to delete tours after their season.
- **May a performer try again when a tour books nobody?** Taken as no. A closed tour holds its
  season even if it's empty, or was closed by mistake. The alternative is to let it be canceled.
- **Is a day at home money?** Taken as no. Its value steers the route, but isn't a cost in the
  earnings.

## What must always hold
1. A hall is only booked on a date that it offered, and only once.
2. No other performance is nearer to a booked hall than that hall allowed.
3. The performer never drives farther in a day, or performs on more days in a row, than they said.
   That counts every kilometer from home and back, and holds from one tour to the next.
4. Earnings are the fees minus the itemized costs, to the penny.
5. A hall never sees another hall's offer.
6. Once a tour has closed, nobody can change an offer or a result.
7. The performer is never sent on a tour that loses money.
8. Once a tour is planned, each hall that offered has a result, which agrees with the itinerary.

## Other rules
- A tour's dates, deadline and terms can't be edited. Until closing, the performer may cancel it or
  withdraw an invitation, which deletes the offers concerned. After that, nothing is deleted, and
  nor is an account ever.
- One performer's tours need a whole day between them, since each is planned alone. If their homes
  differ, the drive between them isn't counted.
- A hall is invited by its account's name, which can't be an e-mail address. Nothing verifies names.
- A hall makes one offer for each tour, for one performance, and may replace or withdraw it until
  closing. The performer can see who has offered.
- The performer starts at home and is back by the end of the season's last day. After a show they
  either drive home that night, within that day's limit, or sleep in the village. A hall's bed is
  for that night alone.
- A day counts as at home only if it has no show and no driving.
- A straight line is rounded down to a meter, and each drive up to a whole kilometer. A distance
  condition is a straight line, and a hall at exactly that distance meets it.
- A hall that exactly covers its costs is booked. Between equal offers the choice is arbitrary, but
  the same offers always give the same tour.
- An unsuccessful hall is compared with the final route, with no other show moved. If several things
  stood in its way, it's told distance before dates, and dates before cost.
- The performer may close a tour before its deadline. Nothing is sent to the halls, which have to
  ask for their results.

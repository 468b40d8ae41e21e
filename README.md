# Village Hall Tour Offers

An HTTP service that turns village halls' sealed offers into a solo performer's tour. The performer
announces a season and invites halls. Each offers dates, a fee, perhaps a bed, and says how near
another performance may be. At closing the service builds and improves a route, weighing fees
against fuel, lodging and days at home. The performer gets an itinerary with its earnings, and each
hall gets its date, or learns whether dates, distance or cost stood in the way. Until the season
starts, a booking can be canceled, and the tour refilled from declined halls that are on standby.

## Running it

    stet build
    tmp/main

It listens on 127.0.0.1:8080 and keeps its data in data/. Set `HOST`, `PORT` and `DATA` to change
those, `HOSTS` to the names that it answers to, and `PERFORMERS` to those who may announce tours
(see below). Then, in another shell:

```sh
call() { curl -s -X "$2" "127.0.0.1:8080$3" -H "Authorization: Bearer $1" ${4:+--json "$4"}; echo; }
field() { sed -E "s/.*\"$1\":\"([^\"]*)\".*/\1/"; }
join() { curl -s 127.0.0.1:8080/join -d "name=$1" -d "password=a long password" | field token; }

tess=$(join tess)
ash=$(join ashby)

tour=/tours/$(call $tess POST /tours '{
  "title": "Spring tales",
  "closes_at": "2035-03-01T12:00:00Z",
  "season": {"first_day": "2035-04-01", "last_day": "2035-04-04"},
  "terms": {
    "home": {"latitude": 52.19, "longitude": -2.22},
    "max_daily_km": 200, "max_consecutive_shows": 3,
    "fuel_per_km": 0.25, "lodging_per_night": 70, "home_day_value": 40
  }}' | field id)

call $tess POST $tour/halls '{"hall": "ashby"}'
call $ash PUT $tour/offer '{
  "location": {"latitude": 52.75, "longitude": -1.47},
  "dates": ["2035-04-02", "2035-04-03"],
  "fee": 350, "bed_included": true, "min_distance_km": 25}'

call $tess POST $tour/close
sleep 1
call $tess GET $tour/itinerary
call $ash GET $tour/result    # {"outcome":"booked","date":"2035-04-02","fee":350.00}
```

## Approving performers

    PERFORMERS="tess, Omar Said" tmp/main

Only those accounts may then announce tours, and any other gets 403 `not_approved`. Names are
separated by commas, spaces around them are ignored, and they match as at login, whatever their
case. If the setting is missing or names nobody, anyone may announce.

It's read at each start, and only governs announcing. Anyone may still join, be invited and offer,
and a performer who's taken off the list can still run the tours that they have.

- Have a performer join before you list them. Nothing verifies names, so whoever joins under a
  listed name is approved.
- A name that has a comma can't be listed.

## Routes

| Route | Who | What it does |
|-|-|-|
| `POST /join`, `POST /login` | anyone | Takes `name` and `password`, and returns a `token` |
| `POST /logout` | signed in | Ends the session |
| `POST /tours`, `GET /tours` | signed in | Announces a tour if you're approved, or lists your own |
| `GET /invitations` | signed in | Lists the tours that you're invited to |
| `GET /tours/:id` | performer, hall | Its `status` is `open`, `planning` or `planned`. Only the performer sees `terms` |
| `DELETE /tours/:id` | performer | Cancels an open tour |
| `POST`, `GET /tours/:id/halls` | performer | Invites a hall, or lists the halls and whether each has offered or is on standby |
| `DELETE /tours/:id/halls/:name` | performer | Withdraws an invitation |
| `PUT`, `GET`, `DELETE /tours/:id/offer` | hall | Makes, reads or withdraws its own offer |
| `POST /tours/:id/close` | performer | Closes now, without waiting for `closes_at` |
| `GET /tours/:id/itinerary` | performer | Each day, each fee and cost, the earnings, and the unsuccessful and canceled halls |
| `GET /tours/:id/result` | hall | Its date and fee, or a `reason` and an `explanation`, or who canceled it |
| `DELETE /tours/:id/booking` | hall | Cancels its own booking |
| `DELETE /tours/:id/bookings/:name` | performer | Cancels a hall's booking |
| `PUT`, `GET`, `DELETE /tours/:id/standby` | hall | Once it's declined, sets, reads or withdraws its standby `dates` |
| `POST /tours/:id/refill` | performer | Adds the halls on standby that are worth it |
| `GET /healthz` | anyone | Says that the server is up |

- `home_day_value` is what a whole day at home is worth to the performer. It steers the route, and
  isn't taken off the earnings.
- A drive is the straight line times `terms.road_factor`, which is 1.30 unless you give it.
- An offer may have `distance_days`, a whole number from 1 to 366. Its `min_distance_km` then covers
  only that many days before and after its show, whichever date it's given, at closing or in a
  refill. With 7, a show on 3 April covers 10 April, and not 11 April. If it's missing or null, the
  distance covers the whole tour, and replies leave the field out. Once it has been used, an earlier
  release won't start on the data.
- An offer holds all of its dates until its tour is planned, and then only the one that was booked,
  if any. One that's replaced, withdrawn or deleted holds nothing, and nor does a canceled booking.
  A standby holds its dates too. If a hall offers or stands by for a date that it holds for another
  tour, it gets 409 `date_held`, after any other refusal. The message names the earliest such date,
  and the hall's earlier offer or standby stands.
- Offers and bookings that were saved before dates were held still stand, even if they share a date.
  So those can still book a hall twice, unless it withdraws or moves one of them before closing.
  They hold their dates like any others, so neither can be sent again with the shared date.
- A performer's tours need a whole day between them, or the new one gets 409 `seasons_overlap`. A
  planned tour that has no booking no longer holds its season. It's kept with its itinerary and
  results, and counts toward the 1,000.
- Amounts have two decimal places, and are all in one currency.
- A season has up to 366 days and 500 halls, and a performer up to 1,000 tours. The largest take a
  few seconds to plan. Offers close by midnight UTC at the start of the season.
- If a closing is worked out late, as when the server was down, the days before that day's UTC date
  have passed. The itinerary lists them as at home, and the route is chosen for the rest. A hall with
  no date left is told `dates`. If the whole season has passed, the tour is planned with no booking.
- An offer is compared with all of its hall's others, which takes about 30 ms for every 1,000 that
  have a whole year of dates.
- Anyone who can reach the service may join, and closed tours stay in memory. One performer can take
  up 55 MB with empty tours, so set `PERFORMERS` if strangers can reach it.
- The two lists of tours take `?limit=` and `?from=`, which is the `next` of the page before.

## Changing a planned tour

- **Canceling** is final. The hall owes no fee, and the days and the statement are reworked at once
  for the best journey between the other shows. Those stand even at a loss. If rounding leaves no
  journey within the limits, it gets 409 `no_route`. On the largest tour it takes about 50 ms, and
  other writes wait for it.
- **Standby** is for a hall that was declined, and any other gets 409 `not_declined`. It sends
  `{"dates":["2035-04-03"]}`, with any dates in the season, on the other terms of its offer.
- **A refill** adds halls on their standby dates, around the shows that stand, with the same limits
  and weighing as at closing. The tour is `planning` until that's done, and its itinerary and
  results can still be read. Halls that aren't added stay on standby, and keep their reasons. If the
  tour had freed its season and another is now too close, it gets 409 `seasons_overlap`.
- Each of these needs a tour that's `planned`, or gets 409 `not_planned`. **From midnight UTC at the
  start of the season** they get 409 `season_started`, except that a standby can still be withdrawn.
- A refill that was accepted in time is finished even if the season starts first. So if the server
  is down over that midnight, it can book a date that has passed.
- Tours that were saved by earlier releases can be changed too. But once any of this has been used,
  an earlier release won't start on the data.

NOTES.md has the choices that were made where the spec is silent.

## How far it can be trusted

**Proved, from the saved offers to the results**
- The planner is given the tour's own season and terms, and all of its offers and no others, each
  under the name on its hall's invitation.
- A refill is given the tour's saved plan, season and terms, and all of its standbys and no others,
  each on the terms of its hall's offer.
- At closing, the planner gives each hall that offered an answer, which agrees with its itinerary.
- Earnings are exactly the itemized fees minus the itemized costs, and those totals are the
  itinerary's fees, kilometers and paid nights at the performer's rates.
- When a tour is first planned, each hall that offered gets a saved result, which is the one in the
  saved plan. That they still all agree after a cancellation or a refill is checked at each change.
- A hall is shown its saved result. The performer is shown the saved plan's dates, shows,
  kilometers, nights, statement, reasons and cancellations. Neither is refused once the tour is
  planned, even during a refill.

**Proved of every change to the stored data**
- Only an invited hall writes its offer, though it's deleted if the invitation is. An offer only
  changes while its tour counts as open, and a closed tour never reopens. That a tour stops counting
  as open at its deadline, or when it's closed early, is only tested.
- A result only changes in two ways. Its hall or the performer cancels the booking before the
  season, and the result says which of them did. Or a refill books a declined hall, which leaves
  standby. Either way, the new result is the one in the saved plan.
- Only the performer starts a refill, and only before the season. Only a declined hall sets its
  standby, also before the season. Nobody can change a standby or a booking during a refill.
- No change leaves two of a performer's tours without a whole day between them, and the check for
  that refuses no season needlessly. A planned tour that has no booking doesn't count. That day is
  what keeps the limits from one tour to the next, if both have the same home.
- No offer, standby or cancellation leaves a hall holding one date for two tours, unless it already
  did. A new booking is checked instead (see below).

**Proved of what can be read**
- A saved offer or standby can only be opened for the hall that made it, or by the planning job. The
  plan, which holds the accepted offers and standbys, can only be opened for the performer, or to
  rework it for a cancellation or a refill. The rules that test each change open all of them too,
  but only to allow or refuse it.
- No reply to a hall's GET, not even a refusal, depends on the saved plan, or on another hall's
  saved offer, standby or result. The performer's GETs can tell who has offered and who is on
  standby, and learn the rest only from the plan.
- When a hall sends dates, the check finds the earliest of them that it holds for another tour, if
  there is one. No other hall's offer or standby affects that.

**Checked on every plan,** and it's proved that the planner returns none that fails. If one did
fail, the tour would stay in `planning`, or the cancellation would get 500, with an error in the
log.
- A hall is booked at most once, on a date that it offered or stood by for. No other show is nearer
  than it allowed within its `distance_days`, or on any day of the tour if it gave none.
- No day has more driving, and no run has more shows, than the performer's limits.
- The days' kilometers are the whole journey, from home to each hall and back, and a bed is only
  free if its hall offered one.
- The earnings aren't negative, unless the tour has had a cancellation.
- A cancellation takes out just that hall's show. A refill keeps every show, adds only standbys, and
  doesn't lower the earnings less the value of the days away. After either, the plan's results agree
  with its itinerary.

**Checked at each change:** the limits of 500 halls and 1,000 tours, that no two halls of a tour
have the same name, that a closing has no show, driving or night away on a day that has passed, that
a reworked plan agrees with every saved result, that a show keeps its day and terms until it's
canceled, and that a hall is only booked on a date that it held. With the proof about held dates,
the last is what keeps a hall from being booked twice.

**Where the proofs stop**
- They trust sign-in, the store, the job queue and JSON.
- They don't follow a plan all the way. It's only tested that the plan that's saved is the one that
  was worked out, and that a cancellation is worked out with the tour's own limits and rates.
- They're about calls that finish, and say nothing of a panic or of how long a reply takes.
- They take the straight line between two places as given.
- A distance condition is about one tour. Another tour may have a show nearer than the hall allowed.
- They know a hall by its account, so one with two accounts can still be booked twice.
- Those about replies are on the functions that the GET handlers call. A new GET fails the proof
  until it's listed in src/privacy.stet, but nothing proves that its handler calls only that.
- They don't say what a result implies. A hall that's told "distance" knows that another show is
  near, and the performer is told each loser's reason. Which dates are booked or passed over can
  hint at a hall's `distance_days`. The search tries any losing offer that's within reach, so those
  can affect which route it finds, as a standby's dates can in a refill. A hall that gets `no_route`
  knows that another show depends on its own. Any invited hall can see a tour go back to `planning`,
  and so knows of a refill.

**Only tested**
- That an offer or a standby is saved as it was sent, and an invitation has its account's name.
- That `date_held` is sent for just the date that was found, after the other refusals, and that
  neither the log nor a performer learns of it.
- That only the accounts in `PERFORMERS` can announce tours.
- The straight line between two places, to the meter, and distance conditions a centimeter either
  side of their edge.
- That a plan is always found, and is a good one (see below). Small tours, far tours, and long ones
  whose halls offer every day are compared with an exhaustive model, which has distances and prices
  of its own, at closing and in a refill.
- That a distance keeps nobody out beyond its `distance_days`. The tests against the model run both
  with and without that field.
- That the order in which halls join, are invited, offer or stand by changes no itinerary or result.
- That a hall's bed is used where that saves money, and no night is paid for needlessly.
- That awkward offers don't make the search overrun, and that an offer that's out of reach makes no
  difference to the route.
- The reasons that halls are given, against that model on generated tours. That includes late
  closings, and that they use the days that are left.
- The date and name on each item of the statement, and the rest of the itinerary: whether a day is
  called travel or rest, where it leads, `days_at_home` and `total_km`.
- That an offer is kept from others by the replies to writes, and through planning. That's tried for
  a booked hall, for one that loses on dates, distance or cost, and for the performer.
- That a cancellation leaves the best journey, and is only refused if there's none. That a refill
  leaves no single hall on standby that's worth adding. Both are compared with the model on
  generated tours.
- The order of the refusals for a cancellation, a standby or a refill, and the order of `canceled`.
- That the replies to writes tell no hall of another's standby or cancellation, and that the
  itinerary shows no standby date that wasn't booked.
- That a tour is still planned or refilled after a crash or a disk fault, and at the largest size,
  and that a refill is finished after the season has started.
- That a tour from the release before cancellations can be changed, and that an offer from before
  `distance_days` still covers its whole tour. src/old_data has that data.

## How far the route can miss

The search isn't sure to find the best route, and a performer can't tell when it hasn't. These
misses were measured by hand, on generated tours. Each is a share of what the best route is worth,
which is its earnings less the value of its days away. They aren't limits, and a tour that only just
pays can miss by a larger share.

Against the exhaustive model, with half of the tours as refills (src/cases.tests has the generators):

| Tours | Tried | Missed | Worst |
|-|-:|-:|-:|
| Up to 7 halls and two weeks, with distance conditions | 1,000 | 0 | |
| One or two far regions, with up to 80 halls that each offer one date | 100 | 0 | |
| The same, with up to 65 halls that each offer up to three dates close together | 100 | 0 | |
| Up to 7 halls in 90 to 366 days, of which up to three offer every day | 1,000 | 3 | 7% |

Other closings are too large for the model. They were compared with the best route that any longer
or differently tuned search found, so the true misses may be larger:

| Tours | Tried | On average | Worst |
|-|-:|-:|-:|
| An ordinary spring, with 22 halls | 16 | 0% | 0% |
| With 60 halls | 20 | 1.2% | 7% |
| With 200 halls | 4 | 3% | 4% |
| Two far regions, with 80 halls that offer several dates | 24 | 0.3% | 4% |
| Up to 19 halls in a long season, most of them far away and free every day | 8 | 1.3% | 3% |
| 20 far halls, each with ten weekend dates scattered over a year | 12 | 2.5% | 14% |
| 500 halls that each offer all of 366 days | 2 | 5% | 6% |

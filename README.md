# Village Hall Tour Offers

This HTTP service plans a solo performer's tour from village halls' sealed offers. The performer
announces a season and invites halls. Each hall offers some dates, a fee and perhaps a bed, and says
how near another performance may be. When the offers close, the service chooses a route, weighing
the fees against fuel, lodging and days at home.

The performer then gets an itinerary with its earnings. Each hall gets its date, or learns whether
dates, distance or cost stood in the way. Until the season starts, a booking can be canceled, and
the tour can be refilled from declined halls that are on standby.

## Planning a tour

Build the server and start it. It listens on 127.0.0.1:8080, and keeps its data in data/.

    stet build
    tmp/main

Then run this in another shell. Tess announces a three-day season, and two halls want the same date.

```sh
call() { curl -s -X "$2" "127.0.0.1:8080$3" -H "Authorization: Bearer $1" ${4:+--json "$4"}; echo; }
field() { sed -E "s/.*\"$1\":\"([^\"]*)\".*/\1/"; }
join() { curl -s 127.0.0.1:8080/join -d "name=$1" -d "password=a long password" | field token; }

tess=$(join tess)
ashby=$(join ashby)
birch=$(join birch)

tour=/tours/$(call $tess POST /tours '{
  "title": "Spring tales",
  "closes_at": "2035-03-01T12:00:00Z",
  "season": {"first_day": "2035-04-01", "last_day": "2035-04-03"},
  "terms": {
    "home": {"latitude": 52.19, "longitude": -2.22},
    "max_daily_km": 200, "max_consecutive_shows": 3,
    "fuel_per_km": 0.25, "lodging_per_night": 70, "home_day_value": 40
  }}' | field id)

call $tess POST $tour/halls '{"hall": "ashby"}'
call $tess POST $tour/halls '{"hall": "birch"}'
call $ashby PUT $tour/offer '{
  "location": {"latitude": 52.75, "longitude": -1.47}, "dates": ["2035-04-02"],
  "fee": 350, "bed_included": true, "min_distance_km": 25}'
call $birch PUT $tour/offer '{
  "location": {"latitude": 51.9, "longitude": -2.6}, "dates": ["2035-04-02"],
  "fee": 200, "bed_included": false, "min_distance_km": 0}'

call $tess POST $tour/close
while [ "$(call $tess GET $tour | field status)" = planning ]; do sleep 1; done

call $tess GET $tour/itinerary
call $ashby GET $tour/result
call $birch GET $tour/result
```

The last three calls print Tess's itinerary and each hall's result, which are spaced out here.

```json
{
  "days": [
    {"date": "2035-04-01", "activity": "at_home", "km": 0, "night": "home"},
    {"date": "2035-04-02", "activity": "show", "hall": "ashby",
     "location": {"latitude": 52.75, "longitude": -1.47}, "km": 105, "night": "hall_bed"},
    {"date": "2035-04-03", "activity": "travel", "km": 105, "night": "home"}
  ],
  "days_at_home": 1,
  "total_km": 210,
  "statement": {
    "fees": [{"date": "2035-04-02", "hall": "ashby", "amount": 350.00}],
    "costs": [
      {"date": "2035-04-02", "kind": "fuel", "amount": 26.25},
      {"date": "2035-04-03", "kind": "fuel", "amount": 26.25}
    ],
    "total_fees": 350.00, "total_costs": 52.50, "earnings": 297.50
  },
  "unsuccessful": [{"hall": "birch", "reason": "dates"}],
  "canceled": []
}
{"outcome": "booked", "date": "2035-04-02", "fee": 350.00}
{"outcome": "declined", "reason": "dates",
 "explanation": "Each of your dates is needed for another show, for driving or for rest."}
```

A `home_day_value` is what a whole day at home is worth to the performer. It steers the route, but
isn't taken off the earnings. A drive is the straight line times `terms.road_factor`, which is 1.30
unless you give it. Amounts have two decimal places, and are all in one currency.

A hall's `min_distance_km` is a straight line, and covers the whole tour, though no other tour. If
the offer also has `distance_days`, from 1 to 366, the distance covers only that many days before
and after its show. With 7, a show on 3 April covers 10 April, and not 11 April.

## What is proved, and what is only tested

`stet prove --thorough` proves the claims, and `stet test --thorough --scripts` runs the tests.

### Proved

- **The earnings are exact.** They are the itemized fees minus the itemized costs. Those totals are
  the itinerary's fees, kilometers and paid nights, at the performer's rates.
- **Offers stay sealed.** No reply to a hall's GET, not even a refusal, depends on the saved plan,
  or on another hall's offer, standby or result. The performer's GETs can tell who has offered and
  who is on standby, and learn the rest only from the plan.
- **No offer is left out.** The planner is given all of the tour's offers, or for a refill all of
  its standbys, and no others. At closing each hall that offered gets a result, which is the one in
  the saved plan. A hall is shown its saved result, and the performer is shown the saved plan's
  shows, kilometers, nights, statement and reasons.
- **A hall's offer is its own.** Only an invited hall writes its offer, though the offer is deleted
  if its invitation is. It only changes while its tour counts as open, and a closed tour never
  reopens.
- **Only a declined hall stands by, and only the performer starts a refill,** both before the
  season. Nobody can change a standby or cancel a booking during a refill.
- **A result changes in just two ways.** Its hall or the performer cancels the booking before the
  season, or a refill books a declined hall.
- **A performer's tours have a whole day between them,** unless one is planned and has no booking.
- **No offer, standby or cancellation leaves a hall holding one date for two tours,** unless it
  already did.

### Checked on every plan

The search for a route isn't proved. Instead, each plan is checked before it's saved, and it's
proved that none that fails is returned. If one did fail, the tour would stay in `planning`, or the
cancellation would get 500, with an error in the log.

- A hall is booked at most once, on a date that it offered or stood by for, and no other show is
  nearer than it allowed on a day that its distance covers.
- No day has more driving, and no run has more shows, than the performer allowed. The kilometers are
  the whole journey from home and back, and a bed is only free if its hall offered one.
- The earnings aren't negative, unless the tour has had a cancellation.
- A cancellation takes out just that hall's show. A refill keeps every show, adds only standbys, and
  doesn't lower the earnings less the value of the days away.

### Checked at each change

These rules aren't proved, but the store refuses any change that would break one.

- A show keeps its day and its terms until it's canceled, and a reworked plan agrees with every
  hall's saved result.
- A hall is only booked on a date that it held. With the proof about held dates, that keeps it from
  being booked twice for one date.
- A closing has no show, driving or night away on a day that has passed.
- A tour has at most 500 halls, no two of which have the same name, and a performer has at most
  1,000 tours.

### Only tested

- **Tests judge the choice of route.** They cover whether a plan is found, whether it's a good one,
  and whether each hall is given the right reason. Generated closings, cancellations and refills are
  compared with an exhaustive model, which has distances and prices of its own. Other tests show
  that the order of the halls changes nothing, and that awkward offers don't make the search
  overrun.
- **Tests cover the way to and from the saved data.** They show that an offer or a standby is saved
  as it was sent, that the saved plan is the one that was worked out, and that a cancellation uses
  the tour's own terms.
- **Tests cover the rest of the itinerary.** That's whether a day is called travel or rest, where it
  leads, `days_at_home`, `total_km`, the order of the lists, and the date and name on each item.
- **Tests show that the replies to writes give no offer away,** and that a held date isn't logged.
- **Tests cover the refusals and their order,** including `date_held`, `PERFORMERS`, and that offers
  close at the deadline.
- **Tests check the straight line between two places** to the meter. The proofs take it as given.
- **Tests put the server through trouble,** such as crashes, disk faults, callers who race, the
  largest tour and the data of earlier releases.

### Where the proofs stop

The proofs trust sign-in, the store, the job queue and JSON. They're about calls that finish, and
say nothing of a panic or of how long a reply takes. Those about replies are on the functions that
the GET handlers call, and nothing proves that a handler calls only that.

They also don't say what an answer implies. A hall that's told `distance` knows that another show is
near, and one that gets `no_route` knows that another show depends on its own. The performer is told
each loser's reason. Losing offers and standby dates can affect which route is found, and the dates
that are booked can hint at a hall's `distance_days`. Any invited hall can see a tour go back to
`planning`, and so knows of a refill.

## Routes

| Route | Who | What it does |
|-|-|-|
| `POST /join`, `POST /login` | anyone | Takes `name` and `password`, and returns a `token` |
| `POST /logout` | signed in | Ends that session |
| `POST /tours`, `GET /tours` | signed in | Announces a tour, or lists your own |
| `GET /invitations` | signed in | Lists the tours that you're invited to |
| `GET /tours/:id` | performer, hall | Shows a `status` of `open`, `planning` or `planned`. Only the performer sees `terms` |
| `DELETE /tours/:id` | performer | Cancels an open tour |
| `POST`, `GET /tours/:id/halls` | performer | Invites a hall by its account's name, or lists the halls and whether each has offered or is on standby |
| `DELETE /tours/:id/halls/:name` | performer | Withdraws an invitation, until closing |
| `PUT`, `GET`, `DELETE /tours/:id/offer` | hall | Makes, replaces, reads or withdraws its one offer |
| `POST /tours/:id/close` | performer | Closes now, without waiting for `closes_at` |
| `GET /tours/:id/itinerary` | performer | Shows the days, the statement, and the unsuccessful and canceled halls |
| `GET /tours/:id/result` | hall | Shows its date and fee, why it was declined, or who canceled it |
| `DELETE /tours/:id/booking` | hall | Cancels its own booking |
| `DELETE /tours/:id/bookings/:name` | performer | Cancels a hall's booking |
| `PUT`, `GET`, `DELETE /tours/:id/standby` | hall | Sets, reads or withdraws its standby |
| `POST /tours/:id/refill` | performer | Adds the halls on standby that are worth it |
| `GET /healthz` | anyone | Says that the server is up |

The two lists of tours take `?limit=`, from 1 to 200, and `?from=`, which is the `next` of the page
before.

A planned tour can be changed until midnight UTC at the start of its season. A cancellation is
final, and the hall owes no fee. The journey between the other shows is reworked at once, and they
stand even at a loss. A declined hall stands by with any dates in the season, as in
`{"dates":["2035-04-03"]}`, on the other terms of its offer. A refill then adds halls around the
shows that stand, with the same limits and weighing as at closing.

NOTES.md has the finer rules, and the refusals that go with them.

## Settings

Set `HOST`, `PORT` and `DATA` to change where the server listens and keeps its data, and `HOSTS` to
the names that it answers to.

Anyone who can reach the service may join, and announce tours. To allow that only to some accounts,
list them, as in `PERFORMERS="tess, Omar Said"`. Nothing verifies names, so have a performer join
before you list them.

## Limits

- A season has up to 366 days and 500 halls, and a performer has up to 1,000 tours. The largest tour
  takes a few seconds to plan. A cancellation in it takes about 50 ms, while other writes wait.
- An offer is compared with all of its hall's others, which takes about 30 ms for every 1,000 that
  have a whole year of dates.
- Closed tours stay in memory. One performer can take up 55 MB with empty tours, so set `PERFORMERS`
  if strangers can reach the service.
- A hall is known by its account, so one with two accounts can be booked twice for one date. So can
  one whose offers were saved before dates were held.
- The day between two tours only keeps the performer's limits if both tours have the same home.
- A refill that was accepted in time is finished even if the season starts first. So if the server
  is down over that midnight, it can book a date that has passed.
- Tours that earlier releases saved can be changed too. But once a cancellation, a standby, a refill
  or `distance_days` has been used, a release from before that won't start on the data.

## How far the route can miss

The search isn't sure to find the best route, and a performer can't tell when it hasn't. These
misses were measured by hand, on generated tours. Each is a share of what the best route is worth,
which is its earnings less the value of its days away. They aren't limits, and a tour that only just
pays can miss by a larger share.

These tours were compared with the exhaustive model, and half of them were refills. src/cases.tests
has their generators.

| Tours | Tried | Missed | Worst |
|-|-:|-:|-:|
| Up to 7 halls and two weeks, with distance conditions | 1,000 | 0 | |
| One or two far regions, with up to 80 halls that each offer one date | 100 | 0 | |
| The same, with up to 65 halls that each offer up to three dates close together | 100 | 0 | |
| Up to 7 halls in 90 to 366 days, of which up to three offer every day | 1,000 | 3 | 7% |

Other closings are too large for the model. They were compared with the best route that any longer
or differently tuned search found, so the true misses may be larger:

| Tours | Tried | On average | Worst |
|-|-:|-:|-:|
| An ordinary spring, with 22 halls | 16 | 0% | 0% |
| With 60 halls | 20 | 1.2% | 7% |
| With 200 halls | 4 | 3% | 4% |
| Two far regions, with 80 halls that offer several dates | 24 | 0.3% | 4% |
| Up to 19 halls in a long season, most of them far away and free every day | 8 | 1.3% | 3% |
| 20 far halls, each with ten weekend dates scattered over a year | 12 | 2.5% | 14% |
| 500 halls that each offer all of 366 days | 2 | 5% | 6% |

# Village Hall Tour Offers

An HTTP service that turns village halls' sealed offers into a solo performer's tour. The performer
announces a season and invites halls. Each offers dates, a fee, perhaps a bed, and says how near
another performance may be. At closing the service builds and improves a route, weighing fees
against fuel, lodging and days at home. The performer gets an itinerary with its earnings, and each
hall gets its date, or learns whether dates, distance or cost stood in the way.

## Running it

    stet build
    tmp/main

It listens on 127.0.0.1:8080 and keeps its data in data/. Set `HOST`, `PORT` and `DATA` to change
those, and `HOSTS` to the names that it answers to. Then, in another shell:

```sh
call() { curl -s -X "$2" "127.0.0.1:8080$3" -H "Authorization: Bearer $1" ${4:+--json "$4"}; echo; }
field() { sed -E "s/.*\"$1\":\"([^\"]*)\".*/\1/"; }
join() { curl -s 127.0.0.1:8080/join -d "name=$1" -d "password=a long password" | field token; }

tess=$(join tess)
ash=$(join ashby)

tour=/tours/$(call $tess POST /tours '{
  "title": "Spring tales",
  "closes_at": "2035-03-01T12:00:00Z",
  "season": {"first_day": "2035-04-01", "last_day": "2035-04-04"},
  "terms": {
    "home": {"latitude": 52.19, "longitude": -2.22},
    "max_daily_km": 200, "max_consecutive_shows": 3,
    "fuel_per_km": 0.25, "lodging_per_night": 70, "home_day_value": 40
  }}' | field id)

call $tess POST $tour/halls '{"hall": "ashby"}'
call $ash PUT $tour/offer '{
  "location": {"latitude": 52.75, "longitude": -1.47},
  "dates": ["2035-04-02", "2035-04-03"],
  "fee": 350, "bed_included": true, "min_distance_km": 25}'

call $tess POST $tour/close
sleep 1
call $tess GET $tour/itinerary
call $ash GET $tour/result    # {"outcome":"booked","date":"2035-04-02","fee":350.00}
```

## Routes

| Route | Who | What it does |
|-|-|-|
| `POST /join`, `POST /login` | anyone | Takes `name` and `password`, and returns a `token` |
| `POST /logout` | signed in | Ends the session |
| `POST /tours`, `GET /tours` | signed in | Announces a tour, or lists your own |
| `GET /invitations` | signed in | Lists the tours that you're invited to |
| `GET /tours/:id` | performer, hall | Its `status` is `open`, `planning` or `planned`. Only the performer sees `terms` |
| `DELETE /tours/:id` | performer | Cancels an open tour |
| `POST`, `GET /tours/:id/halls` | performer | Invites a hall, or lists the halls and whether each has offered |
| `DELETE /tours/:id/halls/:name` | performer | Withdraws an invitation |
| `PUT`, `GET`, `DELETE /tours/:id/offer` | hall | Makes, reads or withdraws its own offer |
| `POST /tours/:id/close` | performer | Closes now, without waiting for `closes_at` |
| `GET /tours/:id/itinerary` | performer | Each day, each fee and cost, the earnings and the unsuccessful halls |
| `GET /tours/:id/result` | hall | Its date and fee, or a `reason` and an `explanation` |
| `GET /healthz` | anyone | Says that the server is up |

- `home_day_value` is what a whole day at home is worth to the performer. It steers the route, and
  isn't taken off the earnings.
- A drive is the straight line times `terms.road_factor`, which is 1.30 unless you give it.
- Amounts have two decimal places, and are all in one currency.
- A season has up to 366 days and 500 halls, and a performer up to 1,000 tours. The largest take a
  few seconds to plan. Offers close by midnight UTC at the start of the season.
- The two lists of tours take `?limit=` and `?from=`, which is the `next` of the page before.

NOTES.md has the choices that were made where the spec is silent.

## How far it can be trusted

**Proved**
- Earnings are exactly the itemized fees minus the itemized costs, and those totals are the
  itinerary's fees, kilometers and paid nights at the performer's rates.
- The planner is given the tour's own season and terms, and every one of its offers under the name
  of the hall's invitation, and no others.
- The planner gives each hall that made an offer an answer, which agrees with its itinerary.
- Once a plan is saved, each hall that offered has a saved result, which is the one in that plan.
- A hall is shown its saved result, and the performer the saved plan's dates, shows, kilometers,
  nights, statement and reasons.
- A saved offer can only be read for the hall that made it, or by the planning job after closing.
  The plan, which holds the accepted offers, can only be read for the performer. This trusts sign-in
  and the store, and doesn't follow an offer once it's been read.
- No reply to a GET depends on another hall's saved offer or result, except that the performer can
  tell who has offered. Nor does one depend on the plan, for anyone but the performer.
- Only an invited hall writes its offer, though it's deleted if the invitation is. No offer changes
  after closing, a closed tour never reopens, and a saved plan or result never changes.
- A whole day lies between any two tours of one performer.

**Checked on every plan,** and it's proved that the planner returns none that fails. If one did
fail, the tour would stay in `planning`, with an error in the log.
- A hall is booked at most once, on one of its dates, with no other show nearer than it allowed.
- No day has more driving, and no run has more shows, than the performer's limits.
- The days' kilometers are the whole journey, from home to each hall and back, and a free bed was
  offered.
- The earnings aren't negative.

**Only tested**
- The distances between places, to the meter, against another formula.
- That a plan is always found, and is a good one. The search isn't sure to find the best. It matches
  an exhaustive search on 300 small tours, which has distances and prices of its own.
- The reasons that halls are given, against that search on generated tours.
- That a hall's replies give away nothing else of another's offer, beyond what its own result implies.
- That a tour is still planned after a crash or a disk fault, and at the largest size.

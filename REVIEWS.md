# Reviews

## 2027-01-09, at 45bc87b

One bug was found, and no breach of a rule in NOTES.md.

### Bug: a far tour that pays well comes out empty

tess has a tour from 1 April to 2 June 2035, with home at 52.0, -2.0, 200 km a day, 2 shows in a
row, fuel 0.25, lodging 70 and a day at home worth 40. Sixteen halls each offer one date for 500,
with a bed and a distance of 0. Eight are at 57.0, -2.0, one for each Friday from 6 April to 25 May.
Eight are at 57.1, -2.0, one for each Saturday from 7 April to 26 May. tess closes.

- **The right answer** books all sixteen. The fees are 8,000.00 and the costs 3,291.50, so she earns
  4,708.50. That's 2,388.50 better than staying home, after her 58 days away. Those costs and days
  are the program's own: with fees of 600 it books all sixteen.
- **The program** books nobody, earns 0.00 and tells every hall `cost`. Nothing warns her, and a
  closing is final.
- **Why it's wrong.** SPEC.md has the service weigh fees against fuel, lodging and days at home.
  README.md didn't promise the best route, but said that the search matches the best on small tours,
  and may miss by "several percent" with 20 halls or more. Here it misses everything.
- **Four halls are enough.** Keep the first two weekends, and end the season on 21 April. It books
  nobody, where all four would earn 853.50, or 213.50 after 16 days away.
- **A refill does the same.** Have the halls offer 1 April, be declined, and stand by for those
  dates. It adds nobody.
- **It needs no contrived offers.** Of 20 random ten-week tours, with 30 halls about 550 km from
  home that each offered one Friday or Saturday, 5 came out empty though a tour paid. With the halls
  up to about 450 km away, all 140 such tours (some on any weekday) were the best possible.

### Known gaps that could hurt a user, for the owner to decide

README.md or NOTES.md names each of these, and each was seen.

1. **A distance stops at the end of its tour.** ashby asks for 20 km and 7 days, and is booked on
   10 April, the last day of tess's tour. Her next tour books cedar, 11 km away, on 12 April.
2. **`no_route` can trap a hall.** Neither it nor the performer can cancel, so a hall that can't open
   stays booked, and its fee stays in the earnings. It's rare: it took two halls in a line, each
   100,000.9 m beyond the last stop, at 100 km a day and a road factor of 1.
3. **One cancellation can leave a loss.** With ashby at 56.0, -2.0 for 1,200, and cedar at 56.1, -2.0
   for 150 the next day, tess earns 633.25. ashby cancels, and she's at -496.50. She isn't told, and
   can't cancel cedar once the season has started.
4. **Names aren't verified.** With `PERFORMERS="tess, Omar Said"`, a stranger joined as `OMAR SAID`
   and announced a tour. A hall with a second account was booked twice for one date.

### What else was tried, with nothing found

All of it went through the built server.

- 900 random tours of up to 10 halls, with and without `distance_days`, against an exhaustive model
  written for this review. Routes, earnings, reasons, 651 cancellations and 900 refills all agreed.
- 500 halls and 366 days, with ties, long lines of halls and the largest amounts. Closing took at
  most 5.3 s, a refill 3.2 s and a cancellation about 50 ms.
- Odd names, in bodies and in paths, odd numbers, repeated fields and dates, the year 9999, offsets
  in `closes_at`, and paging.
- A tour's routes as a stranger and in the wrong role, and another caller's idempotency key.
- Eight callers at once who offer one date, close, cancel or refill. A kill during planning and
  during a refill, a deadline that passes while the server is down, a second server on the same
  data, and a small tour that closes behind another performer's thirty.

Not tried: the start of a season on the real clock, damaged files, and an older release's data.

# Reviews

## 2027-01-09, at 45bc87b

One bug was found, and no breach of a rule in NOTES.md.

### Bug: a far tour that pays well comes out empty

tess has a tour from 1 April to 2 June 2035, with home at 52.0, -2.0, 200 km a day, 2 shows in a
row, fuel 0.25, lodging 70 and a day at home worth 40. Sixteen halls each offer one date for 500,
with a bed and a distance of 0. Eight are at 57.0, -2.0, one for each Friday from 6 April to 25 May.
Eight are at 57.1, -2.0, one for each Saturday from 7 April to 26 May. tess closes.

- **The right answer** books all sixteen. The fees are 8,000.00 and the costs 3,291.50, so she earns
  4,708.50. That's 2,388.50 better than staying home, after her 58 days away. Those costs and days
  are the program's own: with fees of 600 it books all sixteen.
- **The program** books nobody, earns 0.00 and tells every hall `cost`. Nothing warns her, and a
  closing is final.
- **Why it's wrong.** SPEC.md has the service weigh fees against fuel, lodging and days at home.
  README.md didn't promise the best route, but said that the search matches the best on small tours,
  and may miss by "several percent" with 20 halls or more. Here it misses everything.
- **Four halls are enough.** Keep the first two weekends, and end the season on 21 April. It books
  nobody, where all four would earn 853.50, or 213.50 after 16 days away.
- **A refill does the same.** Have the halls offer 1 April, be declined, and stand by for those
  dates. It adds nobody.
- **It needs no contrived offers.** Of 20 random ten-week tours, with 30 halls about 550 km from
  home that each offered one Friday or Saturday, 5 came out empty though a tour paid. With the halls
  up to about 450 km away, all 140 such tours (some on any weekday) were the best possible.

### Known gaps that could hurt a user, for the owner to decide

README.md or NOTES.md names each of these, and each was seen.

1. **A distance stops at the end of its tour.** ashby asks for 20 km and 7 days, and is booked on
   10 April, the last day of tess's tour. Her next tour books cedar, 11 km away, on 12 April.
2. **`no_route` can trap a hall.** Neither it nor the performer can cancel, so a hall that can't open
   stays booked, and its fee stays in the earnings. It's rare: it took two halls in a line, each
   100,000.9 m beyond the last stop, at 100 km a day and a road factor of 1.
3. **One cancellation can leave a loss.** With ashby at 56.0, -2.0 for 1,200, and cedar at 56.1, -2.0
   for 150 the next day, tess earns 633.25. ashby cancels, and she's at -496.50. She isn't told, and
   can't cancel cedar once the season has started.
4. **Names aren't verified.** With `PERFORMERS="tess, Omar Said"`, a stranger joined as `OMAR SAID`
   and announced a tour. A hall with a second account was booked twice for one date.

### What else was tried, with nothing found

All of it went through the built server.

- 900 random tours of up to 10 halls, with and without `distance_days`, against an exhaustive model
  written for this review. Routes, earnings, reasons, 651 cancellations and 900 refills all agreed.
- 500 halls and 366 days, with ties, long lines of halls and the largest amounts. Closing took at
  most 5.3 s, a refill 3.2 s and a cancellation about 50 ms.
- Odd names, in bodies and in paths, odd numbers, repeated fields and dates, the year 9999, offsets
  in `closes_at`, and paging.
- A tour's routes as a stranger and in the wrong role, and another caller's idempotency key.
- Eight callers at once who offer one date, close, cancel or refill. A kill during planning and
  during a refill, a deadline that passes while the server is down, a second server on the same
  data, and a small tour that closes behind another performer's thirty.

Not tried: the start of a season on the real clock, damaged files, and an older release's data.

## 2027-01-09, second review, at 4f8f68d

Two more bugs were found, both in the choice of route. The code hasn't changed since the review
above, so its bug is still open. In both, tess has home at 52.0, -2.0, 200 km a day, 2 shows in a
row, fuel 0.25, lodging 70 and a day at home worth 40. Every hall is at longitude -2.0 with a
distance of 0, and each case starts on fresh data.

### Bug 1: of two far regions, it can book the one that pays less on every date

The season is 1 April to 14 June 2035. Take each Tuesday, Wednesday, Friday and Saturday from 3 April
to 9 June, which is 40 dates. For each, one hall at latitude 55.0 offers just that date for 400, and
one at 49.0 offers it for 300. All include a bed, and both places are 434 km from home by road. The
northern halls join first, in order of their dates, and then the southern ones. tess closes.

- **The right answer** books the north, and earns 13,543.00. The dates, the costs and the days away
  are the same either way, and every fee is 100 higher.
- **The program** books all 40 in the south, and earns 9,543.00. Each northern hall is told `dates`.
  tess can't notice that she lost 4,000.00, since the losing offers stay sealed.
- **The order of joining decides it.** If the southern halls make their accounts first, the same
  names, invitations and offers get the north. NOTES.md says that "the same offers always give the
  same tour", and leaves only the choice between equal offers open.
- **Why else it's wrong.** SPEC.md has the service weigh fees against costs. README.md doesn't
  promise the best route, but the only large miss that it names is booking nobody.
- **Three weeks are enough.** With the 12 dates up to 21 April, and a season to 26 April, it earns
  2,613.00, not 3,813.00. A refill does the same, if the halls offer 1 April, are declined, and stand
  by for those dates.
- **How often.** Shuffling the order of joining gave the south in 3 of 4 tries, and in 2 of 10 for
  three weeks. It wasn't seen with both regions at 362 km or less, or with southern fees of 250. On
  random offers it's milder. Of 140 ten-week tours with two regions, 4 were worse than the
  better-paying region alone, by up to 11%. All 4 were among the 60 at about 430 km or more.

### Bug 2, a lesser one: a hall can lose its booking by offering more dates

The season is 1 April to 30 June 2035, and three halls join in this order. ashby, at 53.5, offers
13 April for 225 with a bed. birch, at 53.6, offers every day for 225 with a bed. cedar, at 52.3,
offers every day for 300 with no bed. tess closes.

- **The right answer** books all three. The best tour is worth 294.00 after the days away.
- **The program** books just cedar, earns 278.00, which is worth 238.00, and tells the others `cost`.
- **Why it's wrong.** If birch offers only 12 and 14 April, the program books all three and earns
  493.75, which is worth 293.75. That tour is open to it in both cases. README.md says that it
  matches the best on its small test tours, and warns only of far halls whose dates come in bunches.
- **How often.** Random tours had 3 to 7 halls, of which one or two offered every day. Of 120 for
  each length of season, it missed the best in 1 at 70 days, 3 at 92, 5 at 183 and 16 at 365. Most
  misses were under 5%, and the worst was 45%.

### Gaps that could hurt a user, for the owner to decide

Each was seen. README.md or NOTES.md names all but the first.

1. **A closing can book a date that has passed.** The server is down from before a tour's deadline
   until 5 April. It then books a hall for 2 April, and the hall's cancellation gets
   `season_started`. README.md gives this limit only for a refill, where it was seen too.
2. **A standby that can no longer be booked still holds its dates.** Once the season has started, the
   hall's offer of one of them to another tour gets `date_held`, until it withdraws the standby. The
   message doesn't say which tour holds it.
3. **A stranger can bury a hall's invitations,** unless `PERFORMERS` is set. One account invited ashby
   to 1,000 tours, and tess's was then on page 21. A hall can't decline them.
4. **Two tours may have homes that are too far apart.** tess got shows on 1 and 3 April from homes
   679 km apart, though she drives 200 km a day.
5. **Offers from before dates were held can book a hall twice.** Two that ef8219e had saved were both
   booked for 3 April.

### What else was tried, with nothing found

All of it went through the built server.

- **Older releases.** d089777, ef8219e, 3a24146 and 8b16e59 were built, given open and planned tours,
  and killed while planning. This release finished that plan, gave the same replies for the other
  tours, and could cancel, refill and close. Each older one then refused the data, and did no harm.
- **Damaged files.** Each was removed, emptied, cut short, zeroed or had a bit flipped, in about 300
  ways. The server either had all of its data or refused to start, with one exception. After a kill,
  a journal that's also cut short loses its end, and the log says so. A linked data folder works, and
  one that's replaced while in use makes writes get 503.
- **The season's start,** with the server's clock shifted and its zone set to Auckland. Changes stop at
  midnight UTC. A deadline is noticed after the clock jumps, and setting it back reopens no offer.
- 1,000 tours with one deadline and a kill just after it, and the 1,001st tour.
- Tours with a known good answer, of up to 245 halls: dates that have to be matched to halls, weekends
  only, one high fee that shuts out the rest, and a far stay against weekly shows near home. It was
  at most 2% short.
- A caller's own repeats under one key, a repeat of `date_held`, inviting a hall again, a misspelled
  field, HEAD in the wrong role, a session that has expired, and a logout followed by a kill.

Not tried: a full disk, and backups.

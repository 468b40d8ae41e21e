// The usual terms are 200 km a day, 2 shows in a row, 0.25 a km, 70 a night and 40 for a day at
// home.
import ./cases { Cover, small_problem }
import ./globe { Bearing, travel }
import ./model { Model }
import ./offer { DistanceDays, Offer }
import ./place { Place }
import ./samples { april, offer_at, plan_for, usual_terms }

fn outcomes(offers: [Offer]) -> List<Outcome> { plan_for(offers).outcomes.values() }

fn booked(day: Int) -> Outcome { :booked(april(day)) }

test "with no offers, the performer stays at home" {
  nothing = plan_for([])
  expect nothing.days.size == 10 and nothing.days.all(day => day == Day { date: day.date })
  expect nothing.statement.earnings == 0
}

test "the better offer gets a date that two halls want" {
  expect outcomes([offer_at(50, [3], 200), offer_at(60, [3], 300)])
    == [:declined(:no_free_date), booked(3)]
}

test "of two equal offers, one is booked" {
  expect outcomes([offer_at(50, [3], 200), offer_at(50, [3], 200)])
    == [booked(3), :declined(:no_free_date)]
}

test "a date may be needed for rest or for driving" {
  expect outcomes([offer_at(10, [3], 300), offer_at(20, [4], 200), offer_at(30, [5], 300)])
    == [booked(3), :declined(:no_free_date), booked(5)]
  expect outcomes([offer_at(210, [3], 500), offer_at(-150, [4], 400)])
    == [:declined(:no_free_date), booked(4)]
  expect outcomes([offer_at(300, [1, 10], 900)]) == [:declined(:no_free_date)]
}

test "arriving a day early can leave room to drive home after the show" {
  made = plan_for([offer_at(150, [3], 500), offer_at(-150, [4], 400)])
  expect made.outcomes.values() == [booked(3), booked(4)]
  expect made.days[..5].map(day => (day.km, day.km_after_show))
    == [(0, 0), (150, 0), (0, 150), (150, 0), (150, 0)]
}

test "a distance condition holds for both halls, whichever of them set it" {
  fussy = Offer { ..offer_at(50, [2], 300), min_distance_km: 30 }
  expect outcomes([fussy, offer_at(70, [9], 200)]) == [booked(2), :declined(:too_near)]
  expect outcomes([fussy, offer_at(70, [9], 400)]) == [:declined(:too_near), booked(9)]
  expect outcomes([fussy, offer_at(81, [9], 200)]) == [booked(2), booked(9)]
}

fn for_days(offer: Offer, min_distance_km: Int, distance_days: Int?) -> Offer {
  Offer { ..offer, min_distance_km, distance_days: distance_days.map(days => DistanceDays(days)) }
}

test "a distance covers just its days, before and after the show" {
  fussy = for_days(offer_at(50, [5], 300), 30, 3)
  for day in 1..=10 {
    expected = if 2 <= day <= 8 { Outcome.declined(:too_near) } else { booked(day) }
    expect outcomes([fussy, offer_at(70, [day], 200)]) == [booked(5), expected]
    expect outcomes([offer_at(70, [day], 200), fussy]) == [expected, booked(5)]
  }
}

test "a distance may cover from one end of the season to the other" {
  for (days, expected) in [
    (8, booked(10)),
    (9, :declined(:too_near)),
    (366, :declined(:too_near)),
  ] {
    fussy = for_days(offer_at(50, [1], 300), 30, days)
    expect outcomes([fussy, offer_at(70, [10], 200)]) == [booked(1), expected]
  }
}

// The halls are 20 km and 4 days apart.
test "each hall's distance goes with its own days" {
  (km, days, is_allowed) = each<(Int, Int?, Bool)>(
    (30, 3, true),
    (30, 4, false),
    (30, none, false),
    (10, 9, true),
    (10, none, true),
  )

  first = for_days(offer_at(50, [2], 300), 30, 1)
  expect outcomes([first, for_days(offer_at(70, [6], 200), km, days)])
    == [booked(2), if is_allowed { booked(6) } else { :declined(:too_near) }]
}

type Radius = Int where 1 <= it <= 150

test "a distance condition holds to the meter" (village: Place, bearing: Bearing, km: Radius) {
  terms = Terms { ..usual_terms, home: village }
  for (extra_meters, is_allowed) in [(-3.0, false), (-0.01, false), (0.01, true), (3.0, true)] {
    near = Offer { ..offer_at(0, [2], 900), location: village }
    far = Offer {
      ..offer_at(0, [8], 800),
      location: travel(village, bearing, F64(km * 1_000) + extra_meters),
    }

    expected = [booked(2), if is_allowed { booked(8) } else { :declined(:too_near) }]
    for offers in [
      [Offer { ..near, min_distance_km: km }, far],
      [near, Offer { ..far, min_distance_km: km }],
    ] {
      expect plan_for(offers, terms).outcomes.values() == expected
    }
  }
}

test "a hall may be out of reach on every date" {
  expect outcomes([offer_at(1_000, [5], 9_000)]) == [booked(5)]
  expect outcomes([offer_at(1_001, [5], 9_000)]) == [:declined(:too_far)]
}

// Two drives of 100 km each, by their rounding, make one of 201.
test "a hall that's only within reach by way of another is booked" {
  terms = Terms { ..usual_terms, max_daily_km: 100 }
  near = Offer { ..offer_at(0, [1], 500), location: travel(terms.home, 90, 100_000.7) }
  far = Offer { ..offer_at(0, [2], 500), location: travel(terms.home, 90, 200_001.4) }
  expect plan_for([far], terms).outcomes.values() == [:declined(:no_free_date)]
  expect plan_for([near, far], terms).outcomes.values() == [booked(1), booked(2)]
}

test "a fee has to cover the fuel and the day away" {
  expect outcomes([offer_at(50, [3], 65)]) == [booked(3)]
  expect outcomes([offer_at(50, [3], 64.99)]) == [:declined(:fee_too_low)]
}

test "a bed can make the difference" {
  no_bed = offer_at(180, [3], 200)
  expect outcomes([no_bed]) == [:declined(:fee_too_low)]
  expect outcomes([Offer { ..no_bed, bed_included: true }]) == [booked(3)]
}

test "dates are chosen to keep a trip short, in whatever order they were offered" {
  expect outcomes([offer_at(190, [4], 500), offer_at(200, [9, 5, 1, 5], 400)])
    == [booked(4), booked(5)]
}

// `plan` panics if its own checks fail.
test "every tour can be planned, and each booked hall is told its date" (seed: Int) {
  cover = each(Cover.all)
  problem = cover.apply(small_problem(seed), seed)
  made = plan(problem.season, problem.terms, problem.bids, april(1))
  expect made.outcomes.count((_, outcome) => outcome is :booked(_)) == made.statement.fees.size
  for hall, outcome in made.outcomes {
    if outcome is :booked(date) {
      expect made.statement.fees.any(fee => fee.date == date and fee.hall == hall)
    }
  }
}

// What NOTES.md says that a hall is told, if it isn't among the shows.
fn true_obstacle(model: Model, shows: [(Size, Date)], hall: Size, offer: Offer) -> Obstacle {
  dates = offer.dates.filter(date => model.dates.has(date))
  if dates.is_empty() { return :no_free_date }
  if model.dates.all(date => model.gain_of([(hall, date)]) is none) { return :too_far }

  best = dates.filter_map(date => model.gain_of(shows + [(hall, date)])).max() else {
    is_near = dates.any(date => shows.any(show => model.are_too_near((hall, date), show)))
    return if is_near { :too_near } else { :no_free_date }
  }

  expect model.gain_of(shows) is some(gain) and best < gain  // Or it should have been booked.
  :fee_too_low
}

// Returns the obstacles that came up. The model knows only of the days that are left.
fn check_answers(problem: Problem, today: Date = april(1)) -> List<Obstacle> {
  made = plan(problem.season, problem.terms, problem.bids, today)
  expect made.days.all(day => day.date >= today or day == Day { date: day.date })

  model = Model(Season { ..problem.season, first_day: today }, problem.terms, problem.bids)
  var shows = List<(Size, Date)>()
  for day in made.days {
    bid = day.show else continue
    shows.push((problem.bids.find(bid) else panic("a show is one of the bids"), day.date))
  }

  var obstacles = List<Obstacle>()
  for hall, bid in problem.bids {
    if shows.any(show => show.0 == hall) {
      // No hall is booked that the performer would be better off without.
      without = model.gain_of(shows.filter(show => show.0 != hall))
      expect model.gain_of(shows) is some(gain) and (without else gain) <= gain
    } else {
      expected = true_obstacle(model, shows, hall, bid.offer)
      expect made.outcomes.get(bid.hall) == Outcome.declined(expected)
      obstacles.push(expected)
    }
  }

  obstacles
}

test "each unsuccessful hall is told what really stood in its way" (seed: Int) {
  cover = each(Cover.all)
  _ = check_answers(cover.apply(small_problem(seed, max_halls: 12, max_days: 20), seed))
}

test "at a late closing, halls are judged on the dates and days that are left" (seed: Int) {
  problem = each(Cover.all).apply(small_problem(seed, max_halls: 12, max_days: 20), seed)
  _ = check_answers(problem, problem.dates[seed.floor_mod(problem.dates.size)])
}

test "a hall with no date left is told dates, even if it's out of reach" {
  offers = [offer_at(50, [2], 300), offer_at(1_001, [2], 9_000), offer_at(500, [9], 9_000)]
  for (today, last) in [
    (4, Obstacle.no_free_date),
    (6, :too_far),
    (10, :no_free_date),
    (30, :no_free_date),
  ] {
    made = plan_for(offers, today: april(today))
    expect made.outcomes.values()
      == [:declined(:no_free_date), :declined(:no_free_date), :declined(last)]
    expect made.days.size == 10 and made.days.all(day => day == Day { date: day.date })
  }
}

test "the generated tours bring up every obstacle" {
  cover = each(Cover.all)
  var seen = List<Obstacle>()
  for seed in 0..100 {
    seen.append(check_answers(cover.apply(small_problem(seed), seed)))
  }

  for obstacle in Obstacle.all { expect seen.count(it => it == obstacle) >= 10 }
}

test "distance_days that reach across the season change no route or reason" (seed: Int) {
  problem = small_problem(seed, max_halls: 12, max_days: 20)
  distance_days = DistanceDays(max(problem.dates.size - 1, 1))
  bids = problem.bids.map(bid => Bid { ..bid, offer: Offer { ..bid.offer, distance_days } })
  expect plan(problem.season, problem.terms, bids, april(1)).outcomes
    == plan(problem.season, problem.terms, problem.bids, april(1)).outcomes
}

// Generated tours, in which halls often compete for days and audiences.
import random
import time
import ./offer { Bid, DistanceDays, Offer }
import ./place { Place }
import ./problem { Problem }
import ./samples { april, bids_of, east, offer_at, usual_terms }
import ./terms { Money, Price, Season, Terms }

fn price(edit rng: random.Rng, choices: [Price]) -> Price { choices[rng.below(choices.size)] }

fn some_of(edit rng: random.Rng, dates: [time.Date], count: Int) -> List<time.Date> {
  List<time.Date>.filled_by(count, _ => dates[rng.below(dates.size)])
}

// This many days from 1 April.
fn season_of(day_count: Int) -> Season {
  Season {
    first_day: april(1),
    last_day: april(1).plus_days(day_count - 1) else panic("there's no such day"),
  }
}

pub fn small_problem(seed: Int, max_halls: Int = 7, max_days: Int = 14) -> Problem {
  var rng = random.new(seed)
  day_count = 1 + rng.below(max_days)
  terms = Terms {
    ..usual_terms,
    max_daily_km: 40 + rng.below(300),
    max_consecutive_shows: 1 + rng.below(4),
    fuel_per_km: price(edit rng, [0, 0.13, 0.45, 0.90]),
    lodging_per_night: price(edit rng, [0, 35.50, 120]),
    home_day_value: price(edit rng, [0, 25, 99.99]),
    road_factor: 1.25,
  }

  var offers = List<Offer>()
  for _ in 0..rng.below(max_halls + 1) {
    // Halls are on a coarse grid, so that some are at home or in the same village.
    location = Place { latitude: F64(rng.below(4)) * 0.4, longitude: F64(rng.below(7) - 2) * 0.5 }
    var dates = List<time.Date>()
    for _ in 0..=rng.below(4) { dates.push(april(1 + rng.below(day_count))) }
    offers.push(Offer {
      location,
      dates,
      fee: Money.units(rng.below(50_000)),
      bed_included: rng.chance(0.5),
      min_distance_km: if rng.chance(0.6) { 0 } else { rng.below(120) },
    })
  }

  Problem(season_of(day_count), terms, bids_of(offers))
}

// Whether a generated tour is used as it is, or most of its halls give `distance_days`.
pub type Cover = whole_tour | some_days

pub fn Cover.apply(self, problem: Problem, seed: Int) -> Problem {
  if self is :whole_tour { return problem }
  var bids = copy problem.bids, rng = random.new(~seed)
  for edit bid in bids {
    if rng.chance(0.2) { continue }
    most_days = if rng.chance(0.7) { 4 } else { problem.dates.size }
    bid.offer.distance_days = DistanceDays(1 + rng.below(most_days))
    if rng.chance(0.5) { bid.offer.min_distance_km = rng.below(200) }
  }

  Problem(problem.season, problem.terms, bids)
}

// A long season, in which trying one booking may undo most of a route. The halls stand in a line,
// and their fees may be so low that each only pays once the one before it is booked.
pub fn awkward_problem(seed: Int) -> Problem {
  var rng = random.new(seed)
  season = season_of(151 + rng.below(216))
  dates = season.first_day.through(season.last_day)
  terms = Terms {
    ..usual_terms,
    max_daily_km: if rng.chance(0.7) { 5_000 } else { 50 },
    max_consecutive_shows: dates.size,
    lodging_per_night: 0,
    home_day_value: 0.01,
  }

  fee = price(edit rng, [3.50, 300])
  (hall_count, spare_dates) = (60 + rng.below(60), rng.below(3))
  var offers = List<Offer>.filled_by(hall_count, hall => {
    Offer { ..offer_at(5 * (hall + 1), [1], fee), dates: copy dates[hall..=hall + spare_dates] }
  })

  // These pay nothing, and leave room for no other show, by their distance condition or their
  // drive.
  for _ in 0..rng.below(3) {
    offers.push(Offer { ..offer_at(0, [1], 0), dates, min_distance_km: 20_000 })
  }

  if rng.chance(0.5) { offers.push(Offer { ..offer_at(-3_500, [1], 0), dates }) }

  Problem(season, terms, bids_of(offers))
}

// Three months, and halls that are scattered over a country. There are too many routes to try.
pub fn spring_problem(seed: Int, hall_count: Int) -> Problem {
  var rng = random.new(seed)
  season = season_of(91)
  days = season.first_day.through(season.last_day)
  offers = List<Offer>.filled_by(hall_count, _ => {
    Offer {
      location: Place { latitude: rng.float() * 7.0 - 2.0, longitude: rng.float() * 4.0 - 2.0 },
      dates: some_of(edit rng, days, 1 + rng.below(12)),
      fee: Money.units(15_000 + rng.below(30_000)),
      bed_included: rng.chance(0.5),
      min_distance_km: rng.below(30),
    }
  })

  Problem(season, usual_terms, bids_of(offers))
}

// An offer from within about 35 km of the place that's `km` east of home.
fn offer_around(edit rng: random.Rng, km: Int, dates: [time.Date], fee: Int) -> Offer {
  location = Place {
    latitude: (rng.float() - 0.5) * 0.5,
    longitude: east(km).longitude + (rng.float() - 0.5) * 0.5,
  }

  Offer {
    location,
    dates,
    fee: Money.units(100 * fee),
    bed_included: rng.chance(0.7),
    min_distance_km: 0,
  }
}

// A few halls in a long season. Up to three offer every day, and the others just a date or two.
pub fn flexible_problem(seed: Int) -> Problem {
  var rng = random.new(seed)
  season = season_of(90 + rng.below(277))
  days = season.first_day.through(season.last_day)
  flexible = 1 + rng.below(3)
  var offers = List<Offer>.filled_by(3 + rng.below(5), hall => {
    dates = if hall < flexible { days } else { some_of(edit rng, days, 1 + rng.below(2)) }
    offer_around(edit rng, 30 + rng.below(320), dates, 150 + rng.below(150))
  })

  rng.shuffle(edit offers)
  Problem(season, usual_terms, bids_of(offers))
}

// One or two regions that are days away, in opposite directions. Their halls want the same few days
// of each week, and a fee seldom pays for more than the wait until the next show. Each hall offers
// one date, and up to `spare_dates` of those that come soon after it.
pub fn far_problem(seed: Int, max_weeks: Int, spare_dates: Int) -> Problem {
  var rng = random.new(seed)
  season = season_of(7 * (3 + rng.below(max_weeks - 2)) + 5)
  weekdays: List<Int> = if rng.chance(0.6) { [5, 6] } else { [2, 3, 5, 6] }
  fee = if weekdays.size == 2 { 400 } else { 250 }
  dates = season.first_day.through(season.last_day)
    .filter(date => { weekdays.has(time.days_between(season.first_day, date) % 7) })

  var offers = List<Offer>()
  for direction in [1, -1][..1 + rng.below(2)] {
    (km, usual_fee) = (direction * (500 + rng.below(400)), fee + rng.below(100))
    for i, date in dates {
      if rng.chance(0.1) { continue }
      spare = some_of(edit rng, dates[i..].first_items(4), rng.below(spare_dates + 1))
      offers.push(offer_around(edit rng, km, spare + [date], usual_fee + rng.below(50)))
    }
  }

  rng.shuffle(edit offers)
  Problem(season, usual_terms, bids_of(offers))
}

// A refill of the same offers, around a show that stands at home, and so can be driven on any
// terms.
pub fn around_a_show(problem: Problem, seed: Int) -> Problem {
  day = seed.floor_mod(problem.dates.size)
  offer = Offer { ..offer_at(0, [1], 300), dates: [problem.dates[day]] }
  Problem(problem.season, problem.terms, [Bid { hall: "standing", offer }] + problem.bids, [day])
}

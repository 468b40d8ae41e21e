// Small generated tours, in which halls often compete for days and audiences.
import random
import time
import ./offer { Bid, Offer }
import ./place { Place }
import ./problem { Problem }
import ./samples { april, season, usual_terms }
import ./terms { Money, Price, Terms }

fn price(edit rng: random.Rng, choices: [Price]) -> Price { choices[rng.below(choices.size)] }

pub fn small_problem(seed: Int, max_halls: Int = 7, max_days: Int = 14) -> Problem {
  var rng = random.new(seed)
  day_count = 1 + rng.below(max_days)
  terms = Terms {
    ..usual_terms,
    max_daily_km: 40 + rng.below(300),
    max_consecutive_shows: 1 + rng.below(4),
    fuel_per_km: price(edit rng, [0, 0.13, 0.45, 0.90]),
    lodging_per_night: price(edit rng, [0, 35.50, 120]),
    home_day_value: price(edit rng, [0, 25, 99.99]),
    road_factor: 1.25,
  }

  var bids = List<Bid>()
  for hall in 0..rng.below(max_halls + 1) {
    // Halls are on a coarse grid, so that some are at home or in the same village.
    location = Place { latitude: F64(rng.below(4)) * 0.4, longitude: F64(rng.below(7) - 2) * 0.5 }
    var dates = List<time.Date>()
    for _ in 0..=rng.below(4) { dates.push(april(1 + rng.below(day_count))) }
    offer = Offer {
      location,
      dates,
      fee: Money.units(rng.below(50_000)),
      bed_included: rng.chance(0.5),
      min_distance_km: if rng.chance(0.6) { 0 } else { rng.below(120) },
    }

    bids.push(Bid { hall: "hall {hall}", offer })
  }

  Problem(season(1, day_count), terms, bids)
}

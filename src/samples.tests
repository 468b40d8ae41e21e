// Values for the tests of several modules.
import time { Date }
import ./offer { Bid, Offer }
import ./place { Place }
import ./plan { Plan }
import ./planner
import ./terms { Price, Season, Terms }

pub fn april(day: Int) -> Date { Date.of(2027, 4, day) else panic("April has no such day") }

pub fn season(first: Int, last: Int) -> Season {
  Season { first_day: april(first), last_day: april(last) }
}

pub const usual_terms = Terms {
  home: Place { latitude: 0.0, longitude: 0.0 },
  max_daily_km: 200,
  max_consecutive_shows: 2,
  fuel_per_km: 0.25,
  lodging_per_night: 70,
  home_day_value: 40,
  road_factor: 1,
}

// A place on the equator that's just under `km` east of home, or west if that's negative.
pub fn east(km: Int) -> Place { Place { latitude: 0.0, longitude: F64(km) / 111.2 } }

pub fn offer_at(km: Int, days: [Int], fee: Price) -> Offer {
  dates = days.map(day => april(day))
  Offer { location: east(km), dates, fee, bed_included: false, min_distance_km: 0 }
}

// The offers are from "hall 0", "hall 1" and so on.
pub fn bids_of(offers: [Offer]) -> List<Bid> {
  List<Bid>.filled_by(offers.size, i => Bid { hall: "hall {i}", offer: offers[i] })
}

// Closes a tour from 1 to 10 April on these offers.
pub fn plan_for(offers: [Offer], terms: Terms = usual_terms, today: Date = april(1)) -> Plan {
  planner.plan(season(1, 10), terms, bids_of(offers), today)
}

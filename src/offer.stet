// What a hall offers for one performance.
import json { Json }
import time { Date }
import unicode
import ./place { Place }
import ./terms { max_season_days, Price }

pub type Dates = List<Date> where 1 <= it.size <= max_season_days, "must have 1 to 366 dates"
pub type RadiusKm = Int where 0 <= it <= 20_000
pub type DistanceDays = Int where 1 <= it <= max_season_days

pub data Offer {
  location: Place,
  dates: Dates,
  fee: Price,
  bed_included: Bool,
  min_distance_km: RadiusKm,  // No other performance may be nearer than this, in a straight line.

  // That distance covers this many days before and after the show, or else the whole tour.
  distance_days: DistanceDays? = none,
}

pub Offer is Json

// The dates that a declined hall could still take, on the other terms of its offer.
pub data Standby { dates: Dates }
pub Standby is Json

// An offer that's been opened at closing, with the name of the hall that made it.
pub data Bid { hall: Text, offer: Offer }

// The search goes by a bid's position, and the store has bids in the order that their halls joined.
// No two halls of a tour have the same name, so this order leaves nothing to that one.
pub fn in_order_of_names(bids: [Bid]) -> List<Bid> {
  bids.sorted_by(bid => (unicode.name_key(bid.hall), bid.hall))
}

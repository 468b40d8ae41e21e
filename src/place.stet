// Places on the map.
import json { Json }

pub type Latitude = F64 where -90.0 <= it <= 90.0
pub type Longitude = F64 where -180.0 <= it <= 180.0

pub data Place { latitude: Latitude, longitude: Longitude }
pub Place is Json

const earth_radius_meters = 6_371_008.8

// No two places are more than half of the way around the earth apart.
pub type Meters = Int where 0 <= it <= 20_100_000

// The great-circle distance, by the haversine formula. It's rounded down, so that a hall's distance
// condition is never met by rounding.
pub fn meters_between(a: Place, b: Place) -> Meters {
  north = ((a.latitude - b.latitude).abs().to_radians() / 2.0).sin()
  east = ((a.longitude - b.longitude).abs().to_radians() / 2.0).sin()
  narrowing = a.latitude.to_radians().cos() * b.latitude.to_radians().cos()

  // Between opposite points, rounding can take this just past 1.
  haversine = min(north * north + narrowing * east * east, 1.0)
  meters = 2.0 * earth_radius_meters * haversine.sqrt().asin()
  meters.floor().to_int(0, 20_100_000) else panic("both places are on the earth")
}

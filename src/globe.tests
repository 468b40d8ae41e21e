// Distances for the tests, worked out with vectors. They share nothing with place.stet.
import ./place { Place }

const radius_meters = 6_371_008.8

fn direction(place: Place) -> (F64, F64, F64) {
  (north, east) = (place.latitude.to_radians(), place.longitude.to_radians())
  (north.cos() * east.cos(), north.cos() * east.sin(), north.sin())
}

// Unlike the server's, this isn't rounded.
pub fn meters_apart(a: Place, b: Place) -> F64 {
  ((ax, ay, az), (bx, by, bz)) = (direction(a), direction(b))
  (x, y, z) = (ay * bz - az * by, az * bx - ax * bz, ax * by - ay * bx)
  radius_meters * (x * x + y * y + z * z).sqrt().atan2(ax * bx + ay * by + az * bz)
}

// Where you'd be after setting out from `start` on a bearing, in degrees clockwise from north.
pub fn travel(start: Place, bearing: Int, meters: F64) -> Place {
  (north, east) = (start.latitude.to_radians(), start.longitude.to_radians())
  (turn, arc) = (F64(bearing).to_radians(), meters / radius_meters)

  // These are in the frame whose x axis passes through the start's meridian.
  x = arc.cos() * north.cos() - arc.sin() * turn.cos() * north.sin()
  y = arc.sin() * turn.sin()
  z = arc.cos() * north.sin() + arc.sin() * turn.cos() * north.cos()
  Place {
    latitude: z.atan2((x * x + y * y).sqrt()).to_degrees(),
    longitude: (x * east.sin() + y * east.cos()).atan2(x * east.cos() - y * east.sin())
      .to_degrees(),
  }
}

pub type Bearing = Int where 0 <= it < 360

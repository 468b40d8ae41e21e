import ./globe { Bearing, meters_apart, travel }

fn meters(a: (Latitude, Longitude), b: (Latitude, Longitude)) -> Int {
  meters_between(Place { latitude: a.0, longitude: a.1 }, Place { latitude: b.0, longitude: b.1 })
}

// The comments have the true distances, which were worked out elsewhere with 50 digits.
test meters {
  (51.5074, -0.1278), (55.9533, -3.1883) => 533_652     // 533,652.94, from London to Edinburgh
  (-33.87, 151.21), (51.5074, -0.1278)   => 16_994_100  // 16,994,100.15, from Sydney to London
  (52.0, -2.0), (52.00003, -2.0)         => 3           // 3.34
  (60.0, 0.0), (60.0, 1.0)               => 55_597      // 55,597.01
  (0.0, 179.5), (0.0, -179.5)            => 111_195     // 111,195.08
  (89.9, 0.0), (89.9, 180.0)             => 22_239      // 22,239.02
  (90.0, 0.0), (90.0, 120.0)             => 0
  (12.0, 0.0), (-12.0, 180.0)            => 20_015_114  // 20,015,114.44
}

test "a distance is the same both ways, and 0 from a place to itself" (a: Place, b: Place) {
  expect meters_between(a, b) == meters_between(b, a)
  expect meters_between(a, a) == 0
}

// No distance condition reaches the last 15 km before the opposite point, where floats blur.
test "a distance is the true one, rounded down to a meter" (a: Place, b: Place) {
  exact = meters_apart(a, b)
  error = if exact <= 20_001_000.0 { 0.001 } else { 0.5 }
  expect exact - 1.0 - error < F64(meters_between(a, b)) <= exact + error
}

type WholeMeters = Int where 1 <= it <= 20_000_000

test "a centimeter decides which meter it is" (start: Place, bearing: Bearing, far: WholeMeters) {
  expect meters_between(start, travel(start, bearing, F64(far) + 0.01)) == far
  expect meters_between(start, travel(start, bearing, F64(far) - 0.01)) == far - 1
}

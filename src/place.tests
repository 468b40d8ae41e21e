fn km(a: (Latitude, Longitude), b: (Latitude, Longitude)) -> Int {
  meters_between(Place { latitude: a.0, longitude: a.1 }, Place { latitude: b.0, longitude: b.1 })
    / 1_000
}

expect km((51.5074, -0.1278), (55.9533, -3.1883)) == 533  // London to Edinburgh
expect km((60.0, 0.0), (60.0, 1.0)) == 55
expect km((0.0, 179.5), (0.0, -179.5)) == 111
expect km((90.0, 0.0), (90.0, 120.0)) == 0
expect km((12.0, 0.0), (-12.0, 180.0)) == 20_015

test "a distance is the same both ways, and 0 from a place to itself" (a: Place, b: Place) {
  expect meters_between(a, b) == meters_between(b, a)
  expect meters_between(a, a) == 0
}

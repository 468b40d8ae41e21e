import ./samples { east, season, usual_terms }

test "two seasons need a whole day between them" {
  expect season(1, 10).touches(season(5, 6)) and season(5, 6).touches(season(1, 10))
  expect season(1, 10).touches(season(11, 20)) and season(11, 20).touches(season(1, 10))
  expect not season(1, 10).touches(season(12, 20)) and not season(12, 20).touches(season(1, 10))
}

test "a road is longer than the straight line by the road factor" {
  expect usual_terms.road_km(east(0), east(100)) == 100
  expect Terms { ..usual_terms, road_factor: 1.30 }.road_km(east(-50), east(50)) == 130
  expect Terms { ..usual_terms, road_factor: 1.30 }.road_km(east(0), east(1)) == 2
  expect usual_terms.road_km(east(7), east(7)) == 0
}

import ./samples { season }

test "two seasons need a whole day between them" {
  expect season(1, 10).touches(season(5, 6)) and season(5, 6).touches(season(1, 10))
  expect season(1, 10).touches(season(11, 20)) and season(11, 20).touches(season(1, 10))
  expect not season(1, 10).touches(season(12, 20)) and not season(12, 20).touches(season(1, 10))
}

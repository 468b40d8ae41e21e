import ./globe { travel }
import ./offer { Offer }
import ./samples { april, offer_at, season, usual_terms }

fn ash() -> Bid { Bid { hall: "ash", offer: offer_at(300, [2, 5], 500) } }

fn birch(min_distance_km: offer.RadiusKm = 0) -> Bid {
  Bid {
    hall: "birch",
    offer: Offer { ..offer_at(250, [3], 400), bed_included: true, min_distance_km },
  }
}

// Two days out to Ash, on to Birch, and two days home.
fn trip(second: Bid = birch()) -> List<Day> {
  [
    Day { date: april(1), km: 200, night: :lodging },
    Day { date: april(2), km: 100, show: ash(), night: :lodging },
    Day { date: april(3), km: 50, show: second, night: :hall_bed },
    Day { date: april(4), km: 200, night: :lodging },
    Day { date: april(5), km: 50 },
  ]
}

fn passes(days: [Day], terms: Terms = usual_terms, second: Bid = birch()) -> Bool {
  keeps_promises(days, season(1, 5), terms, [ash(), second])
}

fn passes_after(change: fn(edit List<Day>)) -> Bool {
  var days = trip()
  change(edit days)
  passes(days)
}

test "a sound trip passes, and so does staying at home" {
  expect passes(trip())
  expect passes(List.filled_by(5, i => Day { date: april(i + 1) }))
}

test "every day of the season is listed once" {
  expect not passes([])
  expect not passes_after(days => days[0].date = april(2))
  expect not passes_after(days => days.push(Day { date: april(6) }))
}

test "a show is as its hall offered" {
  other_date = Bid { ..birch(), offer: Offer { ..birch().offer, dates: [april(4)] } }
  expect not passes(trip(other_date), second: other_date)

  other_fee = Bid { ..birch(), offer: Offer { ..birch().offer, fee: 401 } }
  expect not passes(trip(other_fee))

  same_hall = Bid { ..birch(), hall: "ash" }
  expect not passes(trip(same_hall), second: same_hall)
}

test "a hall gets the distance that it asked for" {
  expect passes(trip(birch(49)), second: birch(49))
  expect not passes(trip(birch(50)), second: birch(50))
}

test "a hall gets its distance on just the days that it asked for" {
  fussy = Bid { ..birch(), offer: Offer { ..birch(50).offer, distance_days: 7 } }
  show = Day { date: april(10), show: fussy }
  for day in 1..=20 {
    other = Day { date: april(day), show: ash() }
    expect keeps_shows_apart([show, other]) == (day < 3 or day > 17)
    expect keeps_shows_apart([other, show]) == (day < 3 or day > 17)
  }

  expect not keeps_shows_apart([show, Day { ..show, date: april(20) }])
}

test "a hall is refused if it's too near by a centimeter" {
  (extra_meters, is_allowed) = each((-3.0, false), (-0.01, false), (0.01, true), (3.0, true))
  location = travel(ash().offer.location, 37, 50_000.0 + extra_meters)
  fussy = Day {
    date: april(3),
    show: Bid { ..birch(), offer: Offer { ..birch(50).offer, location } },
  }

  other = Day { date: april(2), show: ash() }
  expect keeps_shows_apart([other, fussy]) == is_allowed
  expect keeps_shows_apart([fussy, other]) == is_allowed
}

test "the performer's limits are kept" {
  expect not passes(trip(), Terms { ..usual_terms, max_daily_km: 199 })
  expect not passes(trip(), Terms { ..usual_terms, max_consecutive_shows: 1 })
}

test "driving home after a show counts toward that day" {
  bid = Bid { hall: "cedar", offer: offer_at(101, [1], 500) }
  days = [Day { date: april(1), km: 101, show: bid, km_after_show: 101 }]
  expect not keeps_promises(days, season(1, 1), usual_terms, [bid])
  expect keeps_promises(days, season(1, 1), Terms { ..usual_terms, max_daily_km: 202 }, [bid])
}

test "no driving and no night away is left out" {
  expect not passes_after(days => days[0].km = 199)
  expect not passes_after(days => days[4].km = 49)
  expect not passes_after(days => days[3].night = :home)
  expect not passes_after(days => days[4].night = :lodging)
  expect not passes_after(days => days[0].night = :hall_bed)
  expect not passes_after(days => days[1].night = :hall_bed)
}

test "nothing is driven after a show but the whole way home" {
  expect not passes_after(days => (days[1].km_after_show, days[2].km) = (20, 30))
  expect not passes_after(days => (days[2].km_after_show, days[3].km) = (20, 180))
  expect not passes_after(days => (days[3].km_after_show, days[3].km) = (20, 180))
}

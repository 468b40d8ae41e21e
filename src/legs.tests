// The usual terms are 200 km a day, 0.25 a km, 70 a night and 40 for a day at home.
import ./offer { Bid }
import ./samples { offer_at, season, usual_terms }

fn halls_at(kms: [Int]) -> Problem {
  Problem(season(1, 12), usual_terms, kms.map(km => Bid {
    hall: "{km}",
    offer: offer_at(km, [1], 500),
  }))
}

fn stay(place: Size, day: Int) -> Visit { Visit { place, day, evening: :stay } }
fn commute(place: Size, day: Int) -> Visit { Visit { place, day, evening: :drive_home } }

test "a long drive takes whole days before the show" {
  problem = halls_at([200, 201])
  start = setting_out(problem)
  expect leg(problem, start, stay(0, 0))?.cost == 50
  expect leg(problem, start, stay(1, 0)) is none
  expect leg(problem, start, stay(1, 1))?.cost == 160.25
}

test "the drive home after a show shares that day's limit" {
  problem = halls_at([100, 101, 201])
  start = setting_out(problem)
  expect leg(problem, start, commute(0, 0)) is not none
  expect leg(problem, start, commute(1, 0)) is none
  expect leg(problem, start, commute(2, 9)) is none
}

test "the performer waits on the road for a short gap, and goes home for a long one" {
  problem = halls_at([380, 400])
  expect leg(problem, stay(0, 1), stay(1, 4)) == Leg { way: :direct, cost: 5 + 220 }
  expect leg(problem, stay(0, 1), stay(1, 9)) == Leg { way: :by_home(2, 1), cost: 195 + 140 + 120 }
  expect leg(problem, stay(0, 1), stay(1, 1)) is none
}

test "the performer is home by the end of the season" {
  problem = halls_at([400])
  expect leg(problem, stay(0, 9), homecoming(problem)) is not none
  expect leg(problem, stay(0, 10), homecoming(problem)) is none
}

test "visits are written out day by day" {
  problem = halls_at([450, 500, 60])
  visits = [setting_out(problem), stay(0, 2), stay(1, 4), commute(2, 10), homecoming(problem)]
  days = lay_out(problem, visits)
  expect days.map(day => day.total_km()) == [200, 200, 50, 50, 0, 200, 200, 100, 0, 0, 120, 0]
  expect days.filter_map(day => day.show?.hall) == ["450", "500", "60"]
  expect days[..7].all(day => day.night is :lodging) and days[7..].all(day => day.night is :home)
}

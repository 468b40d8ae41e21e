// The usual terms are 200 km a day, 2 shows in a row, 0.25 a km, 70 a night and 40 for a day at
// home.
import ./cases { small_problem }
import ./globe { Bearing, travel }
import ./offer { Offer }
import ./place { Place }
import ./samples { april, offer_at, season, usual_terms }

fn plan_for(offers: [Offer], terms: Terms = usual_terms) -> Plan {
  bids = List<Bid>.filled_by(offers.size, i => Bid { hall: "hall {i}", offer: offers[i] })
  plan(season(1, 10), terms, bids)
}

fn outcomes(offers: [Offer]) -> List<Outcome> { plan_for(offers).outcomes.values() }

fn booked(day: Int) -> Outcome { :booked(april(day)) }

test "with no offers, the performer stays at home" {
  nothing = plan_for([])
  expect nothing.days.size == 10 and nothing.days.all(day => day == Day { date: day.date })
  expect nothing.statement.earnings == 0
}

test "the better offer gets a date that two halls want" {
  expect outcomes([offer_at(50, [3], 200), offer_at(60, [3], 300)])
    == [:declined(:no_free_date), booked(3)]
}

test "of two equal offers, one is booked" {
  expect outcomes([offer_at(50, [3], 200), offer_at(50, [3], 200)])
    == [booked(3), :declined(:no_free_date)]
}

test "a date may be needed for rest or for driving" {
  expect outcomes([offer_at(10, [3], 300), offer_at(20, [4], 200), offer_at(30, [5], 300)])
    == [booked(3), :declined(:no_free_date), booked(5)]
  expect outcomes([offer_at(210, [3], 500), offer_at(-150, [4], 400)])
    == [:declined(:no_free_date), booked(4)]
  expect outcomes([offer_at(300, [1, 10], 900)]) == [:declined(:no_free_date)]
}

test "arriving a day early can leave room to drive home after the show" {
  made = plan_for([offer_at(150, [3], 500), offer_at(-150, [4], 400)])
  expect made.outcomes.values() == [booked(3), booked(4)]
  expect made.days[..5].map(day => (day.km, day.km_after_show))
    == [(0, 0), (150, 0), (0, 150), (150, 0), (150, 0)]
}

test "a distance condition holds for both halls, whichever of them set it" {
  fussy = Offer { ..offer_at(50, [2], 300), min_distance_km: 30 }
  expect outcomes([fussy, offer_at(70, [9], 200)]) == [booked(2), :declined(:too_near)]
  expect outcomes([fussy, offer_at(70, [9], 400)]) == [:declined(:too_near), booked(9)]
  expect outcomes([fussy, offer_at(81, [9], 200)]) == [booked(2), booked(9)]
}

type Radius = Int where 1 <= it <= 150

test "a distance condition holds to the meter" (village: Place, bearing: Bearing, km: Radius) {
  terms = Terms { ..usual_terms, home: village }
  for (extra_meters, is_allowed) in [(-3.0, false), (-0.01, false), (0.01, true), (3.0, true)] {
    near = Offer { ..offer_at(0, [2], 900), location: village }
    far = Offer {
      ..offer_at(0, [8], 800),
      location: travel(village, bearing, F64(km * 1_000) + extra_meters),
    }

    expected = [booked(2), if is_allowed { booked(8) } else { :declined(:too_near) }]
    for offers in [
      [Offer { ..near, min_distance_km: km }, far],
      [near, Offer { ..far, min_distance_km: km }],
    ] {
      expect plan_for(offers, terms).outcomes.values() == expected
    }
  }
}

test "a hall may be out of reach on every date" {
  expect outcomes([offer_at(1_000, [5], 9_000)]) == [booked(5)]
  expect outcomes([offer_at(1_001, [5], 9_000)]) == [:declined(:too_far)]
}

test "a fee has to cover the fuel and the day away" {
  expect outcomes([offer_at(50, [3], 65)]) == [booked(3)]
  expect outcomes([offer_at(50, [3], 64.99)]) == [:declined(:fee_too_low)]
}

test "a bed can make the difference" {
  no_bed = offer_at(180, [3], 200)
  expect outcomes([no_bed]) == [:declined(:fee_too_low)]
  expect outcomes([Offer { ..no_bed, bed_included: true }]) == [booked(3)]
}

test "dates are chosen to keep a trip short, in whatever order they were offered" {
  expect outcomes([offer_at(190, [4], 500), offer_at(200, [9, 5, 1, 5], 400)])
    == [booked(4), booked(5)]
}

// `plan` panics if its own checks fail.
test "every tour can be planned, and each booked hall is told its date" (seed: Int) {
  problem = small_problem(seed)
  made = plan(problem.season, problem.terms, problem.bids)
  expect made.outcomes.count((_, outcome) => outcome is :booked(_)) == made.statement.fees.size
  for hall, outcome in made.outcomes {
    if outcome is :booked(date) {
      expect made.statement.fees.any(fee => fee.date == date and fee.hall == hall)
    }
  }
}

import ./offer { Bid }
import ./samples { april, offer_at, usual_terms }

test "each fee, drive and paid night is an item" {
  ash = Bid { hall: "ash", offer: offer_at(233, [2], 500.10) }
  birch = Bid { hall: "birch", offer: offer_at(90, [3], 0.20) }
  days = [
    Day { date: april(1), km: 200, night: :lodging },
    Day { date: april(2), km: 33, show: ash, night: :hall_bed },
    Day { date: april(3), km: 143, show: birch, km_after_show: 90 },
    Day { date: april(4) },
  ]

  expect statement(days, usual_terms) == Statement {
    fees: [
      Fee { date: april(2), hall: "ash", amount: 500.10 },
      Fee { date: april(3), hall: "birch", amount: 0.20 },
    ],
    costs: [
      Cost { date: april(1), kind: :fuel, amount: 50 },
      Cost { date: april(1), kind: :lodging, amount: 70 },
      Cost { date: april(2), kind: :fuel, amount: 8.25 },
      Cost { date: april(3), kind: :fuel, amount: 58.25 },
    ],
    total_fees: 500.30,
    total_costs: 186.50,
    earnings: 313.80,
  }
}

test "staying at home earns and costs nothing" {
  nothing = Statement { fees: [], costs: [], total_fees: 0, total_costs: 0, earnings: 0 }
  expect statement([Day { date: april(1) }], usual_terms) == nothing
}

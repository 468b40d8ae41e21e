// What an itinerary earns, item by item.
import json { Json }
import time { Date }
import ./itinerary { Day }
import ./terms { Money, Terms }

pub data Fee { date: Date, hall: Text, amount: Money }

pub type CostKind = fuel | lodging
pub data Cost { date: Date, kind: CostKind, amount: Money }

pub data Statement {
  fees: List<Fee>,
  costs: List<Cost>,
  total_fees: Money,
  total_costs: Money,
  earnings: Money,
}

pub Statement is Json

pub spec fn pennies_paid(day: Day) -> Int {
  if day.show is some(bid) { bid.offer.fee.units } else { 0 }
}

pub spec fn pennies_spent(day: Day, terms: Terms) -> Int {
  lodging = if day.night is :lodging { terms.lodging_per_night.units } else { 0 }
  terms.fuel_per_km.units * (day.km + day.km_after_show) + lodging
}

pub fn statement(days: [Day], terms: Terms) -> Statement {
  claim result.total_fees == result.fees.sum(fee => fee.amount)
  claim result.total_costs == result.costs.sum(cost => cost.amount)
  claim result.earnings == result.total_fees - result.total_costs

  // No fee, kilometer or paid night is left out, or counted twice.
  claim result.total_fees.units == days.sum(day => pennies_paid(day))
  claim result.total_costs.units == days.sum(day => pennies_spent(day, terms))

  var fees = List<Fee>(), costs = List<Cost>()
  for day in days {
    if day.show is some(bid) {
      fees.push(Fee { date: day.date, hall: bid.hall, amount: bid.offer.fee })
    }

    if day.total_km() > 0 {
      costs.push(Cost { date: day.date, kind: :fuel, amount: terms.fuel_per_km * day.total_km() })
    }

    if day.night is :lodging {
      costs.push(Cost { date: day.date, kind: :lodging, amount: terms.lodging_per_night })
    }
  }

  total_fees = fees.sum(fee => fee.amount)
  total_costs = costs.sum(cost => cost.amount)
  Statement { fees, costs, total_fees, total_costs, earnings: total_fees - total_costs }
}

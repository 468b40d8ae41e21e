// Two regions are equally far from home, and have a hall for each Tuesday, Wednesday, Friday and
// Saturday. The north pays more on every date, so it has to be booked, at closing or in a refill,
// whichever region joins first or comes first by name.
import exec
import time { Date }
import ./service {
  Hall, Money, Offer, Place, Terms, announce, ask_to_close, ask_to_refill, insist, invite_and_offer,
  join, planned_itinerary, result_of, stand_by, start, year_ahead,
}

const terms = Terms {
  home: Place { latitude: 52.0, longitude: -2.0 },
  max_daily_km: 200,
  max_consecutive_shows: 2,
  fuel_per_km: 0.25,
  lodging_per_night: 70,
  home_day_value: 40,
}

data Region { name: Str, latitude: F64, fee: Money }
data Trial { weeks: Int, regions: [Region; 2], is_refill: Bool, earnings: Money }

// The season counts as starting on a Sunday. Each trial has accounts of its own.
fn run(number: Int, trial: Trial) {
  dates = copy year_ahead()[..7 * trial.weeks + 5]
  show_days = List.filled_by(7 * trial.weeks, day => day).filter(day => day % 7 is 2 | 3 | 5 | 6)
  performer = join("tess {number}")
  id = announce(performer, dates, terms)

  var halls = List<(Hall, Date)>()
  for region in trial.regions {
    for day in show_days {
      name = "{region.name} {day.zero_pad(2)} of {number}"
      offer = Offer {
        location: Place { latitude: region.latitude, longitude: -2.0 },
        dates: [dates[if trial.is_refill { 0 } else { day }]],
        fee: region.fee,
        bed_included: true,
        min_distance_km: 0,
      }

      hall = Hall { api: join(name), offer }
      invite_and_offer(performer, id, name, hall)
      halls.push((hall, dates[day]))
    }
  }

  ask_to_close(performer, id)
  var itinerary = planned_itinerary(performer, id, 2m)
  if trial.is_refill {
    for (hall, date) in halls { stand_by(hall, id, [date]) }
    ask_to_refill(performer, id)
    itinerary = planned_itinerary(performer, id, 2m)
  }

  earnings = itinerary.statement.earnings
  insist(earnings == trial.earnings, "trial {number} earns {trial.earnings}, and not {earnings}")
  for (hall, date) in halls {
    told = result_of(hall, id)
    if hall.offer.location.latitude > terms.home.latitude {
      insist(told.date == date, "each northern hall is booked")
    } else {
      insist(told.reason == "dates", "each southern hall is told dates")
    }
  }
}

fn main() {
  server = start()
  north = Region { name: "north", latitude: 55.0, fee: 400 }
  south = Region { name: "south", latitude: 49.0, fee: 300 }
  swapped = [Region { ..south, name: north.name }, Region { ..north, name: south.name }]
  trials = [
    Trial { weeks: 10, regions: [north, south], is_refill: false, earnings: 13_543 },
    Trial { weeks: 10, regions: swapped, is_refill: true, earnings: 13_543 },
    Trial { weeks: 3, regions: [north, south], is_refill: false, earnings: 3_813 },
    Trial { weeks: 3, regions: [south, north], is_refill: true, earnings: 3_813 },
    Trial { weeks: 3, regions: swapped, is_refill: false, earnings: 3_813 },
  ]

  for number, trial in trials { run(number, trial) }
  insist(exec.stop(server, :term, 10s) is :exited(0), "the server stops cleanly")
}

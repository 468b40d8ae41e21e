// Offers that are awkward to search still have to be planned promptly. The halls are in a line, and
// each only pays once the one before it is booked. One more pays nothing and allows no other show,
// so trying it means building the whole line again.
import exec
import ./service {
  Hall, Offer, Place, Terms, announce, ask_to_close, home, insist, invite_and_offer, join,
  planned_itinerary, start, year_ahead,
}

const halls_in_line = 120

const terms = Terms {
  home,
  max_daily_km: 5_000,
  max_consecutive_shows: 366,
  fuel_per_km: 0.25,
  lodging_per_night: 0,
  home_day_value: 1,
}

fn main() {
  server = start()
  dates = year_ahead()
  performer = join("tess")
  id = announce(performer, dates, terms)

  for i in 0..halls_in_line {
    offer = Offer {
      location: Place { ..home, latitude: home.latitude - F64(i + 1) * 0.18 },
      dates: [dates[i]],
      fee: 15,
      bed_included: true,
      min_distance_km: 0,
    }

    invite_and_offer(performer, id, "hall {i}", Hall { api: join("hall {i}"), offer })
  }

  offer = Offer { location: home, dates, fee: 0, bed_included: true, min_distance_km: 20_000 }
  invite_and_offer(performer, id, "fussy", Hall { api: join("fussy"), offer })

  // The scripts' build is several times slower than a release.
  ask_to_close(performer, id)
  days = planned_itinerary(performer, id, 1m).days
  insist(days.count(day => day.activity == "show") == halls_in_line, "the whole line is booked")
  insist(exec.stop(server, :term, 10s) is :exited(0), "the server stops cleanly")
}

// Runs the largest tour through the built server: 500 halls, which each offer all of 366 days. The
// server is killed as it plans, and the itinerary is then audited from the replies alone. Then some
// halls cancel, all of the declined ones stand by, and the same is done to a refill. All of that is
// repeated for a later tour, in which most halls want far more distance, but only for some days.
import exec
import random
import time { Date }
import web
import ./service {
  Hall, Itinerary, Money, Offer, Place, Terms, announce, ask_to_close, ask_to_refill, home, insist,
  invite_and_offer, join, planned_itinerary, result_of, stand_by, start, year_ahead,
}

const hall_count = 500
const cancellation_count = 30
const max_daily_km = 150
const max_consecutive_shows = 3

fn gather_offers(
  performer: web.Client,
  apis: [web.Client],
  id: Str,
  dates: [Date],
  gives_days: Bool,
) -> Map<Text, Hall> {
  var halls = Map<Text, Hall>(), rng = random.new(7)
  for i, api in apis {
    name = "hall {i}"
    var offer = Offer {
      location: Place { latitude: 50.0 + rng.float() * 8.0, longitude: rng.float() * 8.0 - 6.0 },
      dates,
      fee: Money.units(10_000 + rng.below(40_000)),
      bed_included: rng.chance(0.5),
      min_distance_km: rng.below(25),
    }

    if gives_days and rng.chance(0.8) {
      offer.min_distance_km = rng.below(120)
      offer.distance_days = 1 + rng.below(if rng.chance(0.9) { 14 } else { 366 })
    }

    halls[name] = Hall { api, offer }
    invite_and_offer(performer, id, name, halls[name])
  }

  halls
}

// By the spherical law of cosines, which isn't the formula that the server uses.
fn km_between(a: Place, b: Place) -> F64 {
  (north_a, north_b) = (a.latitude.to_radians(), b.latitude.to_radians())
  apart = (a.longitude - b.longitude).to_radians()
  6_371.0088 * (north_a.sin() * north_b.sin() + north_a.cos() * north_b.cos() * apart.cos()).acos()
}

// Returns each booked hall's date.
fn audit(itinerary: Itinerary, halls: Map<Text, Hall>, id: Str) -> Map<Text, Date> {
  var booked = Map<Text, Date>(), earnings: Money = 0, in_a_row = 0
  for day in itinerary.days {
    in_a_row = if day.activity == "show" { in_a_row + 1 } else { 0 }
    insist(in_a_row <= max_consecutive_shows and day.km <= max_daily_km, "the limits are kept")
    earnings -= Money.units(28 * day.km + if day.night == "lodging" { 7_500 } else { 0 })
    if day.activity != "show" { continue }

    name = day.hall else panic("a show has no hall")
    insist(not booked.has(name), "a hall is booked once")
    booked[name] = day.date
    earnings += halls[name].offer.fee
  }

  insist(earnings == itinerary.statement.earnings, "the earnings add up")
  insist(booked.size >= 200, "most of the year is used")

  for name, hall in halls {
    told = result_of(hall, id)
    told_date = if told.outcome == "booked" { told.date } else { none }
    insist(told_date == booked.get(name), "a hall is told what the itinerary says")
    date = booked.get(name) else continue
    for other, other_date in booked {
      if other == name { continue }
      days_apart = time.days_between(date, other_date).abs()
      if hall.offer.distance_days is some(covered) and days_apart > covered { continue }
      km = km_between(hall.offer.location, halls[other].offer.location)
      insist(km >= F64(hall.offer.min_distance_km), "every distance condition is honored")
    }
  }

  booked
}

// Returns the bookings that are left.
fn cancel_some(booked: Map<Text, Date>, halls: Map<Text, Hall>, id: Str) -> Map<Text, Date> {
  var left = copy booked
  began = Clock.monotonic()
  for name in booked.keys()[..cancellation_count] {
    _ = halls[name].api.request("/tours/{id}/booking", web.Request { method: "DELETE" })
    _ = left.swap_remove(name)
  }

  Log.line("a cancellation took {(Clock.monotonic() - began) / cancellation_count}")
  left
}

fn kill_and_restart(edit server: exec.Child) {
  _ = exec.stop(server, :kill, 0s)
  server = start()
}

fn run_tour(
  edit server: exec.Child,
  performer: web.Client,
  apis: [web.Client],
  dates: [Date],
  gives_days: Bool,
) {
  terms = Terms {
    home,
    max_daily_km,
    max_consecutive_shows,
    fuel_per_km: 0.28,
    lodging_per_night: 75,
    home_day_value: 50,
  }

  id = announce(performer, dates, terms)
  halls = gather_offers(performer, apis, id, dates, gives_days)

  ask_to_close(performer, id)
  kill_and_restart(edit server)
  booked = audit(planned_itinerary(performer, id, 2m), halls, id)

  left = cancel_some(booked, halls, id)
  for name, hall in halls {
    if not booked.has(name) { stand_by(hall, id, dates) }
  }

  ask_to_refill(performer, id)
  kill_and_restart(edit server)
  refilled = audit(planned_itinerary(performer, id, 2m), halls, id)
  insist(left.all((name, date) => refilled.get(name) == date), "the other bookings stand")
  insist(refilled.all((name, _) => left.has(name) or not booked.has(name)), "canceling is final")
  insist(refilled.size > left.size, "the gap is refilled")
}

fn main() {
  var server = start()
  performer = join("tess")
  apis = List.filled_by(hall_count, i => join("hall {i}"))
  run_tour(edit server, performer, apis, year_ahead(), gives_days: false)
  run_tour(edit server, performer, apis, year_ahead(24h * 400), gives_days: true)
  insist(exec.stop(server, :term, 10s) is :exited(0), "the server stops cleanly")
}

// Runs the largest tour through the built server: 500 halls, which each offer all of 366 days. The
// server is killed as it plans, and the itinerary is then audited from the replies alone. A second
// tour of that size has offers that are awkward to search, and still has to be planned promptly.
//
// PROGRAM is the server's path, and URL its address.
import exec
import json { Json }
import random
import settings
import tasks
import time { Date }
import web

const hall_count = 500
const max_daily_km = 150
const max_consecutive_shows = 3

type Money = Decimal(2)

data Place is Json { latitude: F64, longitude: F64 }

data Offer is Json {
  location: Place,
  dates: List<Date>,
  fee: Money,
  bed_included: Bool,
  min_distance_km: Int,
}

data Terms is Json {
  home: Place,
  max_daily_km: Int,
  max_consecutive_shows: Int,
  fuel_per_km: Money,
  lodging_per_night: Money,
  home_day_value: Money,
}

const home = Place { latitude: 54.0, longitude: -2.0 }

data Joined is Json { token: Text }
data Tour is Json { id: Text, status: Text }
data HallResult is Json { outcome: Text, date: Date? }
data Day { date: Date, activity: Text, hall: Text?, km: Int, night: Text }
data Statement { earnings: Money }
data Itinerary is Json { days: List<Day>, statement: Statement }

data Hall { api: web.Client, offer: Offer }

fn insist(holds: Bool, what: Str) {
  if not holds { panic("it isn't true that {what}") }
}

// Starts the server, and waits until it says that it's ready.
fn start() -> exec.Child {
  program = settings.program("PROGRAM") else panic("PROGRAM isn't set")
  options = exec.Start { output: :pipe, overrides: exec.any_environment() }
  :started(server) = exec.start(program, options) else panic("the server didn't start")
  if Exec.stream(server, :output)?.next() is none { panic("the server didn't start") }
  server
}

fn join(name: Str) -> web.Client {
  url = settings.url("URL") else panic("URL isn't set")
  var api = web.Client { site: web.site(url) }
  login = json.object().put("name", name).put("password", "a long password").finish()
  api.auth = web.bearer_from_secret(api.post_json<Joined>("/join", login).token, url)
  api
}

fn announce(performer: web.Client, dates: [Date], terms: Terms) -> Text {
  tour = json.object()
    .put("title", "A year of tales")
    .put("closes_at", Clock.now() + 1h)
    .object("season", json.object().put("first_day", dates[0]).put("last_day", dates[365]))
    .put("terms", terms)
  performer.post_json<Tour>("/tours", tour.finish()).id
}

fn invite_and_offer(performer: web.Client, id: Str, name: Str, hall: Hall) {
  _ = performer.post("/tours/{id}/halls", :json(json.object().put("hall", name).finish()))
  _ = hall.api.request("/tours/{id}/offer", web.Request {
    method: "PUT",
    body: :json(json.encode(hall.offer)),
  })
}

fn gather_offers(performer: web.Client, id: Str, dates: [Date]) -> Map<Text, Hall> {
  var halls = Map<Text, Hall>(), rng = random.new(7)
  for i in 0..hall_count {
    name = "hall {i}"
    api = join(name)
    offer = Offer {
      location: Place { latitude: 50.0 + rng.float() * 8.0, longitude: rng.float() * 8.0 - 6.0 },
      dates,
      fee: Money.units(10_000 + rng.below(40_000)),
      bed_included: rng.chance(0.5),
      min_distance_km: rng.below(25),
    }

    halls[name] = Hall { api, offer }
    invite_and_offer(performer, id, name, halls[name])
  }

  halls
}

// By the spherical law of cosines, which isn't the formula that the server uses.
fn km_between(a: Place, b: Place) -> F64 {
  (north_a, north_b) = (a.latitude.to_radians(), b.latitude.to_radians())
  apart = (a.longitude - b.longitude).to_radians()
  6_371.0088 * (north_a.sin() * north_b.sin() + north_a.cos() * north_b.cos() * apart.cos()).acos()
}

fn audit(itinerary: Itinerary, halls: Map<Text, Hall>, id: Str) {
  var booked = Map<Text, Date>(), earnings: Money = 0, in_a_row = 0
  for day in itinerary.days {
    in_a_row = if day.activity == "show" { in_a_row + 1 } else { 0 }
    insist(in_a_row <= max_consecutive_shows and day.km <= max_daily_km, "the limits are kept")
    earnings -= Money.units(28 * day.km + if day.night == "lodging" { 7_500 } else { 0 })
    if day.activity != "show" { continue }

    name = day.hall else panic("a show has no hall")
    insist(not booked.has(name), "a hall is booked once")
    booked[name] = day.date
    earnings += halls[name].offer.fee
  }

  insist(earnings == itinerary.statement.earnings, "the earnings add up")
  insist(booked.size >= 200, "most of the year is used")

  for name, hall in halls {
    told = hall.api.get_json<HallResult>("/tours/{id}/result")
    insist(told.date == booked.get(name), "a hall is told what the itinerary says")
    if not booked.has(name) { continue }
    for other, _ in booked {
      if other == name { continue }
      km = km_between(hall.offer.location, halls[other].offer.location)
      insist(km >= F64(hall.offer.min_distance_km), "every distance condition is honored")
    }
  }
}

fn wait_until_planned(performer: web.Client, id: Str, limit: Duration) {
  began = Clock.monotonic()
  while performer.get_json<Tour>("/tours/{id}").status != "planned" {
    insist(Clock.monotonic() - began < limit, "the tour is planned in {limit}")
    _ = tasks.sleep(100ms)
  }

  Log.line("planned in {Clock.monotonic() - began}")
}

// Half of the halls are in a line, and each only pays once the one before it is booked. The others
// pay nothing and allow no other show, so trying one of them means building the line again.
fn plan_awkward_tour(halls: [(Text, web.Client)], dates: [Date]) {
  performer = join("bo")
  terms = Terms {
    home,
    max_daily_km: 5_000,
    max_consecutive_shows: 366,
    fuel_per_km: 0.25,
    lodging_per_night: 0,
    home_day_value: 0.01,
  }

  id = announce(performer, dates, terms)
  for i, (name, api) in halls {
    is_in_line = i < hall_count / 2
    offer = Offer {
      location: Place { ..home, latitude: home.latitude - F64(i + 1) * 0.054 },
      dates,
      fee: if is_in_line { 4.60 } else { 0 },
      bed_included: true,
      min_distance_km: if is_in_line { 0 } else { 20_000 },
    }

    invite_and_offer(performer, id, name, Hall { api, offer })
  }

  _ = performer.post("/tours/{id}/close", :empty)
  wait_until_planned(performer, id, 50s)
  days = performer.get_json<Itinerary>("/tours/{id}/itinerary").days
  insist(days.count(day => day.activity == "show") == hall_count / 2, "the whole line is booked")
}

fn main() {
  var server = start()
  first_day = time.date(Clock.now() + 72h)
  dates = first_day.through(first_day.plus_days(365) else panic("the calendar has run out"))
  performer = join("tess")
  terms = Terms {
    home,
    max_daily_km,
    max_consecutive_shows,
    fuel_per_km: 0.28,
    lodging_per_night: 75,
    home_day_value: 50,
  }

  id = announce(performer, dates, terms)
  halls = gather_offers(performer, id, dates)

  _ = performer.post("/tours/{id}/close", :empty)
  _ = exec.stop(server, :kill, 0s)
  server = start()

  wait_until_planned(performer, id, 2m)
  audit(performer.get_json<Itinerary>("/tours/{id}/itinerary"), halls, id)

  plan_awkward_tour(halls.map((name, hall) => (name, hall.api)), dates)
  insist(exec.stop(server, :term, 10s) is :exited(0), "the server stops cleanly")
}

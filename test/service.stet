// Starts the built server and calls it, for the scripts in this folder. PROGRAM is the server's
// path, and URL its address.
import exec
import json { Json }
import settings
import tasks
import time { Date }
import web

pub type Money = Decimal(2)

pub data Place { latitude: F64, longitude: F64 }
pub Place is Json

pub data Offer {
  location: Place,
  dates: List<Date>,
  fee: Money,
  bed_included: Bool,
  min_distance_km: Int,
  distance_days: Int? = none,
}

pub Offer is Json

pub data Terms {
  home: Place,
  max_daily_km: Int,
  max_consecutive_shows: Int,
  fuel_per_km: Money,
  lodging_per_night: Money,
  home_day_value: Money,
}

pub Terms is Json

pub const home = Place { latitude: 54.0, longitude: -2.0 }

pub data Joined { token: Text }
pub Joined is Json

pub data Tour { id: Text, status: Text }
pub Tour is Json

pub data HallResult { outcome: Text, date: Date?, reason: Text? }
pub HallResult is Json

pub data Day { date: Date, activity: Text, hall: Text?, km: Int, night: Text }
pub data Statement { earnings: Money }
pub data Itinerary { days: List<Day>, statement: Statement }
pub Itinerary is Json

pub data Hall { api: web.Client, offer: Offer }

pub fn insist(holds: Bool, what: Str) {
  if not holds { panic("it isn't true that {what}") }
}

// Starts the server, and waits until it says that it's ready.
pub fn start() -> exec.Child {
  program = settings.program("PROGRAM") else panic("PROGRAM isn't set")
  options = exec.Start { output: :pipe, overrides: exec.any_environment() }
  :started(server) = exec.start(program, options) else panic("the server didn't start")
  if Exec.stream(server, :output)?.next() is none { panic("the server didn't start") }
  server
}

pub fn join(name: Str) -> web.Client {
  url = settings.url("URL") else panic("URL isn't set")
  var api = web.Client { site: web.site(url) }
  login = json.object().put("name", name).put("password", "a long password").finish()
  api.auth = web.bearer_from_secret(api.post_json<Joined>("/join", login).token, url)
  api
}

pub fn year_ahead(lead: Duration = 72h) -> List<Date> {
  first_day = time.date(Clock.now() + lead)
  first_day.through(first_day.plus_days(365) else panic("the calendar has run out"))
}

pub fn announce(performer: web.Client, dates: [Date], terms: Terms) -> Text {
  tour = json.object()
    .put("title", "A year of tales")
    .put("closes_at", Clock.now() + 1h)
    .object(
      "season",
      json.object().put("first_day", dates[0]).put("last_day", dates[dates.size - 1]),
    )
    .put("terms", terms)
  performer.post_json<Tour>("/tours", tour.finish()).id
}

pub fn invite_and_offer(performer: web.Client, id: Str, name: Str, hall: Hall) {
  _ = performer.post("/tours/{id}/halls", :json(json.object().put("hall", name).finish()))
  _ = hall.api.request("/tours/{id}/offer", web.Request {
    method: "PUT",
    body: :json(json.encode(hall.offer)),
  })
}

// This and `ask_to_refill` return before the tour is planned.
pub fn ask_to_close(performer: web.Client, id: Str) {
  _ = performer.post("/tours/{id}/close", :empty)
}

pub fn ask_to_refill(performer: web.Client, id: Str) {
  _ = performer.post("/tours/{id}/refill", :empty)
}

pub fn stand_by(hall: Hall, id: Str, dates: [Date]) {
  body = json.object().put("dates", dates).finish()
  _ = hall.api.request("/tours/{id}/standby", web.Request { method: "PUT", body: :json(body) })
}

pub fn result_of(hall: Hall, id: Str) -> HallResult {
  hall.api.get_json<HallResult>("/tours/{id}/result")
}

// Waits until the tour is planned, and returns its itinerary.
pub fn planned_itinerary(performer: web.Client, id: Str, limit: Duration) -> Itinerary {
  began = Clock.monotonic()
  while performer.get_json<Tour>("/tours/{id}").status != "planned" {
    insist(Clock.monotonic() - began < limit, "the tour is planned in {limit}")
    _ = tasks.sleep(100ms)
  }

  Log.line("planned in {Clock.monotonic() - began}")
  performer.get_json<Itinerary>("/tours/{id}/itinerary")
}

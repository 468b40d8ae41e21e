// The tests in this folder call the real server, on a simulated network, disk and clock. Each file
// has one subject, and all of them make a tour from a `NewTour` and an offer from an `Offer`.
//
// A date is given as a day of April 2035. The count goes on past the month's ends, so 0 is 31 March
// and 31 is 1 May.
import json
import time { Date }
import server/scenarios { Reply, TestClient, anonymous, as_user, becomes_true }
import ../main

// ## The server and its clock

pub fn april(day: Int) -> Date {
  Date.of(2035, 4, 1)?.plus_days(day - 1) else panic("there's no such day")
}

pub fn set_clock(to: Str) {
  wanted = time.parse(to) else panic("that isn't a time")
  scenarios.move_clock(wanted - Moment.from_ms(scenarios.checkpoint().at))
}

// Starts the server on an empty disk. The clock says 1 March 2027, which is two weeks before the
// usual tour closes. Don't move it here, or the request search's replays get expired sessions.
pub fn with_server(scene: fn()) { main.run_scene(scene) }

pub fn expect_refused(reply: Reply, status: Int, code: Str) {
  expect reply.status() == status
  expect reply.text_at("error") == code
}

pub fn expect_held(reply: Reply, day: Int) {
  expect_refused(reply, 409, "date_held")
  expect reply.text_at("message").contains("{april(day)}")
}

// ## Accounts

pub fn sign_up(name: Str) -> TestClient {
  as_user(name).with_login(anonymous().post("/join", "name={name}&password={name}+password", :form))
}

pub fn log_in(name: Str) -> TestClient {
  as_user(name)
    .with_login(anonymous().post("/login", "name={name}&password={name}+password", :form))
}

// ## Making a tour

// Home is at longitude -2, a night's lodging costs 70, and a day at home is worth 40.
pub data NewTour {
  title: Text = "Spring tales",
  closes_at: Text = "2027-03-15T12:00:00Z",
  first_day: Int = 1,
  last_day: Int = 10,
  latitude: F64 = 52.0,
  max_daily_km: Int = 200,
  max_consecutive_shows: Int = 2,
  fuel_per_km: F64 = 0.25,
  road_factor: F64? = none,
}

fn location(latitude: F64) -> json.Writer {
  json.object().put("latitude", latitude).put("longitude", -2.0)
}

pub fn NewTour.body(self) -> Text {
  var terms = json
    .object()
    .object("home", location(@latitude))
    .put("max_daily_km", @max_daily_km)
    .put("max_consecutive_shows", @max_consecutive_shows)
    .put("fuel_per_km", @fuel_per_km)
    .put("lodging_per_night", 70)
    .put("home_day_value", 40)
  if @road_factor is some(factor) { terms = terms.put("road_factor", factor) }

  season = json.object().put("first_day", april(@first_day)).put("last_day", april(@last_day))
  json.object()
    .put("title", @title)
    .put("closes_at", @closes_at)
    .object("season", season)
    .object("terms", terms)
    .finish()
}

// A tour that's been announced. A method that takes no hall is a request from its performer.
pub data Tour { performer: TestClient, path: Text }

pub fn try_announce(performer: TestClient, new: NewTour = NewTour {}) -> Reply {
  performer.post("/tours", new.body())
}

pub fn announce(performer: TestClient, new: NewTour = NewTour {}) -> Tour {
  Tour { performer, path: "/tours/{try_announce(performer, new).text_at("id")}" }
}

// The same tour, with this client in the performer's place.
pub fn Tour.called_by(self, client: TestClient) -> Tour { Tour { performer: client, path: @path } }

pub fn Tour.get(self, part: Str = "") -> Reply { @performer.get(@path + part) }

pub fn Tour.delete(self, part: Str = "") -> Reply { @performer.delete(@path + part) }

pub fn Tour.invite(self, name: Str) -> Reply {
  @performer.post("{@path}/halls", json.object().put("hall", name).finish())
}

// Signs a new hall up, and invites it.
pub fn Tour.invited_hall(self, name: Str) -> TestClient {
  hall = sign_up(name)
  expect @invite(name).status() == 201
  hall
}

// ## Making an offer

// Every hall is at longitude -2, and a degree of latitude is 111 km. The usual one is 44 km from
// home by road, so on its own it earns 278.00.
pub data Offer {
  latitude: F64 = 52.3,
  days: List<Int> = [3],
  fee: F64 = 300.0,
  has_bed: Bool = false,
  min_distance_km: Int = 0,
  distance_days: Text? = none,  // This is JSON, so that a test can send what isn't a number.
}

pub fn Offer.body(self) -> Text {
  var body = json
    .object()
    .object("location", location(@latitude))
    .put("dates", @days.map(day => april(day)))
    .put("fee", @fee)
    .put("bed_included", @has_bed)
    .put("min_distance_km", @min_distance_km)
  if @distance_days is some(text) {
    body = body.put("distance_days", json.RawJson.read_json(text) else panic("that isn't JSON"))
  }

  body.finish()
}

pub fn Tour.offer_from(self, hall: TestClient, offer: Offer = Offer {}) -> Reply {
  hall.put("{@path}/offer", offer.body())
}

// Signs a new hall up, invites it, and has it make this offer.
pub fn Tour.offering_hall(self, name: Str, offer: Offer = Offer {}) -> TestClient {
  hall = @invited_hall(name)
  expect @offer_from(hall, offer).status() == 200
  hall
}

pub fn Tour.offer_of(self, hall: TestClient) -> Reply { hall.get("{@path}/offer") }

pub fn Tour.withdraw_offer(self, hall: TestClient) -> Reply { hall.delete("{@path}/offer") }

// ## Closing, and the results

pub fn Tour.ask_to_close(self) -> Reply { @performer.post("{@path}/close", "") }

pub fn Tour.wait_until_planned(self) {
  expect becomes_true(1h, () => @get().text_at("status") == "planned")
}

pub fn Tour.close(self) {
  expect @ask_to_close().status() == 202
  @wait_until_planned()
}

pub fn Tour.itinerary(self) -> Reply { @get("/itinerary") }

// Each show's hall and date.
pub fn Tour.shows(self) -> List<Text> {
  made = @itinerary()
  List<Text>.filled_by(made.int_at("statement.fees.size"), i => {
    "{made.text_at("statement.fees.{i}.hall")} {made.text_at("statement.fees.{i}.date")}"
  })
}

pub fn Tour.earnings(self) -> Text { @itinerary().json_at("statement.earnings") }

pub fn Tour.result_of(self, hall: TestClient) -> Reply { hall.get("{@path}/result") }

// ## Changing a planned tour

pub fn Tour.cancel_by(self, hall: TestClient) -> Reply { hall.delete("{@path}/booking") }

pub fn Tour.cancel_booking(self, name: Str) -> Reply { @delete("/bookings/{name}") }

pub fn Tour.stand_by(self, hall: TestClient, days: [Int]) -> Reply {
  hall.put("{@path}/standby", json.object().put("dates", days.map(day => april(day))).finish())
}

pub fn Tour.standby_of(self, hall: TestClient) -> Reply { hall.get("{@path}/standby") }

pub fn Tour.withdraw_standby(self, hall: TestClient) -> Reply { hall.delete("{@path}/standby") }

pub fn Tour.on_standby(self) -> List<Text> {
  list = @get("/halls")
  List
    .filled_by(list.int_at("halls.size"), i => i)
    .filter(i => list.json_at("halls.{i}.on_standby") == "true")
    .map(i => list.text_at("halls.{i}.hall"))
}

pub fn Tour.ask_to_refill(self) -> Reply { @performer.post("{@path}/refill", "") }

pub fn Tour.refill(self) {
  expect @ask_to_refill().status() == 202
  @wait_until_planned()
}

// ## Scenes that several subjects start from

// Omar announces the usual tour too, and invites these halls, which have already signed up.
pub fn omars_tour(names: [Str]) -> Tour {
  tour = announce(sign_up("omar"))
  for name in names { expect tour.invite(name).status() == 201 }
  tour
}

// Gives the scene Tess's planned tour, and then Ashby and Birch. Ashby is booked for the 3rd, and
// Birch, whose fee is 250, was declined for it. A hall named "silent" was invited and made no
// offer.
pub fn with_birch_declined(scene: fn(Tour, TestClient, TestClient)) {
  with_server(() => {
    tour = announce(sign_up("tess"))
    ashby = tour.offering_hall("ashby", Offer { days: [3], fee: 300 })
    birch = tour.offering_hall("birch", Offer { days: [3], fee: 250 })
    _ = tour.invited_hall("silent")
    tour.close()
    expect tour.shows() == ["ashby 2035-04-03"] and tour.earnings() == "278.00"
    expect tour.result_of(birch).text_at("reason") == "dates"
    scene(tour, ashby, birch)
  })
}

// These tests run the real server on a simulated network, disk and clock, which starts on
// 2027-03-01.
import json
import tasks
import server/access_test { Customer }
import server/request_search
import server/scenarios {
  Reply, TestClient, anonymous, as_user, becomes_true, day, kill, start, wait,
}

// The tests in scenes/ reach `main` through this.
pub fn with_stopped_server(settings: [Str], files: [(Str, [u8])], scene: fn()) {
  scenarios.run(main, autostart: false, settings: settings, files: files, scene)
}

fn with_server(scenario: fn()) { scenarios.run(main, scenario) }

fn sign_up(name: Str) -> TestClient {
  as_user(name).with_login(anonymous().post("/join", "name={name}&password={name}+password", :form))
}

fn log_in(name: Str) -> TestClient {
  as_user(name)
    .with_login(anonymous().post("/login", "name={name}&password={name}+password", :form))
}

const spring = `{"title":"Spring tales","closes_at":"2027-03-15T12:00:00Z",`
  + `"season":{"first_day":"2027-04-01","last_day":"2027-04-10"},`
  + `"terms":{"home":{"latitude":52,"longitude":-2},"max_daily_km":200,"max_consecutive_shows":2,`
  + `"fuel_per_km":0.25,"lodging_per_night":70,"home_day_value":40}}`

// ## Tours

fn announce(performer: TestClient, body: Str = spring) -> Text {
  "/tours/{performer.post("/tours", body).text_at("id")}"
}

// ## Invitations

fn invite(performer: TestClient, tour: Str, hall: Str) -> Reply {
  performer.post("{tour}/halls", json.object().put("hall", hall).finish())
}

fn invited_hall(performer: TestClient, tour: Str, name: Str) -> TestClient {
  hall = sign_up(name)
  expect invite(performer, tour, name).status() == 201
  hall
}

// ## Offers

// An offer from a hall that's `north` degrees from the performer's home. A degree is 111 km.
fn offer_body(north: F64, dates: [Str], fee: Int, min_distance_km: Int = 0) -> Text {
  json
    .object()
    .object("location", json.object().put("latitude", 52.0 + north).put("longitude", -2.0))
    .put("dates", dates)
    .put("fee", fee)
    .put("bed_included", true)
    .put("min_distance_km", min_distance_km)
    .finish()
}

fn usual_offer(fee: Int) -> Text { offer_body(0.5, ["2027-04-03"], fee) }

// ## Closing

fn wait_until_planned(performer: TestClient, tour: Str) {
  expect becomes_true(1h, () => performer.get(tour).text_at("status") == "planned")
}

fn close_and_plan(performer: TestClient, tour: Str) {
  expect performer.post("{tour}/close", "").status() == 202
  wait_until_planned(performer, tour)
}

// ## Every route

fn set_up_customer(name: Str) -> Customer {
  (performer, spare) = (sign_up(name), log_in(name))
  canceled = announce(performer, spring.replace("Spring", name).replace("2027-04", "2027-06"))
  expect performer.delete(canceled).status() == 204

  tour = announce(performer, spring.replace("Spring", name))
  hall = invited_hall(performer, tour, "{name}-hall")
  expect performer.delete("{tour}/halls/{name}-hall").status() == 204
  expect invite(performer, tour, "{name}-hall").status() == 201
  expect hall.put("{tour}/offer", usual_offer(300)).status() == 200

  // The two swap roles, so that the first person can use every route.
  return_tour = announce(hall, spring.replace("Spring", "{name}'s other"))
  expect invite(hall, return_tour, name).status() == 201
  expect performer.put("{return_tour}/offer", usual_offer(200)).status() == 200

  // Each also has a tour that's been planned.
  for (host, guest, guest_name) in [(performer, hall, "{name}-hall"), (hall, performer, "{name}")] {
    planned = announce(host, spring.replace("Spring", name).replace("2027-04", "2027-05"))
    expect invite(host, planned, guest_name).status() == 201
    expect guest.put("{planned}/offer", offer_body(0.5, ["2027-05-03"], 300)).status() == 200
    close_and_plan(host, planned)
  }

  // And one whose booking has been canceled, and one that has a hall on standby.
  june = announce(performer, spring.replace("Spring", name).replace("2027-04", "2027-06"))
  expect invite(performer, june, "{name}-hall").status() == 201
  expect hall.put("{june}/offer", offer_body(0.5, ["2027-06-03"], 300)).status() == 200
  close_and_plan(performer, june)
  expect performer.delete("{june}/bookings/{name}-hall").status() == 204

  july = announce(hall, spring.replace("Spring", name).replace("2027-04", "2027-07"))
  expect invite(hall, july, name).status() == 201
  expect performer.put("{july}/offer", offer_body(0.5, ["2027-07-03"], 1)).status() == 200
  close_and_plan(hall, july)
  expect performer.put("{july}/standby", `{"dates":["2027-07-05"]}`).status() == 200
  expect performer.post("{june}/refill", "").status() == 202
  wait_until_planned(performer, june)

  Customer {
    people: [performer, hall],
    leavers: [(spare, spare.new_request("POST", "/logout", ""))],
  }
}

test "each route keeps customers apart" with scenarios {
  set_time_limit(5m)

  // A hall doesn't belong to one performer, so anyone who knows its name may invite it.
  access_test.run(with_server, set_up_customer, [:shared_input("POST /tours/:id/halls", "hall")])
}

test "no sequence of requests breaks a rule" (seed: request_search.Seed) with scenarios {
  set_time_limit(120s)
  request_search.run(with_server, seed, set_up_customer)
}

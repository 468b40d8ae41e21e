// These tests run the real server on a simulated network, disk and clock, which starts on
// 2027-03-01.
import json
import tasks
import server/access_test { Customer }
import server/request_search
import server/scenarios {
  Reply, TestClient, anonymous, as_user, becomes_true, day, kill, start, wait,
}
import ./offer { Bid, Offer }
import ./planner
import ./terms { Season, Terms }

// The tests in scenes/ reach `main` through this.
pub fn with_stopped_server(settings: [Str], files: [(Str, [u8])], scene: fn()) {
  scenarios.run(main, autostart: false, settings: settings, files: files, scene)
}

fn with_server(scenario: fn()) { scenarios.run(main, scenario) }

fn sign_up(name: Str) -> TestClient {
  as_user(name).with_login(anonymous().post("/join", "name={name}&password={name}+password", :form))
}

fn log_in(name: Str) -> TestClient {
  as_user(name)
    .with_login(anonymous().post("/login", "name={name}&password={name}+password", :form))
}

const spring = `{"title":"Spring tales","closes_at":"2027-03-15T12:00:00Z",`
  + `"season":{"first_day":"2027-04-01","last_day":"2027-04-10"},`
  + `"terms":{"home":{"latitude":52,"longitude":-2},"max_daily_km":200,"max_consecutive_shows":2,`
  + `"fuel_per_km":0.25,"lodging_per_night":70,"home_day_value":40}}`

// ## Tours

fn announce(performer: TestClient, body: Str = spring) -> Text {
  "/tours/{performer.post("/tours", body).text_at("id")}"
}

// ## Invitations

fn invite(performer: TestClient, tour: Str, hall: Str) -> Reply {
  performer.post("{tour}/halls", json.object().put("hall", hall).finish())
}

fn invited_hall(performer: TestClient, tour: Str, name: Str) -> TestClient {
  hall = sign_up(name)
  expect invite(performer, tour, name).status() == 201
  hall
}

// ## Offers

// An offer from a hall that's `north` degrees from the performer's home. A degree is 111 km.
fn offer_body(north: F64, dates: [Str], fee: Int, min_distance_km: Int = 0) -> Text {
  json
    .object()
    .object("location", json.object().put("latitude", 52.0 + north).put("longitude", -2.0))
    .put("dates", dates)
    .put("fee", fee)
    .put("bed_included", true)
    .put("min_distance_km", min_distance_km)
    .finish()
}

fn usual_offer(fee: Int) -> Text { offer_body(0.5, ["2027-04-03"], fee) }

// ## Closing

fn wait_until_planned(performer: TestClient, tour: Str) {
  expect becomes_true(1h, () => performer.get(tour).text_at("status") == "planned")
}

fn close_and_plan(performer: TestClient, tour: Str) {
  expect performer.post("{tour}/close", "").status() == 202
  wait_until_planned(performer, tour)
}

// ## Results

// This differs from `usual_offer` in every field.
fn other_offer(north: F64, date: Str, fee: Int, min_distance_km: Int) -> Text {
  covering(offer_body(north, [date], fee, min_distance_km).replace("true", "false"), "5")
}

// ## A hall that's invited by two performers

const april_2035 = spring.replace("2027", "2035")

fn in_april(days: [Int]) -> List<Text> { days.map(number => "2035-04-{number.zero_pad(2)}") }

// An offer from a hall that's 44 km from home by road, for these days of April 2035.
fn offer_for_days(days: [Int], fee: Int = 300) -> Text {
  dates = in_april(days)
  offer_body(0.3, dates.map(date => date[..]), fee).replace("true", "false")
}

data Touring { performer: TestClient, tour: Text }

fn Touring.offer_from(self, hall: TestClient, days: [Int], fee: Int = 300) -> Reply {
  hall.put("{@tour}/offer", offer_for_days(days, fee))
}

fn Touring.get(self, part: Str) -> Reply { @performer.get("{@tour}/{part}") }

fn Touring.close(self) -> List<Text> {
  close_and_plan(@performer, @tour)
  @shows()
}

// Each show's hall and date, and then the earnings.
fn Touring.shows(self) -> List<Text> {
  made = @get("itinerary")
  shows = List<Text>.filled_by(made.int_at("statement.fees.size"), i => {
    "{made.text_at("statement.fees.{i}.hall")} {made.text_at("statement.fees.{i}.date")}"
  })

  shows + [made.json_at("statement.earnings")]
}

fn expect_refused(reply: Reply, status: Int, code: Str) {
  expect reply.status() == status
  expect reply.text_at("error") == code
}

fn expect_held(reply: Reply, date: Str) {
  expect_refused(reply, 409, "date_held")
  expect reply.text_at("message").contains(date)
}

// ## Canceling a booking

// Tess's tour and Omar's each invite this hall, and it makes Tess an offer.
fn bidder(
  tess: Touring,
  omar: Touring,
  name: Str,
  days: [Int],
  fee: Int,
  north: F64 = 0.3,
  min_distance_km: Int = 0,
) -> TestClient {
  hall = invited_hall(tess.performer, tess.tour, name)
  expect invite(omar.performer, omar.tour, name).status() == 201
  offer = bedless_offer(north, days, fee, min_distance_km)
  expect hall.put("{tess.tour}/offer", offer).status() == 200
  hall
}

// Gives the scene Tess's tour and Omar's, with no halls yet.
fn with_bare_tours(scene: fn(Touring, Touring)) {
  with_server(() => {
    (tess, omar) = (sign_up("tess"), sign_up("omar"))
    scene(
      Touring { performer: tess, tour: announce(tess, april_2035) },
      Touring { performer: omar, tour: announce(omar, april_2035) },
    )
  })
}

fn Touring.result_of(self, hall: TestClient) -> Reply { hall.get("{@tour}/result") }

fn Touring.cancel_by(self, hall: TestClient) -> Reply { hall.delete("{@tour}/booking") }

fn Touring.cancel(self, name: Str) -> Reply { @performer.delete("{@tour}/bookings/{name}") }

// ## Standby

fn Touring.stand_by(self, hall: TestClient, days: [Int]) -> Reply {
  hall.put("{@tour}/standby", json.object().put("dates", in_april(days)).finish())
}

fn Touring.withdraw_standby(self, hall: TestClient) -> Reply { hall.delete("{@tour}/standby") }

fn Touring.on_standby(self) -> List<Text> {
  list = @get("halls")
  List
    .filled_by(list.int_at("halls.size"), i => i)
    .filter(i => list.json_at("halls.{i}.on_standby") == "true")
    .map(i => list.text_at("halls.{i}.hall"))
}

// ## Refilling

fn Touring.ask_refill(self) -> Reply { @performer.post("{@tour}/refill", "") }

fn Touring.refill(self) -> List<Text> {
  expect @ask_refill().status() == 202
  wait_until_planned(@performer, @tour)
  @shows()
}

// ## A distance that covers some days

// `value` is JSON.
fn covering(offer: Str, value: Str) -> Text {
  offer.replace(`"min_distance_km"`, `"distance_days":` + value + `,"min_distance_km"`)
}

fn bedless_offer(north: F64, days: [Int], fee: Int, min_distance_km: Int = 0) -> Text {
  dates = in_april(days)
  offer_body(north, dates.map(date => date[..]), fee, min_distance_km).replace("true", "false")
}

// ## From the requests to the results
// The proofs start at the saved rows. This covers what comes before and between them: that what's
// sent is what's saved, under the right name, and that each job's plan goes to its own tour.

type Performer = tess | bo
type Hall = ash | birch | cedar
type Pitch = near | far | fussy | mean

type Action =
  | offer(Performer, Hall, Pitch)
  | withdraw(Performer, Hall)
  | reinvite(Performer, Hall)
  | crash

type Actions = List<Action> where it.size <= 12

// Each has one date, and no two halls offer the same fee.
fn pitch_body(hall: Hall, pitch: Pitch) -> Text {
  (north, extra) = (F64(Int(hall)) * 0.1, Int(hall) * 31)
  match pitch {
    :near => offer_body(north + 0.2, ["2027-04-03"], 300 + extra)
    :far => other_offer(north + 2.0, "2027-04-0{5 + Int(hall)}", 700 + extra, 0)
    :fussy => offer_body(north + 0.3, ["2027-04-0{8 - Int(hall)}"], 400 + extra, 40)
    :mean => offer_body(north - 0.6, ["2027-04-10"], 5 + extra)
  }
}

data Announced is json.Json { season: Season, terms: Terms }

fn expect_planned_from(
  offers: Map<Hall, Offer>,
  performer: TestClient,
  halls: [TestClient],
  tour: Str,
) {
  Announced { season, terms } = json.decode<Announced>(spring)
  bids = offers.map((hall, offer) => Bid { hall: hall.name, offer })
  plan = planner.plan(season, terms, bids, season.first_day)
  expect performer.get("{tour}/itinerary").json_at("statement") == json.encode(plan.statement)

  for hall in Hall.all {
    reply = halls[Int(hall)].get("{tour}/result")
    match plan.outcomes.get(hall.name) {
      none => expect reply.status() == 404
      some(:declined(obstacle)) => expect reply.text_at("explanation") == obstacle.explanation
      some(:canceled(_)) => panic("nothing is canceled at closing")
      some(:booked(date)) =>
        expect reply.body == `{"outcome":"booked","date":"` + "{date}\",\"fee\":{offers[hall].fee}}"
    }
  }
}

test "two tours that close at once are each planned from their own last offers" (actions: Actions)
    with scenarios {
  set_time_limit(120s)
  with_server(() => {
    performers = Performer.all.map(performer => sign_up(performer.name))
    halls = Hall.all.map(hall => sign_up(hall.name))
    tours = performers.map(performer => announce(performer))
    for at, performer in performers {
      for hall in Hall.all {
        expect invite(performer, tours[at], hall.name.upper_ascii()).status() == 201
      }
    }

    var offers = List.filled(2, Map<Hall, Offer>())
    for action in actions {
      match action {
        :offer(to, hall, pitch) => {
          body = pitch_body(hall, pitch)
          offer = json.decode<Offer>(body)
          reply = halls[Int(hall)].put("{tours[Int(to)]}/offer", body)
          if offers[1 - Int(to)].get(hall) is some(other) and other.dates.has(offer.dates[0]) {
            expect_held(reply, "{offer.dates[0]}")
          } else {
            expect reply.status() == 200
            offers[Int(to)][hall] = offer
          }
        }
        :withdraw(from, hall) => {
          had_offer = offers[Int(from)].swap_remove(hall) is not none
          expect halls[Int(hall)].delete("{tours[Int(from)]}/offer").status()
            == if had_offer { 204 } else { 404 }
        }
        :reinvite(by, hall) => {
          (performer, tour) = (performers[Int(by)], tours[Int(by)])
          expect performer.delete("{tour}/halls/{hall.name}").status() == 204
          expect invite(performer, tour, hall.name).status() == 201
          _ = offers[Int(by)].swap_remove(hall)
        }
        :crash => {
          kill()
          start([])
        }
      }
    }

    expect tasks.map_index(2, at => performers[at].post("{tours[at]}/close", "").status())
      == [202, 202]
    for at, performer in performers {
      wait_until_planned(performer, tours[at])
      expect_planned_from(offers[at], performer, halls, tours[at])
    }
  })
}

// ## Any series of changes to a planned tour

type April = Int where 3 <= it <= 6

type Change =
  | cancel(Hall, by_hall: Bool)
  | stand_by(Hall, April, April)
  | withdraw_standby(Hall)
  | offer_to_omar(Hall, April)
  | refill

type Changes = List<Change> where it.size <= 16

// What one hall should have, going by the replies so far.
data Standing {
  booked: Int? = none,
  is_canceled: Bool = false,
  standby: List<Int> = [],
  with_omar: Int? = none,
}

// Every hall pays its way, and there can't be three shows in a row.
fn has_room(standings: [Standing], date: Int) -> Bool {
  booked = standings.filter_map(it => it.booked)
  not booked.has(date) and not [-2, -1, 0].any(first => {
    [0, 1, 2].all(i => first + i == 0 or booked.has(date + first + i))
  })
}

fn Touring.refill_as_expected(self, halls: [TestClient], edit standings: [Standing]) {
  _ = @refill()
  for at, hall in halls {
    told = @result_of(hall)
    if standings[at].booked is not none or told.text_at("outcome") != "booked" { continue }
    date = told.text_at("date")[8..].to_int() else panic("a date ends with its day")
    expect standings[at].standby.has(date) and has_room(standings, date)
    standings[at] = Standing { ..standings[at], booked: date, standby: [] }
  }

  expect standings.all(it => it.standby.all(date => not has_room(standings, date)))
}

fn Touring.expect_standings(self, halls: [TestClient], standings: [Standing]) {
  (shows, made) = (@shows(), @get("itinerary"))
  expect shows.size == standings.count(it => it.booked is not none) + 1
  for hall in Hall.all {
    (standing, told) = (standings[Int(hall)], @result_of(halls[Int(hall)]))
    if standing.booked is some(date) {
      expect told.text_at("date") == in_april([date])[0] and told.text_at("outcome") == "booked"
      expect shows.has("{hall.name} {told.text_at("date")}")
    } else {
      expect told.text_at("outcome") == if standing.is_canceled { "canceled" } else { "declined" }
    }

    expect made.json_at("canceled").contains(hall.name) == standing.is_canceled
    expect made.json_at("unsuccessful").contains(hall.name)
      == (told.text_at("outcome") == "declined")
    expect @on_standby().has(hall.name) == not standing.standby.is_empty()
  }

  // Each show is for 300, less 88 km there and back.
  expect shows.last() == "{278 * (shows.size - 1)}.00"
}

test "after any series of changes, the results agree and no date is held twice" (changes: Changes)
    with scenarios {
  set_time_limit(120s)
  with_bare_tours((tess, omar) => {
    // One of the three gets the 3rd.
    halls = Hall.all.map(hall => bidder(tess, omar, hall.name, [3], 300))
    _ = tess.close()
    var standings = halls.map(hall => {
      Standing {
        booked: if tess.result_of(hall).text_at("outcome") == "booked" { 3 } else { none },
      }
    })

    for change in changes + [:refill] {
      match change {
        :cancel(hall, by_hall) => {
          edit standing = standings[Int(hall)]
          reply = if by_hall { tess.cancel_by(halls[Int(hall)]) } else { tess.cancel(hall.name) }
          expect reply.status() == if standing.booked is none { 404 } else { 204 }
          if standing.booked.take() is not none { standing.is_canceled = true }
        }
        :stand_by(hall, first, second) => {
          edit standing = standings[Int(hall)]
          reply = tess.stand_by(halls[Int(hall)], [first, second])
          if standing.booked is not none or standing.is_canceled {
            expect_refused(reply, 409, "not_declined")
          } else if standing.with_omar is some(held) and (held == first or held == second) {
            expect_held(reply, in_april([held])[0])
          } else {
            expect reply.status() == 200
            standing.standby = [first, second]
          }
        }
        :withdraw_standby(hall) => {
          edit standing = standings[Int(hall)]
          expect tess.withdraw_standby(halls[Int(hall)]).status()
            == if standing.standby.is_empty() { 404 } else { 204 }
          standing.standby = []
        }
        :offer_to_omar(hall, date) => {
          edit standing = standings[Int(hall)]
          is_held = standing.booked == date or standing.standby.has(date)
          expect omar.offer_from(halls[Int(hall)], [date]).status()
            == if is_held { 409 } else { 200 }
          if not is_held { standing.with_omar = date }
        }
        :refill => tess.refill_as_expected(halls, edit standings)
      }

      tess.expect_standings(halls, standings)
    }
  })
}

// ## Every route

fn set_up_customer(name: Str) -> Customer {
  (performer, spare) = (sign_up(name), log_in(name))
  canceled = announce(performer, spring.replace("Spring", name).replace("2027-04", "2027-06"))
  expect performer.delete(canceled).status() == 204

  tour = announce(performer, spring.replace("Spring", name))
  hall = invited_hall(performer, tour, "{name}-hall")
  expect performer.delete("{tour}/halls/{name}-hall").status() == 204
  expect invite(performer, tour, "{name}-hall").status() == 201
  expect hall.put("{tour}/offer", usual_offer(300)).status() == 200

  // The two swap roles, so that the first person can use every route.
  return_tour = announce(hall, spring.replace("Spring", "{name}'s other"))
  expect invite(hall, return_tour, name).status() == 201
  expect performer.put("{return_tour}/offer", usual_offer(200)).status() == 200

  // Each also has a tour that's been planned.
  for (host, guest, guest_name) in [(performer, hall, "{name}-hall"), (hall, performer, "{name}")] {
    planned = announce(host, spring.replace("Spring", name).replace("2027-04", "2027-05"))
    expect invite(host, planned, guest_name).status() == 201
    expect guest.put("{planned}/offer", offer_body(0.5, ["2027-05-03"], 300)).status() == 200
    close_and_plan(host, planned)
  }

  // And one whose booking has been canceled, and one that has a hall on standby.
  june = announce(performer, spring.replace("Spring", name).replace("2027-04", "2027-06"))
  expect invite(performer, june, "{name}-hall").status() == 201
  expect hall.put("{june}/offer", offer_body(0.5, ["2027-06-03"], 300)).status() == 200
  close_and_plan(performer, june)
  expect performer.delete("{june}/bookings/{name}-hall").status() == 204

  july = announce(hall, spring.replace("Spring", name).replace("2027-04", "2027-07"))
  expect invite(hall, july, name).status() == 201
  expect performer.put("{july}/offer", offer_body(0.5, ["2027-07-03"], 1)).status() == 200
  close_and_plan(hall, july)
  expect performer.put("{july}/standby", `{"dates":["2027-07-05"]}`).status() == 200
  expect performer.post("{june}/refill", "").status() == 202
  wait_until_planned(performer, june)

  Customer {
    people: [performer, hall],
    leavers: [(spare, spare.new_request("POST", "/logout", ""))],
  }
}

test "each route keeps customers apart" with scenarios {
  set_time_limit(5m)

  // A hall doesn't belong to one performer, so anyone who knows its name may invite it.
  access_test.run(with_server, set_up_customer, [:shared_input("POST /tours/:id/halls", "hall")])
}

test "no sequence of requests breaks a rule" (seed: request_search.Seed) with scenarios {
  set_time_limit(120s)
  request_search.run(with_server, seed, set_up_customer)
}

// The library's searches of every route: that no caller reaches another's data, and that no
// sequence of requests breaks a rule. Both start from the requests that `set_up_customer` makes.
import time
import server/access_test { Customer }
import server/request_search
import server/scenarios { TestClient }
import ./helpers { NewTour, Offer, Tour, announce, log_in, sign_up, with_server }

with scenarios

// These are months of 2027, so that the search can move the clock on to the start of a season.
type Month = april | may | june | july

fn Month.day(self, number: Int) -> Int {
  date = time.Date.of(2027, 4 + Int(self), number) else panic("there's no such day")
  1 + time.days_between(helpers.april(1), date)
}

// The first ten days of a month.
fn season_in(month: Month, title: Str) -> NewTour {
  NewTour { title, first_day: month.day(1), last_day: month.day(10) }
}

fn offer_in(month: Month, fee: F64 = 300) -> Offer {
  Offer { latitude: 52.5, days: [month.day(3)], fee, has_bed: true }
}

// Invites a hall that has already signed up, and closes the tour on its offer.
fn close_on(tour: Tour, hall: TestClient, name: Str, offer: Offer) {
  expect tour.invite(name).status() == 201
  expect tour.offer_from(hall, offer).status() == 200
  tour.close()
}

fn set_up_customer(name: Str) -> Customer {
  (performer, spare, hall_name) = (sign_up(name), log_in(name), "{name}-hall")
  title = "{name} tales"
  expect announce(performer, season_in(:june, title)).delete().status() == 204

  tour = announce(performer, season_in(:april, title))
  hall = tour.invited_hall(hall_name)
  expect tour.delete("/halls/{hall_name}").status() == 204
  expect tour.invite(hall_name).status() == 201
  expect tour.offer_from(hall, offer_in(:april)).status() == 200

  // The two swap roles, so that the first person can use every route.
  return_tour = announce(hall, season_in(:april, "{name}'s other tales"))
  expect return_tour.invite(name).status() == 201
  expect return_tour.offer_from(performer, offer_in(:april, fee: 200)).status() == 200

  // Each also has a tour that's been planned.
  close_on(announce(performer, season_in(:may, title)), hall, hall_name, offer_in(:may))
  close_on(announce(hall, season_in(:may, title)), performer, name, offer_in(:may))

  // And one whose booking has been canceled, and one that has a hall on standby.
  canceled = announce(performer, season_in(:june, title))
  close_on(canceled, hall, hall_name, offer_in(:june))
  expect canceled.cancel_booking(hall_name).status() == 204

  declined = announce(hall, season_in(:july, title))
  close_on(declined, performer, name, offer_in(:july, fee: 1))
  expect declined.stand_by(performer, [Month.july.day(5)]).status() == 200
  canceled.refill()

  Customer {
    people: [performer, hall],
    leavers: [(spare, spare.new_request("POST", "/logout", ""))],
  }
}

test "each route keeps customers apart" {
  set_time_limit(5m)

  // A hall doesn't belong to one performer, so anyone who knows its name may invite it.
  access_test.run(with_server, set_up_customer, [:shared_input("POST /tours/:id/halls", "hall")])
}

test "no sequence of requests breaks a rule" (seed: request_search.Seed) {
  set_time_limit(120s)
  request_search.run(with_server, seed, set_up_customer)
}

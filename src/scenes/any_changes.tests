// Any series of changes to a planned tour, against a plain record of where each hall stands.
import server/scenarios { TestClient }
import ./helpers {
  Offer, Tour, announce, april, expect_held, expect_refused, omars_tour, sign_up, with_server,
}

with scenarios

type Hall = ash | birch | cedar
type DayOfApril = Int where 3 <= it <= 6

type Change =
  | cancel(Hall, by_hall: Bool)
  | stand_by(Hall, DayOfApril, DayOfApril)
  | withdraw_standby(Hall)
  | offer_to_omar(Hall, DayOfApril)
  | refill

type Changes = List<Change> where it.size <= 16

// What one hall should have, going by the replies so far.
data Standing {
  booked: Int? = none,
  is_canceled: Bool = false,
  standby: List<Int> = [],
  with_omar: Int? = none,
}

// Every hall pays its way, and there can't be three shows in a row.
fn has_room(standings: [Standing], date: Int) -> Bool {
  booked = standings.filter_map(it => it.booked)
  not booked.has(date) and not [-2, -1, 0].any(first => {
    [0, 1, 2].all(i => first + i == 0 or booked.has(date + first + i))
  })
}

fn refill_as_expected(tour: Tour, halls: [TestClient], edit standings: [Standing]) {
  tour.refill()
  for at, hall in halls {
    told = tour.result_of(hall)
    if standings[at].booked is not none or told.text_at("outcome") != "booked" { continue }
    date = told.text_at("date")[8..].to_int() else panic("a date ends with its day")
    expect standings[at].standby.has(date) and has_room(standings, date)
    standings[at] = Standing { ..standings[at], booked: date, standby: [] }
  }

  expect standings.all(it => it.standby.all(date => not has_room(standings, date)))
}

fn expect_standings(tour: Tour, halls: [TestClient], standings: [Standing]) {
  (shows, made) = (tour.shows(), tour.itinerary())
  expect shows.size == standings.count(it => it.booked is not none)
  for hall in Hall.all {
    (standing, told) = (standings[Int(hall)], tour.result_of(halls[Int(hall)]))
    if standing.booked is some(date) {
      expect told.text_at("date") == "{april(date)}" and told.text_at("outcome") == "booked"
      expect shows.has("{hall.name} {told.text_at("date")}")
    } else {
      expect told.text_at("outcome") == if standing.is_canceled { "canceled" } else { "declined" }
    }

    expect made.json_at("canceled").contains(hall.name) == standing.is_canceled
    expect made.json_at("unsuccessful").contains(hall.name)
      == (told.text_at("outcome") == "declined")
    expect tour.on_standby().has(hall.name) == not standing.standby.is_empty()
  }

  // Each show is for 300, less 88 km there and back.
  expect tour.earnings() == "{278 * shows.size}.00"
}

test "after any series of changes, the results agree and no date is held twice" (changes: Changes) {
  set_time_limit(120s)
  with_server(() => {
    // One of the three gets the 3rd.
    tour = announce(sign_up("tess"))
    halls = Hall.all.map(hall => tour.offering_hall(hall.name, Offer { days: [3] }))
    omars = omars_tour(Hall.all.map(hall => hall.name))
    tour.close()
    var standings = halls.map(hall => {
      Standing {
        booked: if tour.result_of(hall).text_at("outcome") == "booked" { 3 } else { none },
      }
    })

    for change in changes + [:refill] {
      match change {
        :cancel(hall, by_hall) => {
          edit standing = standings[Int(hall)]
          reply = if by_hall {
            tour.cancel_by(halls[Int(hall)])
          } else {
            tour.cancel_booking(hall.name)
          }

          expect reply.status() == if standing.booked is none { 404 } else { 204 }
          if standing.booked.take() is not none { standing.is_canceled = true }
        }
        :stand_by(hall, first, second) => {
          edit standing = standings[Int(hall)]
          reply = tour.stand_by(halls[Int(hall)], [first, second])
          if standing.booked is not none or standing.is_canceled {
            expect_refused(reply, 409, "not_declined")
          } else if standing.with_omar is some(held) and (held == first or held == second) {
            expect_held(reply, held)
          } else {
            expect reply.status() == 200
            standing.standby = [first, second]
          }
        }
        :withdraw_standby(hall) => {
          edit standing = standings[Int(hall)]
          expect tour.withdraw_standby(halls[Int(hall)]).status()
            == if standing.standby.is_empty() { 404 } else { 204 }
          standing.standby = []
        }
        :offer_to_omar(hall, date) => {
          edit standing = standings[Int(hall)]
          is_held = standing.booked == date or standing.standby.has(date)
          expect omars.offer_from(halls[Int(hall)], Offer { days: [date] }).status()
            == if is_held { 409 } else { 200 }
          if not is_held { standing.with_omar = date }
        }
        :refill => refill_as_expected(tour, halls, edit standings)
      }

      expect_standings(tour, halls, standings)
    }
  })
}

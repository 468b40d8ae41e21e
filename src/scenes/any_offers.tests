// Any series of offers, followed from the requests to the results. The proofs start at the saved
// rows. This covers what comes before and between them: that what's sent is what's saved, under the
// right name, and that each job's plan goes to its own tour.
import json
import tasks
import server/scenarios { TestClient, kill, start }
import ../offer { Bid }
import ../planner
import ../terms { Season, Terms }
import ./helpers { NewTour, Offer, Tour, announce, expect_held, sign_up, with_server }

with scenarios

type Performer = tess | bo
type Hall = ash | birch | cedar
type Pitch = near | far | fussy | mean

type Action =
  | offer(Performer, Hall, Pitch)
  | withdraw(Performer, Hall)
  | reinvite(Performer, Hall)
  | crash

type Actions = List<Action> where it.size <= 12

// Each has one date, and no two halls offer the same fee.
fn offer_for(hall: Hall, pitch: Pitch) -> Offer {
  n = Int(hall)
  usual = match pitch {
    :near => Offer { latitude: 52.2, days: [3], fee: 300, has_bed: true }
    :far => Offer { latitude: 54.0, days: [5 + n], fee: 700, distance_days: "5" }
    :fussy => Offer { latitude: 52.3, days: [8 - n], fee: 400, has_bed: true, min_distance_km: 40 }
    :mean => Offer { latitude: 51.4, days: [10], fee: 5, has_bed: true }
  }

  Offer { ..usual, latitude: usual.latitude + F64(n) * 0.1, fee: usual.fee + F64(n * 31) }
}

data Announced is json.Json { season: Season, terms: Terms }

fn expect_planned_from(offers: Map<Hall, Offer>, tour: Tour, halls: [TestClient]) {
  Announced { season, terms } = json.decode<Announced>(NewTour {}.body())
  bids = offers.map((hall, sent) => Bid {
    hall: hall.name,
    offer: json.decode<offer.Offer>(sent.body()),
  })

  plan = planner.plan(season, terms, bids, season.first_day)
  expect tour.itinerary().json_at("statement") == json.encode(plan.statement)

  for hall in Hall.all {
    reply = tour.result_of(halls[Int(hall)])
    match plan.outcomes.get(hall.name) {
      none => expect reply.status() == 404
      some(:declined(obstacle)) => expect reply.text_at("explanation") == obstacle.explanation
      some(:canceled(_)) => panic("nothing is canceled at closing")
      some(:booked(date)) => expect reply.body
        == `{"outcome":"booked","date":"` + "{date}\",\"fee\":{offers[hall].fee.to_fixed(2)}}"
    }
  }
}

test "two tours that close at once are each planned from their own last offers" (actions: Actions) {
  set_time_limit(120s)
  with_server(() => {
    tours = Performer.all.map(performer => announce(sign_up(performer.name)))
    halls = Hall.all.map(hall => sign_up(hall.name))
    for tour in tours {
      for hall in Hall.all { expect tour.invite(hall.name.upper_ascii()).status() == 201 }
    }

    var offers = List.filled(2, Map<Hall, Offer>())
    for action in actions {
      match action {
        :offer(to, hall, pitch) => {
          sent = offer_for(hall, pitch)
          reply = tours[Int(to)].offer_from(halls[Int(hall)], sent)
          if offers[1 - Int(to)].get(hall) is some(other) and other.days.has(sent.days[0]) {
            expect_held(reply, sent.days[0])
          } else {
            expect reply.status() == 200
            offers[Int(to)][hall] = sent
          }
        }
        :withdraw(from, hall) => {
          had_offer = offers[Int(from)].swap_remove(hall) is not none
          expect tours[Int(from)].withdraw_offer(halls[Int(hall)]).status()
            == if had_offer { 204 } else { 404 }
        }
        :reinvite(by, hall) => {
          expect tours[Int(by)].delete("/halls/{hall.name}").status() == 204
          expect tours[Int(by)].invite(hall.name).status() == 201
          _ = offers[Int(by)].swap_remove(hall)
        }
        :crash => {
          kill()
          start([])
        }
      }
    }

    expect tasks.map_index(2, at => tours[at].ask_to_close().status()) == [202, 202]
    for at, tour in tours {
      tour.wait_until_planned()
      expect_planned_from(offers[at], tour, halls)
    }
  })
}

import time
import ./cases { small_problem }
import ./legs { Evening, Visit, leg }
import ./offer { Bid }
import ./place { meters_between }
import ./samples { offer_at, season, usual_terms }

// Tries every way to go on from these visits, and returns the best further gain. It shares the
// price of a leg with the search, and nothing else.
fn best_possible(problem: Problem, edit visits: List<Visit>) -> Money? {
  from = visits.last() else legs.setting_out(problem)
  var best = leg(problem, from, legs.homecoming(problem)).map(last => -last.cost)
  for place, bid in problem.bids {
    for date in bid.offer.dates {
      day = time.days_between(problem.season.first_day, date)
      if day <= from.day or not may_follow(problem, visits, place, day) { continue }
      for evening in Evening.all {
        visit = Visit { place, day, evening }
        cost = leg(problem, from, visit)?.cost else continue
        visits.push(visit)
        further = best_possible(problem, edit visits)
        _ = visits.pop()
        gain = visit.gain(problem) - cost + (further else continue)
        best = max(gain, best else gain)
      }
    }
  }

  best
}

fn may_follow(problem: Problem, visits: [Visit], place: Size, day: Int) -> Bool {
  most = problem.terms.max_consecutive_shows
  if visits.count(visit => visit.day >= day - most) == most { return false }
  visits.all(visit => {
    (a, b) = (problem.bids[place].offer, problem.bids[visit.place].offer)
    km = meters_between(a.location, b.location) / 1_000
    visit.place != place and km >= a.min_distance_km and km >= b.min_distance_km
  })
}

// The search doesn't promise the best route, so these seeds are fixed.
test "it finds the best route of 300 small tours" {
  set_time_limit(120s)
  var missed = List<Int>()
  for seed in 0..300 {
    problem = small_problem(seed)
    var visits = List<Visit>()
    if best_route(problem).gain != best_possible(problem, edit visits) { missed.push(seed) }
  }

  expect missed == []
}

test "it finds far halls that only pay together" {
  bids = [4, 5, 7].map(day => Bid { hall: "{day}", offer: offer_at(590 + day, [day], 420) })
  expect best_route(Problem(season(1, 12), usual_terms, bids[..1])).bookings.size == 0
  expect best_route(Problem(season(1, 12), usual_terms, bids)).bookings.size == 3
}

test "it gives up the highest fee for two halls that it would shut out" {
  fussy = offer.Offer { ..offer_at(50, [2], 400), min_distance_km: 40 }
  bids = [
    Bid { hall: "fussy", offer: fussy },
    Bid { hall: "west", offer: offer_at(20, [4], 300) },
    Bid { hall: "east", offer: offer_at(80, [6], 300) },
  ]

  expect best_route(Problem(season(1, 12), usual_terms, bids)).bookings.map(it => it.hall) == [1, 2]
}

import ./cases { Cover, around_a_show, small_problem }
import ./itinerary
import ./model { Model }
import ./offer { Bid, Offer }

// Sweeps every date of every hall, around the shows that stand.
fn sweep_all(problem: Problem, work_limit: Int = Int.max_value()) -> Route? {
  kept = Route.standing(problem) else panic("the show that stands is at home")
  var choices = List<Choice>(), work = Work(work_limit)
  for hall in problem.standing_days.size..problem.bids.size {
    for day in kept.clear_days(problem, hall).days {
      choices.push(Choice { booking: Booking { hall, day } })
    }
  }

  sweep(problem, kept, choices, edit work)
}

test "it finds the best route if each hall has one date and wants no distance" (seed: Int) {
  drawn = small_problem(seed, max_halls: 40, max_days: 30)
  bids = drawn.bids.map(bid => {
    Bid { ..bid, offer: Offer { ..bid.offer, dates: [bid.offer.dates[0]], min_distance_km: 0 } }
  })

  closing = Problem(drawn.season, drawn.terms, bids)
  expect sweep_all(closing)?.gain == Model(drawn.season, drawn.terms, bids).best_possible()

  refill = around_a_show(closing, seed)
  standing = (Size(0), refill.dates[refill.standing_days[0]])
  expect sweep_all(refill)?.gain
    == Model(refill.season, refill.terms, refill.bids).best_possible([standing])
}

test "whatever the choices, its route keeps the promises and the shows that stand" (seed: Int) {
  drawn = each(Cover.all).apply(small_problem(seed, max_halls: 40, max_days: 30), seed)
  problem = around_a_show(drawn, seed)
  route = sweep_all(problem) else panic("there's no limit")
  days = legs.lay_out(problem, route.visits(problem))
  expect itinerary.keeps_promises(days, problem.season, problem.terms, problem.bids)
  expect route.day_of(0) == problem.standing_days[0]
}

test "it gives up once its work passes the limit" {
  expect sweep_all(around_a_show(small_problem(0), 0), work_limit: 0) is none
}

import tasks
import time
import ./cases {
  Cover, around_a_show, awkward_problem, far_problem, flexible_problem, small_problem,
  spring_problem,
}
import ./model { Model }
import ./offer { Bid, Offer }
import ./samples { april, east, offer_at, season, usual_terms }

// The seeds below `count` on which the search does worse than it should. It doesn't promise the
// best route, so these tests keep to fixed seeds.
fn missed_seeds(count: Int, does_well: fn(Int) -> Bool) -> List<Int> {
  List.filled_by(count, seed => seed).filter(seed => not does_well(seed))
}

// The most that the model says a route can gain, around the shows that stand.
fn best_possible(problem: Problem) -> Money? {
  days = problem.standing_days
  standing = List<(Size, time.Date)>.filled_by(days.size, hall => (hall, problem.dates[days[hall]]))
  Model(problem.season, problem.terms, problem.bids).best_possible(standing)
}

fn finds_best(problem: Problem, work_allowed: Int = usual_work_allowed) -> Bool {
  best_route(problem, work_allowed).gain == best_possible(problem)
}

test "it finds the best route of 300 small tours" {
  set_time_limit(120s)
  cover = each(Cover.all)
  expect missed_seeds(300, seed => finds_best(cover.apply(small_problem(seed), seed))) == []
}

type Occasion = closing | refill

fn Occasion.apply(self, problem: Problem, seed: Int) -> Problem {
  if self is :closing { problem } else { around_a_show(problem, seed) }
}

test "it finds the best route of 60 long tours in which some halls offer every day" {
  set_time_limit(120s)
  occasion = each(Occasion.all)
  expect missed_seeds(60, seed => finds_best(occasion.apply(flexible_problem(seed), seed))) == []
}

// Halls with one date each need no luck, and so those tours are longer and get less work.
test "it finds the best route of 30 far tours, in one region or two" {
  set_time_limit(120s)
  (max_weeks, spare_dates, share) = each((10, 0, 200), (5, 2, 20))
  occasion = each(Occasion.all)
  missed = missed_seeds(30, seed => {
    problem = occasion.apply(far_problem(seed, max_weeks, spare_dates), seed)
    finds_best(problem, usual_work_allowed / share)
  })

  expect missed == []
}

// With distance conditions, these tours are too large for the model.
test "a far tour is worth as much as either of its regions would be alone" {
  set_time_limit(120s)
  missed = missed_seeds(20, seed => {
    problem = Cover.some_days.apply(far_problem(seed, max_weeks: 6, spare_dates: 2), seed)
    gain = best_route(problem, usual_work_allowed / 20).gain
    [true, false].all(is_east => {
      bids = problem.bids.filter(bid => (bid.offer.location.longitude > 0.0) == is_east)
      alone = best_route(Problem(problem.season, problem.terms, bids), usual_work_allowed / 20)
      alone.gain <= gain
    })
  })

  expect missed == []
}

test "it finds far halls that only pay together" {
  bids = [4, 5, 7].map(day => Bid { hall: "{day}", offer: offer_at(590 + day, [day], 420) })
  expect best_route(Problem(season(1, 12), usual_terms, bids[..1])).bookings.size == 0
  expect best_route(Problem(season(1, 12), usual_terms, bids)).bookings.size == 3
}

test "it gives up the highest fee for two halls that it would shut out" {
  fussy = Offer { ..offer_at(50, [2], 400), min_distance_km: 40 }
  bids = [
    Bid { hall: "fussy", offer: fussy },
    Bid { hall: "west", offer: offer_at(20, [4], 300) },
    Bid { hall: "east", offer: offer_at(80, [6], 300) },
  ]

  expect best_route(Problem(season(1, 12), usual_terms, bids)).bookings.map(it => it.hall) == [1, 2]
}

// A test's CPU time is a count of calls and loop passes, so it's the same on every machine, and
// doesn't rely on the search's own count. A hundredth of the usual work keeps this quick.
test "no offers make the search do much more work than it's allowed" (seed: Int) {
  set_time_limit(120s)
  cover = each(Cover.all)
  for tour in [awkward_problem(seed), small_problem(seed, max_halls: 60, max_days: 30)] {
    problem = cover.apply(tour, seed)
    limits = tasks.Limits { cpu: :total(1s) }
    expect tasks.isolated(limits, () => best_route(problem, usual_work_allowed / 100).gain) succeeds
  }
}

test "a huge fee from a hall that's out of reach doesn't cost the performer" {
  set_time_limit(120s)
  problem = spring_problem(12, hall_count: 22)
  bids = problem.bids + [Bid { hall: "overseas", offer: offer_at(15_000, [1], 1_000_000) }]
  expect best_route(Problem(problem.season, problem.terms, bids)).gain >= best_route(problem).gain
}

type HallCount = Int where 1 <= it <= 30

// The hall is either too far for the season, or too far to reach by its only date.
test "an offer that's out of reach makes no difference to the route" (
  seed: Int,
  hall_count: HallCount,
  offer: Offer,
  is_overseas: Bool,
  position: Size,
) {
  set_time_limit(120s)
  problem = each(Cover.all).apply(spring_problem(seed, hall_count), seed)
  (km, days) = if is_overseas { (15_000, [1, 15, 30]) } else { (900, [1, 2, 3]) }
  far = Offer { ..offer, location: east(km), dates: days.map(day => april(day)) }

  var bids = copy problem.bids
  bids.insert(position % (hall_count + 1), Bid { hall: "far", offer: far })
  expect shows(Problem(problem.season, problem.terms, bids)) == shows(problem)
}

fn shows(problem: Problem) -> List<(Text, Int)> {
  route = best_route(problem, usual_work_allowed / 1_000)
  route.bookings.map(booking => (problem.bids[booking.hall].hall, booking.day))
}

// The totals are what the search found at commit 94c5e79, before it had sweeps. The larger tours
// get just a share of the usual work, as they did there, to keep this quick.
test "ordinary springs do no worse on the whole than they used to" {
  set_time_limit(120s)
  (hall_count, cover, tours, share, total_before) = each<(Int, Cover, Int, Int, Money)>(
    (20, :whole_tour, 10, 1, 19_131.70),
    (20, :some_days, 10, 1, 18_072.47),
    (60, :whole_tour, 10, 50, 64_444.43),
    (60, :some_days, 10, 50, 57_723.39),
    (200, :whole_tour, 4, 20, 49_769.70),
    (200, :some_days, 4, 20, 46_572.73),
  )

  problems = List.filled_by(tours, seed => cover.apply(spring_problem(seed, hall_count), seed))
  expect problems.sum(problem => best_route(problem, usual_work_allowed / share).gain)
    >= total_before
}

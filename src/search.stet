// Looks for the route with the most gain. It builds one from the highest fees down, and then
// improves it by tearing out a part and filling the gap in another way, many times over. That finds
// good routes, but not always the best.
import random { Rng }
import ./problem { Problem }
import ./route { Booking, Route }
import ./terms { Money }

// The effort is counted and not timed, so that the same offers always give the same tour. The
// largest tours take a few seconds.
const rounds_for_any_tour = 200
const rounds_per_pair_of_halls = 25
const usual_work_allowed = 400_000_000
const work_per_day_tried = 6  // Comparing two halls counts as 1.

const max_days_torn_out = 8

// The result is settled: no hall could be added without a loss, or dropped for a gain. The reasons
// that unsuccessful halls are given rely on that.
pub fn best_route(problem: Problem, work_allowed: Int = usual_work_allowed) -> Route {
  var halls = List<Size>.filled_by(problem.bids.size, hall => hall)
  halls.sort_by(hall => -problem.bids[hall].offer.fee)
  var best = settle(problem, Route.empty(problem), halls)

  choices = reachable_bookings(problem)
  if choices.is_empty() { return best }

  // A round may make the route worse, to get away from one that no small change improves. How much
  // worse starts at a quarter of an average fee, and falls to nothing.
  first_slack = problem.bids.sum(bid => Money(bid.offer.fee)).div(4 * halls.size, :down)
  rounds = round_count(problem, work_allowed)
  var current = best, rng = random.new(1)
  for round in 0..rounds {
    torn = tear_out(problem, current, edit rng) else continue
    shaken = force(problem, torn, choices[rng.below(choices.size)]) else continue
    rng.shuffle(edit halls)
    candidate = settle(problem, shaken, halls)

    if (candidate.gain, candidate.bookings.size) > (best.gain, best.bookings.size) {
      best = candidate
    }

    slack = (first_slack * (rounds - round)).div(rounds, :down)
    if candidate.gain >= current.gain - slack { current = candidate }
  }

  best
}

// A round looks at every offered day, and compares every hall with those that are booked.
fn round_count(problem: Problem, work_allowed: Int) -> Int {
  hall_count = problem.bids.size
  work_per_round = work_per_day_tried * problem.offered_days.sum(days => days.size)
    + hall_count * min(hall_count, problem.dates.size)
  wanted = rounds_for_any_tour + rounds_per_pair_of_halls * hall_count * hall_count
  min(wanted, work_allowed / work_per_round)
}

// The bookings that could be driven as the tour's only show.
fn reachable_bookings(problem: Problem) -> List<Booking> {
  empty = Route.empty(problem)
  var bookings = List<Booking>()
  for hall, days in problem.offered_days {
    for day in days {
      booking = Booking { hall, day }
      if empty.gain_with(problem, booking) is not none { bookings.push(booking) }
    }
  }

  bookings
}

// Frees a few days in a row.
fn tear_out(problem: Problem, route: Route, edit rng: Rng) -> Route? {
  first = rng.below(problem.dates.size)
  end = first + rng.below(max_days_torn_out + 1)
  route.keeping(problem, booking => booking.day < first or booking.day >= end)
}

// Makes a booking whether or not it pays, and removes whatever is in its way. That's how a group of
// far halls gets its first booking, when none of them is worth the drive alone.
fn force(problem: Problem, start: Route, wanted: Booking) -> Route? {
  var route = try start.keeping(problem, booking => {
    booking.hall != wanted.hall and not problem.are_rivals(booking.hall, wanted.hall)
  })

  while route.gain_with(problem, wanted) is none {
    nearest = route.bookings.min_by(booking => (booking.day - wanted.day).abs())
      else panic("an empty route has room for a reachable booking")
    route = try route.keeping(problem, booking => booking != nearest)
  }

  route.adding(problem, wanted)
}

// Adds and drops halls until neither helps. Each step raises the gain, or keeps it and books one
// more hall, so this ends.
fn settle(problem: Problem, take start: Route, halls: [Size]) -> Route {
  var route = start
  loop {
    has_added = add_halls_that_pay(problem, edit route, halls)
    has_dropped = drop_halls_that_cost(problem, edit route)
    if not has_added and not has_dropped { return route }
  }
}

// A hall that exactly covers its costs is booked.
fn add_halls_that_pay(problem: Problem, edit route: Route, halls: [Size]) -> Bool {
  count_before = route.bookings.size
  for hall in halls {
    if route.day_of(hall) is not none or route.has_rival(problem, hall) { continue }
    opening = route.best_opening(problem, hall) else continue
    if opening.gain >= route.gain { route = route.adding(problem, opening.booking) }
  }

  route.bookings.size > count_before
}

fn drop_halls_that_cost(problem: Problem, edit route: Route) -> Bool {
  count_before = route.bookings.size
  for at in reverse 0..count_before {
    if route.gain_without(problem, at) is some(gain) and gain > route.gain {
      dropped = route.bookings[at]
      route = route.keeping(problem, booking => booking != dropped)
        else panic("the route has a gain without this booking")
    }
  }

  route.bookings.size < count_before
}

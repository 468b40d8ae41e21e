// Looks for the route with the most gain.
import ./problem { Problem }
import ./route { Route }

// The result is settled: no hall could be added without a loss, or dropped for a gain. The reasons
// that unsuccessful halls are given rely on that.
pub fn best_route(problem: Problem) -> Route {
  halls = List<Size>.filled_by(problem.bids.size, hall => hall)
  settle(problem, Route.empty(problem), halls.sorted_by(hall => -problem.bids[hall].offer.fee))
}

// Adds and drops halls until neither helps. Each step raises the gain, or keeps it and books one
// more hall, so this ends.
fn settle(problem: Problem, take start: Route, halls: [Size]) -> Route {
  var route = start
  loop {
    has_added = add_halls_that_pay(problem, edit route, halls)
    has_dropped = drop_halls_that_cost(problem, edit route)
    if not has_added and not has_dropped { return route }
  }
}

// A hall that exactly covers its costs is booked.
fn add_halls_that_pay(problem: Problem, edit route: Route, halls: [Size]) -> Bool {
  count_before = route.bookings.size
  for hall in halls {
    if route.day_of(hall) is not none or route.has_rival(problem, hall) { continue }
    opening = route.best_opening(problem, hall) else continue
    if opening.gain >= route.gain { route = route.adding(problem, opening.booking) }
  }

  route.bookings.size > count_before
}

fn drop_halls_that_cost(problem: Problem, edit route: Route) -> Bool {
  count_before = route.bookings.size
  for at in reverse 0..count_before {
    if route.gain_without(problem, at) is some(gain) and gain > route.gain {
      dropped = route.bookings[at]
      route = route.keeping(problem, booking => booking != dropped)
        else panic("the route has a gain without this booking")
    }
  }

  route.bookings.size < count_before
}

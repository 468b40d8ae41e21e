import random
import ./cases { Cover, small_problem }
import ./earnings
import ./itinerary
import ./model { Model }
import ./offer { Bid, Offer }

fn Route.has_rival(self, problem: Problem, wanted: Booking) -> Bool {
  @bookings.any(booking => are_rivals(problem, booking, wanted))
}

// Books the halls on any days that have room, whether or not they pay.
fn any_route(problem: Problem, seed: Int) -> Route {
  var route = Route.empty(problem), rng = random.new(seed)
  for hall in 0..problem.bids.size {
    day = rng.choice(problem.offered_days[hall]) else panic("every hall offers a day")
    booking = Booking { hall, day }
    if route.has_rival(problem, booking) { continue }
    gain = route.gain_with(problem, booking) else continue
    route = route.adding(problem, booking)
    expect route.gain == gain
  }

  route
}

test "any route keeps the promises, and gains its earnings less the days away" (seed: Int) {
  cover = each(Cover.all)
  problem = cover.apply(small_problem(seed, max_halls: 12, max_days: 30), seed)
  route = any_route(problem, seed)
  days = legs.lay_out(problem, route.visits(problem))
  expect itinerary.keeps_promises(days, problem.season, problem.terms, problem.bids)

  days_away = days.count(day => day.show is not none or day.km > 0 or day.night is not :home)
  earned = earnings.statement(days, problem.terms).earnings
  expect route.gain == earned - problem.terms.home_day_value * days_away
}

test "a hall's clear days are those on which it would have no rival" (seed: Int) {
  problem = Cover.some_days.apply(small_problem(seed, max_halls: 30, max_days: 30), seed)
  bids = problem.bids.map(bid => Bid { ..bid, offer: Offer { ..bid.offer, dates: problem.dates } })
  any_day = Problem(problem.season, problem.terms, bids)
  route = any_route(any_day, seed)
  for hall, days in any_day.offered_days {
    expect route.clear_days(any_day, hall).days
      == days.filter(day => not route.has_rival(any_day, Booking { hall, day }))
  }
}

test "a removal is priced as if the route were made again" (seed: Int) {
  problem = small_problem(seed, max_halls: 12, max_days: 30)
  route = any_route(problem, seed)
  for at, removed in route.bookings {
    expect route.gain_without(problem, at) == route.keeping(problem, it => it != removed)?.gain
  }
}

test "one more booking is priced, or refused, as a plain model would" (seed: Int) {
  cover = each(Cover.all)
  problem = cover.apply(small_problem(seed, max_halls: 12, max_days: 30), seed)
  model = Model(problem.season, problem.terms, problem.bids)
  route = any_route(problem, seed)
  shows = route.bookings.map(booking => (booking.hall, model.dates[booking.day]))
  expect route.gain == model.gain_of(shows)

  for hall in 0..problem.bids.size {
    if route.day_of(hall) is not none { continue }
    for day, date in model.dates {
      booking = Booking { hall, day }
      gain = route.gain_with(problem, booking)
      expect model.gain_of(shows + [(hall, date)])
        == if route.has_rival(problem, booking) { none } else { gain }
    }
  }
}

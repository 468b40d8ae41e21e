// Plans a tour at closing. It turns the opened offers into an itinerary, its earnings and an answer
// for each hall.
import time { Date }
import ./earnings
import ./itinerary { Day }
import ./legs
import ./offer { Bid, in_order_of_names }
import ./outcome { Obstacle, Outcome }
import ./plan { agrees, check_promises, honors_halls, is_sound, Plan }
import ./problem { Problem }
import ./route { Booking, Route }
import ./search
import ./terms { Season, Terms }

// The days before `today` have passed, and the route is chosen for the rest.
pub fn plan(season: Season, terms: Terms, bids: [Bid], today: Date) -> Plan {
  claim is_sound(result, season, terms)
  claim result.statement == earnings.statement(result.days, terms)

  // A hall is booked on the terms that it offered.
  claim every day in result.days {
    if day.show is some(bid) { bids.has(bid) }
  }

  // Each hall that made an offer gets an answer, and no other does.
  claim every bid in bids { result.outcomes.has(bid.hall) }
  claim every name, _ in result.outcomes { bids.any(bid => bid.hall == name) }

  // The performer never pays to tour.
  claim result.statement.earnings >= 0

  ordered = in_order_of_names(bids)
  problem = Problem(season, terms, ordered, days_passed: season.days_before(today))
  route = search.best_route(problem)
  days = legs.lay_out(problem, route.visits(problem))
  check_promises(days, season, terms, bids)
  statement = earnings.statement(days, terms)
  if statement.earnings < 0 { panic("the search found a tour that loses money") }

  outcomes = answers(days, ordered, hall => obstacle(problem, route, hall))
  Plan { days, statement, outcomes }
}

// The answers are in the order of `bids`, which is how the unsuccessful halls come to be listed by
// name.
fn answers(days: [Day], bids: [Bid], obstacle_for: fn(Size) -> Obstacle) -> Map<Text, Outcome> {
  proved require honors_halls(days)
  proved require every day in days {
    if day.show is some(bid) { bids.has(bid) }
  }

  claim agrees(result, days)
  claim every bid in bids { result.has(bid.hall) }
  claim every name, _ in result { bids.any(bid => bid.hall == name) }

  var outcomes = Map<Text, Outcome>()
  for hall, bid in bids {
    outcomes[bid.hall] = match days.first_where(day => day.show?.hall == bid.hall) {
      some(day) => :booked(day.date)
      none => :declined(obstacle_for(hall))
    }
  }

  outcomes
}

// This goes date by date. A higher fee is only of use on a date that's both free and clear of
// nearby shows. With no such date, a nearby show is to blame if it ruled out any.
fn obstacle(problem: Problem, route: Route, hall: Size) -> Obstacle {
  if problem.offered_days[hall].is_empty() { return :no_free_date }  // They have all passed.
  if is_out_of_reach(problem, hall) { return :too_far }
  clear = route.clear_days(problem, hall)
  opening = route.best_opening(problem, hall, clear) else {
    return if clear.days.size < problem.offered_days[hall].size { :too_near } else { :no_free_date }
  }

  if opening.gain >= route.gain { panic("the search books every hall that pays its way") }
  :fee_too_low
}

// Whether no day that's left would do, even with no other show.
fn is_out_of_reach(problem: Problem, hall: Size) -> Bool {
  empty = Route.empty(problem)
  for day in 0..problem.dates.size {
    if empty.gain_with(problem, Booking { hall, day }) is not none { return false }
  }

  true
}

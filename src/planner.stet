// Turns the opened offers into an itinerary, its earnings and an answer for each hall.
import time { Date }
import ./earnings { Statement }
import ./itinerary { Day }
import ./legs
import ./offer { Bid }
import ./problem { Problem }
import ./route { Booking, Route }
import ./search
import ./terms { Season, Terms }

pub type Reason = dates | distance | cost

// What stood in a hall's way. The wording is fixed, so that it can't quote another hall's offer.
pub table Obstacle | reason: Reason | explanation: Str {
  too_far          | :distance      | "The hall is too far from the performer's home for a tour this short."
  too_near         | :distance      | "Another performance is nearer than you or its hall would allow."
  no_free_date     | :dates         | "Each of your dates is needed for another show, for driving or for rest."
  fee_too_low      | :cost          | "A date was free, but the fee wouldn't cover the extra travel and time away."
}

pub type Outcome = booked(Date) | declined(Obstacle)

// `outcomes` has each bid's, by its hall's name.
pub data Plan { days: List<Day>, statement: Statement, outcomes: Map<Text, Outcome> }

pub fn plan(season: Season, terms: Terms, bids: [Bid]) -> Plan {
  // The days are those of the season, in order.
  claim result.days.size == time.days_between(season.first_day, season.last_day) + 1
  claim every i, day in result.days { time.days_between(season.first_day, day.date) == i }

  // A hall is booked on the terms that it offered, and on one of its dates.
  claim every day in result.days {
    if day.show is some(bid) { bids.has(bid) and bid.offer.dates.has(day.date) }
  }

  // It's booked once, and no other show is nearer than it allowed.
  claim every i, day in result.days {
    every j, other in result.days {
      if i != j { itinerary.leaves_room(day, other) }
    }
  }

  // Each hall that made an offer gets an answer, and no other does.
  claim every bid in bids { result.outcomes.has(bid.hall) }
  claim every name, _ in result.outcomes { bids.any(bid => bid.hall == name) }

  // What a hall is told agrees with the itinerary.
  claim every name, outcome in result.outcomes {
    match outcome {
      :booked(date) => result.days.any(day => day.date == date and day.show?.hall == name)
      :declined(_) => result.days.all(day => day.show?.hall != name)
    }
  }

  // The performer never arrives at a hall that wasn't told of that date.
  claim every day in result.days {
    if day.show is some(bid) { result.outcomes.get(bid.hall) == Outcome.booked(day.date) }
  }

  // No day has too much driving, and any stretch that's too long to perform through has a break.
  claim every day in result.days { day.km + day.km_after_show <= terms.max_daily_km }
  claim every last in terms.max_consecutive_shows..result.days.size {
    itinerary.has_break(result.days, last - terms.max_consecutive_shows, last)
  }

  // Those kilometers are the whole journey, from home and back, and a bed is only free on the night
  // of a show whose hall offered one.
  claim every i, day in result.days { itinerary.follows_on(result.days[..i], day, terms) }
  claim result.days.last()?.night == :home
  claim every day in result.days {
    if day.night is :hall_bed { day.show is some(bid) and bid.offer.bed_included }
  }

  // The earnings are those of the items and of this itinerary, and the performer never pays to
  // tour.
  claim result.statement.earnings
    == result.statement.fees.sum(fee => fee.amount)
      - result.statement.costs.sum(cost => cost.amount)
  claim result.statement.earnings.units
    == result.days.sum(day => earnings.pennies_paid(day))
      - result.days.sum(day => earnings.pennies_spent(day, terms))
  claim result.statement.earnings >= 0
  claim result.statement == earnings.statement(result.days, terms)

  problem = Problem(season, terms, bids)
  route = search.best_route(problem)
  days = legs.lay_out(problem, route.visits(problem))
  statement = earnings.statement(days, terms)
  if not itinerary.keeps_promises(days, season, terms, bids) or statement.earnings < 0 {
    panic("the search found a tour that breaks a promise")
  }

  var outcomes = Map<Text, Outcome>()
  for hall, bid in bids {
    outcomes[bid.hall] = match days.first_where(day => day.show?.hall == bid.hall) {
      some(day) => :booked(day.date)
      none => :declined(obstacle(problem, route, hall))
    }
  }

  Plan { days, statement, outcomes }
}

// If there are several, this gives the one that the hall could do least about: new dates are no use
// to a hall that's too near, and a higher fee is no use without a date.
fn obstacle(problem: Problem, route: Route, hall: Size) -> Obstacle {
  if is_out_of_reach(problem, hall) { return :too_far }
  if route.has_rival(problem, hall) { return :too_near }
  opening = route.best_opening(problem, hall) else return :no_free_date
  if opening.gain >= route.gain { panic("the search books every hall that pays its way") }
  :fee_too_low
}

// Whether no day of the season would do, even with no other show.
fn is_out_of_reach(problem: Problem, hall: Size) -> Bool {
  empty = Route.empty(problem)
  for day in 0..problem.dates.size {
    if empty.gain_with(problem, Booking { hall, day }) is not none { return false }
  }

  true
}

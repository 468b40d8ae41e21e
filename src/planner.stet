// Turns the opened offers into an itinerary, its earnings and an answer for each hall.
import json { Json }
import time { Date }
import ./earnings { Statement }
import ./itinerary { Day }
import ./legs
import ./offer { Bid, in_order_of_names }
import ./place { meters_between }
import ./problem { Problem }
import ./route { Booking, Route }
import ./search
import ./terms { Season, Terms }

pub type Reason = dates | distance | cost

// What stood in a hall's way. The wording is fixed, so that it can't quote another hall's offer.
pub table Obstacle | reason: Reason | explanation: Str {
  too_far          | :distance      | "The hall is too far from the performer's home for a tour this short."
  too_near         | :distance      | "Another performance is nearer than you or its hall would allow."
  no_free_date     | :dates         | "Each of your dates is needed for another show, for driving or for rest."
  fee_too_low      | :cost          | "A date was free, but the fee wouldn't cover the extra travel and time away."
}

pub type Party = hall | performer

pub data Cancellation { date: Date, by: Party }
pub Cancellation is Json

pub type Outcome = booked(Date) | declined(Obstacle) | canceled(Cancellation)

// `outcomes` has each bid's, by its hall's name.
pub data Plan { days: List<Day>, statement: Statement, outcomes: Map<Text, Outcome> }

// ## What's true of every plan, whether it was made at closing or reworked since

// The days are those of the season, in order.
pub spec fn covers_season(days: [Day], season: Season) -> Bool {
  days.size == time.days_between(season.first_day, season.last_day) + 1
    and every i, day in days { time.days_between(season.first_day, day.date) == i }
}

// A hall is booked once, on one of its dates, and no other show is nearer than it allowed on a day
// that its distance covers.
pub spec fn honors_halls(days: [Day]) -> Bool {
  every i, day in days {
    (if day.show is some(bid) { bid.offer.dates.has(day.date) }) and every j, other in days {
      if i != j { itinerary.leaves_room(day, other) }
    }
  }
}

// No day has too much driving, and any stretch that's too long to perform through has a break.
pub spec fn keeps_limits(days: [Day], terms: Terms) -> Bool {
  (every day in days { day.km + day.km_after_show <= terms.max_daily_km })
    and every last in terms.max_consecutive_shows..days.size {
      itinerary.has_break(days, last - terms.max_consecutive_shows, last)
    }
}

// Those kilometers are the whole journey, from home and back, and a bed is only free on the night
// of a show whose hall offered one.
pub spec fn is_whole_journey(days: [Day], terms: Terms) -> Bool {
  days.last()?.night == :home and every i, day in days {
    itinerary.follows_on(days[..i], day, terms)
      and if day.night is :hall_bed { day.show is some(bid) and bid.offer.bed_included }
  }
}

// The earnings are those of the items and of this itinerary.
pub spec fn adds_up(statement: Statement, days: [Day], terms: Terms) -> Bool {
  statement.earnings
      == statement.fees.sum(fee => fee.amount) - statement.costs.sum(cost => cost.amount)
    and statement.earnings.units
      == days.sum(day => earnings.pennies_paid(day))
        - days.sum(day => earnings.pennies_spent(day, terms))
}

// A hall that's told of a date has that show, and the performer never arrives at one that wasn't.
pub spec fn agrees(outcomes: Map<Text, Outcome>, days: [Day]) -> Bool {
  (every name, outcome in outcomes {
    match outcome {
      :booked(date) => days.any(day => day.date == date and day.show?.hall == name)
      _ => days.all(day => day.show?.hall != name)
    }
  })
    and every day in days {
      if day.show is some(bid) { outcomes.get(bid.hall) == Outcome.booked(day.date) }
    }
}

pub spec fn is_sound(made: Plan, season: Season, terms: Terms) -> Bool {
  covers_season(made.days, season)
    and honors_halls(made.days)
    and keeps_limits(made.days, terms)
    and is_whole_journey(made.days, terms)
    and adds_up(made.statement, made.days, terms)
    and agrees(made.outcomes, made.days)
}

// A hall never loses its audience. It can count its days off in the itinerary, either way from its
// show, and find no show too near, whatever the other halls allowed. If it gave no number, it can
// count the longest season.
claim every made: Plan, season: Season, terms: Terms {
  if is_sound(made, season, terms) {
    every i, day in made.days {
      every j, other_day in made.days {
        if i != j and day.show is some(bid) and other_day.show is some(other) {
          covered = bid.offer.distance_days else 366
          if i - covered <= j <= i + covered {
            meters_between(bid.offer.location, other.offer.location)
              >= bid.offer.min_distance_km * 1_000
          }
        }
      }
    }
  }
}

// ## Planning

// The days before `today` have passed, and the route is chosen for the rest.
pub fn plan(season: Season, terms: Terms, bids: [Bid], today: Date) -> Plan {
  claim is_sound(result, season, terms)
  claim result.statement == earnings.statement(result.days, terms)

  // A hall is booked on the terms that it offered.
  claim every day in result.days {
    if day.show is some(bid) { bids.has(bid) }
  }

  // Each hall that made an offer gets an answer, and no other does.
  claim every bid in bids { result.outcomes.has(bid.hall) }
  claim every name, _ in result.outcomes { bids.any(bid => bid.hall == name) }

  // The performer never pays to tour.
  claim result.statement.earnings >= 0

  ordered = in_order_of_names(bids)
  problem = Problem(season, terms, ordered, days_passed: season.days_before(today))
  route = search.best_route(problem)
  days = legs.lay_out(problem, route.visits(problem))
  check_promises(days, season, terms, bids)
  statement = earnings.statement(days, terms)
  if statement.earnings < 0 { panic("the search found a tour that loses money") }

  outcomes = answers(days, ordered, hall => obstacle(problem, route, hall))
  Plan { days, statement, outcomes }
}

pub fn check_promises(days: [Day], season: Season, terms: Terms, bids: [Bid]) {
  claim covers_season(days, season)
  claim honors_halls(days)
  claim keeps_limits(days, terms)
  claim is_whole_journey(days, terms)
  claim every day in days {
    if day.show is some(bid) { bids.has(bid) }
  }

  if not itinerary.keeps_promises(days, season, terms, bids) { panic("a tour breaks a promise") }
}

fn answers(days: [Day], bids: [Bid], obstacle_for: fn(Size) -> Obstacle) -> Map<Text, Outcome> {
  proved require honors_halls(days)
  proved require every day in days {
    if day.show is some(bid) { bids.has(bid) }
  }

  claim agrees(result, days)
  claim every bid in bids { result.has(bid.hall) }
  claim every name, _ in result { bids.any(bid => bid.hall == name) }

  var outcomes = Map<Text, Outcome>()
  for hall, bid in bids {
    outcomes[bid.hall] = match days.first_where(day => day.show?.hall == bid.hall) {
      some(day) => :booked(day.date)
      none => :declined(obstacle_for(hall))
    }
  }

  outcomes
}

// This goes date by date. A higher fee is only of use on a date that's both free and clear of
// nearby shows. With no such date, a nearby show is to blame if it ruled out any.
fn obstacle(problem: Problem, route: Route, hall: Size) -> Obstacle {
  if problem.offered_days[hall].is_empty() { return :no_free_date }  // They have all passed.
  if is_out_of_reach(problem, hall) { return :too_far }
  clear = route.clear_days(problem, hall)
  opening = route.best_opening(problem, hall, clear) else {
    return if clear.days.size < problem.offered_days[hall].size { :too_near } else { :no_free_date }
  }

  if opening.gain >= route.gain { panic("the search books every hall that pays its way") }
  :fee_too_low
}

// Whether no day that's left would do, even with no other show.
fn is_out_of_reach(problem: Problem, hall: Size) -> Bool {
  empty = Route.empty(problem)
  for day in 0..problem.dates.size {
    if empty.gain_with(problem, Booking { hall, day }) is not none { return false }
  }

  true
}

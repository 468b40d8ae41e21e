// Changes a plan after closing. The shows that stand are never moved: only the journey between them
// is worked out again.
import ./earnings
import ./itinerary { Day }
import ./legs
import ./offer { Bid, in_order_of_names }
import ./outcome { Cancellation, Outcome }
import ./plan { agrees, check_promises, is_sound, Plan }
import ./problem { Problem }
import ./route { Route }
import ./search
import ./terms { Money, Season, Terms }

// The plan without this hall's show, or none if rounding leaves no journey within the limits.
pub fn cancel(
  plan: Plan,
  season: Season,
  terms: Terms,
  hall: Str,
  cancellation: Cancellation,
) -> Plan? {
  claim if result is some(made) {
    is_sound(made, season, terms) and made.statement == earnings.statement(made.days, terms)
  }

  // Every other show stays on its day and its terms, and none is added.
  claim if result is some(made) {
    made.days.size == plan.days.size and every i, day in plan.days {
      made.days[i].show == if day.show?.hall == hall { none } else { day.show }
    }
  }

  // No other hall's answer changes.
  claim if result is some(made) {
    every name: Text {
      made.outcomes.get(name)
        == if name == hall { some(Outcome.canceled(cancellation)) } else { plan.outcomes.get(name) }
    }
  }

  shows = plan.days.map(day => if day.show?.hall == hall { none } else { day.show })
  problem = around(shows, season, terms, [])
  days = legs.lay_out(problem, (try Route.standing(problem)).visits(problem))
  if days.map(day => day.show) != shows { panic("a cancellation changes no other show") }

  var outcomes = copy plan.outcomes
  outcomes[hall] = :canceled(cancellation)
  checked_plan(days, outcomes, season, terms, problem.bids)
}

// The plan with the halls on standby that are worth adding. Their bids have their standby dates.
pub fn refill(plan: Plan, season: Season, terms: Terms, standbys: [Bid]) -> Plan {
  claim is_sound(result, season, terms)
  claim result.statement == earnings.statement(result.days, terms)

  // Each show stays on its day and its terms, and any new one is on a standby's.
  claim result.days.size == plan.days.size
  claim every i, day in result.days { is_refilled(plan.days[i], day, standbys) }

  // A hall's answer only changes to a booking.
  claim every name: Text {
    result.outcomes.get(name) == plan.outcomes.get(name)
      or result.outcomes.get(name) is some(:booked(_))
  }

  // The performer is no worse off, and only pays to tour after a cancellation.
  claim gain(result, terms) >= gain(plan, terms)
  claim result.statement.earnings >= 0 or plan.outcomes.any((_, it) => it is :canceled(_))

  problem = around(plan.days.map(day => day.show), season, terms, standbys)
  days = legs.lay_out(problem, search.best_route(problem).visits(problem))
  if days.size != plan.days.size { panic("a plan covers its season") }

  var outcomes = copy plan.outcomes
  for i, day in days {
    if not is_refilled(plan.days[i], day, standbys) { panic("a refill only adds standbys") }
    if day.show is some(bid) { outcomes[bid.hall] = :booked(day.date) }
  }

  made = checked_plan(days, outcomes, season, terms, problem.bids)
  may_lose = plan.outcomes.any((_, it) => it is :canceled(_))
  if gain(made, terms) < gain(plan, terms) or (made.statement.earnings < 0 and not may_lose) {
    panic("the search found a worse tour")
  }

  made
}

fn is_refilled(was: Day, day: Day, standbys: [Bid]) -> Bool {
  day.show == was.show or (was.show is none and day.show is some(bid) and standbys.has(bid))
}

// The earnings, less the value of the days away from home. It's worked out from the days, and so
// doesn't rely on the search's prices.
fn gain(plan: Plan, terms: Terms) -> Money {
  days_away = plan.days.count(day => day.show is not none or day.km > 0 or day.night is not :home)
  plan.statement.earnings - terms.home_day_value * days_away
}

// The problem in which these shows stand, and the others may be added. `shows` has an entry for
// each day of the season.
fn around(shows: [Bid?], season: Season, terms: Terms, others: [Bid]) -> Problem {
  var bids = List<Bid>(), days = List<Int>()
  for day, show in shows {
    bids.push(show else continue)
    days.push(day)
  }

  Problem(season, terms, bids + in_order_of_names(others), days)
}

fn checked_plan(
  take days: List<Day>,
  take outcomes: Map<Text, Outcome>,
  season: Season,
  terms: Terms,
  bids: [Bid],
) -> Plan {
  claim is_sound(result, season, terms)
  claim result.statement == earnings.statement(result.days, terms)
  claim identical(result.days, days) and identical(result.outcomes, outcomes)

  check_promises(days, season, terms, bids)
  if not is_agreed(outcomes, days) { panic("a result disagrees with the itinerary") }
  Plan { statement: earnings.statement(days, terms), days, outcomes }
}

fn is_agreed(outcomes: Map<Text, Outcome>, days: [Day]) -> Bool {
  claim if result { agrees(outcomes, days) }

  are_shows_told = days.all(day => match day.show {
    some(bid) => outcomes.get(bid.hall) == Outcome.booked(day.date)
    none => true
  })

  are_shows_told and outcomes.all((name, outcome) => match outcome {
    :booked(date) => days.any(day => day.date == date and day.show?.hall == name)
    _ => true
  })
}

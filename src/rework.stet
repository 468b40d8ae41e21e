// Changes a plan after closing. The shows that stand are never moved: only the journey between them
// is worked out again.
import ./earnings
import ./itinerary { Day }
import ./legs
import ./offer { Bid }
import ./planner { Cancellation, Outcome, Plan }
import ./problem { Problem }
import ./route { Route }
import ./terms { Season, Terms }

// The plan without this hall's show, or none if rounding leaves no journey within the limits.
pub fn cancel(
  plan: Plan,
  season: Season,
  terms: Terms,
  hall: Str,
  cancellation: Cancellation,
) -> Plan? {
  claim if result is some(made) {
    planner.is_sound(made, season, terms) and made.statement == earnings.statement(made.days, terms)
  }

  // Every other show stays on its day and its terms, and none is added.
  claim if result is some(made) {
    made.days.size == plan.days.size and every i, day in plan.days {
      made.days[i].show == if day.show?.hall == hall { none } else { day.show }
    }
  }

  // No other hall's answer changes.
  claim if result is some(made) {
    every name: Text {
      made.outcomes.get(name)
        == if name == hall { some(Outcome.canceled(cancellation)) } else { plan.outcomes.get(name) }
    }
  }

  shows = plan.days.map(day => if day.show?.hall == hall { none } else { day.show })
  problem = around(shows, season, terms)
  days = legs.lay_out(problem, (try Route.standing(problem)).visits(problem))
  if days.map(day => day.show) != shows { panic("a cancellation changes no other show") }

  var outcomes = copy plan.outcomes
  outcomes[hall] = :canceled(cancellation)
  checked_plan(days, outcomes, season, terms, problem.bids)
}

// The problem in which these shows stand. `shows` has an entry for each day of the season.
fn around(shows: [Bid?], season: Season, terms: Terms) -> Problem {
  var bids = List<Bid>(), days = List<Int>()
  for day, show in shows {
    bids.push(show else continue)
    days.push(day)
  }

  Problem(season, terms, bids, days)
}

fn checked_plan(
  take days: List<Day>,
  take outcomes: Map<Text, Outcome>,
  season: Season,
  terms: Terms,
  bids: [Bid],
) -> Plan {
  claim planner.is_sound(result, season, terms)
  claim result.statement == earnings.statement(result.days, terms)
  claim identical(result.days, days) and identical(result.outcomes, outcomes)

  if not itinerary.keeps_promises(days, season, terms, bids) or not is_agreed(outcomes, days) {
    panic("a reworked tour breaks a promise")
  }

  Plan { statement: earnings.statement(days, terms), days, outcomes }
}

fn is_agreed(outcomes: Map<Text, Outcome>, days: [Day]) -> Bool {
  claim if result { planner.agrees(outcomes, days) }

  are_shows_told = days.all(day => match day.show {
    some(bid) => outcomes.get(bid.hall) == Outcome.booked(day.date)
    none => true
  })

  are_shows_told and outcomes.all((name, outcome) => match outcome {
    :booked(date) => days.any(day => day.date == date and day.show?.hall == name)
    _ => true
  })
}

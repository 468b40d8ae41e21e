// The usual terms are 200 km a day, 2 shows in a row, 0.25 a km, 70 a night and 40 for a day at
// home.
import random
import time { Date }
import ./cases { Cover, small_problem }
import ./globe { travel }
import ./model { Model }
import ./offer { Offer }
import ./planner
import ./samples { april, offer_at, plan_for, season, usual_terms }

fn without(plan: Plan, hall: Str, season: Season, terms: Terms) -> Plan? {
  some(:booked(date)) = plan.outcomes.get(hall) else panic("the hall is booked")
  cancel(plan, season, terms, hall, Cancellation { date, by: :hall })
}

test "the show that's left stands, even at a loss" {
  both = plan_for([offer_at(188, [3], 400), offer_at(188, [4], 150)])
  expect both.statement.earnings == 386

  left = without(both, "hall 0", season(1, 10), usual_terms) else panic("there's a route")
  expect left.statement.earnings == -14
  expect left.outcomes.values()
    == [:canceled(Cancellation { date: april(3), by: :hall }), :booked(april(4))]
}

// Two drives of 100 km each, by their rounding, make one of 201.
test "a show can't be canceled if the next is only within reach by way of it" {
  terms = Terms { ..usual_terms, max_daily_km: 100 }
  near = Offer { ..offer_at(0, [1], 500), location: travel(terms.home, 90, 100_000.7) }
  far = Offer { ..offer_at(0, [2], 500), location: travel(terms.home, 90, 200_001.4) }
  both = plan_for([near, far], terms)
  expect without(both, "hall 0", season(1, 10), terms) is none
  expect without(both, "hall 1", season(1, 10), terms)?.statement.total_fees == 500
}

test "results that disagree with the days are noticed" {
  made = plan_for([offer_at(50, [3], 300), offer_at(50, [3], 200)])
  expect is_agreed(made.outcomes, made.days)

  wrong: List<(Text, Outcome)> = [
    ("hall 0", :booked(april(4))),
    ("hall 0", :declined(:too_near)),
    ("hall 1", :booked(april(3))),
  ]

  for (hall, outcome) in wrong {
    var outcomes = copy made.outcomes
    outcomes[hall] = outcome
    expect not is_agreed(outcomes, made.days)
  }
}

// Each show's position in `bids`, and its date.
fn shows_in(plan: Plan, bids: [Bid]) -> List<(Size, Date)> {
  plan.statement.fees.map(fee => {
    (bids.find_where(bid => bid.hall == fee.hall) else panic("a show is one of the bids"), fee.date)
  })
}

fn gain_of(plan: Plan, terms: Terms) -> Money {
  days_away = plan.days.count(day => day != Day { date: day.date })
  plan.statement.earnings - terms.home_day_value * days_away
}

test "after each cancellation, the journey is the best that a plain model finds" (seed: Int) {
  cover = each(Cover.all)
  problem = cover.apply(small_problem(seed, max_halls: 12, max_days: 20), seed)
  model = Model(problem.season, problem.terms, problem.bids)
  var plan = planner.plan(problem.season, problem.terms, problem.bids, april(1))
  var rng = random.new(seed)
  var shows = shows_in(plan, problem.bids)
  while not shows.is_empty() {
    (hall, _) = shows.remove(rng.below(shows.size))
    plan = without(plan, problem.bids[hall].hall, problem.season, problem.terms) else {
      expect model.gain_of(shows) is none
      return
    }

    expect shows_in(plan, problem.bids) == shows
    expect model.gain_of(shows) == gain_of(plan, problem.terms)
  }

  expect plan.days.all(day => day == Day { date: day.date })
}

test "a refill adds far halls that only pay together, and keeps a show that doesn't pay" {
  both = plan_for([offer_at(-188, [1], 400), offer_at(-188, [2], 150)])
  left = without(both, "hall 0", season(1, 10), usual_terms) else panic("there's a route")
  far = [6, 7].map(day => Bid { hall: "far {day}", offer: offer_at(390, [day], 400) })
  expect refill(left, season(1, 10), usual_terms, far[..1]) == left
  expect refill(left, season(1, 10), usual_terms, far).statement.fees.map(fee => fee.hall)
    == ["hall 1", "far 6", "far 7"]
}

test "a refill adds a hall that exactly covers its costs" {
  for (fee, count) in [(terms.Price(65), 1), (64.99, 0)] {
    bids = [Bid { hall: "late", offer: offer_at(50, [3], fee) }]
    expect refill(plan_for([]), season(1, 10), usual_terms, bids).statement.fees.size == count
  }
}

// A planned tour in which some bookings have been canceled, and most declined halls stand by.
data Gap { plan: Plan, problem: Problem, standbys: List<Bid> }

fn gap_in(problem: Problem, seed: Int) -> Gap {
  var plan = planner.plan(problem.season, problem.terms, problem.bids, april(1))
  var rng = random.new(seed)
  var standbys = List<Bid>()
  for bid in problem.bids {
    if plan.outcomes[bid.hall] is :booked(_) {
      if rng.chance(0.5) { continue }
      plan = without(plan, bid.hall, problem.season, problem.terms) else continue
    } else if rng.chance(0.8) {
      dates = List.filled_by(1 + rng.below(4), _ => problem.dates[rng.below(problem.dates.size)])
      standbys.push(Bid { ..bid, offer: Offer { ..bid.offer, dates } })
    }
  }

  Gap { plan, problem, standbys }
}

fn Gap.bids(self) -> List<Bid> { @plan.days.filter_map(day => day.show) + @standbys }

fn Gap.model(self) -> Model { Model(@problem.season, @problem.terms, @bids()) }

fn Gap.refilled(self) -> Plan { refill(@plan, @problem.season, @problem.terms, @standbys) }

test "a refill keeps every show, loses nothing and leaves no hall worth adding" (seed: Int) {
  cover = each(Cover.all)
  gap = gap_in(cover.apply(small_problem(seed, max_halls: 12, max_days: 20), seed), seed)
  (made, model, bids) = (gap.refilled(), gap.model(), gap.bids())
  (before, after) = (shows_in(gap.plan, bids), shows_in(made, bids))
  expect before.all(show => after.has(show))

  gained = gain_of(made, gap.problem.terms)
  expect model.gain_of(after) == gained and gained >= gain_of(gap.plan, gap.problem.terms)
  for hall, bid in bids {
    if after.first_where(show => show.0 == hall) is some((_, date)) {
      expect bid.offer.dates.has(date) and made.outcomes[bid.hall] == :booked(date)
    } else {
      expect bid.offer.dates
        .filter_map(date => model.gain_of(after + [(hall, date)]))
        .all(it => it < gained)
    }
  }

  for name, outcome in gap.plan.outcomes {
    if made.statement.fees.all(fee => fee.hall != name) { expect made.outcomes[name] == outcome }
  }

  if after == before { expect made == gap.plan }
}

// Equal fees make for many ties. The itinerary lists halls in the order of `outcomes`, which `==`
// would ignore.
test "the order of the offers and the standbys changes no plan" (seed: Int) {
  drawn = each(Cover.all).apply(small_problem(seed, max_halls: 12, max_days: 20), seed)
  (season, terms) = (drawn.season, drawn.terms)
  var bids = drawn.bids.map(bid => Bid { ..bid, offer: Offer { ..bid.offer, fee: 300 } })
  var gap = gap_in(Problem(season, terms, bids), seed), rng = random.new(seed)
  (closed, refilled) = (planner.plan(season, terms, bids, april(1)), gap.refilled())

  rng.shuffle(edit bids)
  rng.shuffle(edit gap.standbys)
  for (made, again) in [
    (closed, planner.plan(season, terms, bids, april(1))),
    (refilled, gap.refilled()),
  ] {
    expect again == made and again.outcomes.keys() == made.outcomes.keys()
  }
}

// The search doesn't promise the best route, so these seeds are fixed.
test "it finds the best refill of 300 small tours" {
  set_time_limit(120s)
  cover = each(Cover.all)
  var missed = List<Int>(), refilled = 0
  for seed in 0..300 {
    gap = gap_in(cover.apply(small_problem(seed, max_halls: 9), seed), seed)
    made = gap.refilled()
    best = gap.model().best_possible(shows_in(gap.plan, gap.bids()))
    if best != gain_of(made, gap.problem.terms) { missed.push(seed) }
    if made != gap.plan { refilled += 1 }
  }

  expect missed == [] and refilled >= 50
}

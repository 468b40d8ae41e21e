// Looks for the route with the most gain. It builds a few different ones, and improves each by
// tearing out a part and filling the gap in another way, many times over. Then it does more of that
// to the best. That finds good routes, but not always the best. It works around any bookings that
// already stand.
import random { Rng }
import ./candidates { Candidates }
import ./problem { Problem, Span }
import ./route { are_rivals, Booking, Opening, Route }
import ./sweep { Choice, sweep }
import ./terms { Money }

// Work is counted and not timed, so that the same offers always give the same tour. It's counted as
// it's done, since one round may cost hundreds of times as much as another. The usual allowance
// lasts a few seconds.
const rounds_per_hall = 100
const rounds_per_pair_of_halls = 40
const usual_work_allowed = 1_500_000_000
const work_per_day_tried = 25  // Comparing two halls counts as 1.
const work_per_stop_priced = 50
const work_per_clearing_step = 3

// A route seldom leaves the regions that it starts in, so half of the work goes to several starts.
const start_count = 6

const max_days_torn_out = 8
const max_neighbors_torn_out = 20

// One sweep may cost as much as hundreds of shakes, so they share the work and not the rounds.
const percent_of_work_for_sweeps = 40
const max_bonus_percent = 40

// A sweep may compare every pair of its choices, so it's given just a sample of a hall's many days.
const max_days_swept_per_hall = 16
const max_choices_swept = 2_000

// The result is settled: no hall could be added without a loss, or dropped for a gain. The reasons
// that unsuccessful halls are given rely on that.
pub fn best_route(problem: Problem, work_allowed: Int = usual_work_allowed) -> Route {
  standing = Route.standing(problem) else panic("the shows that stand can be driven")
  candidates = Candidates(problem, standing)
  if candidates.halls.is_empty() { return standing }

  // The first start is the better of a route built from the highest fees down, and a plain sweep.
  var work = 0, rng = random.new(1)
  var best = settle(problem, standing, candidates.halls, edit work)
  whole_season = problem.whole_season()
  all = sample(problem, standing, candidates.halls, whole_season, 0, edit rng, edit work)
  if sweep(problem, standing, all, work_allowed, edit work) is some(swept) {
    route = settle(problem, swept, candidates.halls, edit work)
    if is_better(route, best) { best = route }
  }

  // A round is charged at least its share of the allowance, so that a small tour ends early.
  hall_count = candidates.halls.size
  most_rounds = hall_count * (rounds_per_hall + rounds_per_pair_of_halls * hall_count)
  work_per_round = work_allowed.ceil_div(most_rounds)
  work_per_start = work_allowed / (2 * start_count)
  best = improve(problem, best, candidates, work_per_start, work_per_round, edit rng, edit work)

  // Each of the others is a sweep of one region.
  for start in 2..=start_count {
    limit = start * work_per_start
    region = candidates.nearest(candidates.any(edit rng).hall, 1 + rng.below(hall_count))
    drawn = sample(problem, standing, region, whole_season, max_bonus_percent, edit rng, edit work)
    swept = sweep(problem, standing, drawn, limit, edit work) else continue
    settled = settle(problem, swept, candidates.halls, edit work)
    route = improve(problem, settled, candidates, limit, work_per_round, edit rng, edit work)
    if is_better(route, best) { best = route }
  }

  best = improve(problem, best, candidates, work_allowed, work_per_round, edit rng, edit work)

  // Rounding can put a hall within reach by way of another, though it isn't from home.
  settle(problem, best, List<Size>.filled_by(problem.bids.size, hall => hall), edit work)
}

// Returns the best route that's seen before the work reaches its limit.
fn improve(
  problem: Problem,
  take start: Route,
  candidates: Candidates,
  work_limit: Int,
  work_per_round: Int,
  edit rng: Rng,
  edit work: Int,
) -> Route {
  var halls = copy candidates.halls, best = start, current = start, sweep_work = 0
  work_at_start = work

  // A round may make the route worse, to get away from one that no small change improves. How much
  // worse starts at a quarter of an average fee, and falls to nothing.
  first_slack = halls.sum(hall => Money(problem.bids[hall].offer.fee)).div(4 * halls.size, :down)

  while work < work_limit {
    work_before = work
    is_sweep = 100 * sweep_work < percent_of_work_for_sweeps * (work - work_at_start)
    changed = if is_sweep {
      sweep_again(problem, current, candidates, work_limit, edit rng, edit work)
    } else {
      shake(problem, current, candidates, edit rng, edit work)
    }

    if changed is some(route) {
      rng.shuffle(edit halls)
      settled = settle(problem, route, halls, edit work)
      if is_better(settled, best) { best = settled }

      slack = (first_slack * (work_limit - work_before)).div(work_limit - work_at_start, :down)
      if settled.gain >= current.gain - slack { current = settled }
    }

    work = max(work, work_before + work_per_round)
    if is_sweep { sweep_work += work - work_before }
  }

  best
}

fn is_better(a: Route, b: Route) -> Bool { (a.gain, a.bookings.size) > (b.gain, b.bookings.size) }

// Each change to a route prices all of its stops again.
fn work_to_price(route: Route) -> Int { work_per_stop_priced * (route.bookings.size + 1) }

// What a sweep may add to a route, from these halls and days. Each hall gets a random bonus, of up
// to that share of its fee, so that one sweep doesn't make the same mistakes as the last.
fn sample(
  problem: Problem,
  kept: Route,
  halls: [Size],
  open: Span,
  bonus_percent: Int,
  edit rng: Rng,
  edit work: Int,
) -> List<Choice> {
  days_per_hall = min(max_days_swept_per_hall, max_choices_swept.ceil_div(halls.size))
  var choices = List<Choice>()
  for hall in halls {
    work += 1 + kept.bookings.size
    if kept.day_of(hall) is not none { continue }

    clear = kept.clear_days(problem, hall)
    work += work_per_clearing_step * (clear.steps + clear.days.size)
    var days = clear.days.filter(day => open.has(day))
    rng.shuffle(edit days)
    bonus = (problem.bids[hall].offer.fee * rng.below(bonus_percent + 1)).div(100, :down)
    for day in days.first_items(days_per_hall) {
      choices.push(Choice { booking: Booking { hall, day }, bonus })
    }
  }

  choices
}

// Frees anything from a day to the whole season, and fills it by a sweep of all the halls or of one
// region.
fn sweep_again(
  problem: Problem,
  route: Route,
  candidates: Candidates,
  work_limit: Int,
  edit rng: Rng,
  edit work: Int,
) -> Route? {
  middle = candidates.any(edit rng)
  reach = 1 + any_scale(problem.dates.size, edit rng)
  open = Span { first: middle.day - rng.below(reach), end: middle.day + 1 + rng.below(reach) }
  neighbors = some_neighbors(candidates, middle.hall, edit rng)
  torn = try tear_out(problem, route, open, neighbors, edit work)

  region_size = if rng.chance(0.5) {
    candidates.halls.size
  } else {
    1 + rng.below(candidates.halls.size)
  }

  region = candidates.nearest(middle.hall, region_size)
  bonus_percent = rng.below(max_bonus_percent + 1)
  drawn = sample(problem, torn, region, open, bonus_percent, edit rng, edit work)
  work += work_to_price(route)
  sweep(problem, torn, drawn, work_limit, edit work)
}

// Frees a few days in a row, and then forces one of the candidates in.
fn shake(
  problem: Problem,
  route: Route,
  candidates: Candidates,
  edit rng: Rng,
  edit work: Int,
) -> Route? {
  wanted = if rng.chance(0.5) {
    candidates.any(edit rng)
  } else {
    candidates.beside(route, edit rng)
  }

  first = rng.below(problem.dates.size)
  open = Span { first, end: first + rng.below(max_days_torn_out + 1) }

  // The halls around it are freed too, whatever their dates, so that they can join its trip.
  neighbors = some_neighbors(candidates, wanted.hall, edit rng)
  torn = try tear_out(problem, route, open, neighbors, edit work)
  var forced = try force(problem, torn, wanted, edit work)

  // A few of them may come along even at a loss, since a trip may only pay once it has them all.
  while rng.chance(0.5) {
    hall = rng.choice(neighbors) else break
    opening = opening_for(problem, forced, hall, edit work) else continue
    work += work_to_price(forced)
    forced = forced.adding(problem, opening.booking)
  }

  forced
}

// `most`, or more often a half, a quarter or less of it, down to a handful.
fn any_scale(most: Int, edit rng: Rng) -> Int {
  var scale = most
  while scale > 6 and rng.chance(0.8) { scale /= 2 }
  scale
}

fn some_neighbors(candidates: Candidates, hall: Size, edit rng: Rng) -> List<Size> {
  scale = any_scale(max_neighbors_torn_out, edit rng)
  copy candidates.nearest(hall, rng.below(scale + 1))
}

// Removes the bookings on these days, and those of these halls, unless they stand.
fn tear_out(problem: Problem, route: Route, days: Span, halls: [Size], edit work: Int) -> Route? {
  work += work_to_price(route)
  route.keeping(problem, booking => {
    problem.is_standing(booking.hall) or not (days.has(booking.day) or halls.has(booking.hall))
  })
}

// Makes a booking whether or not it pays, and removes whatever is in its way.
fn force(problem: Problem, start: Route, wanted: Booking, edit work: Int) -> Route? {
  work += work_to_price(start)
  var route = try start.keeping(problem, booking => {
    booking.hall != wanted.hall and not are_rivals(problem, booking, wanted)
  })

  while route.gain_with(problem, wanted) is none {
    nearest = route.bookings
        .filter(booking => not problem.is_standing(booking.hall))
        .min_by(booking => (booking.day - wanted.day).abs())
      else panic("the standing shows leave room for a reachable booking")
    work += work_to_price(route)
    route = try route.keeping(problem, booking => booking != nearest)
  }

  work += work_to_price(route)
  route.adding(problem, wanted)
}

// Adds and drops halls until neither helps. Each step raises the gain, or keeps it and books one
// more hall, so this ends.
fn settle(problem: Problem, take start: Route, halls: [Size], edit work: Int) -> Route {
  var route = start
  loop {
    has_added = add_halls_that_pay(problem, edit route, halls, edit work)
    has_dropped = drop_halls_that_cost(problem, edit route, edit work)
    if not has_added and not has_dropped { return route }
  }
}

// A hall that exactly covers its costs is booked.
fn add_halls_that_pay(problem: Problem, edit route: Route, halls: [Size], edit work: Int) -> Bool {
  count_before = route.bookings.size
  for hall in halls {
    opening = opening_for(problem, route, hall, edit work) else continue
    if opening.gain < route.gain { continue }

    work += work_to_price(route)
    route = route.adding(problem, opening.booking)
  }

  route.bookings.size > count_before
}

// The best day to add a hall on, whether or not it pays. It's none if the hall is already booked.
inline fn opening_for(problem: Problem, route: Route, hall: Size, edit work: Int) -> Opening? {
  work += 1 + route.bookings.size
  if route.day_of(hall) is not none { return none }

  clear = route.clear_days(problem, hall)
  work += work_per_clearing_step * clear.steps + work_per_day_tried * clear.days.size
  if clear.days.is_empty() { return none }
  route.best_opening(problem, hall, clear)
}

fn drop_halls_that_cost(problem: Problem, edit route: Route, edit work: Int) -> Bool {
  count_before = route.bookings.size
  work += work_to_price(route)
  for at in reverse 0..count_before {
    if problem.is_standing(route.bookings[at].hall) { continue }
    if route.gain_without(problem, at) is some(gain) and gain > route.gain {
      dropped = route.bookings[at]
      work += work_to_price(route)
      route = route.keeping(problem, booking => booking != dropped)
        else panic("the route has a gain without this booking")
    }
  }

  route.bookings.size < count_before
}

// Looks for the route with the most gain. It builds a few different ones, and improves each by
// tearing out a part and filling the gap in another way, many times over. Then it does more of that
// to the best. That finds good routes, but not always the best. It works around any bookings that
// already stand.
//
// Which route it finds depends on the order of its random draws, and on what each step is charged
// (work.stet). So a change to either changes routes.
import random { Rng }
import ./candidates { Candidates }
import ./problem { Problem, Span }
import ./route { are_rivals, Booking, Clear, Opening, Route }
import ./sweep { Choice, sweep }
import ./terms { Money }
import ./work { least_per_round, Rounds, usual_work_allowed, Work }

// A route seldom leaves the regions that it starts in, so half of the work goes to several starts.
const start_count = 6

const max_days_torn_out = 8
const max_neighbors_torn_out = 20
const max_bonus_percent = 40

// A sweep may compare every pair of its choices, so it's given just a sample of a hall's many days.
const max_days_swept_per_hall = 16
const max_choices_swept = 2_000

type Search {
  problem: read Problem,
  candidates: read Candidates,
  least_per_round: Int,
  rng: Rng,
  work: Work,
}

// The result is settled: no hall could be added without a loss, or dropped for a gain. The reasons
// that unsuccessful halls are given rely on that.
pub fn best_route(problem: Problem, work_allowed: Int = usual_work_allowed) -> Route {
  standing = Route.standing(problem) else panic("the shows that stand can be driven")
  candidates = Candidates(problem, standing)
  if candidates.halls.is_empty() { return standing }

  var search = Search {
    problem,
    candidates,
    least_per_round: least_per_round(work_allowed, candidates.halls.size),
    rng: random.new(1),
    work: Work(work_allowed),
  }

  var best = search.first_start(standing)
  work_per_start = work_allowed / (2 * start_count)
  search.work.limit = work_per_start
  best = search.improve(best)

  for start in 2..=start_count {
    search.work.limit = start * work_per_start
    route = search.improve(search.regional_start(standing) else continue)
    if is_better(route, best) { best = route }
  }

  search.work.limit = work_allowed
  best = search.improve(best)

  // Rounding can put a hall within reach by way of another, though it isn't from home.
  search.settle(best, List<Size>.filled_by(problem.bids.size, hall => hall))
}

fn is_better(a: Route, b: Route) -> Bool { (a.gain, a.bookings.size) > (b.gain, b.bookings.size) }

// ## Starting

// The better of a route that's built from the highest fees down, and a sweep with no bonuses.
fn Search.first_start(edit self, standing: Route) -> Route {
  by_fee = @settle(standing, @candidates.halls)
  choices = @sample(standing, @candidates.halls, @problem.whole_season(), 0)
  swept = sweep(@problem, standing, choices, edit @work) else return by_fee
  settled = @settle(swept, @candidates.halls)
  if is_better(settled, by_fee) { settled } else { by_fee }
}

// A sweep of the halls around any one of them, or none if the work runs out.
fn Search.regional_start(edit self, standing: Route) -> Route? {
  middle = @candidates.any(edit @rng)
  region = @candidates.nearest(middle.hall, 1 + @rng.below(@candidates.halls.size))
  choices = @sample(standing, region, @problem.whole_season(), max_bonus_percent)
  swept = try sweep(@problem, standing, choices, edit @work)
  @settle(swept, @candidates.halls)
}

// ## Improving

// Returns the best route that's seen before the work reaches its limit.
fn Search.improve(edit self, take start: Route) -> Route {
  var halls = copy @candidates.halls, best = start, current = start
  var rounds = Rounds(@work, @least_per_round)

  // A round may make the route worse, to get away from one that no small change improves. How much
  // worse starts at a quarter of an average fee, and falls to nothing.
  slack = halls.sum(hall => Money(@problem.bids[hall].offer.fee)).div(4 * halls.size, :down)

  while not rounds.are_over() {
    changed = if rounds.is_sweep_due() { @sweep_again(current) } else { @shake(current) }
    if changed is some(route) {
      @rng.shuffle(edit halls)
      settled = @settle(route, halls)
      if is_better(settled, best) { best = settled }
      if settled.gain >= current.gain - rounds.dwindling(slack) { current = settled }
    }

    rounds.end_one(edit @work)
  }

  best
}

// Frees anything from a day to the whole season, and fills it by a sweep of all the halls or of one
// region.
fn Search.sweep_again(edit self, route: Route) -> Route? {
  middle = @candidates.any(edit @rng)
  reach = 1 + @any_scale(@problem.dates.size)
  open = Span { first: middle.day - @rng.below(reach), end: middle.day + 1 + @rng.below(reach) }
  neighbors = @some_neighbors(middle.hall)
  torn = try @tear_out(route, open, neighbors)

  hall_count = @candidates.halls.size
  region_size = if @rng.chance(0.5) { hall_count } else { 1 + @rng.below(hall_count) }
  bonus_percent = @rng.below(max_bonus_percent + 1)
  choices = @sample(torn, @candidates.nearest(middle.hall, region_size), open, bonus_percent)

  @charge_for_pricing(route)  // The sweep ends by pricing a route of about this size.
  sweep(@problem, torn, choices, edit @work)
}

// Frees a few days in a row, and then forces one of the candidates in.
fn Search.shake(edit self, route: Route) -> Route? {
  wanted = if @rng.chance(0.5) {
    @candidates.any(edit @rng)
  } else {
    @candidates.beside(route, edit @rng)
  }

  first = @rng.below(@problem.dates.size)
  open = Span { first, end: first + @rng.below(max_days_torn_out + 1) }

  // The halls around it are freed too, whatever their dates, so that they can join its trip.
  neighbors = @some_neighbors(wanted.hall)
  torn = try @tear_out(route, open, neighbors)
  var forced = try @force(torn, wanted)

  // A few of them may come along even at a loss, since a trip may only pay once it has them all.
  while @rng.chance(0.5) {
    hall = @rng.choice(neighbors) else break
    opening = @opening_for(forced, hall) else continue
    forced = @adding(forced, opening.booking)
  }

  forced
}

// `most`, or more often a half, a quarter or less of it, down to a handful.
fn Search.any_scale(edit self, most: Int) -> Int {
  var scale = most
  while scale > 6 and @rng.chance(0.8) { scale /= 2 }
  scale
}

fn Search.some_neighbors(edit self, hall: Size) -> List<Size> {
  scale = @any_scale(max_neighbors_torn_out)
  copy @candidates.nearest(hall, @rng.below(scale + 1))
}

// Removes the bookings on these days, and those of these halls, unless they stand.
fn Search.tear_out(edit self, route: Route, days: Span, halls: [Size]) -> Route? {
  problem = @problem
  @keeping(route, booking => {
    problem.is_standing(booking.hall) or not (days.has(booking.day) or halls.has(booking.hall))
  })
}

// Makes a booking whether or not it pays, and removes whatever is in its way.
fn Search.force(edit self, start: Route, wanted: Booking) -> Route? {
  problem = @problem
  var route = try @keeping(start, booking => {
    booking.hall != wanted.hall and not are_rivals(problem, booking, wanted)
  })

  while route.gain_with(problem, wanted) is none {
    nearest = route.bookings
        .filter(booking => not problem.is_standing(booking.hall))
        .min_by(booking => (booking.day - wanted.day).abs())
      else panic("the standing shows leave room for a reachable booking")
    route = try @keeping(route, booking => booking != nearest)
  }

  @adding(route, wanted)
}

// ## Settling

// Adds and drops halls until neither helps. Each step raises the gain, or keeps it and books one
// more hall, so this ends.
fn Search.settle(edit self, take start: Route, halls: [Size]) -> Route {
  var route = start
  loop {
    has_added = @add_halls_that_pay(edit route, halls)
    has_dropped = @drop_halls_that_cost(edit route)
    if not has_added and not has_dropped { return route }
  }
}

// A hall that exactly covers its costs is booked.
fn Search.add_halls_that_pay(edit self, edit route: Route, halls: [Size]) -> Bool {
  count_before = route.bookings.size
  for hall in halls {
    opening = @opening_for(route, hall) else continue
    if opening.gain >= route.gain { route = @adding(route, opening.booking) }
  }

  route.bookings.size > count_before
}

fn Search.drop_halls_that_cost(edit self, edit route: Route) -> Bool {
  count_before = route.bookings.size
  @charge_for_pricing(route)  // Each stop is priced by `gain_without`.
  for at in reverse 0..count_before {
    if @problem.is_standing(route.bookings[at].hall) { continue }
    if route.gain_without(@problem, at) is some(gain) and gain > route.gain {
      dropped = route.bookings[at]
      route = @keeping(route, booking => booking != dropped)
        else panic("the route has a gain without this booking")
    }
  }

  route.bookings.size < count_before
}

// ## Steps that charge for themselves

// Each change to a route prices all of its stops again.
fn Search.charge_for_pricing(edit self, route: Route) {
  @work.charge(:stop_priced, route.bookings.size + 1)
}

fn Search.adding(edit self, route: Route, booking: Booking) -> Route {
  @charge_for_pricing(route)
  route.adding(@problem, booking)
}

fn Search.keeping(edit self, route: Route, keep: fn(Booking) -> Bool) -> Route? {
  @charge_for_pricing(route)
  route.keeping(@problem, keep)
}

// The days on which a hall would have no rival, or none if it's already booked. The caller is
// charged for each of those by what it does with it: to try a day prices it, and costs much more
// than to sample it.
inline fn Search.clear_days(edit self, route: Route, hall: Size) -> Clear? {
  @work.charge(:hall_compared, 1 + route.bookings.size)
  if route.day_of(hall) is not none { return none }

  clear = route.clear_days(@problem, hall)
  @work.charge(:clearing_step, clear.steps)
  clear
}

// The best day to add a hall on, whether or not it pays.
inline fn Search.opening_for(edit self, route: Route, hall: Size) -> Opening? {
  clear = try @clear_days(route, hall)
  if clear.days.is_empty() { return none }

  @work.charge(:day_tried, clear.days.size)
  route.best_opening(@problem, hall, clear)
}

// What a sweep may add to a route, from these halls and days. Each hall gets a random bonus, of up
// to that share of its fee, so that one sweep doesn't make the same mistakes as the last.
fn Search.sample(
  edit self,
  kept: Route,
  halls: [Size],
  open: Span,
  bonus_percent: Int,
) -> List<Choice> {
  days_per_hall = min(max_days_swept_per_hall, max_choices_swept.ceil_div(halls.size))
  var choices = List<Choice>()
  for hall in halls {
    clear = @clear_days(kept, hall) else continue
    @work.charge(:day_sampled, clear.days.size)
    var days = clear.days.filter(day => open.has(day))
    @rng.shuffle(edit days)
    bonus = (@problem.bids[hall].offer.fee * @rng.below(bonus_percent + 1)).div(100, :down)
    for day in days.first_items(days_per_hall) {
      choices.push(Choice { booking: Booking { hall, day }, bonus })
    }
  }

  choices
}

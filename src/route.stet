// A set of bookings that can be driven, and what it's worth. Its gain is the earnings, less the
// value of the days spent away from home.
//
// Driving home after one show changes what's possible before it and after it. So each stop keeps
// the best gain on either side for both kinds of evening, and adding or removing one booking can be
// priced exactly from its two neighbors.
import ./legs { Evening, Visit, leg }
import ./problem { Problem, Span }
import ./terms { Money }

pub data Booking { hall: Size, day: Int }

// Whether either hall's distance condition rules out making both bookings.
pub fn are_rivals(problem: Problem, a: Booking, b: Booking) -> Bool {
  gap = problem.gap_needed(a.hall, b.hall)
  gap > 0 and (a.day - b.day).abs() < gap  // Most pairs need no gap, and a sweep asks very often.
}

// A gain for each Evening, or none if the tour can't be driven that way.
type Gains = [Money?; 2]

// `up_to` is for the tour as far as this stop, and `onward` for the rest. Both include the stop.
data Stop { place: Size, day: Int, up_to: Gains = [none; 2], onward: Gains = [none; 2] }

fn Stop.visit(self, evening: Evening) -> Visit { Visit { place: @place, day: @day, evening } }

pub type Route {
  pub readonly bookings: List<Booking>,  // In order of their days.
  pub readonly gain: Money,
  stops: List<Stop>,  // The setting out, the bookings and the homecoming.
}

pub fn Route.empty(problem: Problem) -> Route {
  Route.of(problem, []) else panic("staying at home takes no driving")
}

// Just the bookings that already stand, or none if they can't be driven.
pub fn Route.standing(problem: Problem) -> Route? {
  days = problem.standing_days
  Route.of(problem, List.filled_by(days.size, hall => Booking { hall, day: days[hall] }))
}

// Returns none if the bookings can't be driven. It doesn't look for rivals, or for too many shows
// in a row.
pub fn Route.of(problem: Problem, take bookings: List<Booking>) -> Route? {
  (start, end) = (legs.setting_out(problem), legs.homecoming(problem))
  var stops: List<Stop> = [Stop { place: start.place, day: start.day }]
  for booking in bookings { stops.push(Stop { place: booking.hall, day: booking.day }) }
  stops.push(Stop { place: end.place, day: end.day })

  last = stops.size - 1
  stops[0].up_to[Int(start.evening)] = 0
  stops[last].onward[Int(end.evening)] = 0
  for i in 1..last {
    for evening in Evening.all {
      visit = stops[i].visit(evening)
      stops[i].up_to[Int(evening)] =
        plus(gain_before(problem, stops[i - 1], visit), visit.gain(problem))
    }
  }

  for i in reverse 1..last {
    for evening in Evening.all {
      visit = stops[i].visit(evening)
      stops[i].onward[Int(evening)] =
        plus(gain_after(problem, visit, stops[i + 1]), visit.gain(problem))
    }
  }

  Route { bookings, gain: try gain_after(problem, start, stops[1]), stops }
}

fn plus(a: Money?, b: Money?) -> Money? { (try a) + (try b) }

fn better(a: Money?, b: Money?) -> Money? { max(a else return b, b else return a) }

// The best gain from the setting out, through `previous`, to the door of `visit`.
fn gain_before(problem: Problem, previous: Stop, visit: Visit) -> Money? {
  best_evening(evening => {
    (try previous.up_to[Int(evening)]) - (try leg(problem, previous.visit(evening), visit)).cost
  })
}

// The best gain from the morning after `visit`, through `next`, to the homecoming.
fn gain_after(problem: Problem, visit: Visit, next: Stop) -> Money? {
  best_evening(evening => gain_by_way_of(problem, visit, next, evening))
}

fn gain_by_way_of(problem: Problem, visit: Visit, next: Stop, evening: Evening) -> Money? {
  (try next.onward[Int(evening)]) - (try leg(problem, visit, next.visit(evening))).cost
}

fn best_evening(gain: fn(Evening) -> Money?) -> Money? { better(gain(:drive_home), gain(:stay)) }

// The visits that earn this route's gain, from the setting out to the homecoming.
pub fn Route.visits(self, problem: Problem) -> List<Visit> {
  var chosen: List<Visit> = [legs.setting_out(problem)]
  for i in 1..@stops.size {
    (from, next) = (chosen[i - 1], @stops[i])
    best = gain_after(problem, from, next)
    can_go_home = gain_by_way_of(problem, from, next, :drive_home) == best
    chosen.push(next.visit(if can_go_home { :drive_home } else { :stay }))
  }

  chosen
}

pub fn Route.day_of(self, hall: Size) -> Int? {
  @bookings.first_where(booking => booking.hall == hall)?.day
}

// A hall's days on which it would have no rival, in order. `steps` is how many rivals and days had
// to be compared one by one, which is none if every distance covers the whole tour.
pub data Clear { days: List<Int>, steps: Int }

// This takes one pass over the bookings and one over the days, since the search often asks. It's
// inline because the call would cost more than the answer, when most halls are shut out at once.
pub inline fn Route.clear_days(self, problem: Problem, hall: Size) -> Clear {
  var ruled_out = List<Span>(), steps = 0  // The spans are in order, and don't overlap.
  for booking in @bookings {
    gap = problem.gap_needed(hall, booking.hall)
    if gap == 0 { continue }
    if gap >= problem.dates.size { return Clear { days: [], steps } }

    steps += 1
    var span = Span { first: booking.day - gap + 1, end: booking.day + gap }
    while ruled_out.last() is some(earlier) and earlier.end > span.first {
      span = Span { first: min(earlier.first, span.first), end: max(earlier.end, span.end) }
      ruled_out.pop()
    }

    ruled_out.push(span)
  }

  offered = problem.offered_days[hall]
  if ruled_out.is_empty() { return Clear { days: offered, steps } }

  var days = List<Int>(), next = 0
  for day in offered {
    while next < ruled_out.size and ruled_out[next].end <= day { next += 1 }
    if next == ruled_out.size or day < ruled_out[next].first { days.push(day) }
  }

  Clear { days, steps: steps + offered.size }
}

fn Route.position_for(self, day: Int) -> Size {
  @bookings.partition_point(booking => booking.day < day)
}

// The gain if this booking were added, or none if its day is needed for a show, for driving or for
// rest. It doesn't look for rivals.
pub fn Route.gain_with(self, problem: Problem, booking: Booking) -> Money? {
  at = @position_for(booking.day)
  if @stops[at + 1].day == booking.day { return none }
  if @run_through(at, booking.day) > problem.terms.max_consecutive_shows { return none }

  best_evening(evening => {
    visit = Visit { place: booking.hall, day: booking.day, evening }
    (try gain_before(problem, @stops[at], visit))
      + visit.gain(problem)
      + (try gain_after(problem, visit, @stops[at + 1]))
  })
}

// How many days in a row would have a show, if one on `day` were inserted at `at`.
fn Route.run_through(self, at: Size, day: Int) -> Int {
  var earlier = 0, later = 0
  while @bookings.get(at - 1 - earlier)?.day == day - 1 - earlier { earlier += 1 }
  while @bookings.get(at + later)?.day == day + 1 + later { later += 1 }
  earlier + 1 + later
}

pub data Opening { booking: Booking, gain: Money }

// The best of a hall's clear days that this route has room for. Ties go to the earliest.
pub fn Route.best_opening(self, problem: Problem, hall: Size, clear: Clear) -> Opening? {
  var best: Opening? = none
  for day in clear.days {
    booking = Booking { hall, day }
    gain = @gain_with(problem, booking) else continue
    if best is some(earlier) and earlier.gain >= gain { continue }
    best = Opening { booking, gain }
  }

  best
}

// Adds a booking for which `gain_with` has found room.
pub fn Route.adding(self, problem: Problem, booking: Booking) -> Route {
  var bookings = copy @bookings
  bookings.insert(@position_for(booking.day), booking)
  Route.of(problem, bookings) else panic("the route has room for this booking")
}

// The gain if the booking at `at` were removed.
pub fn Route.gain_without(self, problem: Problem, at: Size) -> Money? {
  previous = @stops[at]
  best_evening(evening => {
    plus(previous.up_to[Int(evening)], gain_after(problem, previous.visit(evening), @stops[at + 2]))
  })
}

// Returns none in the rare case that rounding makes a shortcut too long to drive.
pub fn Route.keeping(self, problem: Problem, keep: fn(Booking) -> Bool) -> Route? {
  Route.of(problem, @bookings.filter(booking => keep(booking)))
}

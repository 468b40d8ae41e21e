// Chooses among many bookings at once, by going through the season day by day and keeping the best
// ways to reach each one. So it finds a long stay far from home though no part of it pays alone,
// and weighs one region against another as a whole.
//
// If no two choices share a hall or are rivals, the route is the best that can be made of them.
// Otherwise the best way to one booking may use up a hall that would have done more good later.
import ./legs { Evening, Visit, leg }
import ./problem { Problem }
import ./route { are_rivals, Booking, Route }
import ./terms { Money }
import ./work { Work }

// A booking that may be made. Its bonus counts as part of the fee, but only while choosing.
pub data Choice { booking: Booking, bonus: Money = 0 }

// A tour as far as one visit. `previous` is the position of the trail that it extends.
data Trail { visit: Visit, previous: Size, shows_in_a_row: Int, gain: Money }

fn Trail.booking(self) -> Booking { Booking { hall: @visit.place, day: @visit.day } }

// Whether this is at least as good as another way to its visit, whatever comes next.
fn Trail.beats(self, shows_in_a_row: Int, gain: Money) -> Bool {
  @shows_in_a_row <= shows_in_a_row and @gain >= gain
}

data Trails {
  all: List<Trail>,        // In order of their days, from the setting out.
  first_open: Size = 0,    // To extend an earlier one would skip a booking that has to be kept.
  most_gain: List<Money>,  // For each open trail, the highest of its own and the earlier ones'.
}

// Adds the best of the choices to a route. None of them may share a hall with one of its bookings,
// or be its rival. Returns none if the work passes its limit.
pub fn sweep(problem: Problem, kept: Route, choices: [Choice], edit work: Work) -> Route? {
  var by_day = List.filled(problem.dates.size, List<Choice>())
  for choice in choices { by_day[choice.booking.day].push(choice) }
  for booking in kept.bookings { by_day[booking.day] = [Choice { booking }] }

  start = Trail { visit: legs.setting_out(problem), previous: 0, shows_in_a_row: 0, gain: 0 }
  var trails = Trails { all: [start], most_gain: [0] }, next_kept = 0
  for day, todays in by_day {
    work.charge(:day_swept)
    var found = List<Trail>()
    for choice in todays {
      if work.is_over_limit() { return none }
      trails.find_ways_through(problem, choice, edit found, edit work)
    }

    if kept.bookings.get(next_kept)?.day == day {
      trails.first_open = trails.all.size
      next_kept += 1
    }

    for trail in found { trails.push(trail) }
  }

  best = trails.ways_to(problem, legs.homecoming(problem), edit work).max_by(way => way.gain)
    else panic("the bookings that are kept can be driven")
  Route.of(problem, trails.bookings_of(best.previous)) else panic("a trail can be driven")
}

fn Trails.push(edit self, trail: Trail) {
  is_first = @all.size == @first_open
  @most_gain.push(if is_first { trail.gain } else { max(trail.gain, @most_gain[@all.size - 1]) })
  @all.push(trail)
}

// Adds to `found` the best trails that end with this show, for each kind of evening.
fn Trails.find_ways_through(
  self,
  problem: Problem,
  choice: Choice,
  edit found: List<Trail>,
  edit work: Work,
) {
  for evening in Evening.all {
    visit = Visit { place: choice.booking.hall, day: choice.booking.day, evening }
    if not visit.is_possible(problem) { continue }
    for way in @ways_to(problem, visit, edit work) {
      found.push(Trail { ..way, gain: way.gain + visit.gain(problem) + choice.bonus })
    }
  }
}

// The ways to the door of a visit that no other beats.
fn Trails.ways_to(self, problem: Problem, visit: Visit, edit work: Work) -> List<Trail> {
  is_show = visit.place != problem.home()
  var ways = List<Trail>()
  work.charge(:visit_tried)
  for at in reverse @first_open..@all.size {
    work.charge(:trail_passed)
    work.charge(:way_compared, ways.size)

    // No leg gains anything, so none of the trails that are left could do better.
    if ways.any(way => way.beats(1, @most_gain[at])) { break }

    from = @all[at]
    is_next_day = is_show and from.visit.day == visit.day - 1
    shows_in_a_row = if is_next_day { from.shows_in_a_row + 1 } else { 1 }
    if shows_in_a_row > problem.terms.max_consecutive_shows { continue }
    if ways.any(way => way.beats(shows_in_a_row, from.gain)) { continue }

    work.charge(:leg_priced)
    gain = from.gain - (leg(problem, from.visit, visit) else continue).cost
    if ways.any(way => way.beats(shows_in_a_row, gain)) { continue }

    longer = Trail { visit, previous: at, shows_in_a_row, gain }
    if is_show and @rules_out(problem, at, longer.booking(), edit work) { continue }
    ways.retain(way => not longer.beats(way.shows_in_a_row, way.gain))
    ways.push(longer)
  }

  ways
}

// Whether the trail at `last` already has this booking's hall, or a rival.
fn Trails.rules_out(self, problem: Problem, last: Size, wanted: Booking, edit work: Work) -> Bool {
  var at = last
  while at > 0 {
    work.charge(:stop_compared)
    booking = @all[at].booking()
    if booking.hall == wanted.hall or are_rivals(problem, booking, wanted) { return true }
    at = @all[at].previous
  }

  false
}

fn Trails.bookings_of(self, last: Size) -> List<Booking> {
  var bookings = List<Booking>(), at = last
  while at > 0 {
    bookings.push(@all[at].booking())
    at = @all[at].previous
  }

  bookings.reversed()
}

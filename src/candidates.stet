// The bookings that the search draws from: those that could be the only one added to the shows that
// stand. A hall that can't be reached takes no part, or it could sway the search with a fee that it
// would never have to pay.
import random { Rng }
import ./problem { Problem }
import ./route { Booking, Route }

pub type Candidates {
  pub readonly halls: List<Size>,  // From the highest fee down.
  days: List<List<Int>>,           // For each hall of the problem, in order.
  by_distance: List<List<Size>>,   // For each hall of the problem, `halls` from the nearest.
}

pub fn Candidates.new(problem: Problem, standing: Route) -> Candidates {
  all = List<Size>.filled_by(problem.bids.size, hall => hall)
  days = all.map(hall => {
    if problem.is_standing(hall) { return List<Int>() }
    standing.clear_days(problem, hall).days.filter(day => {
      standing.gain_with(problem, Booking { hall, day }) is not none
    })
  })

  var halls = all.filter(hall => not days[hall].is_empty())
  halls.sort_by(hall => -problem.bids[hall].offer.fee)
  by_distance = all.map(from => halls.sorted_by(to => problem.km(from, to)))
  Candidates { halls, days, by_distance }
}

// The hall is drawn first, so that one with a single date comes up as often as one with hundreds.
pub fn Candidates.any(self, edit rng: Rng) -> Booking {
  hall = @halls[rng.below(@halls.size)]
  Booking { hall, day: @days[hall][rng.below(@days[hall].size)] }
}

// Any hall, on or next to the day of one of the route's shows, or else as soon after as it can be.
pub fn Candidates.beside(self, route: Route, edit rng: Rng) -> Booking {
  drawn = @any(edit rng)
  show = rng.choice(route.bookings) else return drawn
  (days, wanted) = (@days[drawn.hall], show.day - 1 + rng.below(3))
  Booking { ..drawn, day: days.get(days.partition_point(day => day < wanted)) else drawn.day }
}

// Up to `count` of the halls, starting in this one's own village.
pub fn Candidates.nearest(self, hall: Size, count: Int) -> [Size] {
  @by_distance[hall].first_items(count)
}

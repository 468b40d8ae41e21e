// Getting from one show to the next: whether it can be done, what it costs, and the days that it
// takes. A cost here includes the value of the days at home that are given up.
import ./itinerary { Day, Night }
import ./problem { Problem }
import ./terms { Km, Money }

// What the performer does after a show. Ties go to the first.
pub type Evening = drive_home | stay

pub data Visit { place: Size, day: Int, evening: Evening }

// A tour runs between two visits to home, just outside the days of the season that are left.
pub fn setting_out(problem: Problem) -> Visit {
  Visit { place: problem.home(), day: problem.days_passed - 1, evening: :drive_home }
}

pub fn homecoming(problem: Problem) -> Visit {
  Visit { place: problem.home(), day: problem.dates.size, evening: :drive_home }
}

fn Visit.km_after_show(self, problem: Problem) -> Km {
  if @evening is :drive_home { problem.km(@place, problem.home()) } else { 0 }
}

// Whether one day is enough for the drive after the show.
pub fn Visit.is_possible(self, problem: Problem) -> Bool {
  @km_after_show(problem) <= problem.terms.max_daily_km
}

fn Visit.night(self, problem: Problem) -> Night {
  match @evening {
    :drive_home => :home
    :stay => if problem.bids[@place].offer.bed_included { :hall_bed } else { :lodging }
  }
}

// The hall's fee, less the day away and the night after the show. The drive there is in the leg.
pub fn Visit.gain(self, problem: Problem) -> Money {
  terms = problem.terms
  lodging: Money = if @night(problem) is :lodging { terms.lodging_per_night } else { 0 }
  fuel = terms.fuel_per_km * @km_after_show(problem)
  problem.bids[@place].offer.fee - terms.home_day_value - lodging - fuel
}

pub type Way = direct | by_home(days_back: Int, days_out: Int)
pub data Leg { way: Way, cost: Money }

// The cheaper way between two visits, or none if there isn't time for the drive.
pub fn leg(problem: Problem, from: Visit, to: Visit) -> Leg? {
  if to.day <= from.day or not to.is_possible(problem) { return none }
  by_home = leg_by_home(problem, from, to)
  if from.evening is :drive_home or to.place == problem.home() { return by_home }

  direct = direct_leg(problem, from, to) else return by_home
  if by_home is some(other) and other.cost <= direct.cost { other } else { direct }
}

// How many days of driving have to come before the day of the visit.
fn days_to_reach(problem: Problem, from: Size, to: Visit) -> Int {
  daily_km = problem.terms.max_daily_km
  km_on_the_day = daily_km - to.km_after_show(problem)
  max(problem.km(from, to.place) - km_on_the_day, 0).ceil_div(daily_km)
}

fn direct_leg(problem: Problem, from: Visit, to: Visit) -> Leg? {
  days_between = to.day - from.day - 1
  if days_to_reach(problem, from.place, to) > days_between { return none }

  terms = problem.terms
  fuel = terms.fuel_per_km * problem.km(from.place, to.place)
  Leg { way: :direct, cost: fuel + (terms.lodging_per_night + terms.home_day_value) * days_between }
}

fn leg_by_home(problem: Problem, from: Visit, to: Visit) -> Leg? {
  (terms, home) = (problem.terms, problem.home())
  is_away = from.evening is :stay
  km_back = if is_away { problem.km(from.place, home) } else { 0 }
  days_back = if is_away { max(km_back.ceil_div(terms.max_daily_km), 1) } else { 0 }
  days_out = days_to_reach(problem, home, to)
  if days_back + days_out > to.day - from.day - 1 { return none }

  // The last day of the drive back ends in the performer's own bed.
  nights = max(days_back - 1, 0) + days_out
  cost = terms.fuel_per_km * (km_back + problem.km(home, to.place))
    + terms.lodging_per_night * nights
    + terms.home_day_value * (days_back + days_out)
  Leg { way: :by_home(days_back, days_out), cost }
}

// Writes out every day of a tour. `visits` runs from the setting out to the homecoming.
pub fn lay_out(problem: Problem, visits: [Visit]) -> List<Day> {
  var days = problem.dates.map(date => Day { date })
  for i in 1..visits.size { lay_out_leg(problem, edit days, visits[i - 1], visits[i]) }
  days
}

fn lay_out_leg(problem: Problem, edit days: [Day], from: Visit, to: Visit) {
  (daily_km, home, next_day) = (problem.terms.max_daily_km, problem.home(), from.day + 1)
  km_left = match leg(problem, from, to)?.way else panic("a route's legs can be driven") {
    :direct => drive(edit days[next_day..to.day], problem.km(from.place, to.place), daily_km)
    :by_home(days_back, days_out) => {
      if days_back > 0 {
        _ = drive(edit days[next_day..next_day + days_back], problem.km(from.place, home), daily_km)
        days[from.day + days_back].night = :home
      }

      drive(edit days[to.day - days_out..to.day], problem.km(home, to.place), daily_km)
    }
  }

  if to.place == home { return }
  days[to.day] = Day {
    date: problem.dates[to.day],
    km: km_left,
    show: problem.bids[to.place],
    km_after_show: to.km_after_show(problem),
    night: to.night(problem),
  }
}

// Spends these days on the road, driving as early as possible. Returns how far is left to go.
fn drive(edit days: [Day], km: Km, daily_km: Km) -> Km {
  var left = km
  for edit day in days {
    day.km = min(left, daily_km)
    day.night = :lodging
    left -= day.km
  }

  left
}

// A slow, plain planner, written from SPEC.md and NOTES.md. It tries everything that the performer
// could do on each day, and shares no distance, leg or price with the real one.
import time { Date }
import ./globe { meters_apart }
import ./offer { Bid }
import ./place { Place }
import ./terms { Money, Season, Terms }

// What a day may hold: a show at the hall with this position in `bids`, or none.
pub type Choices = List<Size?>

// Where things stand on a morning.
data Morning {
  played: List<(Size, Date)> = [],
  from: Size? = none,     // The hall of the last show, or none after a night at home.
  days_on_road: Int = 0,  // Whole days since then.
  shows_in_a_row: Int = 0,
}

pub type Model {
  pub readonly dates: List<Date>,
  terms: Terms,
  bids: List<Bid>,
  last_dates: List<Date>,  // The last on which each hall could be booked.
  has_distances: Bool,
  most_days_on_road: Int = 0,  // Any drive can be made in this many.
}

pub fn Model.new(season: Season, terms: Terms, bids: [Bid]) -> Model {
  var model = Model {
    dates: season.first_day.through(season.last_day),
    terms,
    bids,
    last_dates: bids.map(bid => bid.offer.dates.max() else panic("an offer has a date")),
    has_distances: bids.any(bid => bid.offer.min_distance_km > 0),
  }

  // No drive is longer than one by way of home, apart from rounding.
  farthest = List.filled_by(bids.size, hall => model.km(hall, none)).max() else 0
  model.most_days_on_road = (2 * farthest + 1).ceil_div(terms.max_daily_km)
  model
}

fn Model.place(self, hall: Size?) -> Place { @bids[hall else return @terms.home].offer.location }

fn Model.km(self, from: Size?, to: Size?) -> Int {
  meters = meters_apart(@place(from), @place(to)).floor()
  (meters * F64(@terms.road_factor.units) / 100_000.0).ceil().to_int() else panic("it's finite")
}

// Whether the first show's hall would object to the second. Each is a hall and a date.
fn Model.objects(self, show: (Size, Date), other: (Size, Date)) -> Bool {
  offer = @bids[show.0].offer
  km = meters_apart(@place(show.0), @place(other.0)) / 1_000.0
  km < F64(offer.min_distance_km) and match offer.distance_days {
    none => true
    some(days) => show.1.day_number() - days <= other.1.day_number() <= show.1.day_number() + days
  }
}

pub fn Model.are_too_near(self, show: (Size, Date), other: (Size, Date)) -> Bool {
  @objects(show, other) or @objects(other, show)
}

// Each way to spend a day with no show, and what it gains. Fuel is paid for on arriving.
fn Model.free_day(self, morning: Morning) -> List<(Morning, Money)> {
  rested = Morning { ..morning, shows_in_a_row: 0 }
  on_the_road = Morning { ..rested, days_on_road: morning.days_on_road + 1 }
  var ways = List<(Morning, Money)>()
  ways.push((on_the_road, -@terms.lodging_per_night - @terms.home_day_value))

  km = @km(morning.from, none)
  if morning.from is none and morning.days_on_road == 0 {
    ways.push((rested, 0))
  } else if km <= on_the_road.days_on_road * @terms.max_daily_km {
    at_home = Morning { played: morning.played }
    ways.push((at_home, -@terms.fuel_per_km * km - @terms.home_day_value))
  }

  ways
}

// The same for a day with a show, after which the performer stays or drives home.
fn Model.show_day(self, morning: Morning, hall: Size, date: Date) -> List<(Morning, Money)> {
  var ways = List<(Morning, Money)>()
  if morning.shows_in_a_row == @terms.max_consecutive_shows { return ways }
  if morning.played.any(other => other.0 == hall or @are_too_near((hall, date), other)) {
    return ways
  }

  (offer, km_there, km_home) = (@bids[hall].offer, @km(morning.from, hall), @km(hall, none))
  km_today = max(km_there - morning.days_on_road * @terms.max_daily_km, 0)
  gain = offer.fee - @terms.fuel_per_km * km_there - @terms.home_day_value
  after = Morning {
    played: (morning.played + [(hall, date)]).sorted(),
    shows_in_a_row: morning.shows_in_a_row + 1,
  }

  if km_today <= @terms.max_daily_km {
    bed: Money = if offer.bed_included { 0 } else { @terms.lodging_per_night }
    ways.push((Morning { ..after, from: hall }, gain - bed))
  }

  if km_today + km_home <= @terms.max_daily_km {
    ways.push((after, gain - @terms.fuel_per_km * km_home))
  }

  ways
}

// Leaves out what can't matter after this date, so that more mornings are the same. That's what
// lets the model plan a long season.
fn Model.simplified(self, take morning: Morning, date: Date) -> Morning {
  days_on_road = min(morning.days_on_road, @most_days_on_road)
  if @has_distances { return Morning { ..morning, days_on_road } }
  played =
    morning.played.filter(show => @last_dates[show.0] > date).map(show => (show.0, @dates[0]))
  Morning { ..morning, days_on_road, played }
}

// The most that a tour can earn, less the value of its days away, or none if there's no such tour.
fn Model.best_gain(self, days: [Choices]) -> Money? {
  var mornings = Map<Morning, Money>()
  mornings[Morning {}] = 0
  for day, choices in days {
    var next = Map<Morning, Money>()
    for morning, so_far in mornings {
      for choice in choices {
        ways = if choice is some(hall) {
          @show_day(morning, hall, @dates[day])
        } else {
          @free_day(morning)
        }

        for (way, gain) in ways {
          after = @simplified(way, @dates[day])
          next[after] = max(so_far + gain, next.get(after) else so_far + gain)
        }
      }
    }

    mornings = next
  }

  mornings
    .filter_map((last, gain) => {
      if last.from is none and last.days_on_road == 0 { some(gain) } else { none }
    })
    .max()
}

// The gain of the best tour that the offers allow, if it has to keep the shows that stand.
pub fn Model.best_possible(self, standing: [(Size, Date)] = []) -> Money? {
  @best_gain(@dates.map(date => {
    if standing.first_where(show => show.1 == date) is some(show) { return [show.0] }
    var choices: Choices = [none]
    for hall, bid in @bids {
      if bid.offer.dates.has(date) { choices.push(hall) }
    }

    choices
  }))
}

// The gain of a tour with just these shows, each of which is a hall and a date.
pub fn Model.gain_of(self, shows: [(Size, Date)]) -> Money? {
  if Set.of(shows.map(show => show.0)).size < shows.size { return none }
  if Set.of(shows.map(show => show.1)).size < shows.size { return none }
  @best_gain(@dates.map(date => [shows.first_where(show => show.1 == date)?.0]))
}

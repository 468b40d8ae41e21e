// A tour to be planned, with its distances worked out once. The search knows a hall by its position
// in `bids`, and a date by its day of the season, counted from 0.
import time { Date }
import ./offer { Bid }
import ./place { meters_between }
import ./terms { Km, Season, Terms }

pub type Problem {
  pub readonly season: Season,
  pub readonly terms: Terms,
  pub readonly bids: List<Bid>,
  pub readonly dates: List<Date>,
  pub readonly offered_days: List<List<Int>>,  // For each hall, in order and without repeats.
  pub readonly standing_days: List<Int>,       // The first halls are already booked, on these days.
  roads: List<List<Km>>,
  rivals: List<List<Bool>>,
}

pub fn Problem.new(
  season: Season,
  terms: Terms,
  bids: [Bid],
  standing_days: [Int] = [],
) -> Problem {
  dates = season.first_day.through(season.last_day)
  offered_days = bids.map(bid => {
    offered = Set.of(bid.offer.dates)
    List.filled_by(dates.size, day => day).filter(day => offered.has(dates[day]))
  })

  places = bids.map(bid => bid.offer.location) + [terms.home]
  roads = places.map(from => places.map(to => terms.road_km(from, to)))
  rivals = bids.map(a => bids.map(b => {
    wanted_km = max(a.offer.min_distance_km, b.offer.min_distance_km)
    meters_between(a.offer.location, b.offer.location) < wanted_km * 1_000
  }))

  Problem { season, terms, bids, dates, offered_days, standing_days, roads, rivals }
}

// Home is the place that comes after the halls.
pub fn Problem.home(self) -> Size { @bids.size }

// Whether the hall's booking already stands, so that it can't be moved or dropped.
pub fn Problem.is_standing(self, hall: Size) -> Bool { hall < @standing_days.size }

pub fn Problem.km(self, from: Size, to: Size) -> Km { @roads[from][to] }

// Whether either hall's distance condition rules out booking both.
pub fn Problem.are_rivals(self, hall: Size, other: Size) -> Bool { @rivals[hall][other] }

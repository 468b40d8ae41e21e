// A tour to be planned, with its distances worked out once. The search knows a hall by its position
// in `bids`, and a date by its day of the season, counted from 0.
import time { Date }
import ./offer { Bid, Offer }
import ./place { meters_between }
import ./terms { Km, Season, Terms }

pub type Problem {
  pub readonly season: Season,
  pub readonly terms: Terms,
  pub readonly bids: List<Bid>,
  pub readonly dates: List<Date>,
  pub readonly days_passed: Int,               // The performer was at home on these first days.
  pub readonly offered_days: List<List<Int>>,  // Each hall's that are left, in order and once each.
  pub readonly standing_days: List<Int>,       // The first halls are already booked, on these days.
  roads: List<List<Km>>,
  gaps: List<List<u16>>,
}

pub fn Problem.new(
  season: Season,
  terms: Terms,
  bids: [Bid],
  standing_days: [Int] = [],
  days_passed: Int = 0,
) -> Problem {
  dates = season.first_day.through(season.last_day)
  offered_days = bids.map(bid => {
    offered = Set.of(bid.offer.dates)
    List
      .filled_by(dates.size, day => day)
      .filter(day => day >= days_passed and offered.has(dates[day]))
  })

  places = bids.map(bid => bid.offer.location) + [terms.home]
  roads = places.map(from => places.map(to => terms.road_km(from, to)))
  gaps = bids.map(a => bids.map(b => {
    meters = meters_between(a.offer.location, b.offer.location)
    u16(max(gap_wanted(a.offer, meters, dates.size), gap_wanted(b.offer, meters, dates.size)))
  }))

  Problem { season, terms, bids, dates, days_passed, offered_days, standing_days, roads, gaps }
}

// How many days apart this offer wants its show from one that's `meters` away.
fn gap_wanted(offer: Offer, meters: Int, season_days: Int) -> Int {
  if meters >= offer.min_distance_km * 1_000 { return 0 }
  (offer.distance_days else return season_days) + 1
}

// Days of the season, from `first` up to but not including `end`.
pub data Span { first: Int, end: Int }

pub fn Span.has(self, day: Int) -> Bool { @first <= day < @end }

pub fn Problem.whole_season(self) -> Span { Span { first: 0, end: @dates.size } }

// Home is the place that comes after the halls.
pub fn Problem.home(self) -> Size { @bids.size }

// Whether the hall's booking already stands, so that it can't be moved or dropped.
pub fn Problem.is_standing(self, hall: Size) -> Bool { hall < @standing_days.size }

pub fn Problem.km(self, from: Size, to: Size) -> Km { @roads[from][to] }

// How many days apart two halls' shows have to be, to meet both distance conditions. It's 0 if the
// halls are far enough apart, and at least the season's length if they can't both be booked.
pub fn Problem.gap_needed(self, hall: Size, other: Size) -> Int { @gaps[hall][other] }

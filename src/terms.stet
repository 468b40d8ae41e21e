// What a performer asks of a tour: when it is, what they can manage and what it costs them.
import json { Json }
import time { Date }
import ./place { Place }

// Every amount in a tour is in one currency, which the service doesn't name.
pub type Money = Decimal(2)
pub type Price = Money where 0 <= it <= 1_000_000

pub const max_season_days = 366

// The performer leaves home no earlier than the first day, and is back by the end of the last.
pub data Season { first_day: Date, last_day: Date }
  where 0 <= last_day.day_number() - first_day.day_number() < max_season_days,
    "must end on or after its first day, and last at most 366 days"

pub Season is Json

pub fn Season.has(self, date: Date) -> Bool { @first_day <= date <= @last_day }

// How many of the season's days come before this date.
pub fn Season.days_before(self, date: Date) -> Int {
  if date <= @first_day { return 0 }
  if date > @last_day { return time.days_between(@first_day, @last_day) + 1 }
  time.days_between(@first_day, date)
}

// Whether two seasons overlap, or one begins the morning after the other ends.
pub fn Season.touches(self, other: Season) -> Bool {
  time.days_between(@last_day, other.first_day) <= 1
    and time.days_between(other.last_day, @first_day) <= 1
}

pub type DailyKm = Int where 1 <= it <= 5_000
pub type ShowCount = Int where 1 <= it <= max_season_days
pub type RoadFactor = Decimal(2) where 1 <= it <= 5

// Halls never see these, since they give away the performer's address and lowest fee.
pub data Terms {
  home: Place,
  max_daily_km: DailyKm,
  max_consecutive_shows: ShowCount,
  fuel_per_km: Price,
  lodging_per_night: Price,
  home_day_value: Price,           // What the performer would give up to spend a whole day at home.
  road_factor: RoadFactor = 1.30,  // How much longer a road is than the straight line.
}

pub Terms is Json

// The longest drive is half of the way around the earth, at the largest road factor.
pub type Km = Int where 0 <= it <= 100_500

// The length of a drive, rounded up to a whole kilometer.
pub fn Terms.road_km(self, from: Place, to: Place) -> Km {
  spec hundredths_of_meters = place.meters_between(from, to) * @road_factor.units
  claim (result - 1) * 100_000 < hundredths_of_meters <= result * 100_000

  // A drive is never shorter than the straight line.
  claim result * 1_000 >= place.meters_between(from, to)

  (place.meters_between(from, to) * @road_factor.units).ceil_div(100 * 1_000)
}

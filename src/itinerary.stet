// A tour day by day, and the promises that it has to keep. These checks share no code with the
// search apart from distances, so the search can change without putting a promise at risk.
import time { Date }
import ./offer { Bid }
import ./place { meters_between }
import ./terms { Km, Season, Terms }

pub type Night = home | hall_bed | lodging

pub data Day {
  date: Date,
  km: Km = 0,  // Driven by day, and so before any show.
  show: Bid? = none,
  km_after_show: Km = 0,  // Driven home on the same night.
  night: Night = :home,
}

pub fn Day.total_km(self) -> Int { @km + @km_after_show }

pub fn keeps_promises(days: [Day], season: Season, terms: Terms, bids: [Bid]) -> Bool {
  covers_season(days, season)
    and is_as_offered(days, bids)
    and keeps_shows_apart(days)
    and days.all(day => day.total_km() <= terms.max_daily_km)
    and has_enough_rest(days, terms)
    and is_one_journey(days, terms)
}

fn covers_season(days: [Day], season: Season) -> Bool {
  if days.size != time.days_between(season.first_day, season.last_day) + 1 { return false }
  for i, day in days {
    if time.days_between(season.first_day, day.date) != i { return false }
  }

  true
}

fn is_as_offered(days: [Day], bids: [Bid]) -> Bool {
  days.all(day => match day.show {
    some(bid) => bids.has(bid) and bid.offer.dates.has(day.date)
    none => true
  })
}

// If both days have a show, the second is at another hall, and as far away as the first asked.
pub spec fn leaves_room(day: Day, other_day: Day) -> Bool {
  if day.show is some(bid) and other_day.show is some(other) {
    bid.hall != other.hall
      and meters_between(bid.offer.location, other.offer.location)
        >= bid.offer.min_distance_km * 1_000
  } else {
    true
  }
}

fn keeps_shows_apart(days: [Day]) -> Bool {
  claim result == every i, day in days {
    every j, other in days {
      if i != j { leaves_room(day, other) }
    }
  }

  for i, day in days {
    bid = day.show else continue
    for j, other_day in days {
      other = other_day.show else continue
      if i == j { continue }
      meters = meters_between(bid.offer.location, other.offer.location)
      if bid.hall == other.hall or meters < bid.offer.min_distance_km * 1_000 { return false }
    }
  }

  true
}

pub spec fn has_break(days: [Day], first: Int, last: Int) -> Bool {
  any i, day in days { first <= i <= last and day.show is none }
}

fn has_enough_rest(days: [Day], terms: Terms) -> Bool {
  spec most = terms.max_consecutive_shows
  claim if result {
    every last in most..days.size { has_break(days, last - most, last) }
  }

  var in_a_row = 0
  for at, day in days {
    invariant in_a_row == at or days[at - in_a_row - 1].show is none

    in_a_row = if day.show is none { 0 } else { in_a_row + 1 }
    if in_a_row > terms.max_consecutive_shows { return false }
  }

  true
}

// Follows the performer from home and back. The kilometers have to add up to each hall and each
// night at home, or a limit on driving could be met by leaving some of it out.
fn is_one_journey(days: [Day], terms: Terms) -> Bool {
  var last_stop = terms.home, km_since = 0
  for day in days {
    km_since += day.km
    if day.show is some(bid) {
      if km_since != terms.road_km(last_stop, bid.offer.location) { return false }
      last_stop = bid.offer.location
      km_since = 0
    }

    km_since += day.km_after_show
    match day.night {
      :home => {
        if km_since != terms.road_km(last_stop, terms.home) { return false }
        last_stop = terms.home
        km_since = 0
      }
      :hall_bed => if day.show?.offer.bed_included != true or km_since != 0 { return false }
      :lodging => {}
    }
  }

  days.last()?.night == :home
}

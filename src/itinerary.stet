// A tour day by day, and the promises that it has to keep. These checks share no code with the
// search apart from distances, so the search can change without putting a promise at risk.
import time { Date }
import ./offer { Bid }
import ./place { meters_between, Place }
import ./terms { Km, Season, Terms }

pub type Night = home | hall_bed | lodging

pub data Day {
  date: Date,
  km: Km = 0,  // Driven by day, and so before any show.
  show: Bid? = none,
  km_after_show: Km = 0,  // Driven home on the same night.
  night: Night = :home,
}

pub fn Day.total_km(self) -> Int { @km + @km_after_show }

pub fn keeps_promises(days: [Day], season: Season, terms: Terms, bids: [Bid]) -> Bool {
  covers_season(days, season)
    and is_as_offered(days, bids)
    and keeps_shows_apart(days)
    and days.all(day => day.total_km() <= terms.max_daily_km)
    and has_enough_rest(days, terms)
    and is_one_journey(days, terms)
    and days.all(day => day.night is not :hall_bed or day.show?.offer.bed_included == true)
}

fn covers_season(days: [Day], season: Season) -> Bool {
  if days.size != time.days_between(season.first_day, season.last_day) + 1 { return false }
  for i, day in days {
    if time.days_between(season.first_day, day.date) != i { return false }
  }

  true
}

fn is_as_offered(days: [Day], bids: [Bid]) -> Bool {
  days.all(day => match day.show {
    some(bid) => bids.has(bid) and bid.offer.dates.has(day.date)
    none => true
  })
}

// If both days have a show, the second is at another hall. It's as far away as the first asked, or
// else outside the days that the first asked it for.
pub spec fn leaves_room(day: Day, other_day: Day) -> Bool {
  if day.show is some(bid) and other_day.show is some(other) {
    is_far =
      meters_between(bid.offer.location, other.offer.location) >= bid.offer.min_distance_km * 1_000
    is_outside = bid.offer.distance_days is some(covered)
      and time.days_between(day.date, other_day.date).abs() > covered
    bid.hall != other.hall and (is_far or is_outside)
  } else {
    true
  }
}

fn keeps_shows_apart(days: [Day]) -> Bool {
  claim result == every i, day in days {
    every j, other in days {
      if i != j { leaves_room(day, other) }
    }
  }

  for i, day in days {
    bid = day.show else continue
    for j, other_day in days {
      other = other_day.show else continue
      if i == j { continue }
      if bid.hall == other.hall { return false }

      days_apart = time.days_between(day.date, other_day.date).abs()
      if bid.offer.distance_days is some(covered) and days_apart > covered { continue }
      meters = meters_between(bid.offer.location, other.offer.location)
      if meters < bid.offer.min_distance_km * 1_000 { return false }
    }
  }

  true
}

pub spec fn has_break(days: [Day], first: Int, last: Int) -> Bool {
  any i, day in days { first <= i <= last and day.show is none }
}

fn has_enough_rest(days: [Day], terms: Terms) -> Bool {
  spec most = terms.max_consecutive_shows
  claim if result {
    every last in most..days.size { has_break(days, last - most, last) }
  }

  var in_a_row = 0
  for at, day in days {
    invariant in_a_row == at or days[at - in_a_row - 1].show is none

    in_a_row = if day.show is none { 0 } else { in_a_row + 1 }
    if in_a_row > terms.max_consecutive_shows { return false }
  }

  true
}

// A stop is a show or a night at home. This is the last one in `earlier`, or home if it has none.
pub spec fn last_stop(earlier: [Day], home: Place) -> Place {
  day = earlier.last() else return home
  if day.night is :home { return home }
  day.show?.offer.location else last_stop(earlier[..earlier.size - 1], home)
}

// The kilometers that are written down after that stop.
pub spec fn km_since_stop(earlier: [Day]) -> Int {
  day = earlier.last() else return 0
  if day.night is :home { return 0 }
  if day.show is none { km_since_stop(earlier[..earlier.size - 1]) + day.km } else { 0 }
}

// The kilometers before a show are the whole road to its hall, and those before a night at home are
// the whole road there. Nothing is driven after a show but the way home.
pub spec fn follows_on(earlier: [Day], day: Day, terms: Terms) -> Bool {
  (from, km) = (last_stop(earlier, terms.home), km_since_stop(earlier) + day.km)
  if day.show is some(bid) {
    km == terms.road_km(from, bid.offer.location)
      and day.km_after_show
        == if day.night is :home { terms.road_km(bid.offer.location, terms.home) } else { 0 }
  } else {
    day.km_after_show == 0 and if day.night is :home { km == terms.road_km(from, terms.home) }
  }
}

// Follows the performer from home and back. The kilometers have to add up to each hall and each
// night at home, or a limit on driving could be met by leaving some of it out.
fn is_one_journey(days: [Day], terms: Terms) -> Bool {
  claim if result {
    days.last()?.night == :home and every i, day in days { follows_on(days[..i], day, terms) }
  }

  var from = terms.home, km_since = 0
  for at, day in days {
    invariant identical(from, last_stop(days[..at], terms.home))
    invariant km_since == km_since_stop(days[..at])
    invariant every i in 0..at { follows_on(days[..i], days[i], terms) }

    if day.km_after_show > 0 and (day.show is none or day.night is not :home) { return false }

    km_since += day.km
    if day.show is some(bid) {
      if km_since != terms.road_km(from, bid.offer.location) { return false }
      from = bid.offer.location
      km_since = day.km_after_show
    }

    if day.night is :home {
      if km_since != terms.road_km(from, terms.home) { return false }
      from = terms.home
      km_since = 0
    }
  }

  days.last()?.night == :home
}

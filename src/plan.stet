// A planned tour, and what's true of every one, whether planner.stet made it at closing or
// rework.stet has changed it since.
import time
import ./earnings { Statement }
import ./itinerary { Day }
import ./offer { Bid }
import ./outcome { Outcome }
import ./place { meters_between }
import ./terms { Season, Terms }

// `outcomes` has each bid's, by its hall's name. They stay in the order that the closing gave them,
// and the itinerary lists the unsuccessful halls in it.
pub data Plan { days: List<Day>, statement: Statement, outcomes: Map<Text, Outcome> }

// The days are those of the season, in order.
pub spec fn covers_season(days: [Day], season: Season) -> Bool {
  days.size == time.days_between(season.first_day, season.last_day) + 1
    and every i, day in days { time.days_between(season.first_day, day.date) == i }
}

// A hall is booked once, on one of its dates, and no other show is nearer than it allowed on a day
// that its distance covers.
pub spec fn honors_halls(days: [Day]) -> Bool {
  every i, day in days {
    (if day.show is some(bid) { bid.offer.dates.has(day.date) }) and every j, other in days {
      if i != j { itinerary.leaves_room(day, other) }
    }
  }
}

// No day has too much driving, and any stretch that's too long to perform through has a break.
pub spec fn keeps_limits(days: [Day], terms: Terms) -> Bool {
  (every day in days { day.km + day.km_after_show <= terms.max_daily_km })
    and every last in terms.max_consecutive_shows..days.size {
      itinerary.has_break(days, last - terms.max_consecutive_shows, last)
    }
}

// Those kilometers are the whole journey, from home and back, and a bed is only free on the night
// of a show whose hall offered one.
pub spec fn is_whole_journey(days: [Day], terms: Terms) -> Bool {
  days.last()?.night == :home and every i, day in days {
    itinerary.follows_on(days[..i], day, terms)
      and if day.night is :hall_bed { day.show is some(bid) and bid.offer.bed_included }
  }
}

// The earnings are those of the items and of this itinerary.
pub spec fn adds_up(statement: Statement, days: [Day], terms: Terms) -> Bool {
  statement.earnings
      == statement.fees.sum(fee => fee.amount) - statement.costs.sum(cost => cost.amount)
    and statement.earnings.units
      == days.sum(day => earnings.pennies_paid(day))
        - days.sum(day => earnings.pennies_spent(day, terms))
}

// A hall that's told of a date has that show, and the performer never arrives at one that wasn't.
pub spec fn agrees(outcomes: Map<Text, Outcome>, days: [Day]) -> Bool {
  (every name, outcome in outcomes {
    match outcome {
      :booked(date) => days.any(day => day.date == date and day.show?.hall == name)
      _ => days.all(day => day.show?.hall != name)
    }
  })
    and every day in days {
      if day.show is some(bid) { outcomes.get(bid.hall) == Outcome.booked(day.date) }
    }
}

pub spec fn is_sound(made: Plan, season: Season, terms: Terms) -> Bool {
  covers_season(made.days, season)
    and honors_halls(made.days)
    and keeps_limits(made.days, terms)
    and is_whole_journey(made.days, terms)
    and adds_up(made.statement, made.days, terms)
    and agrees(made.outcomes, made.days)
}

// A hall never loses its audience. It can count its days off in the itinerary, either way from its
// show, and find no show too near, whatever the other halls allowed. If it gave no number, it can
// count the longest season.
claim every made: Plan, season: Season, terms: Terms {
  if is_sound(made, season, terms) {
    every i, day in made.days {
      every j, other_day in made.days {
        if i != j and day.show is some(bid) and other_day.show is some(other) {
          covered = bid.offer.distance_days else 366
          if i - covered <= j <= i + covered {
            meters_between(bid.offer.location, other.offer.location)
              >= bid.offer.min_distance_km * 1_000
          }
        }
      }
    }
  }
}

// Panics unless these days keep the promises, so that no plan is made of them.
pub fn check_promises(days: [Day], season: Season, terms: Terms, bids: [Bid]) {
  claim covers_season(days, season)
  claim honors_halls(days)
  claim keeps_limits(days, terms)
  claim is_whole_journey(days, terms)
  claim every day in days {
    if day.show is some(bid) { bids.has(bid) }
  }

  if not itinerary.keeps_promises(days, season, terms, bids) { panic("a tour breaks a promise") }
}

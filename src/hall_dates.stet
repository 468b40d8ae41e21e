// Checks the dates that a hall sends, in an offer or a standby. They have to be in the season, and
// not held for another tour.
import error
import json
import time { Date }
import server/http { Response }
import ./access { Viewer }
import ./state { holds, is_held_elsewhere, State }
import ./terms { Season }

// Fails if a date is out of season, and returns a refusal if one is held.
pub fn check_dates(
  state: State,
  hall: Viewer,
  id: Str,
  season: Season,
  dates: [Date],
) -> Response? {
  is_in_season = dates.all(date => season.has(date))
  error.check(is_in_season, "every date has to be in the tour's season", code: "out_of_season")
  date_held(try earliest_held(state, hall, id, dates))
}

// This is a reply and not an error, since errors are logged and the date is part of a sealed offer.
fn date_held(date: Date) -> Response {
  message = "you hold {date} for another tour"
  http.json(409, json.object().put("error", "date_held").put("message", message).finish())
}

// The earliest of these dates that the hall holds for any tour but this one.
fn earliest_held(state: State, hall: Viewer, tour_id: Str, dates: [Date]) -> Date? {
  // Only the hall's own rows decide this, so it gives away nobody else's.
  claim if result is some(found) {
    dates.has(found) and is_held_elsewhere(state, (tour_id, hall.id()), found)
  }

  claim every date in dates {
    if is_held_elsewhere(state, (tour_id, hall.id()), date) {
      result is some(found) and found <= date
    }
  }

  var held = Set<Date>()
  keys = state.offers.all_with_key(it => it.hall, hall.id()).keys()
  for done, key in keys {
    invariant every date: Date {
      held.has(date) == any i in 0..done { keys[i].0 != tour_id and holds(state, keys[i], date) }
    }

    if key.0 != tour_id { held.extend(access.own_held_dates(state, hall, key.0)) }
  }

  prove every date: Date {
    held.has(date) == is_held_elsewhere(state, (tour_id, hall.id()), date)
  }

  dates.filter(date => held.has(date)).min()
}
